import time

fn board_from(lines: [Str]) -> Board {
  var result = Board.new()
  for line in lines { parse(line).apply_to(edit result) }
  result
}

const director = `{"type":"person","name":"Ayşe","follows":["cast","speeches","props"]}`
const slot = Slot { person: "Ayşe", scene: "7" }

fn draft_line(cast: Str, text: Str) -> Text {
  `{"type":"draft","scene":"7","draft":1,"heading":"PIER","props":["tea"],"cast":`
    + cast
    + `,"speeches":[{"text":"Rain."},{"speaker":"ALİ","text":"`
    + text
    + `"}]}`
}

test "people, drafts and times reach the board" {
  scheduled = `{"type":"schedule","scene":"7","at":"2027-03-02T09:00:00+03:00"}`
  page = board_from([scheduled, draft_line(`["ALİ"]`, "Gel."), director]).wanted(slot)
  expect page?.shoots_at == time.parse("2027-03-02T06:00:00Z")
  expect page?.content == Content {
    heading: "PIER",
    cast: ["ALİ"],
    speeches: [script.Speech { text: "Rain." }, script.Speech { speaker: "ALİ", text: "Gel." }],
    props: ["tea"],
  }
}

test "a scene can be omitted, or taken off the schedule" {
  result = board_from([
    director,
    draft_line("[]", "Gel."),
    `{"type":"schedule","scene":"7","at":"2027-03-02T09:00:00Z"}`,
    `{"type":"schedule","scene":"7","at":null}`,
    `{"type":"omit","scene":"7","draft":2}`,
  ])

  expect result.wanted(slot) is none and result.scenes["7"].shoots_at is none
}

test "a shot scene's time can be repeated in any zone, but only a reshoot changes it" {
  var state = board_from([
    draft_line("[]", "Gel."),
    `{"type":"schedule","scene":"7","at":"2027-03-02T09:00:00+03:00"}`,
    `{"type":"shot","scene":"7","draft":1}`,
    `{"type":"schedule","scene":"7","at":"2027-03-02T06:00:00Z"}`,
  ])

  (at, expected) = each(("null", none), (`"1970-01-01T00:00:00Z"`, some(Moment.epoch())))
  fields = `"scene":"7","at":` + "{at}}"
  expect parse(`{"type":"schedule",` + fields).apply_to(edit state) fails :already_shot
  expect state.is_shot("7") and state.scenes["7"].shoots_at == time.parse("2027-03-02T06:00:00Z")
  parse(`{"type":"reshoot",` + fields).apply_to(edit state)
  expect not state.is_shot("7") and state.scenes["7"].shoots_at == expected
}

test "order, spaces at the ends and the encoding of accents aren't changes" {
  first = board_from([director, draft_line(`["ALİ","CAN"]`, "Koş!")])
  second = board_from([director, draft_line(`["CAN ","ALİ"]`, ` Kos\u0327!`)])
  expect first.wanted(slot) == second.wanted(slot)
}

// Every text in these lines is `name`, and each kind of line names the same scene or person.
fn lines_naming(name: Str) -> List<Text> {
  [
    `{"type":"person","name":"@","plays":["@"],"follows":["props"]}`,
    `{"type":"draft","scene":"@","draft":1,"heading":"@","cast":["@"],"props":["@"],`
      + `"speeches":[{"speaker":"@","text":"@"}]}`,
    `{"type":"schedule","scene":"@","at":"1970-01-01T00:00:00Z"}`,
    `{"type":"confirm","person":"@","packet":1}`,
    `{"type":"omit","scene":"@","draft":2}`,
    `{"type":"shot","scene":"@","draft":1}`,
    `{"type":"reshoot","scene":"@","at":null}`,
    `{"type":"lost","person":"@"}`,
  ].map(line => line.replace("@", name))
}

test "in every kind of line, a name means the same however it's padded or encoded" {
  name: Text = "Barış"
  var lines = lines_naming(name)
  odd_one = each(0..8)
  lines[odd_one] = lines_naming(each("Barış ", `\tBarış`, `Barış\u00a0`, `Barıs\u0327`))[odd_one]

  var state = board_from([lines[0], lines[1], lines[2]])
  state.record_sent(state.new_packet(name, [name]), "file", Moment.epoch())
  for line in lines[3..6] { parse(line).apply_to(edit state) }
  expect state.people.keys() == [name] and state.scenes.keys() == [name]
  expect state.scenes[name].draft == Draft { number: 2, content: none }
  expect state.scenes[name].filmed == 1
  parse(lines[6]).apply_to(edit state)
  expect state.scenes[name].filmed is none and state.scenes[name].shoots_at is none
  parse(lines[7]).apply_to(edit state)
  expect state.holding(Slot { person: name, scene: name }).is_lost
  expect state.holding(Slot { person: name, scene: name }).confirmed == script.Page {
    draft: 1,
    shoots_at: Moment.epoch(),
    roles: [name],
    content: Content {
      heading: name,
      cast: [name],
      speeches: [script.Speech { speaker: name, text: name }],
      props: [name],
    },
  }
}

test "case counts in the names of people and scenes" {
  state =
    board_from(["a", "A"].flat_map(name => copy lines_naming(name)[..2]).map(line => line[..]))
  expect state.people.keys() == ["a", "A"] and state.scenes.keys() == ["a", "A"]
}

test "a draft keeps all of a long scene, with its speeches in order" {
  names = List.filled_by(200, n => "{1000 + n}")
  speeches = names.reversed().map(name => NewSpeech { speaker: name, text: "I'm {name}." })
  listed: List<Name> = names.reversed().map(name => Name(name))
  long = NewDraft { scene: "7", draft: 1, heading: "BALL", cast: listed, speeches, props: listed }
  expect long.content().cast == names and long.content().props == names
  expect long.content().speeches.map(speech => copy speech.text)
    == names.reversed().map(name => "I'm {name}.")
}

test "a line that's incomplete or misspelled is refused" {
  line = each(
    `{"type":"draft","scene":"7","draft":1,"heading":"PIER","speeches":[],"props":[]}`,
    `{"type":"person","name":"Elif","play":["Defne"]}`,
    `{"type":"person","name":" "}`,
    `{"type":"omit","scene":"7","draft":0}`,
    `{"type":"shot","scene":"7","draft":0}`,
    `{"type":"shot","scene":"7","draft":null}`,
    `{"type":"schedule","scene":"7","at":"2027-03-02T09:00:00"}`,
    `{"type":"confirm","packet":1}`,
    `{"type":"lost","person":"Elif","scene":"7"}`,
    `{"type":"lunch"}`,
    "hello",
  )

  expect parse(line) fails json.Error { .. }
}

test "every field of every kind of line is needed, but for a person's two lists" {
  line = lines_naming("Ali")[each(0..8)]
  whole = json.parse(line)
  for json.Member { name, .. } in whole.root().entries() {
    var fields = json.decode<json.Tree>(line)
    _ = fields.remove(name)
    if name == "plays" or name == "follows" {
      expect parse(json.encode(fields)) is :person(_)
    } else {
      expect parse(json.encode(fields)) fails json.Error { cause: :missing, .. }
    }
  }
}

// Each is about scene 7, which is at draft 1 to begin with.
const scene_lines: List<Text> = [
  `{"type":"omit","scene":"7","draft":2}`,
  `{"type":"shot","scene":"7","draft":1}`,
  `{"type":"shot","scene":"7","draft":2}`,
  `{"type":"schedule","scene":"7","at":null}`,
  `{"type":"schedule","scene":"7","at":"2040-01-09T09:00:00Z"}`,
  `{"type":"reshoot","scene":"7","at":null}`,
  `{"type":"reshoot","scene":"7","at":"2040-01-09T09:00:00Z"}`,
  `{"type":"reshoot","scene":"7","at":"2040-01-12T09:00:00Z"}`,
]

// Returns the events that were refused.
fn feed(events: [Event], edit state: Board) -> List<Event> {
  var refused = List<Event>()
  for event in events {
    event.apply_to(edit state) catch _ { refused.push(event) }
  }

  refused
}

// Tries a crash after each of the events, and then feeds them all again.
fn expect_replays(saved: Board, unsaved: [Event]) {
  var once = copy saved
  refused = feed(unsaved, edit once)
  for taken_in in 1..=unsaved.size {
    var again = copy saved
    _ = feed(unsaved[..taken_in], edit again)
    _ = feed(unsaved, edit again)
    (right, scene) = (once.scenes["7"], again.scenes["7"])
    expect scene.draft == right.draft

    // A line that was refused for coming too early can't be told from a second try, and so counts.
    if refused.any(event => event is :shot(_)) { continue }
    expect scene.filmed == right.filmed
    if right.filmed is not none and refused.any(event => event is :reshoot(_)) { continue }
    expect scene.shoots_at == right.shoots_at
    if taken_in == unsaved.size { expect again.needed_at(slot) == once.needed_at(slot) }
  }
}

test "any four lines that are fed again leave a scene as it would have been with no crash" {
  events = scene_lines.map(line => parse(line))
  var saved = board_from([director, draft_line("[]", "Gel."), scene_lines[4]])
  saved.record_sent(saved.new_packet(slot.person, ["7"]), "file", Moment.epoch())
  is_shot = each(false, true)
  if is_shot { events[1].apply_to(edit saved) }
  if is_shot and each(false, true) { events[6].apply_to(edit saved) }
  for choices in 0..events.size.pow(4) {
    expect_replays(
      saved,
      List.filled_by(4, at => copy events[choices / events.size.pow(at) % events.size]),
    )
  }
}
