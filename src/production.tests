// Plays the writers, the cast and the crew against a running worker. It sees only what they would:
// the lines of output, the packets' files and the assistants' list. It's written from the README,
// and calls none of the worker's code but the format of a time.
import json { Json }
import server/scenarios { HostProcess, read_file, remove_file, start_command, wait }
import ./holding { Sheet }
import ./marks { shooting_time }
import ./reader { expected_scene, read_scenes }
import ./script { Content, Page, Speech }

pub type Who = elif | baris | can  // Can looks after the props, and the others act.
pub type Where = yali | pier | ferry | bazaar | garden
pub data Version { has_defne: Bool, has_omer: Bool, is_angry: Bool, has_gun: Bool }
pub type Hours = Int where 0 <= it <= 8

pub type Step =
  | write(Where, Version?)  // With no version, the scene is omitted.
  | schedule(Where, Hours?)
  | shoot(Where, is_latest: Bool)  // It's filmed from the latest draft, or else from the first.
  | reshoot(Where, Hours?)
  | undo_shot(Where)  // This is a reshoot at the scene's own time.
  | swap_roles
  | lose(Who)
  | confirm(choice: u8)
  | pass_seconds(u8)
  | pass_minutes(u8)
  | restart(is_killed: Bool)
  | move_files_away

data Line {
  lines: Int? = none,
  packet: Int = 0,
  person: Text = "",
  file: Text = "",
  scenes: List<Text> = [],
  rush: Bool = false,
}

Line is Json

data Written {
  draft: Int = 0,
  version: Version? = none,
  at: Moment? = none,
  filmed: Int? = none,
  was_ever_shot: Bool = false,
  undone_at: List<Moment?> = [],
}

// One scene of a packet that somebody was sent. `time` is the page's, until a reshoot at another
// time.
data Received { packet: Int, page: Page?, time: Moment?, heard_at: Moment }

// The last page that somebody confirmed of a scene, and those that they've been sent since.
data Binder {
  confirmed: Page? = none,
  confirmed_time: Moment? = none,
  since: List<Received> = [],
  // From when they lose it until they confirm a later packet, those that had gone out by then.
  lost_with: List<Int>? = none,
}

pub type Production {
  command: Text,
  worker: HostProcess,
  lines_heard: Int = 0,
  exit_code: Int = 0,  // What this run should end with.
  scenes: Map<Text, Written> = Map(),
  is_swapped: Bool = false,
  binders: Map<(Text, Text), Binder> = Map(),
  packets: List<(Int, Text)> = [],
}

// The formatter has to leave the packets as plain text, and take well under a minute.
pub fn Production.start(command: Str) -> Production {
  var production = Production { command, worker: start_command(command) }
  production.tell(`{"type":"person","name":"can","follows":["props"]}`)
  production.tell(role_lines(is_swapped: false))
  for place in Where.all {
    production.scenes[place.name] = Written {}
    for who in Who.all { production.binders[(who.name, place.name)] = Binder {} }
    production.take_step(:write(place, Version {
      has_defne: true,
      has_omer: false,
      is_angry: false,
      has_gun: false,
    }))
  }

  production
}

fn Version.content(self) -> Content {
  var cast = List<Text>()
  if @has_defne { cast.push("DEFNE") }
  if @has_omer { cast.push("OMER") }
  speech = Speech { text: if @is_angry { "A door slams." } else { "Rain." } }
  Content { heading: "NIGHT", cast, speeches: [speech], props: if @has_gun { ["gun"] } else { [] } }
}

fn role(person: Str, is_swapped: Bool) -> Text {
  if (person == "elif") != is_swapped { "DEFNE" } else { "OMER" }
}

fn Production.right_page(self, person: Str, scene: Str) -> Page? {
  Written { draft, version, at, .. } = @scenes[scene]
  whole = (try version).content()
  if person == "can" {
    return Page {
      draft,
      shoots_at: at,
      roles: [],
      content: Content { ..whole, cast: [], speeches: [] },
    }
  }

  character = role(person, @is_swapped)
  if not whole.cast.has(character) { return none }
  Page { draft, shoots_at: at, roles: [character], content: Content { ..whole, props: [] } }
}

fn unnumbered(page: Page?) -> Page? { page.map(known => Page { ..known, draft: 1 }) }

// Whether the scene is shot, and they still have a page of it with every role that they may think
// is theirs.
fn Production.is_over_for(self, person: Text, scene: Text) -> Bool {
  right = @right_page(person, scene) else return false
  binder = @binders[(person, scene)]
  pages = binder.since.map(sent => copy sent.page) + [binder.confirmed]
  @scenes[scene].filmed is not none
    and pages.all(page => page is none or page?.roles == right.roles)
}

fn Production.is_owed_copy(self, person: Text, scene: Text) -> Bool {
  @binders[(person, scene)].lost_with is not none and @right_page(person, scene) is not none
}

fn Binder.has_lost(self, packet: Int) -> Bool { @lost_with is some(lost) and lost.has(packet) }

fn Production.has_been_told(self, person: Text, scene: Text) -> Bool {
  if @is_over_for(person, scene) { return true }
  binder = @binders[(person, scene)]
  if @is_owed_copy(person, scene) and binder.since.all(sent => binder.has_lost(sent.packet)) {
    return false
  }

  latest = if binder.since.last() is some(last) { last.page } else { binder.confirmed }
  unnumbered(latest) == unnumbered(@right_page(person, scene))
}

fn Production.is_up_to_date(self, person: Text, scene: Text) -> Bool {
  if @is_over_for(person, scene) { return true }
  if @is_owed_copy(person, scene) { return false }
  binder = @binders[(person, scene)]
  right = unnumbered(@right_page(person, scene))
  unnumbered(binder.confirmed) == right and binder.since.all(sent => unnumbered(sent.page) == right)
}

// The first of the scene's own time and those on the pages that they may be working from.
fn Production.needed_at(self, person: Text, scene: Text) -> Moment? {
  if @scenes[scene].filmed is not none { return none }
  binder = @binders[(person, scene)]
  times = binder.since.map(sent => sent.time) + [binder.confirmed_time, @scenes[scene].at]
  times.filter_map(time => time).min()
}

fn Production.is_needed_by(self, person: Text, scene: Text, time: Moment) -> Bool {
  @needed_at(person, scene) is some(at) and at <= time
}

// The file has to have the latest of each scene that the line lists, marked against what its reader
// last confirmed, and nothing else.
fn Production.receive(edit self, line: Line) {
  sheets = line.scenes.map(scene => Sheet {
    scene,
    draft: @scenes[scene].draft,
    against: @binders[(line.person, scene)].confirmed,
    page: @right_page(line.person, scene),
    is_fresh_copy: @is_owed_copy(line.person, scene),
  })

  text = read_file("ep/{line.file}") else panic("a packet has no file")
  expect text.starts_with("PACKET {line.packet} for {line.person}\n")
  expect not sheets.is_empty() and read_scenes(text) == sheets.map(expected_scene)
  for sheet in sheets {
    expect not @is_up_to_date(line.person, sheet.scene)
    edit binder = @binders[(line.person, sheet.scene)]
    if sheet.is_fresh_copy { expect not binder.has_lost(line.packet) }
    first = copy binder.since.first_where(sent => sent.packet == line.packet)
    time = if first is some(sent) { sent.time } else { sheet.page?.shoots_at }
    binder.since.retain(sent => sent.packet != line.packet)
    binder.since.push(Received {
      packet: line.packet,
      page: sheet.page,
      time,
      heard_at: Clock.now(),
    })
  }

  if line.rush {
    expect line.scenes.any(scene => @is_needed_by(line.person, scene, Clock.now() + 3h))
  }

  @packets.push_unique((line.packet, line.person))
}

// Takes in the new output. It stops after a `saved` line, and returns whether there was one.
fn Production.listen(edit self) -> Bool {
  output = @worker.stdout()
  for text in output.lines()[@lines_heard..] {
    @lines_heard += 1
    line = json.decode<Line>(text) catch _ { panic("the output isn't JSON") }
    if line.lines is not none { return true }
    @receive(line)
  }

  false
}

// Packets that come out before the line is saved are judged by the model as it was.
fn Production.tell(edit self, line: Str) {
  @worker.type_text("{line}\n")
  wait(100ms)
  expect @listen()
}

fn role_lines(is_swapped: Bool) -> Text {
  lines = ["elif", "baris"].map(
    name => `{"type":"person","name":"` + name + `","plays":["` + role(name, is_swapped) + `"]}`
  )
  lines.join("\n")
}

fn Production.write(edit self, scene: Str, version: Version?) {
  draft = @scenes[scene].draft + 1
  which = `"scene":"` + scene + `","draft":` + "{draft}"
  if version.map(written => written.content()) is some(content) {
    @tell(
      `{"type":"draft",`
        + which
        + `,"heading":"NIGHT","cast":`
        + json.encode(content.cast)
        + `,"props":`
        + json.encode(content.props)
        + `,"speeches":[{"text":"`
        + content.speeches[0].text
        + `"}]}`
    )
  } else {
    @tell(`{"type":"omit",` + which + "}")
  }

  @scenes[scene].draft = draft
  @scenes[scene].version = version
}

fn from_now(hours: Hours?) -> Moment? { hours.map(ahead => Clock.now() + 1h * ahead) }

// `kind` is "schedule" or "reshoot".
fn Production.tell_time(edit self, kind: Str, scene: Str, at: Moment?) {
  time = at.map(moment => "\"{moment}\"") else "null"
  @tell(`{"type":"` + kind + `","scene":"` + scene + `","at":` + "{time}}")
}

fn Production.schedule(edit self, scene: Str, at: Moment?) {
  @tell_time("schedule", scene, at)
  if @scenes[scene].filmed is not none and @scenes[scene].at != at {
    @exit_code = 1
  } else {
    @scenes[scene].at = at
  }
}

fn Production.shoot(edit self, scene: Str, filmed: Int) {
  @tell(`{"type":"shot","scene":"` + scene + `","draft":` + "{filmed}}")
  @scenes[scene].filmed = filmed
  @scenes[scene].was_ever_shot = true
}

fn Production.reshoot(edit self, scene: Str, at: Moment?) {
  @tell_time("reshoot", scene, at)
  if not @scenes[scene].was_ever_shot {
    @exit_code = 1
    return
  }

  was_shot = @scenes[scene].filmed is not none
  if was_shot and @scenes[scene].at == at { @scenes[scene].undone_at.push(at) }
  @scenes[scene].filmed = none
  @scenes[scene].at = at
  if not was_shot or @scenes[scene].undone_at.has(at) { return }
  @scenes[scene].undone_at = []
  for who in Who.all {
    edit binder = @binders[(who.name, scene)]
    binder.confirmed_time = none
    for edit sent in binder.since { sent.time = none }
  }
}

fn Production.confirm(edit self, position: Int) {
  (packet, person) = copy @packets[position]
  @tell(`{"type":"confirm","person":"` + person + `","packet":` + "{packet}}")
  for _, edit binder in @binders {
    at = binder.since.find_where(sent => sent.packet == packet) else continue
    binder.confirmed = binder.since[at].page
    binder.confirmed_time = binder.since[at].time
    binder.since.remove_range(0, at + 1)
    if not binder.has_lost(packet) { binder.lost_with = none }
  }
}

fn Production.lose(edit self, person: Text) {
  @tell(`{"type":"lost","person":"` + person + `"}`)
  lost = @packets.map(packet => packet.0)
  for place in Where.all {
    edit binder = @binders[(person, place.name)]
    had_page = binder.confirmed is not none or binder.since.any(sent => sent.page is not none)
    if had_page or binder.lost_with is not none { binder.lost_with = lost }
  }
}

// This is long enough for the helpers to make all that can be due at once.
const slack = 4m

// Lets the time pass with no news, and checks that all that fell due has gone out. The times are
// the defaults in --help.
fn Production.pass(edit self, minutes: Int) {
  for _ in 0..minutes {
    wait(1m)
    _ = @listen()
  }

  quiet = 1m * minutes
  if quiet < slack { return }
  for (person, scene), binder in @binders {
    is_rushed = @is_needed_by(person, scene, Clock.now() - slack + 3h)
    if not is_rushed and quiet < 30m + slack { continue }
    expect @has_been_told(person, scene)
    if not @is_up_to_date(person, scene) and binder.since.last() is some(last) {
      expect Clock.now() - last.heard_at <= slack + (if is_rushed { 10m } else { 2h })
    }
  }
}

fn Production.check_list(self) {
  list = read_file("ep/outdated.txt") else panic("there's no list")
  (rows, after) = list.cut_text("\n\n")
  listed = rows.lines()[1..].map(row => {
    words = row.words().list()
    (
      copy words.first_where(word => Who.from_name(word) is not none) else "",
      copy words.first_where(word => Where.from_name(word) is not none) else "",
      copy row.cut_text("  ").0,
      row.contains("  fresh copy"),
      row.contains(", new time  "),
    )
  })

  open = @binders.keys().filter(((person, scene)) => not @is_up_to_date(person, scene))
  expected = open.map(((person, scene)) => {
    is_shot = @scenes[scene].filmed is not none
    needed_by: Text = if is_shot { "shot" } else { shooting_time(@needed_at(person, scene)) }
    has_moved = @binders[(person, scene)].confirmed is some(page)
      and @right_page(person, scene) is some(right)
      and page.shoots_at != right.shoots_at
    (person, scene, needed_by, @is_owed_copy(person, scene), has_moved)
  })

  expect listed.sorted() == expected.sorted()
  expect listed.map(row => row.2 == "shot").is_sorted()

  var late = ""
  for scene in @scenes.keys().sorted() {
    Written { draft, filmed, .. } = @scenes[scene]
    if filmed is some(number) and number < draft {
      late.add("Scene {scene}: shot from draft {number}, but the latest is draft {draft}\n")
    }
  }

  expect after == if late.is_empty() { none } else { late }
}

pub fn Production.take_step(edit self, step: Step) {
  match step {
    :write(place, version) => @write(place.name, version)
    :schedule(place, hours) => @schedule(place.name, from_now(hours))
    :shoot(place, is_latest) =>
      @shoot(place.name, if is_latest { @scenes[place.name].draft } else { 1 })
    :reshoot(place, hours) => @reshoot(place.name, from_now(hours))
    :undo_shot(place) => @reshoot(place.name, @scenes[place.name].at)
    :swap_roles => {
      @tell(role_lines(not @is_swapped))
      @is_swapped = not @is_swapped
    }
    :lose(who) => @lose(who.name)
    :confirm(choice) => if not @packets.is_empty() { @confirm(Int(choice) % @packets.size) }
    :pass_seconds(seconds) => wait(1s * Int(seconds))
    :pass_minutes(minutes) => @pass(Int(minutes))
    :restart(is_killed) => {
      @worker.signal(if is_killed { :kill } else { :term })
      wait(1s)
      _ = @listen()
      (@worker, @lines_heard, @exit_code) = (start_command(@command), 0, 0)
      wait(1s)
    }
    :move_files_away => for (packet, _) in @packets {
      file = "ep/packets/{packet}.txt"
      if read_file(file) is not none { remove_file(file) }
    }
  }

  _ = @listen()
  @check_list()
}

// Once the input has ended, everybody has to have been told everything.
pub fn Production.wrap(edit self) {
  @worker.close_input()
  expect @worker.wait_for_exit(slack) == @exit_code
  _ = @listen()
  expect @binders.keys().all(((person, scene)) => @has_been_told(person, scene))
  @check_list()
}
