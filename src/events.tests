import time
import ./board { Slot }

fn board_from(lines: [Str]) -> Board {
  var result = Board.new()
  for line in lines { parse(line).apply_to(edit result) }
  result
}

const director = `{"type":"person","name":"Ayşe","follows":["cast","speeches","props"]}`
const slot = Slot { person: "Ayşe", scene: "7" }

fn draft_line(cast: Str, text: Str) -> Text {
  `{"type":"draft","scene":"7","draft":1,"heading":"PIER","props":["tea"],"cast":`
    + cast
    + `,"speeches":[{"text":"Rain."},{"speaker":"ALİ","text":"`
    + text
    + `"}]}`
}

test "people, drafts and times reach the board" {
  scheduled = `{"type":"schedule","scene":"7","at":"2027-03-02T09:00:00+03:00"}`
  page = board_from([scheduled, draft_line(`["ALİ"]`, "Gel."), director]).wanted(slot)
  expect page?.shoots_at == time.parse("2027-03-02T06:00:00Z")
  expect page?.content == Content {
    heading: "PIER",
    cast: ["ALİ"],
    speeches: [script.Speech { text: "Rain." }, script.Speech { speaker: "ALİ", text: "Gel." }],
    props: ["tea"],
  }
}

test "a scene can be omitted, or taken off the schedule" {
  result = board_from([
    director,
    draft_line("[]", "Gel."),
    `{"type":"schedule","scene":"7","at":"2027-03-02T09:00:00Z"}`,
    `{"type":"schedule","scene":"7","at":null}`,
    `{"type":"omit","scene":"7","draft":2}`,
  ])

  expect result.wanted(slot) is none and result.scenes["7"].shoots_at is none
}

test "order, spaces at the ends and the encoding of accents aren't changes" {
  first = board_from([director, draft_line(`["ALİ","CAN"]`, "Koş!")])
  second = board_from([director, draft_line(`["CAN ","ALİ"]`, ` Kos\u0327!`)])
  expect first.wanted(slot) == second.wanted(slot)
}

test "a line that's incomplete or misspelled is refused" {
  line = each(
    `{"type":"draft","scene":"7","draft":1,"heading":"PIER","speeches":[],"props":[]}`,
    `{"type":"person","name":"Elif","play":["Defne"]}`,
    `{"type":"person","name":" "}`,
    `{"type":"omit","scene":"7","draft":0}`,
    `{"type":"schedule","scene":"7","at":"2027-03-02T09:00:00"}`,
    `{"type":"confirm","packet":1}`,
    `{"type":"lunch"}`,
    "hello",
  )

  expect parse(line) fails json.Error { .. }
}
