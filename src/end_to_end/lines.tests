// The lines that the end-to-end tests feed in and expect back. Each ends with a line break, so they
// can be joined with +.
import json

fn quoted(text: Str) -> Text { json.encode(text) }

// `fields` is the JSON of the line's other members.
fn line(kind: Str, fields: Str) -> Text { "\{\"type\":\"{kind}\",{fields}}\n" }

pub fn person(name: Text, plays: List<Text> = [], follows: List<Text> = []) -> Text {
  duties = "\"plays\":{json.encode(plays)},\"follows\":{json.encode(follows)}"
  line("person", "\"name\":{quoted(name)},{duties}")
}

// Crew who are named "1", "2" and so on.
pub fn crew(count: Size, follows: Text = "props") -> Text {
  List.filled_by(count, n => person("{n + 1}", follows: [follows])).join("")
}

// Each speech is a speaker and their words. The only prop is a letter.
pub fn draft(scene: Str, number: Int, speeches: [(Str, Str)], cast: List<Text> = []) -> Text {
  spoken = speeches.map(((name, text)) => "\{\"speaker\":{quoted(name)},\"text\":{quoted(text)}}")
  fields: List<Text> = [
    "\"scene\":{quoted(scene)},\"draft\":{number}",
    `"heading":"INT. YALI - NIGHT","props":["letter"]`,
    "\"cast\":{json.encode(cast)},\"speeches\":[{spoken.join(",")}]",
  ]

  line("draft", fields.join(","))
}

pub fn omit(scene: Str, number: Int) -> Text {
  line("omit", "\"scene\":{quoted(scene)},\"draft\":{number}")
}

fn scene_and_time(scene: Str, at: Moment?) -> Text {
  time = at.map(moment => "\"{moment}\"") else "null"
  "\"scene\":{quoted(scene)},\"at\":{time}"
}

pub fn schedule(scene: Str, at: Moment?) -> Text { line("schedule", scene_and_time(scene, at)) }
pub fn reshoot(scene: Str, at: Moment?) -> Text { line("reshoot", scene_and_time(scene, at)) }

pub fn shot(scene: Str, filmed: Int) -> Text {
  line("shot", "\"scene\":{quoted(scene)},\"draft\":{filmed}")
}

pub fn confirm(name: Str, packet: Int) -> Text {
  line("confirm", "\"person\":{quoted(name)},\"packet\":{packet}")
}

pub fn lost(name: Str) -> Text { line("lost", "\"person\":{quoted(name)}") }

pub fn saved_line(lines: Int) -> Text { line("saved", "\"lines\":{lines}") }

pub fn packet_line(
  packet: Int,
  name: Str,
  scenes: List<Text>,
  rush: Bool = false,
  resend: Bool = false,
) -> Text {
  fields: List<Text> = [
    "\"packet\":{packet},\"person\":{quoted(name)},\"file\":\"packets/{packet}.pdf\"",
    "\"scenes\":{json.encode(scenes)},\"rush\":{rush},\"resend\":{resend}",
  ]

  line("packet", fields.join(","))
}

pub const elif = person("Elif", plays: ["Defne"])
pub const baris = person("Barış", plays: ["Ömer"])

// Most tests follow scene 7 from its first draft to one of these two second drafts.
pub const first_draft = draft("7", 1, [("DEFNE", "No.")])
pub const second_draft = draft("7", 2, [("DEFNE", "Yes.")])
pub const draft_without_defne = draft("7", 2, [("ÖMER", "Alone at last.")])

// This is an hour after the simulated clock starts.
pub const shoots_soon = `{"type":"schedule","scene":"7","at":"2027-03-01T10:00:00Z"}` + "\n"

// This is 14:00 on 2020-01-06 in Istanbul.
pub const long_past = Moment.from_seconds(1_578_308_400)
pub const far_ahead = long_past + 24h * 7305
