// Reads a packet's text back as its recipient would, for the tests. It shares no code with
// marks.stet but the format of a time.
import ./holding { Sheet }
import ./marks { shooting_time }
import ./script { Page }

// `before` has the lines that aren't marked as new, and `after` those that aren't marked as gone.
// Each is paired with the title that it's under.
pub data SceneRead {
  title: Text,
  is_cut: Bool = false,
  is_fresh_copy: Bool = false,
  marked_against: Int? = none,
  before: List<(Text, Text)> = [],
  after: List<(Text, Text)> = [],
}

pub fn read_scenes(packet_text: Str) -> List<SceneRead> {
  var scenes = List<SceneRead>(), section = ""
  for line in packet_text.lines() {
    if line.starts_with("SCENE ") { scenes.push(SceneRead { title: line }) }
    if scenes.is_empty() { continue }
    edit scene = scenes[scenes.size - 1]
    if line.starts_with("CUT: ") {
      scene.is_cut = true
    } else if line == "Fresh copy: this replaces the pages that you lost." {
      scene.is_fresh_copy = true
    } else if line.strip_prefix("Marked against draft ") is some(rest) {
      scene.marked_against = rest.cut(',').0.to_int()
    } else if ["    ", "+   ", "-   "].any(mark => line.starts_with(mark)) {
      if line[0] != '+' { scene.before.push((section, line[4..])) }
      if line[0] != '-' { scene.after.push((section, line[4..])) }
    } else if line.starts_with("  ") {
      section = line[2..]
    }
  }

  scenes
}

// What the recipient should be able to read of the sheet, if each of its texts is a single line.
pub fn expected_scene(sheet: Sheet) -> SceneRead {
  title = "SCENE {sheet.scene}, draft {sheet.draft}"
  page = sheet.page else return SceneRead { title, is_cut: true }
  read = SceneRead { title, is_fresh_copy: sheet.is_fresh_copy, after: page_lines(page) }

  // With no confirmed page, a copy is clean, and any other sheet is all new.
  confirmed = sheet.against else {
    return if sheet.is_fresh_copy { SceneRead { ..read, before: read.after } } else { read }
  }

  has_changed = Page { ..confirmed, draft: page.draft } != page
  SceneRead {
    ..read,
    marked_against: if has_changed { confirmed.draft } else { none },
    before: page_lines(confirmed),
  }
}

fn page_lines(page: Page) -> List<(Text, Text)> {
  var lines = List<(Text, Text)>()
  lines.push(("Setting", page.content.heading))
  lines.push(("Shoots", shooting_time(page.shoots_at)))
  for role in page.roles { lines.push(("You play", role)) }
  for name in page.content.cast { lines.push(("Cast", name)) }
  for prop in page.content.props { lines.push(("Props", prop)) }
  for speech in page.content.speeches {
    line = match speech.speaker {
      some(name) => "{name}: {speech.text}"
      none => "({speech.text})"
    }

    lines.push(("Speeches", line))
  }

  lines
}
