// Writes a packet as plain text, with its changes marked.
import diff
import printf
import zone
import ./board { Packet }
import ./holding { Sheet }
import ./script { Page, Speech, reads_the_same }

// Istanbul has kept UTC+3 all year since 2016.
pub fn shooting_time(at: Moment?) -> Text {
  moment = at else return "not scheduled"
  zone.Offset { seconds: 3 * 3600, name: "TRT" }.format("%a %Y-%m-%d %H:%M", moment)
}

table Section | title: Str {
  setting     | "Setting"
  shoots      | "Shoots"
  roles       | "You play"
  cast        | "Cast"
  props       | "Props"
  speeches    | "Speeches"
}

fn speech_text(speech: Speech) -> Text {
  if speech.speaker is some(name) { "{name}: {speech.text}" } else { "({speech.text})" }
}

fn Section.items(self, page: Page) -> List<Text> {
  match self {
    :setting => [page.content.heading]
    :shoots => [shooting_time(page.shoots_at)]
    :roles => page.roles
    :cast => page.content.cast
    :props => page.content.props
    :speeches => page.content.speeches.map(speech_text)
  }
}

// The other ways in which editors break a line.
const line_breaks: List<Text> = ["\r\n", "\r", "\u{b}", "\u{c}", "\u{85}", "\u{2028}", "\u{2029}"]

fn with_plain_spacing(item: Str) -> Text {
  var plain = item.replace("\t", " ")
  for line_break in line_breaks { plain = plain.replace(line_break, "\n") }
  plain
}

// A left-to-right mark comes in with pasted names, and disguises nothing, so it's left as it is.
fn printable(line: Str) -> Text {
  line.split_text("\u{200e}").map(part => printf.replace_control_chars(part)).join("\u{200e}")
}

// Every line of the item gets the mark, so that nothing in a script can pass for one.
fn marked(mark: Str, item: Str) -> Text {
  // Without an empty line before it, a name would lose a U+FEFF that it begins with.
  text = "\n{with_plain_spacing(item)}"
  text.lines()[1..].map(line => "{mark}   {printable(line)}\n").join("")
}

fn marked_items(before: [Text], after: [Text]) -> Text {
  changes = diff.items(before, after).map(change => match change {
    :same(_, at) => marked(" ", after[at])
    :removed(at) => marked("-", before[at])
    :added(at) => marked("+", after[at])
  })

  changes.join("")
}

fn marked_page(against: Page?, page: Page) -> Text {
  var text = ""
  for section in Section.all {
    before = against.map(confirmed => section.items(confirmed)) else []
    items = marked_items(before, section.items(page))
    if not items.is_empty() { text.add("  {section.title}\n{items}") }
  }

  text
}

fn marked_against(confirmed: Page) -> Text {
  "Marked against draft {confirmed.draft}, which you confirmed."
}

fn explanation(sheet: Sheet) -> Text {
  if sheet.page is none {
    return "CUT: this scene no longer needs you. Throw away your pages of it."
  }

  if sheet.is_fresh_copy {
    notice = "Fresh copy: this replaces the pages that you lost."
    if sheet.against is some(confirmed) and not reads_the_same(sheet.page, confirmed) {
      return "{notice}\n{marked_against(confirmed)}"
    }

    return notice
  }

  against = sheet.against else return "All new: you have no confirmed pages of this scene."
  if reads_the_same(sheet.page, against) {
    "Back to draft {against.draft}, as you confirmed it. Ignore the changes sent since."
  } else {
    marked_against(against)
  }
}

fn role_cut_notice(role: Str) -> Text {
  "ROLE CUT: you no longer play {printable(role)} in this scene.\n"
}

fn sheet_text(sheet: Sheet) -> Text {
  notices = sheet.cut_roles.map(role => role_cut_notice(role)).join("")

  // A page that's marked against itself is clean.
  against = if sheet.is_fresh_copy and sheet.against is none { sheet.page } else { sheet.against }
  pages = sheet.page.map(page => notices + marked_page(against, page)) else ""
  name = printf.replace_control_chars(sheet.scene)
  "SCENE {name}, draft {sheet.draft}\n{explanation(sheet)}\n{pages}"
}

pub fn packet_text(packet: Packet) -> Text {
  // Confirming the packet confirms all of its sheets, so none may be missing from it.
  claim every sheet in packet.sheets { result.contains(sheet_text(sheet)) }

  """
    PACKET {packet.number} for {printf.replace_control_chars(packet.person)}
    These pages replace any others that you have of the same scenes. Please confirm them.
    A line with + is new, and one with - is gone.

    {packet.sheets.map(sheet_text).join("\n")}
    """
}
