// Writes a packet as plain text, with its changes marked.
import diff
import zone
import ./board { Packet }
import ./holding { Sheet }
import ./printing
import ./script { Page, Speech, reads_the_same }

// Istanbul has kept UTC+3 all year since 2016.
pub fn shooting_time(at: Moment?) -> Text {
  moment = at else return "not scheduled"
  zone.Offset { seconds: 3 * 3600, name: "TRT" }.format("%a %Y-%m-%d %H:%M", moment)
}

table Section | title: Str {
  setting     | "Setting"
  shoots      | "Shoots"
  roles       | "You play"
  cast        | "Cast"
  props       | "Props"
  speeches    | "Speeches"
}

fn speech_text(speech: Speech) -> Text {
  if speech.speaker is some(name) { "{name}: {speech.text}" } else { "({speech.text})" }
}

fn Section.items(self, page: Page) -> List<Text> {
  match self {
    :setting => [page.content.heading]
    :shoots => [shooting_time(page.shoots_at)]
    :roles => page.roles
    :cast => page.content.cast
    :props => page.content.props
    :speeches => page.content.speeches.map(speech_text)
  }
}

// Every line of the item gets the mark, so that nothing in a script can pass for one.
fn marked(mark: Str, item: Str) -> Text {
  printing.page_lines(item).map(line => "{mark}   {line}\n").join("")
}

fn marked_items(before: [Text], after: [Text]) -> Text {
  changes = diff.items(before, after).map(change => match change {
    :same(_, at) => marked(" ", after[at])
    :removed(at) => marked("-", before[at])
    :added(at) => marked("+", after[at])
  })

  changes.join("")
}

fn marked_page(against: Page?, page: Page) -> Text {
  var text = ""
  for section in Section.all {
    before = against.map(confirmed => section.items(confirmed)) else []
    items = marked_items(before, section.items(page))
    if not items.is_empty() { text.add("  {section.title}\n{items}") }
  }

  text
}

// How a sheet's page is shown. `confirmed` is the page that its reader last confirmed.
type Marking =
  | all_new                            // They've confirmed none, so every line is marked as new.
  | changed(confirmed: read Page)      // What differs is marked.
  | taken_back(confirmed: read Page)   // They were sent a change that no longer stands.
  | clean_copy                         // A fresh copy with no change, or with nothing confirmed.
  | marked_copy(confirmed: read Page)  // A fresh copy in which what differs is marked.

fn marking_of(sheet: Sheet, page: Page) -> Marking {
  confirmed = sheet.against else return if sheet.is_fresh_copy { :clean_copy } else { :all_new }
  if reads_the_same(page, confirmed) {
    if sheet.is_fresh_copy { :clean_copy } else { :taken_back(confirmed) }
  } else {
    if sheet.is_fresh_copy { :marked_copy(confirmed) } else { :changed(confirmed) }
  }
}

const fresh_copy_notice = "Fresh copy: this replaces the pages that you lost."

fn marked_against(confirmed: Page) -> Text {
  "Marked against draft {confirmed.draft}, which you confirmed."
}

fn Marking.explanation(self) -> Text {
  match self {
    :all_new => "All new: you have no confirmed pages of this scene."
    :changed(confirmed) => marked_against(confirmed)
    :taken_back(confirmed) =>
      "Back to draft {confirmed.draft}, as you confirmed it. Ignore the changes sent since."
    :clean_copy => fresh_copy_notice
    :marked_copy(confirmed) => "{fresh_copy_notice}\n{marked_against(confirmed)}"
  }
}

fn Marking.page_text(self, page: Page) -> Text {
  match self {
    :all_new => marked_page(against: none, page)
    :changed(confirmed) | :marked_copy(confirmed) => marked_page(against: confirmed, page)
    :taken_back(_) | :clean_copy => marked_page(against: page, page)
  }
}

const cut_notice = "CUT: this scene no longer needs you. Throw away your pages of it."

fn role_cut_notice(role: Str) -> Text {
  "ROLE CUT: you no longer play {printing.page_line(role)} in this scene.\n"
}

fn sheet_text(sheet: Sheet) -> Text {
  title = "SCENE {printing.label(sheet.scene)}, draft {sheet.draft}"
  page = sheet.page else return "{title}\n{cut_notice}\n"
  marking = marking_of(sheet, page)
  notices = sheet.cut_roles.map(role => role_cut_notice(role)).join("")
  "{title}\n{marking.explanation()}\n{notices}{marking.page_text(page)}"
}

pub fn packet_text(packet: Packet) -> Text {
  // Confirming the packet confirms all of its sheets, so none may be missing from it.
  claim every sheet in packet.sheets { result.contains(sheet_text(sheet)) }

  """
    PACKET {packet.number} for {printing.label(packet.person)}
    These pages replace any others that you have of the same scenes. Please confirm them.
    A line with + is new, and one with - is gone.

    {packet.sheets.map(sheet_text).join("\n")}
    """
}
