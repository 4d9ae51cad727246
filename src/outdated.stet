// The assistants' list of who holds outdated pages.
import unicode
import ./board { Board, Slot, never_needed }
import ./marks { shooting_time }
import ./script { Page }

fn draft_text(page: Page?, otherwise: Str) -> Text {
  if page is some(known) { "draft {known.draft}" } else { otherwise }
}

fn row(board: Board, slot: Slot) -> List<Text> {
  status = match board.standing(slot) {
    :owed => "not sent yet"
    :unconfirmed(packet) => "packet {packet} not confirmed"
    :settled => panic("a settled slot isn't open")
  }

  [
    shooting_time(board.needed_at(slot)),
    slot.scene,
    slot.person,
    draft_text(board.holding(slot).confirmed, "nothing"),
    draft_text(board.wanted(slot), "cut notice"),
    status,
  ]
}

// A table with a row for each person and scene, and the most pressing first.
pub fn report(board: Board) -> Text {
  var slots = board.open_slots()
  if slots.is_empty() { return "Everybody has confirmed their pages.\n" }

  slots.sort_by(
    slot => ((board.needed_at(slot) else never_needed), slot.scene[..], slot.person[..])
  )
  header: List<Text> = ["NEEDED BY", "SCENE", "PERSON", "CONFIRMED", "NEEDS", "STATUS"]
  unicode.format_table([header] + slots.map(slot => row(board, slot)), [])
}
