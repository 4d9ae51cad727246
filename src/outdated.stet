// The assistants' list of who holds outdated pages.
import unicode
import ./board { Board, Slot, never_needed }
import ./marks { shooting_time }
import ./script { Page }

fn confirmed_text(confirmed: Page?) -> Text {
  if confirmed is some(page) { "draft {page.draft}" } else { "nothing" }
}

fn needs_text(confirmed: Page?, wanted: Page?) -> Text {
  page = wanted else return "cut notice"
  has_moved = confirmed is some(held) and held.shoots_at != page.shoots_at
  if has_moved { "draft {page.draft}, new time" } else { "draft {page.draft}" }
}

fn row(board: Board, slot: Slot) -> List<Text> {
  status = match board.standing(slot) {
    :owed => "not sent yet"
    :unconfirmed(packet) => "packet {packet} not confirmed"
    :settled => panic("a settled slot isn't open")
  }

  [
    shooting_time(board.needed_at(slot)),
    slot.scene,
    slot.person,
    confirmed_text(board.holding(slot).confirmed),
    needs_text(board.holding(slot).confirmed, board.wanted(slot)),
    status,
  ]
}

// A table with a row for each person and scene, and the most pressing first.
pub fn report(board: Board) -> Text {
  var slots = board.open_slots()
  if slots.is_empty() { return "Everybody has confirmed their pages.\n" }

  slots.sort_by(
    slot => ((board.needed_at(slot) else never_needed), slot.scene[..], slot.person[..])
  )
  header: List<Text> = ["NEEDED BY", "SCENE", "PERSON", "CONFIRMED", "NEEDS", "STATUS"]
  unicode.format_table([header] + slots.map(slot => row(board, slot)), [])
}
