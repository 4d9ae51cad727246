// The assistants' list of who holds outdated pages.
import unicode
import ./board { Board, Slot, never_needed }
import ./marks { shooting_time }
import ./script { Page }

fn confirmed_text(confirmed: Page?) -> Text {
  if confirmed is some(page) { "draft {page.draft}" } else { "nothing" }
}

fn needs_text(confirmed: Page?, wanted: Page?) -> Text {
  page = wanted else return "cut notice"
  has_moved = confirmed is some(held) and held.shoots_at != page.shoots_at
  if has_moved { "draft {page.draft}, new time" } else { "draft {page.draft}" }
}

fn row(board: Board, slot: Slot) -> List<Text> {
  proved require board.standing(slot) is not :settled
  claim result is [_, scene, person, ..] and scene == slot.scene and person == slot.person

  status = match board.standing(slot) {
    :owed => "not sent yet"
    :unconfirmed(packet) => "packet {packet} not confirmed"
    :settled => panic("a settled slot isn't open")
  }

  [
    shooting_time(board.needed_at(slot)),
    slot.scene,
    slot.person,
    confirmed_text(board.holding(slot).confirmed),
    needs_text(board.holding(slot).confirmed, board.wanted(slot)),
    status,
  ]
}

// The heading, and a row for each person and scene, with the most pressing first.
fn rows(board: Board, take slots: List<Slot>) -> List<List<Text>> {
  proved require every slot in slots { board.standing(slot) is not :settled }
  claim result.size == (old slots).size + 1
  claim every slot in old slots { result.has(row(board, slot)) }

  slots.sort_by(
    slot => ((board.needed_at(slot) else never_needed), slot.scene[..], slot.person[..])
  )
  header: List<Text> = ["NEEDED BY", "SCENE", "PERSON", "CONFIRMED", "NEEDS", "STATUS"]
  [header] + slots.map(slot => row(board, slot))
}

const all_clear = "Everybody has confirmed their pages.\n"

pub fn report(board: Board) -> Text {
  claim result
    == if board.open_slots().is_empty() {
      all_clear
    } else {
      unicode.format_table(rows(board, board.open_slots()), [])
    }

  slots = board.open_slots()
  if slots.is_empty() { all_clear } else { unicode.format_table(rows(board, slots), []) }
}
