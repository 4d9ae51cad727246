import time
import ./samples { actor, defne_says }
import ./script { Draft }

test "a board reads back, unless any byte of it is changed or it's cut short" {
  var state = Board.new()
  state.assign("Elif", actor)
  state.revise("7", Draft { number: 1, content: defne_says("No.") })
  state.record_sent(state.new_packet("Elif", ["7"]), "file", Moment.epoch())
  saved = encode(state)
  expect decode(saved) is some(same) and same.holdings == state.holdings and encode(same) == saved
  for at in 0..saved.size {
    var damaged = copy saved
    damaged[at] = damaged[at] ^ 1
    expect decode(damaged) is none and decode(saved[..at]) is none
  }
}

// The first build saved this, after both halves of the demo.
const first_board: [u8] = embed "golden/first.board"

test "a board that an earlier build saved is still read, with all that was sent and confirmed" {
  var state = decode(first_board) else panic("it was refused")
  elif = board.Slot { person: "Elif", scene: "7" }
  expect state.holding(elif).confirmed?.draft == 1 and state.standing(elif) == :unconfirmed(4)
  expect state.standing(board.Slot { ..elif, person: "Barış" }) == :unconfirmed(5)
  expect not state.is_shot("7")
  expect state.new_packet("Elif", ["7"]).number == 6
  state.confirm("Elif", 4)
  expect state.holding(elif).confirmed?.draft == 3

  // Nothing in it is lost, until that's said.
  expect state.standing(elif) == :settled
  state.lose_pages("Elif")
  expect state.sheet(elif)?.is_fresh_copy == true

  // The times on its pages count, until a reshoot for a new time.
  shoots_at = state.scenes["7"].shoots_at
  state.schedule("7", none)
  expect shoots_at is not none and state.needed_at(elif) == shoots_at
  state.mark_shot("7", 3)
  state.reshoot("7", none)
  expect state.needed_at(elif) == shoots_at
  state.mark_shot("7", 3)
  state.reshoot("7", Moment.epoch())
  state.schedule("7", none)
  expect state.needed_at(elif) is none
}

// A later build saved this. Elif confirmed scene 7 for the 1st of January 2040 in packet 1. It was
// shot and reopened for the 2nd, which she confirmed in packet 2, and then moved to the 3rd, which
// she was sent in packet 3. A second shot line was undone, and the scene was put off to the 4th, of
// which packet 4 told her.
const reshot_board: [u8] = embed "golden/reshot.board"

test "an earlier build's board still knows which pages were sent since a reshoot" {
  var state = decode(reshot_board) else panic("it was refused")
  elif = board.Slot { person: "Elif", scene: "7" }
  second = time.parse("2040-01-02T09:00:00Z") else panic("that's a time")
  expect state.needed_at(elif) == second
  expect state.call_time(elif, now: second + 1h) == second + 24h

  // The undoing is fed again, and then there's a reshoot for a new time.
  state.mark_shot("7", 1)
  state.reshoot("7", second + 24h)
  expect state.needed_at(elif) == second
  state.mark_shot("7", 1)
  state.reshoot("7", second + 96h)
  expect state.needed_at(elif) == second + 96h
}
