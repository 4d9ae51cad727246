import ./samples { actor, defne_says }
import ./script { Draft }

test "a board reads back, unless any byte of it is changed or it's cut short" {
  var state = Board.new()
  state.assign("Elif", actor)
  state.revise("7", Draft { number: 1, content: defne_says("No.") })
  state.record_sent(state.new_packet("Elif", ["7"]), "file", Moment.epoch())
  saved = encode(state)
  expect decode(saved) is some(same) and same.holdings == state.holdings and encode(same) == saved
  for at in 0..saved.size {
    var damaged = copy saved
    damaged[at] = damaged[at] ^ 1
    expect decode(damaged) is none and decode(saved[..at]) is none
  }
}
