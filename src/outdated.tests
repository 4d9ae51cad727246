import ./samples { actor, defne_says, props_master, without_defne }
import ./script { Draft }

test "the list has everybody who isn't settled, and the soonest scene first" {
  var state = Board.new()
  state.assign("Elif", actor)
  state.assign("Barış", props_master)
  expect report(state) == "Everybody has confirmed their pages.\n"

  for scene in ["7", "9"] {
    state.revise(scene, Draft { number: 1, content: defne_says("No.") })
  }

  state.schedule("9", Moment.epoch())
  state.record_sent(state.new_packet("Elif", ["7", "9"]), "file", Moment.epoch())
  state.record_sent(state.new_packet("Barış", ["9"]), "file", Moment.epoch())
  state.confirm("Elif", 1)
  state.revise("9", Draft { number: 2, content: without_defne() })
  expect report(state) == """
    NEEDED BY             SCENE  PERSON  CONFIRMED  NEEDS       STATUS
    Thu 1970-01-01 03:00  9      Barış   nothing    draft 2     packet 2 not confirmed
    Thu 1970-01-01 03:00  9      Elif    draft 1    cut notice  not sent yet
    not scheduled         7      Barış   nothing    draft 1     not sent yet

    """

  state.schedule("7", Moment.epoch())
  expect report(state).contains("7      Elif    draft 1    draft 1, new time  not sent yet")
}
