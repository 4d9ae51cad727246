import ./samples { actor, defne_says, without_defne }
import ./script { Content }

const elif = Slot { person: "Elif", scene: "7" }

// An actor's page has no props.
fn as_elif_sees(text: Str) -> Content { Content { ..defne_says(text), props: [] } }

fn Board.write(edit self, number: Int, content: Content?) {
  @revise("7", Draft { number, content })
}

fn Board.send(edit self) -> Packet {
  packet = @new_packet("Elif", ["7"])
  @record_sent(packet, "file", Moment.epoch())
  packet
}

// Elif has been sent draft 1 in packet 1.
fn board_after_first_packet() -> Board {
  var board = Board.new()
  board.assign("Elif", actor)
  board.write(1, defne_says("One."))
  _ = board.send()
  board
}

test "a sheet is marked against the confirmed draft, however many came between" {
  var board = board_after_first_packet()
  expect board.sheet(elif) is some(Sheet { against: none, .. })
  board.confirm("Elif", 1)
  expect board.sheet(elif) is none
  for number in 2..=5 {
    board.write(number, defne_says("Take {number}."))
    sheet = copy board.send().sheets[0]
    expect sheet.against?.content == as_elif_sees("One.")
    expect sheet.page?.content == as_elif_sees("Take {number}.")
  }

  board.confirm("Elif", 3)
  expect board.sheet(elif)?.against?.draft == 3
}

test "an actor is owed a notice of a cut, an omission or a recasting" {
  var board = board_after_first_packet()
  if each(true, false) { board.confirm("Elif", 1) }
  match each(0..3) {
    0 => board.write(2, without_defne())
    1 => board.write(2, none)
    else => board.assign("Elif", Duties {})
  }

  expect board.standing(elif) == :owed
  expect board.send().sheets is [Sheet { page: none, .. }]
  board.confirm("Elif", 2)
  expect board.standing(elif) == :settled
}

test "a packet is overtaken by any newer draft, a new time or a confirmation" {
  var board = board_after_first_packet()
  board.write(2, defne_says("Two."))
  packet = board.new_packet("Elif", ["7"])
  board.revise("8", Draft { number: 1, content: defne_says("Elsewhere.") })
  expect board.is_current(packet)
  match each(0..3) {
    0 => board.write(3, defne_says("Two."))
    1 => board.schedule("7", Moment.epoch())
    else => board.confirm("Elif", 1)
  }

  expect not board.is_current(packet)
}

test "a draft that arrives late or reuses a number is refused, but a repeat isn't" {
  var board = board_after_first_packet()
  board.write(3, defne_says("Three."))
  board.write(3, defne_says("Three."))
  expect board.write(2, defne_says("Two.")) fails :older_draft
  expect board.write(3, defne_says("Other.")) fails :conflicting_draft
  expect board.wanted(elif)?.content == as_elif_sees("Three.")
}

test "people can only confirm what they were sent" {
  var board = board_after_first_packet()
  board.assign("Barış", actor)
  unsent = board.new_packet("Elif", ["7"])
  expect board.confirm("Barış", 1) fails :not_their_packet
  expect board.confirm("Elif", unsent.number) fails :not_their_packet
  expect board.standing(elif) == :unconfirmed(1)
}

test "news of a scene that's put off is needed by its old time, until it's confirmed" {
  (today, next_week) = (Moment.epoch() + 2h, Moment.epoch() + 168h)
  var board = board_after_first_packet()
  expect board.needed_at(elif) is none
  board.schedule("7", today)
  _ = board.send()
  board.schedule("7", next_week)
  expect board.needed_at(elif) == today
  board.confirm("Elif", board.send().number)
  expect board.needed_at(elif) == next_week
}

test "a packet and its confirmation reach each of its scenes, and nobody else's" {
  var board = Board.new()
  scenes = List.filled_by(30, n => "{n}")
  for scene in scenes {
    board.revise(scene, Draft { number: 1, content: defne_says(scene) })
  }

  for person in ["Elif", "Understudy"] {
    board.assign(person, actor)
    board.record_sent(board.new_packet(person, scenes[1..]), "file", Moment.epoch())
  }

  board.confirm("Elif", 1)
  expect board.standing(Slot { person: "Elif", scene: "0" }) == :owed
  for scene in scenes[1..] {
    expect board.holding(Slot { person: "Elif", scene }).confirmed?.content == as_elif_sees(scene)
    expect board.standing(Slot { person: "Elif", scene }) == :settled
    expect board.standing(Slot { person: "Understudy", scene }) == :unconfirmed(2)
  }
}

test "a notice of a lost role can be resent, and a respelled role isn't lost" {
  var board = board_after_first_packet()
  board.assign("Elif", Duties { plays: ["DEFNE", "Ömer"] })
  expect board.send().sheets[0].cut_roles.is_empty()
  board.assign("Elif", actor)
  expect board.send().sheets[0].cut_roles == ["Ömer"] and board.can_resend(3)
}

test "a scene can be shot from any draft up to the latest, which may be an omission" {
  var board = board_after_first_packet()
  board.schedule("8", Moment.epoch())
  expect board.mark_shot(each("8", "9"), 1) fails :no_such_draft
  expect board.mark_shot("7", 2) fails :no_such_draft
  expect board.scenes.keys() == ["7", "8"] and not board.is_shot("7") and not board.is_shot("8")
  board.write(3, none)
  for filmed in [3, 1, 2, 2] {
    board.mark_shot("7", filmed)
    expect board.scenes["7"].filmed == filmed
  }
}

test "nobody is owed a shot scene, late drafts included, but its packets can be confirmed" {
  var board = board_after_first_packet()
  board.mark_shot("7", 1)
  expect board.open_slots().is_empty() and not board.can_resend(1)
  board.assign("Understudy", actor)
  board.write(2, defne_says("Two."))
  expect board.is_shot("7") and board.open_slots().is_empty()
  board.confirm("Elif", 1)
  expect board.holding(elif).confirmed?.draft == 1 and board.open_slots().is_empty()
}

test "a cut from a shot scene is told as any other, whichever came first" {
  var board = board_after_first_packet()
  if each(true, false) { board.confirm("Elif", 1) }
  var never_shot = copy board
  if each(true, false) { board.mark_shot("7", 1) }
  (content, duties) = each(
    (without_defne(), actor),
    (defne_says("One."), Duties {}),
    (without_defne(), Duties { ..actor, follows: [:props] }),
    (defne_says("One."), Duties { plays: ["Ömer"] }),
  )

  board.write(2, content)
  board.assign("Elif", duties)
  never_shot.write(2, content)
  never_shot.assign("Elif", duties)
  board.mark_shot("7", 1)
  expect board.standing(elif) == :owed and board.send() == never_shot.send()
  expect board.standing(elif) == :unconfirmed(2) and board.can_resend(2)

  // Once they know, they hear no more of it.
  board.confirm("Elif", 2)
  board.write(3, Content { ..content, heading: "PIER" })
  expect board.standing(elif) == :settled
}

test "a cut that's taken back while the scene is shot isn't sent again" {
  var board = board_after_first_packet()
  board.mark_shot("7", 1)
  board.write(2, without_defne())
  _ = board.send()
  board.write(3, defne_says("Three."))
  expect board.standing(elif) == :settled and not board.can_resend(2)
}

test "only a scene that was shot can be reopened, and that any number of times" {
  var board = board_after_first_packet()
  expect board.reshoot("9", none) fails :never_shot
  expect board.reshoot("7", Moment.epoch()) fails :never_shot
  for _ in 0..3 {
    board.mark_shot("7", 1)
    board.reshoot("7", none)
    expect board.scenes.keys() == ["7"] and board.standing(elif) == :unconfirmed(1)
  }
}

test "a reshoot of a reopened scene does just what a schedule line would" {
  var board = board_after_first_packet()
  board.mark_shot("7", 1)
  board.reshoot("7", each(none, some(Moment.epoch())))
  var scheduled = copy board
  at = each(none, some(Moment.epoch()), some(Moment.epoch() + 24h))
  board.reshoot("7", at)
  scheduled.schedule("7", at)
  expect board.scenes == scheduled.scenes and board.holdings == scheduled.holdings
}

test "a reshoot's pages are marked against what was confirmed, before the shot line or since" {
  var board = board_after_first_packet()
  board.write(2, defne_says("Two."))
  _ = board.send()
  board.confirm("Elif", 1)
  board.mark_shot("7", 2)
  board.write(3, defne_says("Three."))
  last_confirmed = each(1, 2)
  board.confirm("Elif", last_confirmed)
  if each(true, false) { board.lose_pages("Elif") }
  board.reshoot("7", Moment.epoch())
  expect board.send().sheets is [sheet] and sheet.against?.draft == last_confirmed
  expect board.sheet(elif)?.page?.content == as_elif_sees("Three.")
}

test "times on pages from before a reshoot don't count, and those on later pages do" {
  var board = board_after_first_packet()
  confirms = each("early", "late", "never")
  for month in 1..=3 {
    at = Moment.epoch() + 720h * month
    before = board.send().number
    if confirms == "early" { board.confirm("Elif", before) }
    board.mark_shot("7", 1)
    board.reshoot("7", at)
    if confirms == "late" { board.confirm("Elif", before) }
    expect board.needed_at(elif) == at and board.call_time(elif, Moment.epoch()) == at

    after = board.send().number
    if confirms != "never" { board.confirm("Elif", after) }
    board.schedule("7", at + 24h)
    expect board.needed_at(elif) == at and board.call_time(elif, Moment.epoch()) == at
  }
}

test "a page that's made before a reshoot line, and sent after it, is a later page" {
  var board = board_after_first_packet()
  board.schedule("7", Moment.epoch())
  board.assign("Elif", Duties { plays: ["Ömer"] })
  board.mark_shot("7", 1)
  packet = board.new_packet("Elif", ["7"])
  board.reshoot("7", Moment.epoch() + 1h)
  board.schedule("7", Moment.epoch())
  expect board.is_current(packet)
  board.record_sent(packet, "file", Moment.epoch())
  board.schedule("7", none)
  expect board.needed_at(elif) == Moment.epoch()
}

test "a lost page is owed as a fresh copy, until a later packet is confirmed" {
  var board = board_after_first_packet()
  confirms = each("before", "after", "once it's sent", "never")
  if confirms == "before" { board.confirm("Elif", 1) }
  board.lose_pages("Elif")
  if confirms == "after" { board.confirm("Elif", 1) }
  expect board.standing(elif) == :owed and not board.can_resend(1)
  expect board.send().sheets is [Sheet { is_fresh_copy: true, draft: 1, .. }]
  if confirms == "once it's sent" { board.confirm("Elif", 1) }
  expect board.standing(elif) == :unconfirmed(2)
  expect board.can_resend(2) == (confirms != "once it's sent")
  board.confirm("Elif", 2)
  expect board.standing(elif) == :settled

  board.write(2, defne_says("Two."))
  expect board.send().sheets is [sheet] and not sheet.is_fresh_copy and sheet.against?.draft == 1
}

test "a copy has the latest draft, and an earlier copy that's confirmed is marked against" {
  var board = board_after_first_packet()
  board.confirm("Elif", 1)
  board.lose_pages("Elif")
  for number in 2..=3 {
    board.write(number, defne_says("Take {number}."))
    expect board.send().sheets is [sheet] and sheet.is_fresh_copy and sheet.draft == number
  }

  board.confirm("Elif", 2)
  expect board.standing(elif) == :unconfirmed(3)
  expect board.sheet(elif) is some(sheet) and not sheet.is_fresh_copy and sheet.against?.draft == 2
}

test "a copy that's lost too isn't resent, and confirming it doesn't count" {
  var board = board_after_first_packet()
  board.lose_pages("Elif")
  _ = board.send()
  board.lose_pages("Elif")
  expect board.standing(elif) == :owed and not board.can_resend(2)
  board.confirm("Elif", 2)
  expect board.standing(elif) == :owed and board.sheet(elif)?.is_fresh_copy == true
}

test "losing pages overtakes a marked packet, but not a copy that has yet to be sent" {
  var board = board_after_first_packet()
  board.write(2, defne_says("Two."))
  marked = board.new_packet("Elif", ["7"])
  board.lose_pages("Elif")
  expect not board.is_current(marked)

  fresh = board.new_packet("Elif", ["7"])
  board.lose_pages("Elif")
  expect board.is_current(fresh)
  board.record_sent(fresh, "file", Moment.epoch())
  board.confirm("Elif", fresh.number)
  expect board.standing(elif) == :settled
}

test "confirming an earlier page overtakes a copy, and the next is marked against that page" {
  var board = board_after_first_packet()
  board.write(2, defne_says("Two."))
  board.lose_pages("Elif")
  clean = board.new_packet("Elif", ["7"])
  board.confirm("Elif", 1)
  expect not board.is_current(clean)
  expect board.send().sheets is [sheet] and sheet.is_fresh_copy and sheet.against?.draft == 1
}

test "only somebody who is known can lose pages, and only those that they were sent" {
  var board = board_after_first_packet()
  board.assign("Understudy", actor)
  first = board.new_packet("Understudy", ["7"])
  before = copy board.holdings
  expect board.lose_pages("Zeynep") fails :no_such_person
  board.lose_pages("Understudy")
  expect board.holdings == before and board.is_current(first)

  board.revise("8", Draft { number: 1, content: defne_says("Elsewhere.") })
  board.lose_pages("Elif")
  expect board.new_packet("Elif", ["7", "8"]).sheets.map(sheet => sheet.is_fresh_copy)
    == [true, false]
}

test "somebody who loses their pages still hears of a cut, whichever came first" {
  var board = board_after_first_packet()
  if each(true, false) { board.confirm("Elif", 1) }
  if each(true, false) { board.mark_shot("7", 1) }
  loses = each("before the cut", "before the notice", "after the notice")
  if loses == "before the cut" { board.lose_pages("Elif") }
  board.write(2, without_defne())
  if loses == "before the notice" { board.lose_pages("Elif") }
  expect board.standing(elif) == :owed
  expect board.send().sheets is [Sheet { page: none, is_fresh_copy: false, .. }]
  if loses == "after the notice" { board.lose_pages("Elif") }
  expect board.standing(elif) == :unconfirmed(2) and board.can_resend(2)
  board.confirm("Elif", 2)
  expect board.standing(elif) == :settled
}

test "a cut that's taken back brings a copy, unless it was confirmed before the pages were lost" {
  var board = board_after_first_packet()
  board.confirm("Elif", 1)
  board.write(2, without_defne())
  _ = board.send()
  is_confirmed = each(true, false)
  if is_confirmed { board.confirm("Elif", 2) }
  board.lose_pages("Elif")
  board.write(3, defne_says("One."))
  board.confirm("Elif", 2)
  expect board.send().sheets is [sheet] and sheet.is_fresh_copy != is_confirmed
}

test "a copy tells of a role that was on a lost page, even if the scene is shot" {
  var board = board_after_first_packet()
  if each(true, false) { board.mark_shot("7", 1) }
  board.assign("Elif", Duties { plays: ["Ömer"] })
  if each(true, false) { _ = board.send() }
  board.lose_pages("Elif")
  expect board.standing(elif) == :owed
  expect board.send().sheets is [sheet] and sheet.is_fresh_copy and sheet.cut_roles == ["Defne"]
}

test "a shot scene's copy waits for its reshoot, whichever came first" {
  var board = board_after_first_packet()
  if each(true, false) { board.mark_shot("7", 1) }
  board.lose_pages("Elif")
  board.mark_shot("7", 1)
  board.confirm("Elif", 1)
  expect board.open_slots().is_empty()
  board.reshoot("7", none)
  expect board.standing(elif) == :owed and board.sheet(elif)?.is_fresh_copy == true
}
