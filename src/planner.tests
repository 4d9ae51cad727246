import ./samples { actor, defne_says, props_master }
import ./script { Draft }

const start = Moment.from_seconds(1_800_000_000)  // This is in January 2027.

// A board and a planner, with Elif as the only person to begin with.
type Office {
  board: Board,
  planner: Planner,
  now: Moment = start,
  wake_at: Moment? = start,
  has_files: Bool = true,
}

fn Office.new() -> Office {
  var state = Board.new()
  state.assign("Elif", actor)
  policy = Policy { gather: 30m, rush: 3h, resend: 2h, rush_resend: 10m }
  Office { board: state, planner: Planner.new(policy) }
}

fn Office.rewrite(edit self, scene: Str) {
  number = (@board.scenes.get(scene)?.draft?.number else 0) + 1
  @board.revise(scene, Draft { number, content: defne_says("Take {number}.") })
}

// Plans at this time after the start, and describes the packets as in "1 Elif 7+9, 2 again".
fn Office.plan(edit self, time: Duration, free_helpers: Int = 3) -> Text {
  @now = start + time
  plan = @planner.plan(edit @board, @now, free_helpers, _ => @has_files)
  @wake_at = plan.wake_at
  (plan.started.map(describe) + plan.resent.map(number => "{number} again")).join(", ")
}

fn describe(packet: Packet) -> Text {
  "{packet.number} {packet.person} {packet.sheets.map(sheet => copy sheet.scene).join("+")}"
}

// Returns whether the packet was sent.
fn Office.finish(edit self, number: PacketNumber) -> Bool {
  packet = @planner.finish(@board, number) else return false
  @board.record_sent(packet, "file", @now)
  true
}

test "changes to distant scenes are gathered, counting from the first" {
  var office = Office.new()
  office.rewrite("7")
  expect office.plan(0m) == ""
  office.rewrite("7")
  office.rewrite("9")
  expect office.plan(29m) == "" and office.wake_at == start + 30m
  expect office.plan(30m) == "1 Elif 7+9"
  expect office.plan(31m) == ""
  expect office.finish(1)
  office.rewrite("7")
  expect office.plan(32m) == "" and office.wake_at == start + 62m
}

test "a scene that's about to shoot, or is late, goes at once and without distant ones" {
  var office = Office.new()
  office.rewrite("7")
  office.rewrite("9")
  office.board.schedule("9", start + each(3h, 0h, -1h))
  expect office.plan(0m) == "1 Elif 9"
}

test "gathering ends when a scene draws near" {
  var office = Office.new()
  office.rewrite("7")
  office.board.schedule("7", start + 3h + 10m)
  expect office.plan(0m) == "" and office.wake_at == start + 10m
  expect office.plan(10m) == "1 Elif 7"
}

test "a free helper takes the packet that's needed soonest" {
  var office = Office.new()
  office.rewrite("7")
  expect office.plan(0m) == ""
  office.board.assign("Barış", props_master)
  office.rewrite("9")
  office.board.schedule("9", start + 2h)
  expect office.plan(30m, free_helpers: 0) == ""
  expect office.plan(31m, free_helpers: 2) == "1 Elif 9, 2 Barış 9"
  expect office.plan(32m) == "3 Elif 7"
}

test "rushed packets go by their soonest scene, whoever came first" {
  var office = Office.new()
  office.board.assign("Barış", script.Duties { plays: ["Neriman"] })
  for scene in ["7", "8"] { office.rewrite(scene) }
  only_neriman = script.Content { ..defne_says(""), cast: ["NERİMAN"], speeches: [] }
  office.board.revise("9", Draft { number: 1, content: only_neriman })
  office.board.schedule("7", start + 1h)
  office.board.schedule("8", start + 3h)
  (time, expected) = each((2h, "1 Elif 7+8, 2 Barış 9"), (30m, "1 Barış 9, 2 Elif 7+8"))
  office.board.schedule("9", start + time)
  expect office.plan(0m) == expected
}

test "hurrying ends the gathering" {
  var office = Office.new()
  office.rewrite("7")
  office.planner.hurry(office.board, start)
  expect office.plan(0m) == "1 Elif 7"
}

test "an overtaken packet isn't sent, and is made again without gathering" {
  var office = Office.new()
  office.rewrite("7")
  expect office.plan(0m) == "" and office.plan(30m) == "1 Elif 7"
  expect office.planner.drop_overtaken(office.board).is_empty()
  office.rewrite("7")
  if each(true, false) { expect office.planner.drop_overtaken(office.board) == [1] }
  expect not office.finish(1)
  expect office.plan(31m) == "2 Elif 7" and office.finish(2)
}

test "a scene that keeps being rewritten stops holding up the others" {
  var office = Office.new()
  for scene in ["7", "9"] { office.rewrite(scene) }
  office.board.schedule("7", start + 1h)
  office.board.schedule("9", start + 2h)
  for number in 1..=3 {
    expect office.plan(0m, free_helpers: 1) == "{number} Elif 7+9"
    office.rewrite("7")
    expect office.planner.drop_overtaken(office.board) == [number]
  }

  expect office.plan(0m, free_helpers: 1) == "4 Elif 9"
  office.rewrite("7")
  expect office.finish(4)
  expect office.plan(0m, free_helpers: 1) == "5 Elif 7"
}

// Elif is sent scenes 7 and 9 in packet 1, at the start.
fn office_after_first_packet(shoots_in: Duration) -> Office {
  var office = Office.new()
  for scene in ["7", "9"] {
    office.rewrite(scene)
    office.board.schedule(scene, start + shoots_in)
  }

  office.planner.hurry(office.board, start)
  expect office.plan(0m) == "1 Elif 7+9" and office.finish(1)
  office
}

test "a packet is resent until it's confirmed, and more often as its scenes draw near" {
  var office = office_after_first_packet(shoots_in: 6h)
  expect office.plan(119m) == "" and office.wake_at == start + 2h
  expect office.plan(2h) == "1 again" and office.wake_at == start + 3h
  expect office.plan(3h) == "1 again" and office.wake_at == start + 3h + 10m
  expect office.plan(3h + 10m, free_helpers: 0) == "1 again"
  office.board.confirm("Elif", 1)
  expect office.plan(24h) == "" and office.wake_at is none
}

test "a packet with an outdated scene isn't resent, and its other scenes get a new one" {
  var office = office_after_first_packet(shoots_in: 1h)
  office.rewrite("7")
  expect office.plan(1m) == "2 Elif 7" and office.finish(2)
  office.board.confirm("Elif", 2)
  expect office.plan(10m) == "3 Elif 9" and office.finish(3)
  expect office.plan(20m) == "3 again"
}

test "a packet whose file is gone isn't resent, and its scenes get a new one" {
  var office = office_after_first_packet(shoots_in: 24h)
  office.has_files = false
  expect office.plan(119m) == "" and office.plan(2h, free_helpers: 0) == ""
  expect office.plan(121m) == "2 Elif 7+9" and office.plan(122m) == "" and office.finish(2)
  office.board.confirm("Elif", each(1, 2))
  expect office.plan(24h) == "" and office.board.open_slots().is_empty()
}

test "a packet is marked afresh if an earlier one was confirmed after it went out" {
  var office = office_after_first_packet(shoots_in: 1h)
  office.rewrite("7")
  expect office.plan(1m) == "2 Elif 7" and office.finish(2)
  office.board.confirm("Elif", 1)
  expect office.plan(11m) == "3 Elif 7"
  expect office.planner.formatting[3].sheets[0].against?.draft == 1
}

// Gives the scene an actor of its own, with the scene's name, who has confirmed it for that time.
fn Office.add_solo(edit self, scene: Str, shoots_in: Duration) {
  @board.assign(scene, script.Duties { plays: [scene] })
  content = script.Content { heading: "PIER", cast: [scene], speeches: [], props: [] }
  @board.revise(scene, Draft { number: 1, content })
  @board.schedule(scene, start + shoots_in)
  packet = @board.new_packet(scene, [scene])
  @board.record_sent(packet, "file", start)
  @board.confirm(scene, packet.number)
}

test "a scene that's put off from yesterday to next week lets one that's about to shoot go first" {
  var office = Office.new()
  office.add_solo("Can", shoots_in: -24h)
  office.board.schedule("Can", start + 168h)
  office.rewrite("7")
  office.board.schedule("7", start + 10m)
  expect office.plan(0m) == "2 Elif 7, 3 Can Can"
}

type Hours = Int where -30 <= it <= 30
data Move { from: Hours, to: Hours? }

// The first time at which the actor may be wanted on set, or may turn up there.
fn Move.call_time(self) -> Int {
  min(@to else 999, if @from >= 0 { @from } else { 999 })
}

test "whoever is due on set first is served first" (moves: List<Move>) {
  var office = Office.new()
  for at, move in moves {
    office.add_solo("{at}", shoots_in: 1h * move.from)
    office.board.schedule("{at}", move.to.map(hours => start + 1h * hours))
  }

  office.planner.hurry(office.board, start)
  plan = office.planner.plan(edit office.board, start, moves.size, _ => true)
  served = plan.started.map(packet => moves[packet.person.to_int() else panic("it's a number")])
  expect served.size == moves.count(move => move.to != move.from)
  pressing = served.map(move => move.call_time()).filter(hours => hours <= 3).sorted()
  expect served[..pressing.size].map(move => move.call_time()) == pressing
}

test "a restless scene that's about to shoot still goes before one that's put off" {
  var office = Office.new()
  office.add_solo("Can", shoots_in: -24h)
  office.board.schedule("Can", start + 168h)
  office.board.schedule("7", start + 10m)
  for number in 2..=6 {
    office.rewrite("7")
    _ = office.planner.drop_overtaken(office.board)
    expect office.plan(0m, free_helpers: 1) == "{number} Elif 7"
  }
}

test "shooting a scene overtakes its packet, whose other scenes still go out" {
  var office = Office.new()
  for scene in ["7", "9"] { office.rewrite(scene) }
  expect office.plan(0m) == "" and office.plan(30m) == "1 Elif 7+9"
  office.board.mark_shot("7", 1)
  if each(true, false) { expect office.planner.drop_overtaken(office.board) == [1] }
  expect not office.finish(1)
  expect office.plan(31m) == "2 Elif 9" and office.finish(2)
}

test "a packet with a shot scene isn't resent, and its other scenes get a new one when due" {
  var office = office_after_first_packet(shoots_in: -24h)
  office.board.mark_shot("7", 1)
  expect office.plan(9m) == "" and office.wake_at == start + 10m
  expect office.plan(10m) == "2 Elif 9" and office.finish(2)
  expect office.plan(20m) == "2 again"
  office.board.mark_shot("9", 1)
  expect office.plan(24h) == "" and office.wake_at is none
}

test "shooting a scene doesn't overtake the notice of a cut from it" {
  var office = office_after_first_packet(shoots_in: 1h)
  office.board.revise("7", Draft { number: 2, content: none })
  expect office.plan(1m) == "2 Elif 7"
  office.board.mark_shot("7", 1)
  expect office.planner.drop_overtaken(office.board).is_empty() and office.finish(2)
}

test "a cut from a shot scene is gathered and resent as a distant one, whatever its times" {
  var office = office_after_first_packet(shoots_in: each(-24h, 1h))
  office.board.confirm("Elif", 1)
  office.board.mark_shot("7", 1)
  office.board.revise("7", Draft { number: 2, content: none })
  expect office.plan(0m) == "" and office.wake_at == start + 30m
  expect office.plan(30m) == "2 Elif 7" and office.finish(2)
  expect office.plan(149m) == "" and office.plan(150m) == "2 again"
  office.board.confirm("Elif", 2)
  expect office.plan(24h) == "" and office.wake_at is none
}

test "a cut from a shot scene goes after a distant scene that has a time" {
  var office = Office.new()
  office.add_solo("Can", shoots_in: each(-24h, 1h))
  office.board.mark_shot("Can", 1)
  office.board.assign("Can", script.Duties {})
  expect office.plan(0m) == ""
  office.rewrite("7")
  office.board.schedule("7", start + 168h)
  office.planner.hurry(office.board, start)
  expect office.plan(0m) == "2 Elif 7, 3 Can Can"
}

test "a reshoot at the old time undoes a mistaken shot line" {
  var office = office_after_first_packet(shoots_in: 1h)
  is_confirmed = each(true, false)
  if is_confirmed { office.board.confirm("Elif", 1) }
  for scene in ["7", "9"] { office.board.mark_shot(scene, 1) }
  office.board.assign("Barış", props_master)
  expect office.plan(15m) == ""
  for scene in ["7", "9"] { office.board.reshoot(scene, start + 1h) }
  expect office.plan(16m) == if is_confirmed { "2 Barış 7+9" } else { "2 Barış 7+9, 1 again" }
}

test "a reshoot next month is distant, and doesn't affect another scene's old time" {
  var office = office_after_first_packet(shoots_in: -24h)
  office.board.confirm("Elif", 1)
  office.board.mark_shot("7", 1)
  office.board.reshoot("7", each(some(start + 720h), none))
  office.board.schedule("9", start + 720h)
  expect office.plan(0m) == "2 Elif 9" and office.plan(29m) == ""
  expect office.plan(30m) == "3 Elif 7"
}

test "a copy is gathered and resent like any change" {
  var office = office_after_first_packet(shoots_in: 24h)
  is_confirmed = each(true, false)
  if is_confirmed { office.board.confirm("Elif", 1) }
  office.board.lose_pages("Elif")
  expect office.plan(110m) == "" and office.plan(139m) == ""
  expect office.plan(140m) == "2 Elif 7+9" and office.finish(2)
  office.board.confirm("Elif", 1)
  expect office.plan(259m) == ""
  expect office.plan(260m) == if is_confirmed { "2 again" } else { "3 Elif 7+9" }
  office.board.confirm("Elif", 2)
  expect office.plan(24h) == "" and office.wake_at is none
}

test "a copy is rushed for its scene's time, or for the old time on the page that was lost" {
  var office = office_after_first_packet(shoots_in: 1h)
  office.board.confirm("Elif", 1)
  office.board.lose_pages("Elif")
  office.board.schedule("9", start + 168h)
  expect office.plan(1m) == "2 Elif 7+9"
}

test "a cut notice that was lost along with a copy gets a new packet when its resend is due" {
  var office = office_after_first_packet(shoots_in: 24h)
  office.board.revise("9", Draft { number: 2, content: none })
  office.board.lose_pages("Elif")
  expect office.plan(0m) == "" and office.plan(30m) == "2 Elif 7+9" and office.finish(2)
  office.board.lose_pages("Elif")
  expect office.plan(149m) == "" and office.plan(150m) == "3 Elif 7+9"
}

// Elif's rushed packet is gone, and is due again after ten minutes. Can has confirmed his scene.
fn office_with_repeat(can_shoots_in: Duration) -> Office {
  var office = office_after_first_packet(shoots_in: 1h)
  office.has_files = false
  office.add_solo("Can", can_shoots_in)
  office
}

test "rushed news goes before a repeat, even of a sooner scene" {
  var office = office_with_repeat(can_shoots_in: 2h)
  office.board.revise("Can", Draft { number: 2, content: none })
  expect office.plan(10m) == "3 Can Can, 4 Elif 7+9"
}

test "a rushed repeat goes before distant news, but only once" {
  var office = office_with_repeat(can_shoots_in: 24h)
  office.board.revise("Can", Draft { number: 2, content: none })
  office.planner.hurry(office.board, start + 10m)
  expect office.plan(10m, free_helpers: 1) == "3 Elif 7+9" and office.finish(3)
  expect office.plan(20m) == "4 Can Can, 5 Elif 7+9"
}

test "a rushed repeat that keeps being overtaken lets distant news go first" {
  var office = office_with_repeat(can_shoots_in: 24h)
  office.board.mark_shot("9", 1)
  office.board.revise("Can", Draft { number: 2, content: none })
  office.planner.hurry(office.board, start + 10m)
  for number in 3..=5 {
    expect office.plan(10m, free_helpers: 1) == "{number} Elif 7"
    office.board.revise("7", Draft { number, content: defne_says("Take 1.") })
    expect office.planner.drop_overtaken(office.board) == [number]
  }

  expect office.plan(10m) == "6 Can Can, 7 Elif 7"
}

test "a packet that may never have been announced is news, and is made even as the run ends" {
  var office = office_after_first_packet(shoots_in: 2h)
  office.has_files = false
  office.board.make_unannounced_due()
  office.add_solo("Can", shoots_in: 24h)
  office.board.revise("Can", Draft { number: 2, content: none })
  office.board.schedule("Can", start + 150m)
  office.planner.end_repeats(after: start)
  expect office.plan(1m) == "3 Elif 7+9, 4 Can Can"
}

test "once repeats have ended, later ones get no new packet, but can be resent as they are" {
  var office = office_after_first_packet(shoots_in: 1h)
  office.has_files = false
  office.planner.end_repeats(after: start + 10m)
  expect office.plan(11m) == "2 Elif 7+9" and office.finish(2)
  expect office.plan(20m) == "" and office.wake_at == start + 21m
  expect office.plan(21m) == "" and office.wake_at is none
  office.has_files = true
  expect office.plan(22m) == "2 again"
}
