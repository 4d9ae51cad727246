// Plays generated days against the board and the planner, and judges all that goes out by a plain
// model. The model is written from SPEC.md, and calls none of the code that it checks.
import ./board { Board, Packet, Slot }
import ./planner { Planner, Policy }
import ./script { Content, Draft, Duties, Page, Speech }

// Elif and Barış act, and Can looks after the props.
type Who = elif | baris | can
type Where = yali | pier

// A scene, in just enough detail for it to change in each way.
data Version { has_elif: Bool, has_baris: Bool, is_angry: Bool, has_gun: Bool }

type Step =
  | write(Where, Version)
  | omit(Where)
  | schedule(Where, hours: Hours)
  | shoot(Where)
  | reshoot(Where, hours: Hours)
  | lose(Who)
  | confirm(choice: u8)
  | finish(choice: u8)
  | finish_all
  | pass(minutes: u8)

type Hours = Int where 0 <= it <= 8
type Steps = List<Step> where it.size <= 60

data ModelScene {
  draft: Int = 0,
  version: Version? = none,
  at: Moment? = none,
  is_shot: Bool = false,
  was_ever_shot: Bool = false,
}

// All of a page that matters to its reader.
data Gist { at: Moment?, cast: List<Text>, speech: Text?, props: List<Text> }

fn Version.cast(self) -> List<Text> {
  Who.all
    .filter(who => who is :elif and @has_elif or who is :baris and @has_baris)
    .map(who => copy who.name)
}

fn Version.speech(self) -> Text {
  if @is_angry { "Go!" } else { "Stay." }
}

fn Version.props(self) -> List<Text> {
  if @has_gun { ["gun"] } else { [] }
}

fn ModelScene.gist_for(self, person: Str) -> Gist? {
  version = try @version
  if person == "can" {
    return Gist { at: @at, cast: [], speech: none, props: version.props() }
  }

  if not version.cast().has(person) { return none }
  Gist { at: @at, cast: version.cast(), speech: version.speech(), props: [] }
}

fn gist_of(page: Page?) -> Gist? {
  Page { shoots_at, content, .. } = try page
  Gist {
    at: shoots_at,
    cast: content.cast,
    speech: content.speeches.first()?.text,
    props: content.props,
  }
}

type Day {
  board: Board,
  planner: Planner,
  now: Moment = Moment.from_seconds(1_800_000_000),
  formatting: List<Int> = [],
  scenes: Map<Text, ModelScene> = Map(),
  sent: List<Packet> = [],  // In the order that they first went out.
  confirmed: Set<Int> = Set(),
  // For a person and a scene, how many packets had gone out when they last lost its pages.
  losses: Map<(Text, Text), Int> = Map(),
}

const helpers = 2

fn Day.new() -> Day {
  policy = Policy { gather: 30m, rush: 3h, resend: 2h, rush_resend: 10m }
  var day = Day { board: Board.new(), planner: Planner.new(policy) }
  for name in ["elif", "baris"] { day.board.assign(name, Duties { plays: [name] }) }
  day.board.assign("can", Duties { follows: [:props] })
  for place in Where.all { day.scenes[place.name] = ModelScene {} }
  day
}

// The pages that the person was sent of the scene, and whether they confirmed each.
fn Day.history(self, person: Str, scene: Str) -> List<(Gist?, Bool)> {
  @sent.filter(packet => packet.person == person).filter_map(packet => {
    sheet = try packet.sheets.first_where(each_sheet => each_sheet.scene == scene)
    (gist_of(sheet.page), @confirmed.has(packet.number))
  })
}

fn Day.last_confirmed(self, person: Str, scene: Str) -> Gist? {
  @history(person, scene).last_where(entry => entry.1)?.0
}

// The packets with the scene that the person was first sent after losing it, if they ever did.
fn Day.sent_since_loss(self, person: Text, scene: Text) -> List<Int>? {
  later = @sent[try @losses.get((person, scene))..]
  later
    .filter(packet => packet.person == person and packet.sheets.any(sheet => sheet.scene == scene))
    .map(packet => packet.number)
}

fn Day.is_lost(self, person: Str, scene: Str) -> Bool {
  @sent_since_loss(person, scene) is some(later) and not later.any(number => @confirmed.has(number))
}

fn Day.is_owed_copy(self, person: Str, scene: Str) -> Bool {
  @is_lost(person, scene) and @scenes[scene].gist_for(person) is not none
}

fn Day.is_up_to_date(self, person: Str, scene: Str) -> Bool {
  if @is_owed_copy(person, scene) { return false }
  right = @scenes[scene].gist_for(person)
  for (gist, is_confirmed) in @history(person, scene).reversed() {
    if gist != right { return false }
    if is_confirmed { return true }
  }

  right is none
}

// Nobody here has two roles, so the only news of a shot scene is that they have no page of it.
fn Day.is_left_alone(self, person: Str, scene: Str) -> Bool {
  @is_up_to_date(person, scene)
    or (@scenes[scene].is_shot and @scenes[scene].gist_for(person) is not none)
}

fn Day.has_been_told(self, person: Str, scene: Str) -> Bool {
  if @is_left_alone(person, scene) { return true }
  if @is_owed_copy(person, scene) and @sent_since_loss(person, scene)?.size == 0 { return false }
  @history(person, scene).last()?.0 == @scenes[scene].gist_for(person)
}

fn Day.judge(self, packet: Packet) {
  expect not packet.sheets.is_empty()
  for sheet in packet.sheets {
    expect sheet.draft == @scenes[sheet.scene].draft
    expect gist_of(sheet.page) == @scenes[sheet.scene].gist_for(packet.person)
    expect gist_of(sheet.against) == @last_confirmed(packet.person, sheet.scene)
    expect sheet.is_fresh_copy == @is_owed_copy(packet.person, sheet.scene)
    if sheet.is_fresh_copy {
      // It's new, or else was first sent after the loss.
      expect @sent[..@losses[(packet.person, sheet.scene)]].all(
        lost => lost.number != packet.number
      )
    }

    expect not @is_left_alone(packet.person, sheet.scene)
  }
}

fn Day.write(edit self, place: Where, version: Version?) {
  edit scene = @scenes[place.name]
  scene.draft += 1
  scene.version = version
  content = version.map(written => Content {
    heading: place.name,
    cast: written.cast(),
    speeches: [Speech { text: written.speech() }],
    props: written.props(),
  })

  @board.revise(place.name, Draft { number: scene.draft, content })
}

fn Day.schedule(edit self, name: Str, at: Moment) {
  if @scenes[name].is_shot and @scenes[name].at != at {
    expect @board.schedule(name, at) fails :already_shot
    return
  }

  @scenes[name].at = at
  @board.schedule(name, at)
}

fn Day.shoot(edit self, name: Str) {
  if @scenes[name].draft == 0 {
    expect @board.mark_shot(name, 1) fails :no_such_draft
    return
  }

  @scenes[name].is_shot = true
  @scenes[name].was_ever_shot = true
  @board.mark_shot(name, @scenes[name].draft)
}

fn Day.reshoot(edit self, name: Str, at: Moment) {
  if not @scenes[name].was_ever_shot {
    expect @board.reshoot(name, at) fails :never_shot
    return
  }

  @scenes[name].is_shot = false
  @scenes[name].at = at
  @board.reshoot(name, at)
}

// They had nothing to lose of a scene if they've had no page of it since they confirmed a cut.
fn Day.lose(edit self, person: Text) {
  for scene in @scenes.keys() {
    history = @history(person, scene)
    held = history[(history.find_last_where(entry => entry.1) else 0)..]
    if @is_lost(person, scene) or held.any(entry => entry.0 is not none) {
      @losses[(person, scene)] = @sent.size
    }
  }

  @board.lose_pages(person)
}

fn Day.finish(edit self, position: Int) {
  packet = @planner.finish(@board, @formatting.remove(position)) else return
  @judge(packet)
  @board.record_sent(packet, "file", @now)
  @sent.push(packet)
}

fn Day.confirm(edit self, position: Int) {
  @board.confirm(@sent[position].person, @sent[position].number)
  @confirmed.add(@sent[position].number)
}

fn Day.take_step(edit self, step: Step) {
  match step {
    :write(place, version) => @write(place, version)
    :omit(place) => @write(place, none)
    :schedule(place, hours) => @schedule(place.name, @now + 1h * hours)
    :shoot(place) => @shoot(place.name)
    :reshoot(place, hours) => @reshoot(place.name, @now + 1h * hours)
    :lose(who) => @lose(who.name)
    :confirm(choice) => if not @sent.is_empty() { @confirm(Int(choice) % @sent.size) }
    :finish(choice) => if not @formatting.is_empty() { @finish(Int(choice) % @formatting.size) }
    :finish_all => while not @formatting.is_empty() { @finish(0) }
    :pass(minutes) => @now += 1m * Int(minutes)
  }

  dropped = @planner.drop_overtaken(@board)
  @formatting.retain(number => not dropped.has(number))
  plan = @planner.plan(edit @board, @now, helpers - @formatting.size, _ => true)
  @formatting += plan.started.map(packet => packet.number)
  expect @formatting.size <= helpers and not (plan.wake_at is some(at) and at <= @now)
  for number in plan.resent {
    @judge(@sent.first_where(packet => packet.number == number) else panic("it was never sent"))
  }

  open = @board.open_slots()
  for who in Who.all {
    for name, scene in @scenes {
      expect open.has(Slot { person: who.name, scene: name }) != @is_left_alone(who.name, name)

      // No helper is idle while news of a scene that's about to shoot is unsent.
      if @formatting.is_empty() and not scene.is_shot and scene.at is some(at) and at <= @now + 3h {
        expect @history(who.name, name).last()?.0 == scene.gist_for(who.name)
        expect @has_been_told(who.name, name)
      }
    }
  }
}

// Lets the gathering end, and the helpers do all that there is to do.
fn Day.catch_up(edit self) {
  @take_step(:pass(30))
  while not @formatting.is_empty() { @take_step(:finish_all) }
}

test "all that goes out is right, and everybody is told in the end" (steps: Steps) {
  var day = Day.new()
  for step in steps { day.take_step(step) }
  day.catch_up()
  for who in Who.all {
    for name, _ in day.scenes { expect day.has_been_told(who.name, name) }
  }

  for position in reverse 0..day.sent.size { day.confirm(position) }
  expect day.board.open_slots().is_empty()
}

test "a shot line that's undone leaves everybody owed the same, by the same time" (steps: Steps) {
  var day = Day.new()
  for step in steps { day.take_step(step) }
  for name, scene in day.scenes {
    if scene.is_shot or scene.draft == 0 { continue }
    var undone = copy day.board, never_shot = copy day.board
    undone.mark_shot(name, 1)
    undone.reshoot(name, scene.at)

    // With no time of its own, only the times on people's pages are left to count.
    undone.schedule(name, none)
    never_shot.schedule(name, none)
    for who in Who.all {
      slot = Slot { person: who.name, scene: name }
      expect undone.standing(slot) == never_shot.standing(slot)
      expect undone.needed_at(slot) == never_shot.needed_at(slot)
      expect undone.call_time(slot, day.now) == never_shot.call_time(slot, day.now)
    }
  }
}
