// All that the worker knows: the scenes, the people, and who holds what. It decides what goes in a
// packet, but not when.
import bytes { Bytes }
import ./holding { Holding, PacketNumber, Sent, Sheet, Standing }
import ./script { Draft, DraftNumber, Duties, Page, Scene }

// One person and one scene.
pub data Slot { person: Text, scene: Text }

pub data Packet { number: PacketNumber, person: Text, sheets: List<Sheet> }

pub fn Packet.scenes(self) -> List<Text> { @sheets.map(sheet => copy sheet.scene) }

pub spec fn Packet.slot(self, sheet: Sheet) -> Slot { Slot { person: @person, scene: sheet.scene } }

// The record of a packet that has been sent. `file` has its formatted pages.
pub data Dispatch { person: Text, scenes: List<Text>, file: Text, last_sent: Moment }

// This is saved as `last_sent` if a crash may have kept a packet from being announced. It makes a
// resend due, whatever the interval.
const long_ago = Moment.from_seconds(-500_000_000_000)

pub fn Dispatch.may_be_unannounced(self) -> Bool { @last_sent <= long_ago }

pub type Board {
  pub readonly scenes: Map<Text, Scene> = Map(),
  pub readonly people: Map<Text, Duties> = Map(),
  pub readonly holdings: Map<Slot, Holding> = Map(),
  pub readonly dispatches: Map<PacketNumber, Dispatch> = Map(),
  // Packets that are recorded as sent or resent, but whose lines may not have been printed.
  pub readonly unannounced: Set<PacketNumber> = Set(),
  next_packet: PacketNumber = 1,
}
  // A confirmation finds its pages through the packet's record, so that has to list all of them.
  claim every slot, held in @holdings {
    every sent in held.unconfirmed {
      @dispatches.get(sent.packet) is some(record)
        and record.person == slot.person
        and record.scenes.has(slot.scene)
    }
  }

  // No number is given out twice, and no packet has a scene twice.
  claim every number, record in @dispatches {
    number < @next_packet and has_no_repeats(record.scenes)
  }

  claim every _, scene in @scenes { scene.rebookings >= 0 }

  // Only a confirmation moves the version that changes are marked against.
  claim every method except [confirm] {
    every slot: Slot {
      @holding(slot).confirmed == (old self).holding(slot).confirmed
    }
  }

  // Only the person's word makes a page lost, and only a confirmation ends that.
  claim every method except [confirm, lose_pages] {
    every slot: Slot { @holding(slot).is_lost == (old self).holding(slot).is_lost }
  }

  // A scene that was ever shot stays so, and so a reshoot line can always be fed again.
  claim every method except [mark_shot] {
    every name: Text { @was_ever_shot(name) == (old self).was_ever_shot(name) }
  }

  // Only the assistants' word makes a scene shot, or reopens it.
  claim every method except [mark_shot, reshoot] {
    every name: Text { @scenes.get(name)?.filmed == (old @scenes).get(name)?.filmed }
  }

pub Board is Bytes { is_saved = true }

pub table Refusal   | message: LogLine {
  older_draft       | "the scene already has a later draft"
  conflicting_draft | "the scene already has a different draft with this number"
  not_their_packet  | "this person wasn't sent that packet"
  no_such_draft     | "the scene has no draft with this number or a later one"
  already_shot      | "the scene is shot, so only a reshoot can change its time"
  never_shot        | "the scene isn't shot"
  no_such_person    | "no person line has named this person"
}

const empty_holding = Holding.new()

fn has_no_repeats(scenes: [Text]) -> Bool {
  every i in 0..scenes.size {
    every j in 0..i { scenes[i] != scenes[j] }
  }
}

pub fn Board.new() -> Board { Board {} }

spec fn Board.only_scene_differs(self, name: Str, before: Board) -> Bool {
  identical(self, Board { ..before, scenes: @scenes }) and every other: Text {
    other == name or @scenes.get(other) == before.scenes.get(other)
  }
}

// A repeat of the current draft is accepted, and changes nothing.
pub fn Board.revise(edit self, name: Str, draft: Draft) {
  // A scene never goes back to an older draft, and a newer one is never refused.
  claim if (old @scenes).get(name)?.draft is some(had) {
    succeeds == (draft.number > had.number or draft == had)
  } else {
    succeeds
  }

  claim if succeeds { @scenes.get(name)?.draft == draft } else { identical(self, old self) }
  claim @scenes.get(name)?.shoots_at == (old @scenes).get(name)?.shoots_at
  claim @only_scene_differs(name, old self)

  if @scenes.get(name)?.draft is some(current) {
    if draft.number < current.number { fail Refusal.older_draft }
    if draft.number == current.number and draft != current { fail Refusal.conflicting_draft }
  }

  @scenes.get_or_insert(name, Scene {}).draft = draft
}

// A shot scene's time may be repeated, but not changed.
pub fn Board.schedule(edit self, name: Str, shoots_at: Moment?) {
  claim fails == ((old self).is_shot(name) and (old @scenes).get(name)?.shoots_at != shoots_at)
  claim if succeeds {
    @scenes.get(name) == Scene { ..((old @scenes).get(name) else Scene {}), shoots_at }
  } else {
    identical(self, old self)
  }

  claim @only_scene_differs(name, old self)

  if @is_shot(name) and @scenes[name].shoots_at != shoots_at { fail Refusal.already_shot }
  @scenes.get_or_insert(name, Scene {}).shoots_at = shoots_at
}

// `filmed` may be older than the latest draft, and replaces any number that was given before.
pub fn Board.mark_shot(edit self, name: Str, filmed: DraftNumber) {
  claim succeeds == ((old @scenes).get(name)?.draft is some(had) and filmed <= had.number)
  claim if succeeds {
    @scenes.get(name) == Scene { ..(old @scenes)[name], filmed }
  } else {
    identical(self, old self)
  }

  claim @only_scene_differs(name, old self)

  latest = @scenes.get(name)?.draft?.number else fail Refusal.no_such_draft
  if filmed > latest { fail Refusal.no_such_draft }
  @scenes[name].filmed = filmed
}

// What a reshoot line amounts to, for a scene that has been shot at some time.
type Reshoot =
  | already_reopened  // It's just a new time, as a schedule line would be.
  | undoing           // It keeps the scene's time, so the shot line was a mistake.
  | undoing_again     // It may be an earlier undoing, fed again after later lines moved the scene.
  | rebooking         // The scene is to be shot anew, so the times on earlier pages stop counting.

fn reshoot_of(scene: Scene, shoots_at: Moment?) -> Reshoot {
  if scene.filmed is none { return :already_reopened }
  if scene.shoots_at == shoots_at { return :undoing }
  if scene.undone_at.has(shoots_at) { :undoing_again } else { :rebooking }
}

// Reopens a shot scene. Who holds what was kept up all along, so everybody is then owed what they
// would be had it never been shot.
pub fn Board.reshoot(edit self, name: Str, shoots_at: Moment?) {
  claim succeeds == (old self).was_ever_shot(name)
  claim if succeeds {
    (old @scenes).get(name) is some(had)
      and @scenes.get(name)
        == if had.filmed is none {
          Scene { ..had, shoots_at }
        } else if had.shoots_at == shoots_at {
          Scene { ..had, filmed: none, undone_at: had.undone_at + [shoots_at] }
        } else if had.undone_at.has(shoots_at) {
          Scene { ..had, filmed: none, shoots_at }
        } else {
          Scene { ..had, filmed: none, shoots_at, rebookings: had.rebookings + 1, undone_at: [] }
        }
  } else {
    identical(self, old self)
  }

  claim @only_scene_differs(name, old self)

  if not @was_ever_shot(name) { fail Refusal.never_shot }
  edit scene = @scenes[name]
  match reshoot_of(scene, shoots_at) {
    :already_reopened | :undoing_again => {}
    :undoing => scene.undone_at.push(shoots_at)
    :rebooking => {
      scene.rebookings += 1
      scene.undone_at = []
    }
  }

  scene.filmed = none
  scene.shoots_at = shoots_at
}

pub fn Board.is_shot(self, scene: Str) -> Bool {
  claim result == (@scenes.get(scene) is some(known) and known.filmed is not none)

  @scenes.get(scene)?.filmed is not none
}

pub fn Board.was_ever_shot(self, scene: Str) -> Bool {
  @scenes.get(scene) is some(known)
    and (known.filmed is not none or known.rebookings > 0 or not known.undone_at.is_empty())
}

fn rebookings_in(scenes: Map<Text, Scene>, scene: Str) -> Int {
  scenes.get(scene)?.rebookings else 0
}

// People are never removed. One who leaves is given no duties, and so is told that they're cut.
pub fn Board.assign(edit self, person: Str, duties: Duties) {
  claim @people.get(person) == duties
  claim every other: Text {
    other == person or @people.get(other) == (old @people).get(other)
  }

  claim identical(self, Board { ..old self, people: @people })

  @people[person] = duties
}

pub fn Board.confirm(edit self, person: Str, packet: PacketNumber) {
  claim succeeds == ((old @dispatches).get(packet)?.person == person)
  claim identical(self, Board { ..old self, holdings: @holdings })

  // It reaches every scene that the person holds, and nobody else's.
  claim every slot: Slot {
    if succeeds and slot.person == person {
      @holding(slot).is_after_confirming(packet, (old self).holding(slot))
    } else {
      @holding(slot) == (old self).holding(slot)
    }
  }

  dispatch = @dispatches.get(packet) else fail Refusal.not_their_packet
  if dispatch.person != person { fail Refusal.not_their_packet }

  for at, scene in dispatch.scenes {
    invariant every slot: Slot {
      if slot.person == person and dispatch.scenes[..at].has(slot.scene) {
        holding_in(@holdings, slot).is_after_confirming(packet, holding_in(old @holdings, slot))
      } else {
        @holdings.get(slot) == (old @holdings).get(slot)
      }
    }

    edit held = @holdings.get(Slot { person, scene }) else panic("what was sent is held")
    held.confirm(packet)
  }
}

// The person no longer has anything that they were sent.
pub fn Board.lose_pages(edit self, person: Str) {
  claim succeeds == (old @people).has(person)
  claim if fails { identical(self, old self) }
  claim identical(self, Board { ..old self, holdings: @holdings })

  // It reaches every scene that the person holds, and nobody else's.
  claim every slot: Slot {
    if succeeds and slot.person == person {
      @holding(slot).is_after_losing((old self).holding(slot))
    } else {
      @holding(slot) == (old self).holding(slot)
    }
  }

  // Each page that they had and still need is owed again, and no cut is forgotten.
  claim every slot: Slot {
    if succeeds and slot.person == person and (old self).holding(slot).has_page() {
      if @wanted(slot) is none {
        @standing(slot) == (old self).standing(slot)
      } else {
        @is_shot(slot.scene) or @standing(slot) is :owed
      }
    }
  }

  if not @people.has(person) { fail Refusal.no_such_person }
  for slot, edit held in @holdings {
    invariant every other: Slot {
      if other.person == person and not _rest.has(other) {
        holding_in(@holdings, other).is_after_losing(holding_in(old @holdings, other))
      } else {
        @holdings.get(other) == (old @holdings).get(other)
      }
    }

    if slot.person == person { held.lose() }
  }
}

pub fn Board.holding(self, slot: Slot) -> read Holding { @holdings.get(slot) else empty_holding }

spec fn holding_in(holdings: Map<Slot, Holding>, slot: Slot) -> Holding {
  holdings.get(slot) else empty_holding
}

// The page that the person should have now.
pub fn Board.wanted(self, slot: Slot) -> Page? {
  claim if @scenes.get(slot.scene) is some(scene) and @people.get(slot.person) is some(duties) {
    result == scene.page_for(duties)
  } else {
    result is none
  }

  scene = try @scenes.get(slot.scene)
  scene.page_for(try @people.get(slot.person))
}

// A shot scene counts as settled, except for those who have a cut to hear of.
pub fn Board.standing(self, slot: Slot) -> Standing {
  claim if @is_shot(slot.scene)
      and @wanted(slot) is not none
      and @holding(slot).cut_roles(@wanted(slot)).is_empty() {
    result is :settled
  } else {
    result == @holding(slot).standing(@wanted(slot))
  }

  // Somebody who is cut is owed a packet if the last that they were sent had them in the scene.
  claim if @wanted(slot) is none {
    match @holding(slot).unconfirmed.last() {
      some(sent) => (result is :owed) == (sent.sheet.page is not none)
      none => (result is :owed) == (@holding(slot).confirmed is not none)
    }
  }

  // Shot or not, nobody is left alone while a page that they may be using has a role they've lost.
  claim every role: Text {
    if @holding(slot).has_page_with(role) and result is :settled {
      @wanted(slot) is some(page) and page.has_role(role)
    }
  }

  // Nor while they've lost a page that they need, unless its scene is shot.
  claim if @holding(slot).is_lost and @wanted(slot) is not none and not @is_shot(slot.scene) {
    result is not :settled
  }

  wanted = @wanted(slot)
  if @is_shot(slot.scene) and wanted is not none and @holding(slot).cut_roles(wanted).is_empty() {
    return :settled
  }

  @holding(slot).standing(wanted)
}

// The sheet that would bring the person up to date, or none if they need none.
pub fn Board.sheet(self, slot: Slot) -> Sheet? {
  draft = try @scenes.get(slot.scene)?.draft
  if @standing(slot) is :settled { return none }
  page = @wanted(slot)
  Sheet {
    scene: slot.scene,
    draft: draft.number,
    against: @holding(slot).confirmed,
    page,
    cut_roles: @holding(slot).cut_roles(page),
    is_fresh_copy: @holding(slot).needs_copy(page),
  }
}

// Numbers a packet of those of the scenes that the person needs. It isn't sent yet.
pub fn Board.new_packet(edit self, person: Str, scenes: [Text]) -> Packet {
  claim result.person == person and result.number == old @next_packet
  claim identical(self, Board { ..old self, next_packet: result.number + 1 })
  claim @is_current(result)

  // It leaves out no scene that's been written, unless it's settled.
  claim every scene: Text {
    result.scenes().has(scene)
      == (scenes.has(scene)
        and @scenes.get(scene)?.draft is not none
        and @standing(Slot { person, scene }) is not :settled)
  }

  sheets = scenes.filter_map(scene => @sheet(Slot { person, scene }))
  @next_packet += 1
  Packet { number: @next_packet - 1, person, sheets }
}

// Gives later packets higher numbers than this.
pub fn Board.skip_past(edit self, number: Size) {
  claim identical(self, Board { ..old self, next_packet: max(old @next_packet, number + 1) })

  @next_packet = max(@next_packet, number + 1)
}

// The sheet has the latest draft, is marked against what the person last confirmed, and has the
// roles that they've lost. It's a fresh copy if they have lost the page. If its scene is shot, it
// tells of a cut.
pub spec fn Board.is_fit_to_send(self, person: Text, sheet: Sheet) -> Bool {
  slot = Slot { person, scene: sheet.scene }
  @scenes.get(sheet.scene)?.draft?.number == sheet.draft
    and sheet.page == @wanted(slot)
    and sheet.is_fresh_copy == (@holding(slot).is_lost and sheet.page is not none)
    and sheet.against == @holding(slot).confirmed
    and sheet.cut_roles == @holding(slot).cut_roles(sheet.page)
    and (not @is_shot(sheet.scene) or sheet.page is none or not sheet.cut_roles.is_empty())
}

// False once a newer draft, a new time, a change of duties, a confirmation, the loss of the
// person's pages or the shooting of its scene has overtaken it.
pub fn Board.is_sheet_current(self, person: Str, sheet: Sheet) -> Bool {
  @sheet(Slot { person, scene: sheet.scene }) == sheet
}

pub fn Board.is_current(self, packet: Packet) -> Bool {
  claim result == every sheet in packet.sheets {
    @is_fit_to_send(packet.person, sheet)
      and @standing(Slot { person: packet.person, scene: sheet.scene }) is not :settled
  }

  packet.sheets.all(sheet => @is_sheet_current(packet.person, sheet))
}

pub fn Board.record_sent(edit self, packet: Packet, file: Str, now: Moment) {
  proved require @is_current(packet)
  require packet.number < @next_packet and not @dispatches.has(packet.number)
  require has_no_repeats(packet.scenes())

  // Each sheet is added to what its reader holds of its scene, and no other holding changes.
  claim every sheet in packet.sheets {
    @holding(packet.slot(sheet)).unconfirmed
      == (old self).holding(packet.slot(sheet)).unconfirmed
        + [Sent { packet: packet.number, sheet, rebookings: rebookings_in(@scenes, sheet.scene) }]
  }

  claim every slot: Slot {
    slot.person == packet.person and packet.scenes().has(slot.scene)
      or @holding(slot) == (old self).holding(slot)
  }

  claim @dispatches.get(packet.number)
    == Dispatch { person: packet.person, scenes: packet.scenes(), file, last_sent: now }
  claim every other: PacketNumber {
    other == packet.number or @dispatches.get(other) == (old @dispatches).get(other)
  }

  claim @unannounced.has(packet.number) and @unannounced.has_all(old @unannounced)
  claim identical(self, Board {
    ..old self,
    holdings: @holdings,
    dispatches: @dispatches,
    unannounced: @unannounced,
  })

  for at, sheet in packet.sheets {
    invariant every done in packet.sheets[..at] {
      holding_in(@holdings, packet.slot(done)).unconfirmed
        == holding_in(old @holdings, packet.slot(done)).unconfirmed + [
          Sent {
            packet: packet.number,
            sheet: done,
            rebookings: rebookings_in(@scenes, done.scene),
          },
        ]
    }

    invariant every slot: Slot {
      slot.person == packet.person and packet.scenes()[..at].has(slot.scene)
        or @holdings.get(slot) == (old @holdings).get(slot)
    }

    slot = Slot { person: packet.person, scene: sheet.scene }
    rebookings = rebookings_in(@scenes, sheet.scene)
    @holdings.get_or_insert(slot, Holding.new()).record_sent(packet.number, sheet, rebookings)
  }

  scenes = packet.scenes()
  @dispatches[packet.number] = Dispatch { person: packet.person, scenes, file, last_sent: now }
  @unannounced.add(packet.number)
}

// The scene shoots at this time, or a page that the person was sent since its last rebooking says
// that it does. A shot scene has no such time, and so is distant.
spec fn Board.is_time_for(self, slot: Slot, at: Moment) -> Bool {
  held = @holding(slot)
  rebookings = rebookings_in(@scenes, slot.scene)
  not @is_shot(slot.scene)
    and (@scenes.get(slot.scene)?.shoots_at == at
      or (held.confirmed_rebookings == rebookings and held.confirmed?.shoots_at == at)
      or any sent in held.unconfirmed {
        sent.rebookings == rebookings and sent.sheet.page?.shoots_at == at
      })
}

// Every time at which the person may expect the scene to shoot.
fn Board.times(self, slot: Slot) -> List<Moment> {
  claim every at: Moment { result.has(at) == @is_time_for(slot, at) }

  if @is_shot(slot.scene) { return [] }
  var times = @holding(slot).times(rebookings_in(@scenes, slot.scene))
  if @scenes.get(slot.scene)?.shoots_at is some(at) { times.push(at) }
  times
}

// When the person needs to know by. If a scene is put off, that's still the time on their pages, or
// they'd turn up for it.
pub fn Board.needed_at(self, slot: Slot) -> Moment? {
  claim if result is some(at) { @is_time_for(slot, at) }
  claim every at: Moment {
    if @is_time_for(slot, at) { result is some(first) and first <= at }
  }

  @times(slot).min()
}

// When the person may next be on set for the scene. Nobody will turn up for an old time that has
// passed, but the scene's own time still counts, since it may be running late.
pub fn Board.call_time(self, slot: Slot, now: Moment) -> Moment? {
  spec shoots_at = @scenes.get(slot.scene)?.shoots_at
  claim if result is some(at) { @is_time_for(slot, at) and (at >= now or shoots_at == at) }
  claim every at: Moment {
    if @is_time_for(slot, at) and (at >= now or shoots_at == at) {
      result is some(first) and first <= at
    }
  }

  @times(slot).filter(at => at >= now or @scenes.get(slot.scene)?.shoots_at == at).min()
}

fn Board.open_slots_of(self, person: Text) -> List<Slot> {
  claim every slot: Slot {
    result.has(slot)
      == (slot.person == person and @scenes.has(slot.scene) and @standing(slot) is not :settled)
  }

  var slots = List<Slot>()
  for scene, _ in @scenes {
    invariant every slot: Slot {
      slots.has(slot)
        == (slot.person == person
          and @scenes.has(slot.scene)
          and not _rest.has(slot.scene)
          and @standing(slot) is not :settled)
    }

    candidate = Slot { person, scene }
    if @standing(candidate) is not :settled { slots.push(candidate) }
  }

  slots
}

// Every person and scene that isn't settled.
pub fn Board.open_slots(self) -> List<Slot> {
  claim every slot: Slot {
    result.has(slot)
      == (@people.has(slot.person) and @scenes.has(slot.scene) and @standing(slot) is not :settled)
  }

  var slots = List<Slot>()
  for person, _ in @people {
    invariant every slot: Slot {
      slots.has(slot)
        == (@people.has(slot.person)
          and not _rest.has(slot.person)
          and @scenes.has(slot.scene)
          and @standing(slot) is not :settled)
    }

    slots.append(@open_slots_of(person))
  }

  slots
}

// A packet may go out again as it is only if each of its sheets is what a new one would say, and
// confirming it would count for each.
pub fn Board.can_resend(self, number: PacketNumber) -> Bool {
  claim if result {
    @dispatches.get(number) is some(record) and every scene in record.scenes {
      @holding(Slot { person: record.person, scene }).unconfirmed.last() is some(sent)
        and sent.packet == number
        and (not sent.is_lost or sent.sheet.page is none)
        and @is_fit_to_send(record.person, sent.sheet)
    }
  }

  dispatch = @dispatches.get(number) else return false
  dispatch.scenes.all(scene => {
    @holding(Slot { person: dispatch.person, scene }).unconfirmed.last() is some(sent)
      and sent.packet == number
      and not sent.is_lost_page()
      and @is_sheet_current(dispatch.person, sent.sheet)
  })
}

pub fn Board.record_resent(edit self, number: PacketNumber, now: Moment) {
  proved require @can_resend(number)
  claim @dispatches[number] == Dispatch { ..(old @dispatches)[number], last_sent: now }
  claim every other: PacketNumber {
    other == number or @dispatches.get(other) == (old @dispatches).get(other)
  }

  claim @unannounced.has(number) and @unannounced.has_all(old @unannounced)
  claim identical(self, Board { ..old self, dispatches: @dispatches, unannounced: @unannounced })

  @dispatches[number].last_sent = now
  @unannounced.add(number)
}

pub fn Board.record_announced(edit self) {
  claim identical(self, Board { ..old self, unannounced: Set() })

  @unannounced = Set()
}

// Makes the packets that an earlier run may not have announced due for a resend.
pub fn Board.make_unannounced_due(edit self) {
  claim identical(self, Board { ..old self, dispatches: @dispatches })

  for number in @unannounced { @dispatches[number].last_sent = long_ago }
}
