// Decides when packets are made, and which scenes travel together. It uses no ports, and nothing in
// it has to outlast a restart.
import ./board { Board, Dispatch, Packet, Slot }
import ./holding { PacketNumber }
import ./times { earlier, soonest_first }

pub data Policy {
  gather: Duration,       // How long a change to a distant scene waits for others.
  rush: Duration,         // How long before it shoots a scene stops being distant.
  resend: Duration,       // How long a packet of distant scenes may go unconfirmed.
  rush_resend: Duration,  // The same, for one with a scene that's about to shoot.
}

// When a scene stops being distant. One with no time never does.
fn Policy.rush_from(self, needed_at: Moment?) -> Moment? { needed_at.map(at => at - @rush) }

pub fn Policy.is_rush(self, needed_at: Moment?, now: Moment) -> Bool {
  claim result == (needed_at is some(at) and at - @rush <= now)

  @rush_from(needed_at) is some(start) and start <= now
}

fn Policy.resend_at(self, last_sent: Moment, needed_at: Moment?) -> Moment {
  rush_from = @rush_from(needed_at) else return last_sent + @resend
  min(last_sent + @resend, max(last_sent + @rush_resend, rush_from))
}

// A repeat has only pages that its reader was already sent. Anything else is news, and so is a page
// that a crash may have kept from being announced.
type Purpose = news | repeat(last_sent: Moment)

fn Purpose.last_sent(self) -> Moment? {
  if self is :repeat(at) { at } else { none }
}

// The purpose of a packet that serves both.
fn Purpose.joined(self, other: Purpose) -> Purpose {
  if self is :repeat(a) and other is :repeat(b) { :repeat(min(a, b)) } else { :news }
}

fn purpose_of_replacing(dispatch: Dispatch) -> Purpose {
  if dispatch.may_be_unannounced() { :news } else { :repeat(dispatch.last_sent) }
}

// A slot that needs a packet. More changes don't put `gather_until` off. `setbacks` counts the
// packets that it has spoiled since it was last sent.
data Wait { gather_until: Moment, setbacks: Int = 0, purpose: Purpose = :news }

// A scene that's rewritten faster than it can be formatted would hold up the rest of its packet,
// and the helpers, for as long as that went on. So it travels alone, and lets others go first.
fn Wait.is_restless(self) -> Bool { @setbacks >= 3 }

// Scenes that would go in one packet, which starts as soon as any of them is due. Rushed scenes
// travel apart from distant ones, whose rewrites could otherwise overtake their packet.
data Group { person: Text, is_rush: Bool, restless_scene: Text? }

data Batch { scenes: List<Text> = [], due: Moment, call_time: Moment?, purpose: Purpose }

fn Batch.is_repeat(self) -> Bool { @purpose is :repeat(_) }

// A batch is a repeat only if each of its scenes is, and counts from the one that has waited
// longest.
spec fn Batch.serves(self, purpose: Purpose) -> Bool {
  if @purpose is :repeat(first) { purpose is :repeat(last_sent) and first <= last_sent }
}

// The order in which the helpers take batches. A rushed repeat goes before distant news, unless it
// `had_turn` while that news was due. Otherwise repeats could fill the helpers for good.
table rank(is_rush: Bool, is_repeat: Bool, had_turn: Bool) -> Int {
  true  | false | _     => 0
  true  | true  | false => 1
  false | false | _     => 2
  true  | true  | true  => 3
  false | true  | _     => 4
}

pub type Planner {
  pub readonly policy: Policy,
  waits: Map<Slot, Wait> = Map(),
  formatting: Map<PacketNumber, Packet> = Map(),
  repeats_end: Moment? = none,  // A resend that falls due after this gets no new packet.
}

pub data Plan {
  started: List<Packet> = [],       // These are for the helpers.
  resent: List<PacketNumber> = [],  // These go out again as they are.
  wake_at: Moment? = none,          // When to plan again, if nothing else happens.
}

pub fn Planner.new(policy: Policy) -> Planner { Planner { policy } }

// Stops gathering for all the changes that there have been so far.
pub fn Planner.hurry(edit self, board: Board, now: Moment) {
  for slot in board.open_slots() {
    if board.standing(slot) is not :owed { continue }
    @waits.get_or_insert(slot, Wait { gather_until: now }).gather_until = now
  }
}

// Leaves the repeats that fall due after this time to the next run, so that the helpers run out of
// work. A packet that can be resent as it is needs no helper, and still goes out.
pub fn Planner.end_repeats(edit self, after: Moment) { @repeats_end = after }

fn Planner.slots_in_formatting(self) -> Set<Slot> {
  var slots = Set<Slot>()
  for _, packet in @formatting {
    for sheet in packet.sheets {
      slots.add(Slot { person: packet.person, scene: sheet.scene })
    }
  }

  slots
}

fn Planner.resend_at(self, board: Board, slot: Slot, packet: PacketNumber) -> Moment {
  dispatch = board.dispatches.get(packet) else panic("an unconfirmed packet was sent")
  @policy.resend_at(dispatch.last_sent, board.needed_at(slot))
}

fn Planner.resend(
  self,
  edit board: Board,
  open: [Slot],
  now: Moment,
  has_file: fn(Str) -> Bool,
) -> List<PacketNumber> {
  var resent = List<PacketNumber>(), tried = Set<PacketNumber>()
  for slot in open {
    :unconfirmed(packet) = board.standing(slot) else continue
    if @resend_at(board, slot, packet) > now or not tried.add(packet) { continue }
    if has_file(board.dispatches[packet].file) and board.can_resend(packet) {
      board.record_resent(packet, now)
      resent.push(packet)
    }
  }

  resent
}

fn Planner.is_left_to_next_run(self, due: Moment) -> Bool {
  @repeats_end is some(end) and due > end
}

// Brings `waits` into line with the board, and returns when the next resend is due.
fn Planner.note_waits(edit self, board: Board, open: [Slot], now: Moment) -> Moment? {
  // No open slot is forgotten: it waits for a packet, or its resend has a time to wake for, or is
  // left to the next run.
  claim every slot in open {
    @waits.has(slot)
      or (board.standing(slot) is :unconfirmed(packet)
        and ((result is some(wake_at) and wake_at <= @resend_at(board, slot, packet))
          or (@repeats_end is some(end) and @resend_at(board, slot, packet) > end)))
  }

  // What somebody hasn't been sent is never taken for a repeat.
  claim every slot, wait in @waits {
    if board.standing(slot) is :owed { wait.purpose is :news }
  }

  var waits = Map<Slot, Wait>(), next_resend: Moment? = none
  for slot in open {
    if board.standing(slot) is :unconfirmed(packet) {
      // A packet that's still due couldn't go out as it was, so this scene needs a new one.
      due = @resend_at(board, slot, packet)
      if due > now {
        next_resend = earlier(next_resend, due)
      } else if not @is_left_to_next_run(due) {
        wait = @waits.get(slot) else Wait { gather_until: now }
        waits[slot] = Wait { ..wait, purpose: purpose_of_replacing(board.dispatches[packet]) }
      }
    } else {
      wait = @waits.get(slot) else Wait { gather_until: now + @policy.gather }
      waits[slot] = Wait { ..wait, purpose: :news }
    }
  }

  @waits = waits
  next_resend
}

// The packets that could be made, with the most pressing first.
fn Planner.batches(self, board: Board, now: Moment) -> List<(Group, Batch)> {
  // Rushed scenes travel apart from distant ones, and are due at once.
  claim every (group, batch) in result {
    every scene in batch.scenes {
      group.is_rush == @policy.is_rush(board.needed_at(Slot { person: group.person, scene }), now)
    }
  }

  claim every (group, batch) in result {
    if group.is_rush { batch.due <= now }
  }

  // They go first, but for a repeat that's restless, or has gone out since distant news fell due.
  claim every i in 0..result.size {
    every j in 0..i {
      if result[i].0.is_rush and not result[j].0.is_rush {
        result[i].1.purpose is :repeat(last_sent)
          and not result[j].1.is_repeat()
          and (result[i].0.restless_scene is not none or any (group, news) in result {
            not group.is_rush and not news.is_repeat() and news.due <= last_sent
          })
      }
    }
  }

  // A repeat goes before news only if it's the more urgent, and only once while that news is due.
  claim every i in 0..result.size {
    every j in 0..i {
      if result[j].1.purpose is :repeat(last_sent) and not result[i].1.is_repeat() {
        result[j].0.is_rush and not result[i].0.is_rush and last_sent < result[i].1.due
      }
    }
  }

  // Every waiting slot is in one, unless a helper has it. One slot's news makes it no repeat.
  claim every slot, wait in @waits {
    @slots_in_formatting().has(slot) or any (group, batch) in result {
      group.person == slot.person and batch.scenes.has(slot.scene) and batch.serves(wait.purpose)
    }
  }

  busy = @slots_in_formatting()
  var batches = Map<Group, Batch>()
  for slot, wait in @waits {
    invariant every group, batch in batches {
      (if group.is_rush { batch.due <= now }) and every scene in batch.scenes {
        group.is_rush == @policy.is_rush(board.needed_at(Slot { person: group.person, scene }), now)
      }
    }

    invariant every done, its_wait in @waits {
      _rest.has(done) or busy.has(done) or any group, batch in batches {
        group.person == done.person
          and batch.scenes.has(done.scene)
          and batch.serves(its_wait.purpose)
      }
    }

    if busy.has(slot) { continue }
    needed_at = board.needed_at(slot)
    group = Group {
      person: slot.person,
      is_rush: @policy.is_rush(needed_at, now),
      restless_scene: if wait.is_restless() { slot.scene } else { none },
    }

    due = min(wait.gather_until, @policy.rush_from(needed_at) else wait.gather_until)
    call_time = board.call_time(slot, now)
    edit batch = batches.get_or_insert(group, Batch { due, call_time, purpose: wait.purpose })
    batch.scenes.push(slot.scene)
    batch.due = min(batch.due, due)
    batch.call_time = earlier(batch.call_time, call_time)
    batch.purpose = batch.purpose.joined(wait.purpose)
  }

  unsorted = batches.map((group, batch) => (group, batch))
  news_due = distant_news_due(unsorted)
  unsorted.sorted_by(((group, batch)) => {
    // A restless repeat might never go out, so its spoiled packets count as its turn.
    is_restless = group.restless_scene is not none
    had_turn = is_restless
      or (news_due is some(due) and batch.purpose is :repeat(last_sent) and due <= last_sent)

    // A scene that's rushed only for an old time that has passed isn't about to shoot.
    is_about_to_shoot = @policy.is_rush(batch.call_time, now)
    (
      rank(group.is_rush, batch.is_repeat(), had_turn),
      not is_about_to_shoot,
      is_restless,
      soonest_first(batch.call_time),
      soonest_first(batch.purpose.last_sent()),  // Repeats that are as urgent take turns.
    )
  })
}

// When the first of the distant batches that have news is due.
fn distant_news_due(batches: [(Group, Batch)]) -> Moment? {
  news = batches.filter(((group, batch)) => not group.is_rush and not batch.is_repeat())
  news.map(((_, batch)) => batch.due).min()
}

// `has_file` says whether a packet's file is still there to be resent.
pub fn Planner.plan(
  edit self,
  edit board: Board,
  now: Moment,
  free_helpers: Int,
  has_file: fn(Str) -> Bool,
) -> Plan {
  open = board.open_slots()
  var plan = Plan { resent: @resend(edit board, open, now, has_file) }
  plan.wake_at = @note_waits(board, open, now)
  for (group, batch) in @batches(board, now) {
    if batch.due > now {
      plan.wake_at = earlier(plan.wake_at, batch.due)
    } else if plan.started.size < free_helpers {
      packet = board.new_packet(group.person, batch.scenes)
      @formatting[packet.number] = packet
      plan.started.push(packet)
    }
  }

  plan
}

// Gives up the packets that have been overtaken, and returns their numbers so that their helpers
// can be stopped. Their scenes go back to waiting.
pub fn Planner.drop_overtaken(edit self, board: Board) -> List<PacketNumber> {
  var dropped = List<PacketNumber>()
  for number, packet in @formatting {
    if board.is_current(packet) { continue }
    dropped.push(number)
    for sheet in packet.sheets {
      slot = Slot { person: packet.person, scene: sheet.scene }
      if not board.is_sheet_current(packet.person, sheet) and edit @waits.get(slot) is some(wait) {
        wait.setbacks += 1
      }
    }
  }

  for number in dropped { @formatting.swap_remove(number) }
  dropped
}

// Call this when a helper has finished. It returns the packet, which the caller then has to send,
// or none if it has been overtaken.
pub fn Planner.finish(edit self, board: Board, number: PacketNumber) -> Packet? {
  claim result == (old @formatting).get(number) or result is none
  claim (result is not none)
    == ((old @formatting).get(number) is some(made) and board.is_current(made))

  packet = try @formatting.swap_remove(number)
  if not board.is_current(packet) { return none }
  for sheet in packet.sheets {
    @waits.swap_remove(Slot { person: packet.person, scene: sheet.scene })
  }

  packet
}
