// Decides when packets are made, and which scenes travel together. It uses no ports, and nothing in
// it has to outlast a restart.
import ./batching { Batch, Group, Purpose, in_queue_order, purpose_of_replacing }
import ./board { Board, Packet, Slot }
import ./holding { PacketNumber }
import ./times { earlier }

pub data Policy {
  gather: Duration,       // How long a change to a distant scene waits for others.
  rush: Duration,         // How long before it shoots a scene stops being distant.
  resend: Duration,       // How long a packet of distant scenes may go unconfirmed.
  rush_resend: Duration,  // The same, for one with a scene that's about to shoot.
}

// When a scene stops being distant. One with no time never does.
fn Policy.rush_from(self, needed_at: Moment?) -> Moment? { needed_at.map(at => at - @rush) }

pub fn Policy.is_rush(self, needed_at: Moment?, now: Moment) -> Bool {
  claim result == (needed_at is some(at) and at - @rush <= now)

  @rush_from(needed_at) is some(start) and start <= now
}

fn Policy.resend_at(self, last_sent: Moment, needed_at: Moment?) -> Moment {
  rush_from = @rush_from(needed_at) else return last_sent + @resend
  min(last_sent + @resend, max(last_sent + @rush_resend, rush_from))
}

// A slot that needs a packet. More changes don't put `gather_until` off. `setbacks` counts the
// packets that it has spoiled since it was last sent.
data Wait { gather_until: Moment, setbacks: Int = 0, purpose: Purpose = :news }

// A scene that's rewritten faster than it can be formatted would hold up the rest of its packet,
// and the helpers, for as long as that went on. So it travels alone, and lets others go first.
fn Wait.is_restless(self) -> Bool { @setbacks >= 3 }

pub type Planner {
  pub readonly policy: Policy,
  waits: Map<Slot, Wait> = Map(),
  formatting: Map<PacketNumber, Packet> = Map(),
  repeats_end: Moment? = none,  // A resend that falls due after this gets no new packet.
}

pub data Plan {
  started: List<Packet> = [],       // These are for the helpers.
  resent: List<PacketNumber> = [],  // These go out again as they are.
  wake_at: Moment? = none,          // When to plan again, if nothing else happens.
}

pub fn Planner.new(policy: Policy) -> Planner { Planner { policy } }

// Stops gathering for all the changes that there have been so far.
pub fn Planner.hurry(edit self, board: Board, now: Moment) {
  for slot in board.open_slots() {
    if board.standing(slot) is not :owed { continue }
    @waits.get_or_insert(slot, Wait { gather_until: now }).gather_until = now
  }
}

// Leaves the repeats that fall due after this time to the next run, so that the helpers run out of
// work. A packet that can be resent as it is needs no helper, and still goes out.
pub fn Planner.end_repeats(edit self, after: Moment) { @repeats_end = after }

fn Planner.slots_in_formatting(self) -> Set<Slot> {
  var slots = Set<Slot>()
  for _, packet in @formatting {
    for sheet in packet.sheets {
      slots.add(Slot { person: packet.person, scene: sheet.scene })
    }
  }

  slots
}

fn Planner.resend_at(self, board: Board, slot: Slot, packet: PacketNumber) -> Moment {
  dispatch = board.dispatches.get(packet) else panic("an unconfirmed packet was sent")
  @policy.resend_at(dispatch.last_sent, board.needed_at(slot))
}

fn Planner.resend(
  self,
  edit board: Board,
  open: [Slot],
  now: Moment,
  has_file: fn(Str) -> Bool,
) -> List<PacketNumber> {
  var resent = List<PacketNumber>(), tried = Set<PacketNumber>()
  for slot in open {
    :unconfirmed(packet) = board.standing(slot) else continue
    if @resend_at(board, slot, packet) > now or not tried.add(packet) { continue }
    if has_file(board.dispatches[packet].file) and board.can_resend(packet) {
      board.record_resent(packet, now)
      resent.push(packet)
    }
  }

  resent
}

fn Planner.is_left_to_next_run(self, due: Moment) -> Bool {
  @repeats_end is some(end) and due > end
}

// Brings `waits` into line with the board, and returns when the next resend is due.
fn Planner.note_waits(edit self, board: Board, open: [Slot], now: Moment) -> Moment? {
  // No open slot is forgotten: it waits for a packet, or its resend has a time to wake for, or is
  // left to the next run.
  claim every slot in open {
    @waits.has(slot)
      or (board.standing(slot) is :unconfirmed(packet)
        and ((result is some(wake_at) and wake_at <= @resend_at(board, slot, packet))
          or (@repeats_end is some(end) and @resend_at(board, slot, packet) > end)))
  }

  // What somebody hasn't been sent is never taken for a repeat.
  claim every slot, wait in @waits {
    if board.standing(slot) is :owed { wait.purpose is :news }
  }

  var waits = Map<Slot, Wait>(), next_resend: Moment? = none
  for slot in open {
    if board.standing(slot) is :unconfirmed(packet) {
      // A packet that's still due couldn't go out as it was, so this scene needs a new one.
      due = @resend_at(board, slot, packet)
      if due > now {
        next_resend = earlier(next_resend, due)
      } else if not @is_left_to_next_run(due) {
        wait = @waits.get(slot) else Wait { gather_until: now }
        waits[slot] = Wait { ..wait, purpose: purpose_of_replacing(board.dispatches[packet]) }
      }
    } else {
      wait = @waits.get(slot) else Wait { gather_until: now + @policy.gather }
      waits[slot] = Wait { ..wait, purpose: :news }
    }
  }

  @waits = waits
  next_resend
}

// The batch has the slot. It's a repeat only if the slot is one, and then counts as last sent no
// later than the slot was.
spec fn carries(batch: Batch, slot: Slot, wait: Wait) -> Bool {
  batch.group.person == slot.person
    and batch.scenes.has(slot.scene)
    and if batch.purpose is :repeat(first) {
      wait.purpose is :repeat(last_sent) and first <= last_sent
    }
}

// Groups the waiting scenes into the packets that could be made.
fn Planner.batches(self, board: Board, now: Moment) -> List<Batch> {
  // Rushed scenes travel apart from distant ones, and are due at once.
  claim every batch in result {
    every scene in batch.scenes {
      batch.group.is_rush
        == @policy.is_rush(board.needed_at(Slot { person: batch.group.person, scene }), now)
    }
  }

  claim every batch in result {
    if batch.group.is_rush { batch.due <= now }
  }

  // Every waiting slot is in one, unless a helper has it.
  claim every slot, wait in @waits {
    @slots_in_formatting().has(slot) or any batch in result { carries(batch, slot, wait) }
  }

  busy = @slots_in_formatting()
  var batches = Map<Group, Batch>()
  for slot, wait in @waits {
    invariant every group, batch in batches {
      batch.group == group
        and (if group.is_rush { batch.due <= now })
        and every scene in batch.scenes {
          group.is_rush
            == @policy.is_rush(board.needed_at(Slot { person: group.person, scene }), now)
        }
    }

    invariant every done, its_wait in @waits {
      _rest.has(done)
        or busy.has(done)
        or any _, batch in batches { carries(batch, done, its_wait) }
    }

    if busy.has(slot) { continue }
    needed_at = board.needed_at(slot)
    call_time = board.call_time(slot, now)
    due = min(wait.gather_until, @policy.rush_from(needed_at) else wait.gather_until)
    group = Group {
      person: slot.person,
      is_rush: @policy.is_rush(needed_at, now),
      restless_scene: if wait.is_restless() { slot.scene } else { none },
    }

    edit batch = batches.get_or_insert_by(group, () => Batch { group, purpose: wait.purpose, due })
    batch.scenes.push(slot.scene)
    batch.purpose = batch.purpose.joined(wait.purpose)
    batch.due = min(batch.due, due)
    batch.call_time = earlier(batch.call_time, call_time)
    batch.is_about_to_shoot = @policy.is_rush(batch.call_time, now)
  }

  batches.values()
}

// `has_file` says whether a packet's file is still there to be resent.
pub fn Planner.plan(
  edit self,
  edit board: Board,
  now: Moment,
  free_helpers: Int,
  has_file: fn(Str) -> Bool,
) -> Plan {
  open = board.open_slots()
  var plan = Plan { resent: @resend(edit board, open, now, has_file) }
  plan.wake_at = @note_waits(board, open, now)
  for batch in in_queue_order(@batches(board, now)) {
    if batch.due > now {
      plan.wake_at = earlier(plan.wake_at, batch.due)
    } else if plan.started.size < free_helpers {
      packet = board.new_packet(batch.group.person, batch.scenes)
      @formatting[packet.number] = packet
      plan.started.push(packet)
    }
  }

  plan
}

// Gives up the packets that have been overtaken, and returns their numbers so that their helpers
// can be stopped. Their scenes go back to waiting.
pub fn Planner.drop_overtaken(edit self, board: Board) -> List<PacketNumber> {
  var dropped = List<PacketNumber>()
  for number, packet in @formatting {
    if board.is_current(packet) { continue }
    dropped.push(number)
    for sheet in packet.sheets {
      slot = Slot { person: packet.person, scene: sheet.scene }
      if not board.is_sheet_current(packet.person, sheet) and edit @waits.get(slot) is some(wait) {
        wait.setbacks += 1
      }
    }
  }

  for number in dropped { @formatting.swap_remove(number) }
  dropped
}

// Call this when a helper has finished. It returns the packet, which the caller then has to send,
// or none if it has been overtaken.
pub fn Planner.finish(edit self, board: Board, number: PacketNumber) -> Packet? {
  claim result == (old @formatting).get(number) or result is none
  claim (result is not none)
    == ((old @formatting).get(number) is some(made) and board.is_current(made))

  packet = try @formatting.swap_remove(number)
  if not board.is_current(packet) { return none }
  for sheet in packet.sheets {
    @waits.swap_remove(Slot { person: packet.person, scene: sheet.scene })
  }

  packet
}
