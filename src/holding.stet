// What one person has been sent of one scene, and what they've confirmed.
import bytes { Bytes }
import ./script { DraftNumber, Page, reads_the_same }

pub type PacketNumber = Int where it >= 1

// One scene of a packet: `page`, marked against `against`. A sheet with no page tells the person
// that they're cut, and one with nothing to mark against is all new. Somebody with other work
// in the scene keeps a page when their character is cut, and is told by `cut_roles`. A fresh copy
// replaces a page that they lost, and is clean if it has nothing to mark against.
pub data Sheet {
  scene: Text,
  draft: DraftNumber,
  against: Page?,
  page: Page?,
  cut_roles: List<Text> = [],
  is_fresh_copy: Bool = false,
}

// `rebookings` is the scene's count of them when the sheet was first sent. The sheet `is_lost` if
// the person has lost their pages since then.
pub data Sent { packet: PacketNumber, sheet: Sheet, rebookings: Int = 0, is_lost: Bool = false }

pub Sent is Bytes { rebookings as "reshoots" }

// A cut notice has no page to replace, so the old one still serves.
pub fn Sent.is_lost_page(self) -> Bool { @is_lost and @sheet.page is not none }

// The person may be working from the confirmed page, or from any that was sent after it. Those are
// in `unconfirmed`, oldest first.
pub type Holding {
  pub readonly confirmed: Page? = none,
  pub readonly unconfirmed: List<Sent> = [],
  // The `rebookings` that the confirmed page was sent with.
  pub readonly confirmed_rebookings: Int = 0,
  // They lost a page of the scene, and have confirmed nothing that was sent after that.
  pub readonly is_lost: Bool = false,
}

pub Holding is Bytes { confirmed_rebookings as "confirmed_reshoots" }

pub type Standing =
  | settled                    // They've confirmed the right page, and were sent no other since.
  | unconfirmed(PacketNumber)  // The right page is in this packet.
  | owed                       // The last page that they were sent is wrong, or is lost.

pub fn Holding.new() -> Holding { Holding {} }

// `wanted` is the page that the person should have now.
pub fn Holding.needs_copy(self, wanted: Page?) -> Bool { @is_lost and wanted is not none }

pub fn Holding.standing(self, wanted: Page?) -> Standing {
  // Somebody is left alone just if every page that they may be working from is right, and they
  // haven't lost one that they need.
  claim (result is :settled)
    == ((not @is_lost or wanted is none)
      and reads_the_same(@confirmed, wanted)
      and every sent in @unconfirmed { reads_the_same(sent.sheet.page, wanted) })

  // A packet that they're waiting to confirm is the last that they were sent, and is right. It
  // never has a page that they've lost.
  claim if result is :unconfirmed(packet) {
    @unconfirmed.last() is some(sent)
      and sent.packet == packet
      and reads_the_same(sent.sheet.page, wanted)
      and (not sent.is_lost or wanted is none)
  }

  if not @needs_copy(wanted)
      and reads_the_same(@confirmed, wanted)
      and @unconfirmed.all(sent => reads_the_same(sent.sheet.page, wanted)) {
    return :settled
  }

  // This compares with the last page sent, and not the confirmed one, so that a change which is
  // taken back, or a cut from a scene that was never confirmed, is owed too.
  latest = @unconfirmed.last() else return :owed
  if latest.is_lost_page() { return :owed }
  if reads_the_same(latest.sheet.page, wanted) { :unconfirmed(latest.packet) } else { :owed }
}

pub fn Holding.record_sent(edit self, packet: PacketNumber, sheet: Sheet, rebookings: Int) {
  claim @confirmed == old @confirmed and @confirmed_rebookings == old @confirmed_rebookings
  claim @unconfirmed == old @unconfirmed + [Sent { packet, sheet, rebookings }]
  claim @is_lost == old @is_lost

  @unconfirmed.push(Sent { packet, sheet, rebookings })
}

// Whether the person may be working from any page of the scene.
pub fn Holding.has_page(self) -> Bool {
  @confirmed is not none or @unconfirmed.any(sent => sent.sheet.page is not none)
}

pub spec fn Holding.is_after_losing(self, before: Holding) -> Bool {
  self == Holding {
    ..before,
    unconfirmed: before.unconfirmed.map(sent => Sent { ..sent, is_lost: true }),
    is_lost: before.is_lost or before.has_page(),
  }
}

// The pages stay on record. The person may remember their roles and times, and so still has to hear
// of a cut, or of a scene that's put off.
pub fn Holding.lose(edit self) {
  claim @is_after_losing(old self)

  if @has_page() { @is_lost = true }
  for edit sent in @unconfirmed { sent.is_lost = true }
}

pub spec fn Holding.is_after_confirming(self, packet: PacketNumber, before: Holding) -> Bool {
  if before.unconfirmed.find_where(sent => sent.packet == packet) is some(at) {
    @confirmed == before.unconfirmed[at].sheet.page
      and @confirmed_rebookings == before.unconfirmed[at].rebookings
      and @is_lost == (before.is_lost and before.unconfirmed[at].is_lost)
      and @unconfirmed == before.unconfirmed[at + 1..]
  } else {
    self == before
  }
}

// Confirming a packet also settles those that were sent before it, so a confirmation of one of
// those that arrives later does nothing. Those that were sent after it stay unconfirmed.
pub fn Holding.confirm(edit self, packet: PacketNumber) {
  claim @is_after_confirming(packet, old self)

  position = @unconfirmed.find_where(sent => sent.packet == packet) else return
  @confirmed = @unconfirmed[position].sheet.page
  @confirmed_rebookings = @unconfirmed[position].rebookings
  if not @unconfirmed[position].is_lost { @is_lost = false }
  @unconfirmed.remove_range(0, position + 1)
}

// Somebody who loses a page is owed it, even if they then confirm any packet from before.
pub proof fn lost_page_stays_owed(
  before: Holding,
  lost: Holding,
  after: Holding,
  packet: PacketNumber,
  page: Page,
) {
  require before.confirmed is not none
    or any sent in before.unconfirmed { sent.sheet.page is not none }
  require lost.is_after_losing(before) and after.is_after_confirming(packet, lost)
  claim after.is_lost and after.standing(page) is :owed
}

// The shooting times on the pages that the person may be working from, but for those that were sent
// before the last of the scene's `rebookings`.
pub fn Holding.times(self, rebookings: Int) -> List<Moment> {
  var times = @unconfirmed.filter_map(sent => {
    if sent.rebookings == rebookings { sent.sheet.page?.shoots_at } else { none }
  })

  if @confirmed_rebookings == rebookings and @confirmed?.shoots_at is some(at) { times.push(at) }
  times
}

// The roles that are on a page that the person may be working from, and aren't on `wanted`.
pub fn Holding.cut_roles(self, wanted: Page?) -> List<Text> {
  claim every role: Text {
    result.has(role)
      == (@has_page_with(role) and not (wanted is some(page) and page.has_role(role)))
  }

  var roles = Set<Text>()
  if @confirmed is some(page) { roles.extend(page.roles) }
  for at, sent in @unconfirmed {
    invariant every role: Text {
      roles.has(role) == Holding { ..self, unconfirmed: @unconfirmed[..at] }.has_page_with(role)
    }

    if sent.sheet.page is some(page) { roles.extend(page.roles) }
  }

  roles.keys().filter(role => not (wanted is some(page) and page.has_role(role)))
}

pub spec fn Holding.has_page_with(self, role: Text) -> Bool {
  (@confirmed is some(page) and page.roles.has(role))
    or any sent in @unconfirmed { sent.sheet.page is some(page) and page.roles.has(role) }
}
