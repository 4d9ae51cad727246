// The packets that could be made, and the order in which the helpers take them.
import ./board { Dispatch }
import ./times { soonest_first }

// A repeat has only pages that its reader was already sent. Anything else is news, and so is a page
// that a crash may have kept from being announced.
pub type Purpose = news | repeat(last_sent: Moment)

pub fn purpose_of_replacing(dispatch: Dispatch) -> Purpose {
  if dispatch.may_be_unannounced() { :news } else { :repeat(dispatch.last_sent) }
}

// The purpose of a packet that serves both.
pub fn Purpose.joined(self, other: Purpose) -> Purpose {
  if self is :repeat(a) and other is :repeat(b) { :repeat(min(a, b)) } else { :news }
}

// What scenes must have in common to share a packet. Rushed scenes travel apart from distant ones,
// whose rewrites could otherwise overtake their packet, and a restless scene travels alone.
pub data Group { person: Text, is_rush: Bool, restless_scene: Text? }

// Scenes that would go in one packet.
pub data Batch {
  group: Group,
  scenes: List<Text> = [],
  purpose: Purpose,
  due: Moment,                      // It starts as soon as any of its scenes is due.
  call_time: Moment? = none,        // When the person may next be on set for one of them.
  is_about_to_shoot: Bool = false,  // A rush isn't, if it's only for an old time that has passed.
}

fn Batch.is_restless(self) -> Bool { @group.restless_scene is not none }
fn Batch.is_distant_news(self) -> Bool { not @group.is_rush and @purpose is :news }

// The helpers serve these from top to bottom. A rushed repeat goes before distant news only once,
// since repeats could otherwise fill the helpers for good.
type Lane =
  | rushed_news
  | rushed_repeat
  | distant_news
  | rushed_repeat_that_had_its_turn
  | distant_repeat

// `news_due` is when the first batch of distant news is due.
fn Batch.lane(self, news_due: Moment?) -> Lane {
  :repeat(last_sent) = @purpose else {
    return if @group.is_rush { :rushed_news } else { :distant_news }
  }

  if not @group.is_rush { return :distant_repeat }

  // A restless repeat might never go out, so its spoiled packets count as its turn.
  had_turn = @is_restless() or (news_due is some(due) and due <= last_sent)
  if had_turn { :rushed_repeat_that_had_its_turn } else { :rushed_repeat }
}

// A batch's place in the queue. Each field only breaks the ties of those above it, and false comes
// before true.
data Place {
  lane: Int,
  is_not_about_to_shoot: Bool,
  is_restless: Bool,          // Its packet may well be spoiled again, so others go first.
  call_time: (Bool, Moment),  // Whoever is due on set soonest is served first.
  last_sent: (Bool, Moment),  // Repeats that are as urgent take turns.
}

Place is Ordered

fn Batch.place(self, news_due: Moment?) -> Place {
  Place {
    lane: Int(@lane(news_due)),
    is_not_about_to_shoot: not @is_about_to_shoot,
    is_restless: @is_restless(),
    call_time: soonest_first(@call_time),
    last_sent: soonest_first(if @purpose is :repeat(at) { at } else { none }),
  }
}

// The same batches, with the most pressing first. Those that tie keep their order.
pub fn in_queue_order(batches: [Batch]) -> List<Batch> {
  claim is_permutation(result, batches)

  // Rushed ones go first, but for a repeat that's restless, or has gone out since distant news fell
  // due.
  claim every i in 0..result.size {
    every j in 0..i {
      if result[i].group.is_rush and not result[j].group.is_rush {
        result[i].purpose is :repeat(last_sent)
          and result[j].purpose is :news
          and (result[i].group.restless_scene is not none or any other in result {
            not other.group.is_rush and other.purpose is :news and other.due <= last_sent
          })
      }
    }
  }

  // A repeat goes before news only if it's the more urgent, and only once while that news is due.
  claim every i in 0..result.size {
    every j in 0..i {
      if result[j].purpose is :repeat(last_sent) and result[i].purpose is :news {
        result[j].group.is_rush and not result[i].group.is_rush and last_sent < result[i].due
      }
    }
  }

  news_due = batches.filter(batch => batch.is_distant_news()).map(batch => batch.due).min()
  batches.sorted_by(batch => batch.place(news_due))
}
