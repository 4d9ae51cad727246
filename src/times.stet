// Times that may be missing. A missing one never comes, so it counts as later than any other.

pub fn earlier(first: Moment?, second: Moment?) -> Moment? {
  match (first, second) {
    (some(a), some(b)) => min(a, b)
    else => first else second
  }
}

// A key to sort by, since an optional has no order of its own.
pub fn soonest_first(at: Moment?) -> (Bool, Moment) { (at is none, at else Moment.epoch()) }
