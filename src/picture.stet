// Where the held alerts stand at one time. The roster works that out, and everything else reads it.
must only panic explicitly

import bytes { Bytes }
import ./alert { Alert, AlertName }
import ./plane

// Numbers the alerts in the order that they were added to the roster. None is used twice.
pub type Serial = Int

pub type Standing =
  | waiting                    // Its issue time hasn't come.
  | shown                      // It's active, and displays show it.
  | superseded(by: AlertName)  // It's active, but so is a stronger alert that may hide it.
  | replaced                   // A higher revision has taken over.
  | expired

pub Standing is Bytes

pub fn Standing.is_active(self) -> Bool { self is :shown | :superseded(_) }

// Whether the alert can't be active again, unless the clock is put back.
pub fn Standing.is_over(self) -> Bool { self is :replaced | :expired }

// An expired alert that's then replaced is no more over than it was.
pub fn Standing.is_news_after(self, was: Standing) -> Bool {
  self != was and not (@is_over() and was.is_over())
}

pub data Entry { alert: Frozen<Alert>, standing: Standing }

// Where every held alert stands at one time.
pub type Picture = Map<Serial, Entry>

// The first time after `now` at which an alert is issued or expires.
pub fn next_change(picture: Picture, now: Moment) -> Moment? {
  // **Exact expiries.** A sleep until then passes over no issue time and no expiry.
  claim every _, entry in picture {
    is_in_time(result, entry.alert.issued, now) and is_in_time(result, entry.alert.expires, now)
  }

  claim if result is some(next) { next > now }

  var times = List<Moment>()
  for _, entry in picture {
    invariant every serial, done in picture {
      _rest.has(serial) or (times.has(done.alert.issued) and times.has(done.alert.expires))
    }

    times.extend([entry.alert.issued, entry.alert.expires])
  }

  times.filter(time => time > now).min()
}

spec fn is_in_time(wake_at: Moment?, due: Moment, now: Moment) -> Bool {
  due <= now or (wake_at is some(time) and time <= due)
}

// ## Superseding, for the claims

pub spec fn is_stronger_over(strong: Alert, weak: Alert) -> Bool {
  strong.priority > weak.priority
    and strong.hazard == weak.hazard
    and plane.lies_within(weak.area.corners, strong.area.corners)
}

pub spec fn may_hide(strong: Alert, weak: Alert) -> Bool {
  is_stronger_over(strong, weak) and (weak.is_drill() or not strong.is_drill())
}

// Whether each superseded alert has a stronger one over all of it that's itself forwarded.
pub spec fn has_no_gaps(picture: Picture) -> Bool {
  every _, entry in picture {
    if entry.standing is :superseded(_) { is_under_forwarded(picture, entry.alert) }
  }
}

pub spec fn is_under_forwarded(picture: Picture, alert: Alert) -> Bool {
  any _, other in picture { other.standing is :shown and may_hide(other.alert, alert) }
}

spec fn is_under_active(picture: Picture, alert: Alert) -> Bool {
  any _, other in picture { other.standing.is_active() and may_hide(other.alert, alert) }
}

// Each alert in a chain is stronger than the last, and has all of its area.
pub proof fn chain_ends(picture: Picture, alert: Alert) {
  require every _, entry in picture {
    entry.standing is not :superseded(_) or is_under_active(picture, entry.alert)
  }

  require is_under_active(picture, alert)
  decreases Int.max_value() - alert.priority
  claim is_under_forwarded(picture, alert)

  prove every _, other in picture {
    if other.standing is :superseded(_) and may_hide(other.alert, alert) {
      is_under_forwarded(picture, alert)
    }
  } by {
    chain_ends(picture, other.alert)
  }
}
