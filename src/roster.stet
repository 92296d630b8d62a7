// The alerts that are held, and the rules that say where each one stands. That's worked out from
// the time that's asked about, so an expiry never waits for a timer or for the disk.
must only panic explicitly

import bytes { Bytes }
import ./alert { Alert, AlertId, Name, Revision }

// Numbers the alerts in the order that they were added. None is used twice.
pub type Serial = Int

pub type Standing =
  | waiting               // Its issue time hasn't come.
  | shown                 // It's active, and displays show it.
  | superseded(by: Name)  // It's active, but so is a stronger alert that covers it.
  | replaced              // The issue time of a higher revision has come.
  | expired

pub fn Standing.is_active(self) -> Bool { self is :shown | :superseded(_) }

// Whether the alert can never be active again.
pub fn Standing.is_over(self) -> Bool { self is :replaced | :expired }

pub data Entry { alert: Frozen<Alert>, standing: Standing }

// Where every held alert stands at one time.
pub type Picture = Map<Serial, Entry>

// `stronger` has the held alerts that supersede this one whenever they're active. Comparing
// polygons is the slow part, so it's done once for each pair, when the later one arrives.
data Held { alert: Frozen<Alert>, stronger: Set<Serial> }

pub type Roster { held: Map<Serial, Held> = Map(), next_serial: Serial = 0 }

pub Roster is Bytes
pub Standing is Bytes

pub fn Roster.new() -> Roster { Roster {} }

pub fn Roster.size(self) -> Size { @held.size }

pub fn Roster.any(self, test: fn(Alert) -> Bool) -> Bool {
  @held.any((_, held) => test(held.alert))
}

pub fn Roster.add(edit self, take alert: Alert) {
  var stronger = Set<Serial>()
  for serial, edit held in @held {
    if held.alert.supersedes(alert) { _ = stronger.add(serial) }
    if alert.supersedes(held.alert) { _ = held.stronger.add(@next_serial) }
  }

  @held[@next_serial] = Held { alert: Frozen.of(alert), stronger }
  @next_serial += 1
}

pub fn Roster.remove(edit self, serial: Serial) {
  _ = @held.swap_remove(serial)
  for _, edit held in @held { _ = held.stronger.swap_remove(serial) }
}

// ## Standing

pub fn Roster.picture_at(self, now: Moment) -> Picture {
  current = @current_revisions(now)
  var picture = Picture()
  for serial, held in @held {
    picture[serial] = Entry { alert: held.alert, standing: @standing_of(held, current, now) }
  }

  picture
}

fn Roster.standing_of(self, held: Held, current: Map<AlertId, Revision>, now: Moment) -> Standing {
  standing = standing_alone(held.alert, current, now)
  if standing is not :shown { return standing }

  for serial in held.stronger {
    other = @held.get(serial) else panic("an alert that leaves is taken out of `stronger`")
    if standing_alone(other.alert, current, now) is :shown {
      return :superseded(other.alert.name())
    }
  }

  :shown
}

// For each ID, the highest held revision whose issue time has come.
fn Roster.current_revisions(self, now: Moment) -> Map<AlertId, Revision> {
  var current = Map<AlertId, Revision>()
  for _, held in @held {
    if held.alert.issued <= now {
      current[held.alert.id] = max(held.alert.revision, current.get(held.alert.id) else 0)
    }
  }

  current
}

// Where an alert would stand if there were no stronger ones.
fn standing_alone(alert: Alert, current: Map<AlertId, Revision>, now: Moment) -> Standing {
  if current.get(alert.id) is some(revision) and revision > alert.revision { return :replaced }
  if now < alert.issued { :waiting } else if now < alert.expires { :shown } else { :expired }
}

// The first time after `now` at which an alert is issued or expires.
pub fn next_change(picture: Picture, now: Moment) -> Moment? {
  var times = List<Moment>()
  for _, entry in picture { times.extend([entry.alert.issued, entry.alert.expires]) }
  times.filter(time => time > now).min()
}
