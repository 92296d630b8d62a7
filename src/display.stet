// What one subscribed display has been told, and what it has to be told next. It's sent the
// difference from the latest picture, so one that reads slowly skips ahead and needs no queue.
must only panic explicitly

import ./alert { Alert }
import ./polygon { Point }
import ./roster { Picture, Serial }
import ./view

// A sign or a siren stands at one point. A gateway serves everywhere.
pub type Scope = everywhere | at(Point)

// Some of the held alerts.
pub type Alerts = Map<Serial, Frozen<Alert>>

pub data Update {
  cleared: Alerts,  // To stop showing.
  fresh: Alerts,    // To show for the first time.
  resumed: Alerts,  // To show again, after they were cleared.
}

pub fn Update.size(self) -> Int { @cleared.size + @fresh.size + @resumed.size }

pub type Display {
  scope: Scope,
  showing: Alerts = Map(),
  forwarded: Set<Serial> = Set(),  // What it has ever shown, of the alerts that are still held.
}

pub fn Display.new(scope: Scope) -> Display { Display { scope } }

pub fn Display.catch_up(edit self, picture: Picture) -> Update {
  wanted = to_show(picture, @scope)
  var cleared = Alerts(), fresh = Alerts(), resumed = Alerts()
  for serial, alert in @showing {
    if not wanted.has(serial) { cleared[serial] = alert }
  }

  for serial, alert in wanted {
    if @showing.has(serial) { continue }
    if @forwarded.add(serial) { fresh[serial] = alert } else { resumed[serial] = alert }
  }

  @showing = wanted
  @forwarded.retain(serial => picture.has(serial))
  Update { cleared, fresh, resumed }
}

fn to_show(picture: Picture, scope: Scope) -> Alerts {
  var alerts = Alerts()
  match scope {
    :everywhere => for serial, entry in picture {
      if entry.standing is :shown { alerts[serial] = entry.alert }
    }
    :at(point) => for _, serial in view.strongest_at(picture, point) {
      alerts[serial] = picture[serial].alert
    }
  }

  alerts
}
