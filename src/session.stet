// One connection of a named display. It numbers the batches, and knows which alerts an ACK covers.
must only panic explicitly

import ./display { Display, Scope, Update }
import ./roster { Picture, Serial }

pub type Session {
  display: Display,
  pub readonly sent: Int = 0,     // The number of the latest batch.
  pub readonly covered: Int = 0,  // The highest number that an ACK has had.

  // The batch that had each ALERT which no ACK covers yet. A RESUME needs no entry, since its alert
  // is acknowledged already, or came in an earlier batch.
  unacked: Map<Serial, Int> = Map(),
}

pub fn Session.new(place: Scope) -> Session { Session { display: Display.new(place) } }

// Returns the next batch, unless there's nothing to tell. The first is sent even if it's empty.
pub fn Session.catch_up(
  edit self,
  picture: Picture,
  kept: Set<Serial>,
  acked: Set<Serial>,
) -> Update? {
  update = resuming(@display.catch_up(picture, kept), acked)
  @unacked.retain((serial, _) => picture.has(serial) or kept.has(serial))
  if update.size() == 0 and @sent > 0 { return none }

  @sent += 1
  for serial, _ in update.fresh { @unacked[serial] = @sent }
  update
}

// The same update, for a display that doesn't take the `acked` alerts as new.
fn resuming(update: Update, acked: Set<Serial>) -> Update {
  var fresh = display.Alerts(), resumed = update.resumed
  for serial, alert in update.fresh {
    if acked.has(serial) { resumed[serial] = alert } else { fresh[serial] = alert }
  }

  Update { cleared: update.cleared, fresh, resumed }
}

pub type Ack =
  | covers(Set<Serial>)  // No earlier ACK covered these alerts.
  | repeated             // An earlier ACK covered that batch.
  | unknown              // No batch has had that number.

pub fn Session.acknowledge(edit self, number: Int) -> Ack {
  if not (1 <= number <= @sent) { return :unknown }
  if number <= @covered { return :repeated }

  var serials = Set<Serial>()
  for serial, batch in @unacked {
    if batch <= number { serials.add(serial) }
  }

  @unacked.retain((_, batch) => batch > number)
  @covered = number
  :covers(serials)
}
