// One connection of a named display. It numbers the batches, and knows which alerts an ACK covers.
must only panic explicitly

import ./display { Display, Scope, Update }
import ./roster { Picture, Serial }
import ./view { Findings }

const heartbeat_interval = 10s
const max_ack_delay = 30s

data Batch { number: Int, sent_at: MonotonicTime }

pub type Session {
  display: Display,
  findings: Findings = [],
  pub readonly sent: Int = 0,     // The number of the latest batch.
  pub readonly covered: Int = 0,  // The highest number that an ACK has had.

  // The batch that had each ALERT which no ACK covers yet. A RESUME needs no entry, since its alert
  // is acknowledged already, or came in an earlier batch.
  unacked: Map<Serial, Int> = Map(),

  // The batches that no ACK covers, oldest first. Of those that are overdue, the latest is enough.
  uncovered: Deque<Batch> = Deque(),
  pub readonly heartbeat_at: MonotonicTime = MonotonicTime.distant_future(),
}

pub fn Session.new(place: Scope) -> Session { Session { display: Display.new(place) } }

// Returns the next batch, unless there's nothing to tell. The first is sent even if it's empty.
pub fn Session.catch_up(
  edit self,
  picture: Picture,
  kept: Set<Serial>,
  acked: Set<Serial>,
  now: MonotonicTime,
) -> Update? {
  if @display.scope is :at(point) { view.update_findings(edit @findings, picture, point) }
  update = resuming(@display.catch_up(picture, kept, @findings), acked)
  @unacked.retain((serial, _) => picture.has(serial) or kept.has(serial))
  if update.size() == 0 and @sent > 0 { return none }

  @count_batch(now)
  for serial, _ in update.fresh { @unacked[serial] = @sent }
  update
}

// Returns an empty batch, if it's time for one.
pub fn Session.heartbeat(edit self, now: MonotonicTime) -> Update? {
  if now < @heartbeat_at { return none }

  @count_batch(now)
  Update { cleared: Map(), fresh: Map(), resumed: Map() }
}

fn Session.count_batch(edit self, now: MonotonicTime) {
  @sent += 1
  @heartbeat_at = now + heartbeat_interval
  @uncovered.push_back(Batch { number: @sent, sent_at: now })
  while @uncovered.get(1) is some(next) and next.sent_at + max_ack_delay <= now {
    @uncovered.pop_front()
  }
}

// The time from which the display is silent, unless another ACK comes.
pub fn Session.silent_at(self) -> MonotonicTime? {
  (try @uncovered.first()).sent_at + max_ack_delay
}

// The same update, for a display that doesn't take the `acked` alerts as new.
fn resuming(take update: Update, acked: Set<Serial>) -> Update {
  for serial, alert in update.fresh {
    if acked.has(serial) { update.resumed[serial] = alert }
  }

  update.fresh.retain((serial, _) => not acked.has(serial))
  update
}

pub type Ack =
  | covers(Set<Serial>)  // No earlier ACK covered these alerts.
  | repeated             // An earlier ACK covered that batch.
  | unknown              // No batch has had that number.

pub fn Session.acknowledge(edit self, number: Int) -> Ack {
  if not (1 <= number <= @sent) { return :unknown }
  if number <= @covered { return :repeated }

  var serials = Set<Serial>()
  for serial, batch in @unacked {
    if batch <= number { serials.add(serial) }
  }

  @unacked.retain((_, batch) => batch > number)
  @unacked.shrink_to_fit()  // The first batch may have had 2,000.
  @uncovered.retain(batch => batch.number > number)
  @covered = number
  :covers(serials)
}
