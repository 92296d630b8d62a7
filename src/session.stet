// One connection of a named display. It numbers the batches, and knows which alerts an ACK covers.
must only panic explicitly

import ./display { Display, Scope, Update, are_to_show }
import ./picture { Picture, Serial }
import ./view { AreaCache }

const heartbeat_interval = 10s
const max_ack_delay = 30s

data Batch { number: Int, sent_at: MonotonicTime }

pub type Session {
  display: Display,
  cache: AreaCache = [],
  pub readonly sent: Int = 0,     // The number of the latest batch.
  pub readonly covered: Int = 0,  // The highest number that an ACK has had.

  // The batch that had each ALERT which no ACK covers yet. A RESUME needs no entry, since its alert
  // is acknowledged already, or came in an earlier batch.
  unacked: Map<Serial, Int> = Map(),

  // The batches that no ACK covers, oldest first. Of those that are overdue, the latest is enough.
  uncovered: Deque<Batch> = Deque(),
  pub readonly heartbeat_at: MonotonicTime = MonotonicTime.distant_future(),
}
  claim 0 <= @covered <= @sent
  claim every _, batch in @unacked { @covered < batch <= @sent }
  claim every method except [next_batch] { identical(@display, old @display) }

pub fn Session.new(place: Scope) -> Session {
  claim result.display.scope == place and result.display.showing.is_empty()
  claim result.display.forwarded.is_empty() and result.unacked.is_empty() and result.sent == 0

  Session { display: Display.new(place) }
}

// Returns the next batch, unless there's nothing to tell. The first is sent even if it's empty.
pub fn Session.next_batch(
  edit self,
  picture: Picture,
  kept: Set<Serial>,
  acked: Set<Serial>,
  now: MonotonicTime,
) -> Update? {
  spec was = old @display

  // **Acknowledgments never change what's shown.** The batch is exactly the difference.
  claim @display.scope == was.scope and are_to_show(@display.showing, picture, was.scope)
  claim every serial: Serial {
    (result is some(update) and update.cleared.has(serial))
      == (was.showing.has(serial) and not @display.showing.has(serial))
  }

  // A gateway hears of no drill, even one that it acknowledged under an older build.
  claim if was.scope is :everywhere and result is some(update) { update.has_no_drills() }

  // With nothing to tell, there's no batch, and the heartbeat isn't put off.
  claim if result is some(update) {
    update.size() > 0 or old @sent == 0
  } else {
    @heartbeat_at == old @heartbeat_at
  }

  // An alert resumes exactly if it's acknowledged, or has been sent on this connection.
  claim every serial: Serial {
    is_added = @display.showing.has(serial) and not was.showing.has(serial)
    is_old = acked.has(serial) or was.forwarded.has(serial)
    (result is some(update) and update.resumed.has(serial)) == (is_added and is_old)
      and (result is some(update) and update.fresh.has(serial)) == (is_added and not is_old)
  }

  claim if result is some(update) {
    (every serial, alert in update.fresh { @display.showing.get(serial) == alert })
      and every serial, alert in update.resumed { @display.showing.get(serial) == alert }
  }

  claim every serial in @display.forwarded {
    was.forwarded.has(serial) or @display.showing.has(serial)
  }

  claim every serial in was.forwarded {
    if picture.has(serial) or kept.has(serial) { @display.forwarded.has(serial) }
  }

  // Batches are numbered in turn, and each ALERT is noted with its own.
  claim @sent == old @sent + if result is none { 0 } else { 1 }
  claim @sent > 0
  claim every serial: Serial {
    @unacked.get(serial)
      == if result is some(update) and update.fresh.has(serial) {
        @sent
      } else if picture.has(serial) or kept.has(serial) {
        (old @unacked).get(serial)
      } else {
        none
      }
  }

  if @display.scope is :at(point) { view.refresh_cache(edit @cache, picture, point) }
  update = resuming(@display.next_update(picture, kept, @cache), acked)
  @unacked.retain((serial, _) => picture.has(serial) or kept.has(serial))
  if update.size() == 0 and @sent > 0 { return none }

  @count_batch(now)
  for serial, _ in update.fresh { @unacked[serial] = @sent }
  update
}

// Returns an empty batch, if it's time for one.
pub fn Session.heartbeat(edit self, now: MonotonicTime) -> Update? {
  claim if result is some(update) { update.size() == 0 }
  claim @sent == old @sent + if result is none { 0 } else { 1 }
  claim identical(@unacked, old @unacked)

  if now < @heartbeat_at { return none }

  @count_batch(now)
  Update { cleared: Map(), fresh: Map(), resumed: Map() }
}

fn Session.count_batch(edit self, now: MonotonicTime) {
  @sent += 1
  @heartbeat_at = now + heartbeat_interval
  @uncovered.push_back(Batch { number: @sent, sent_at: now })
  while @uncovered.get(1) is some(next) and next.sent_at + max_ack_delay <= now {
    @uncovered.pop_front()
  }
}

// The time from which the display is silent, unless another ACK comes.
pub fn Session.silent_at(self) -> MonotonicTime? {
  (try @uncovered.first()).sent_at + max_ack_delay
}

// The same update, for a display that doesn't take the `acked` alerts as new.
fn resuming(take update: Update, acked: Set<Serial>) -> Update {
  spec was = old update
  claim identical(result.cleared, was.cleared)
  claim every serial: Serial {
    if acked.has(serial) and was.fresh.has(serial) {
      not result.fresh.has(serial) and result.resumed.get(serial) == was.fresh.get(serial)
    } else {
      result.fresh.get(serial) == was.fresh.get(serial)
        and result.resumed.get(serial) == was.resumed.get(serial)
    }
  }

  for serial, alert in update.fresh {
    if acked.has(serial) { update.resumed[serial] = alert }
  }

  update.fresh.retain((serial, _) => not acked.has(serial))
  update
}

pub type Ack =
  | covers(Set<Serial>)  // No earlier ACK covered these alerts.
  | repeated             // An earlier ACK covered that batch.
  | unknown              // No batch has had that number.

pub fn Session.acknowledge(edit self, number: Int) -> Ack {
  claim (result is :unknown) == (number < 1 or number > @sent)
  claim (result is :repeated) == (1 <= number <= old @covered)
  claim @sent == old @sent

  // It covers each ALERT up to that batch, and none that came later.
  claim every serial: Serial {
    if (old @unacked).get(serial) is some(batch) and batch <= number <= @sent {
      result is :covers(serials) and serials.has(serial) and not @unacked.has(serial)
    } else {
      not (result is :covers(serials) and serials.has(serial))
        and @unacked.get(serial) == (old @unacked).get(serial)
    }
  }

  if not (1 <= number <= @sent) { return :unknown }
  if number <= @covered { return :repeated }

  var serials = Set<Serial>()
  for serial, batch in @unacked {
    invariant every other: Serial {
      serials.has(other)
        == (@unacked.get(other) is some(done) and done <= number and not _rest.has(other))
    }

    if batch <= number { serials.add(serial) }
  }

  @unacked.retain((_, batch) => batch > number)
  @unacked.shrink_to_fit()  // The first batch may have had 2,000.
  @uncovered.retain(batch => batch.number > number)
  @covered = number
  :covers(serials)
}
