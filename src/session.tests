import ./samples { in_words, picture_of, region, sample, Few }

// Their serials are 0, 1 and 2.
fn picture_at(seconds: Int) -> Picture {
  weak = sample("weak 1 1 flood")
  strong = sample("strong 1 2 flood", region, issued: 10, expires: 20)
  picture_of([weak, strong, sample("fire 1 1 fire", issued: 30)], seconds)
}

// The batch that's sent at that time, if there is one.
fn Session.batch_at(edit self, seconds: Int, acked: [Serial] = []) -> Text? {
  update = try @next_batch(picture_at(seconds), Set(), Set.of(acked), Clock.monotonic())
  "{@sent}: {in_words(update)}"
}

test "the first batch is sent even if it's empty, and the others only for a change" {
  var session = Session.new(:everywhere)
  expect session.batch_at(-2) == "1: " and session.batch_at(-1) is none
  expect session.batch_at(0) == "2: show weak"
}

test "an acknowledged alert resumes, even the first time that a connection has it" {
  var session = Session.new(:everywhere)
  expect session.batch_at(10, acked: [0]) == "1: show strong"
  expect session.batch_at(30, acked: [0]) == "2: clear strong, show fire, resume weak"
}

test "an ACK covers the alerts up to its batch, even those that have been cleared since" {
  var session = Session.new(:everywhere)
  for seconds in [0, 10, 20, 30] { _ = session.batch_at(seconds) }
  expect session.acknowledge(each(0, 5)) is :unknown
  expect session.acknowledge(3) == :covers(Set.of([0, 1]))
  expect session.acknowledge(each(1, 3)) is :repeated
  expect session.acknowledge(4) == :covers(Set.of([2]))
}

// After that many seconds, there's a heartbeat if one is due, and then perhaps an ACK.
data Tick { seconds: Int where 0 <= it <= 25, ack: Few? }

test "a display is silent while no ACK covers a batch that's 30 seconds old" (ticks: List<Tick>) {
  var session = Session.new(:everywhere), now = Clock.monotonic()
  _ = session.next_batch(Map(), Set(), Set(), now)
  var times: List<MonotonicTime> = [now], covered = 0
  for tick in ticks {
    now += 1s * tick.seconds
    is_due = now - times[times.size - 1] >= 10s
    expect (session.heartbeat(now) is not none) == is_due
    if is_due { times.push(now) }
    if tick.ack is some(ahead) and covered + ahead <= times.size {
      covered += ahead
      _ = session.acknowledge(covered)
    }

    is_silent = session.silent_at() is some(time) and time <= now
    expect is_silent == times[covered..].any(time => now - time >= 30s)
  }
}
