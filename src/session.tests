import ./samples { picture_of, region, sample }

// Their serials are 0, 1 and 2.
fn picture_at(seconds: Int) -> Picture {
  weak = sample("weak 1 1 flood")
  strong = sample("strong 1 2 flood", region, issued: 10, expires: 20)
  picture_of([weak, strong, sample("fire 1 1 fire", issued: 30)], seconds)
}

// The batch that's sent at that time, if there is one.
fn Session.told(edit self, seconds: Int, acked: [Serial] = []) -> Text? {
  update = try @catch_up(picture_at(seconds), Set(), Set.of(acked))
  words = update.cleared.map((_, alert) => "clear {alert.id}")
    + update.fresh.map((_, alert) => "show {alert.id}")
    + update.resumed.map((_, alert) => "resume {alert.id}")
  "{@sent}: {words.join(", ")}"
}

test "the first batch is sent even if it's empty, and the others only for a change" {
  var session = Session.new(:everywhere)
  expect session.told(-2) == "1: " and session.told(-1) is none
  expect session.told(0) == "2: show weak"
}

test "an acknowledged alert resumes, even the first time that a connection has it" {
  var session = Session.new(:everywhere)
  expect session.told(10, acked: [0]) == "1: show strong"
  expect session.told(30, acked: [0]) == "2: clear strong, show fire, resume weak"
}

test "an ACK covers the alerts up to its batch, even those that have been cleared since" {
  var session = Session.new(:everywhere)
  for seconds in [0, 10, 20, 30] { _ = session.told(seconds) }
  expect session.acknowledge(each(0, 5)) is :unknown
  expect session.acknowledge(3) == :covers(Set.of([0, 1]))
  expect session.acknowledge(each(1, 3)) is :repeated
  expect session.acknowledge(4) == :covers(Set.of([2]))
}
