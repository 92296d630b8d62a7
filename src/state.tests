import ./samples { at, region, sample }

fn State.deliver(edit self, alert: Alert, seconds: Int) {
  _ = @execute(:receive(alert, at(seconds))) catch _ { return }
}

fn State.story(self, id: AlertId) -> List<Text> {
  @journal.history(id)
    .map(note => "{note.at.seconds()}: {note.revision} {protocol.verdict_text(note.verdict)}")
}

test "the journal says what became of each revision, and when" {
  var state = State {}
  state.deliver(sample("a 2 1 flood", issued: 5), 0)
  state.deliver(sample("b 1 2 flood", region, issued: 10, expires: 20), 1)
  for seconds in [5, 6, 10, 20] { _ = state.settle(at(seconds)) }
  for seconds in [21, 22] {
    state.deliver(sample("a 2 1 flood"), seconds)
    state.deliver(sample("a 1 1 flood"), seconds)
  }

  state.deliver(sample("a 3 1 flood", expires: 30), 30)
  expect state.story("a") == [
    "0: 2 waiting",
    "5: 2 forwarded",
    "10: 2 superseded by b 1",
    "20: 2 forwarded",
    "21: 2 duplicate",
    "21: 1 stale",
    "30: 2 replaced",
    "30: 3 expired",
  ]
  expect state.book.roster.picture_at(at(30)).is_empty()
}

test "the journal keeps the latest 100 notes on an ID" {
  var state = State {}
  for revision in 0..60 { state.deliver(sample("a {revision} 1 flood"), revision) }
  story = state.story("a")
  expect story.size == 100 and story.last() == "59: 59 forwarded"
}
