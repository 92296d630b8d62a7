import ./samples { at, sample }

fn book_of(alerts: [Alert]) -> Book {
  var book = Book.new()
  for alert in alerts {
    book.admit(alert, at(0)) catch refusal { panic("{refusal.name}") }
  }

  book
}

// The standings of the held alerts, in the order that they arrived.
fn Book.standings(self, now: Moment) -> List<Standing> {
  @picture_at(now).entry_list().sorted_by(entry => entry.key).map(entry => entry.value.standing)
}

test "an alert is active from its issue time up to its expiry, to the microsecond" {
  book = book_of([sample("a 1 1 flood", issued: 10, expires: 20)])
  expect book.standings(at(10) - 1us) == [:waiting]
  expect book.standings(at(10)) == [:shown]
  expect book.standings(at(20) - 1us) == [:shown]
  expect book.standings(at(20)) == [:expired]
}

test "an alert that expires at or before its issue time is never active" {
  book = book_of([sample("a 1 1 flood", issued: 10, expires: each(5, 10))])
  expect book.standings(at(each(0..15))) != [:shown]
}

test "an update takes over at its issue time, whichever revision arrived first" {
  first = sample("a 1 1 flood")
  update = sample("a 2 1 flood", issued: 10, expires: 20)
  expect book_of([first, update]).standings(at(9)) == [:shown, :waiting]
  expect book_of([update, first]).standings(at(9)) == [:waiting, :shown]
  expect book_of([first, update]).standings(at(10)) == [:replaced, :shown]
  expect book_of([first, update]).standings(at(20)) == [:replaced, :expired]
}

test "copies and lower revisions are refused, even long after the alert has left" {
  var book = book_of([sample("a 2 1 flood")])
  now = at(each(0, 1_000_000_000))
  book.retire(now)
  expect book.admit(sample("a 2 9 fire", expires: 2_000_000_000), now) fails :duplicate
  expect book.admit(sample("a 1 9 fire", expires: 2_000_000_000), now) fails :stale
  book.admit(sample("a 3 1 flood"), now)
}

test "a full book refuses a new alert, but takes an update" {
  var book = book_of(List.filled_by(max_held, i => sample("a{i} 1 1 flood")))
  expect book.admit(sample("b 1 1 flood"), at(0)) fails :full

  book.admit(sample("a0 2 1 flood", expires: 0), at(0))
  book.retire(at(0))
  book.admit(sample("b 1 1 flood"), at(0))
}
