import ./alert { AlertName }
import ./picture { Standing }
import ./samples { active_in, at, coast, hides, region, sample, town, Sketch }

fn book_of(alerts: [Alert]) -> Book {
  var book = Book.new()
  for alert in alerts {
    book.admit(alert, at(0)) catch refusal { panic("{refusal.name}") }
  }

  book
}

// The standings of the held alerts, in the order that they arrived.
fn Book.standings(self, now: Moment) -> List<Standing> {
  @roster.picture_at(now)
    .entry_list()
    .sorted_by(entry => entry.key)
    .map(entry => entry.value.standing)
}

test "an alert is active from its issue time up to its expiry, to the microsecond" {
  book = book_of([sample("a 1 1 flood", issued: 10, expires: 20)])
  expect book.standings(at(10) - 1us) == [:waiting]
  expect book.standings(at(10)) == [:shown]
  expect book.standings(at(20) - 1us) == [:shown]
  expect book.standings(at(20)) == [:expired]
}

test "an alert that expires at or before its issue time is never active" {
  book = book_of([sample("a 1 1 flood", issued: 10, expires: each(5, 10))])
  expect book.standings(at(each(0..15))) != [:shown]
}

test "an update takes over at its issue time, whichever revision arrived first" {
  first = sample("a 1 1 flood")
  update = sample("a 2 1 flood", issued: 10, expires: 20)
  expect book_of([first, update]).standings(at(9)) == [:shown, :waiting]
  expect book_of([update, first]).standings(at(9)) == [:waiting, :shown]
  expect book_of([first, update]).standings(at(10)) == [:replaced, :shown]
  expect book_of([first, update]).standings(at(20)) == [:replaced, :expired]
}

test "copies and lower revisions are refused, even long after the alert has left" {
  var book = book_of([sample("a 2 1 flood")])
  now = at(each(0, 1_000_000_000))
  _ = book.retire(now)
  expect book.admit(sample("a 2 9 fire", expires: 2_000_000_000), now) fails :duplicate
  expect book.admit(sample("a 1 9 fire", expires: 2_000_000_000), now) fails :stale
  book.admit(sample("a 3 1 flood"), now)
}

test "a full book refuses a new alert, but takes an update" {
  var book = book_of(List.filled_by(max_held, i => sample("a{i} 1 1 flood")))
  expect book.admit(sample("b 1 1 flood"), at(0)) fails :full

  book.admit(sample("a0 2 1 flood", expires: 0), at(0))
  _ = book.retire(at(0))
  book.admit(sample("b 1 1 flood"), at(0))
}

fn superseded_by(id: AlertId) -> Standing { :superseded(AlertName { id, revision: 1 }) }

test "a covered alert is superseded exactly while the stronger one is active" {
  weak = sample("weak 1 1 flood", town)
  strong = sample("strong 1 2 flood", each(region, town), issued: 10, expires: 20)
  book = book_of(if each(true, false) { [weak, strong] } else { [strong, weak] })
  expect book.standings(at(10) - 1us).has(:shown) and book.standings(at(10) - 1us).has(:waiting)
  expect book.standings(at(10)).has(superseded_by("strong"))
  expect book.standings(at(20) - 1us).has(superseded_by("strong"))
  expect book.standings(at(20)).has(:shown)
}

test "an alert is kept if it reaches outside, is as strong, or is for another hazard" {
  other = each(sample("b 1 1 flood", coast), sample("b 1 2 flood"), sample("b 1 1 fire"))
  expect book_of([sample("a 1 2 flood", region), other]).standings(at(0)) == [:shown, :shown]
}

test "an alert that only two stronger ones cover together is kept" {
  west = sample("west 1 2 flood", "0,0 15,0 15,100 0,100")
  east = sample("east 1 2 flood", "15,0 100,0 100,100 15,100")
  expect book_of([west, east, sample("a 1 1 flood")]).standings(at(0)) == [:shown, :shown, :shown]
}

test "an update that shrinks or weakens the stronger alert brings back the weaker" {
  update = each(sample("b 2 2 flood", coast), sample("b 2 1 flood", region))
  book = book_of([sample("a 1 1 flood"), sample("b 1 2 flood", region), update])
  expect book.standings(at(0)) == [:shown, :replaced, :shown]
}

test "a drill never supersedes a real alert, though either kind supersedes a drill" {
  (real, drill) = (sample("a 1 1 flood"), sample("drill:a 1 1 flood"))
  book = book_of([sample("drill:b 1 3 flood", region), real, drill])
  expect book.standings(at(0)) == [:shown, :shown, superseded_by("drill:b")]

  alerts = [sample("b 1 2 flood", region), drill]
  expect book_of(alerts).standings(at(0)) == [:shown, superseded_by("b")]
}

test "a real alert that's under a drill still supersedes a weaker one" {
  book = book_of([
    sample("drill:a 1 3 flood", region),
    sample("b 1 2 flood", region),
    sample("c 1 1 flood"),
  ])
  expect book.standings(at(0)) == [:shown, :shown, superseded_by("b")]
}

// Each step lets a second pass or not, delivers an alert, and retires what's over or not.
test "the book agrees with a model that forgets nothing" (steps: [(Bool, Sketch, Bool); 24]) {
  var book = Book.new(), seen = List<Sketch>(), now = 0
  for (ticks, sketch, retires) in steps {
    if ticks { now += 1 }
    is_copy = seen.any(other => other.id == sketch.id and other.revision == sketch.revision)
    if is_copy {
      expect book.admit(sketch.alert(), at(now)) fails :duplicate | :stale
    } else {
      book.admit(sketch.alert(), at(now)) catch refusal { expect refusal is :stale }
      seen.push(sketch)
    }

    if retires { _ = book.retire(at(now)) }

    active = active_in(seen, now)
    entries = book.roster.picture_at(at(now)).values()
    expect entries.count(entry => entry.standing is :shown | :superseded(_)) == active.size
    for a in active {
      entry =
        entries.first_where(entry => entry.alert.value == a.alert()) else panic("it's missing")
      hiders = active.filter(b => hides(b, a)).map(b => Standing.superseded(b.alert().name()))
      expect if hiders.is_empty() { entry.standing is :shown } else { hiders.has(entry.standing) }
    }
  }
}
