import ./samples { coast, picture_of, region, sample, Few, Sketch }

fn shown_at(alerts: [Alert], x: i32, y: i32, seconds: Int = 50) -> List<Text> {
  picture = picture_of(alerts, seconds)
  strongest_at(picture, Point { x, y })
    .map((_, serial) => copy picture[serial].alert.id[..])
    .sorted()
}

test "a stronger alert suppresses a weaker one only inside its own area" {
  alerts = [
    sample("weak 1 1 flood", coast),
    sample("strong 1 2 flood", region),
    sample("fire 1 1 fire", coast),
  ]
  expect shown_at(alerts, 50, 50) == ["strong"]
  expect shown_at(alerts, 100, 15) == ["fire", "strong"]
  expect shown_at(alerts, 101, 15) == ["fire", "weak"]
  expect shown_at(alerts, 121, 15) == []
}

test "of equally strong alerts, the first to be issued is shown, and then the first by ID" {
  expect shown_at([sample("a 1 1 flood", issued: 1), sample("b 1 1 flood")], 15, 15) == ["b"]
  expect shown_at([sample("b 1 1 flood"), sample("a 1 1 flood")], 15, 15) == ["a"]
}

// So a gateway that gets only the merged feed has all that it needs for any place.
test "the alert to show at a point is never one that was dropped as superseded" (
  sketches: [Sketch; 12],
) {
  for seconds in 0..10 {
    picture = picture_of(sketches.map(sketch => sketch.alert()), seconds)
    for x in 0..12 {
      strongest = strongest_at(picture, Point { x: i32(x), y: 0 })
      expect strongest.all((_, serial) => picture[serial].standing is :shown)
    }
  }
}

test "what a sign remembers of other pictures or places never changes what it shows" (
  steps: [([Sketch; 4], Few); 4],
) {
  var cache = AreaCache()
  for (sketches, x) in steps {
    picture = picture_of(sketches.map(sketch => sketch.alert()), 4)
    point = Point { x: i32(x), y: 0 }
    expect strongest_at(picture, point, cache) == strongest_at(picture, point)
    refresh_cache(edit cache, picture, point)
    expect strongest_at(picture, point, cache) == strongest_at(picture, point)
  }
}

test "whatever drills there are, a point has the real alerts that it would have without them" (
  sketches: [Sketch; 12],
) {
  real = sketches.filter(sketch => not sketch.is_drill()).map(sketch => sketch.alert())
  for x in 0..12 {
    shown = shown_at(sketches[..].map(sketch => sketch.alert()), i32(x), 0, seconds: 6)
    expect shown_at(real, i32(x), 0, seconds: 6).all(id => shown.has(id))
  }
}
