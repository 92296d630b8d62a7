import ./samples { coast, in_words, picture_of, region, sample, Reading, Sketch }

// What a display is told at each of these times.
fn told(scope: Scope, alerts: [Alert], times: [Int]) -> List<Text> {
  var display = Display.new(scope), lines = List<Text>()
  for seconds in times {
    lines.push(in_words(display.next_update(picture_of(alerts, seconds), kept: Set())))
  }

  lines
}

test "an alert is forwarded once, and resumes after a stronger one has ended" {
  alerts = [sample("weak 1 1 flood"), sample("strong 1 2 flood", region, issued: 10, expires: 20)]
  expect told(each(:everywhere, :at(Point { x: 15, y: 15 })), alerts, [0, 5, 10, 20, 100])
    == ["show weak", "", "clear weak, show strong", "clear strong, resume weak", "clear weak"]
}

test "an alert that was superseded from the start is new when it's first shown" {
  alerts = [sample("strong 1 2 flood", region, expires: 20), sample("weak 1 1 flood")]
  expect told(:everywhere, alerts, [0, 20]) == ["show strong", "clear strong, show weak"]
}

test "a gateway gets both of two alerts that partly overlap, and a sign gets one" {
  alerts = [sample("strong 1 2 flood", region), sample("weak 1 1 flood", coast)]
  expect told(:everywhere, alerts, [0]) == ["show strong, show weak"]
  expect told(:at(Point { x: 95, y: 15 }), alerts, [0]) == ["show strong"]
  expect told(:at(Point { x: 105, y: 15 }), alerts, [0]) == ["show weak"]
}

test "an alert isn't forwarded again if the clock is set back" {
  expect told(:everywhere, [sample("a 1 1 flood", issued: 10)], [10, 5, 10])
    == ["show a", "clear a", "resume a"]
}

test "a gateway is told just what it would be if no drill had been sent" (
  sketches: [Sketch; 12],
  readings: [Reading; 6],
) {
  times = readings[..].map(reading => Int(reading))
  real = sketches.filter(sketch => not sketch.is_drill())
  expect told(:everywhere, sketches[..].map(sketch => sketch.alert()), times)
    == told(:everywhere, real.map(sketch => sketch.alert()), times)
}
