import ./protocol

fn shape(text: Str) -> Polygon? { protocol.parse_polygon(text.words().list()) }

fn area(text: Str) -> Polygon { shape(text) else panic("not a polygon: {text}") }

// A U, whose gap is between x = 2 and x = 4, above y = 2.
const cup = "0,0 6,0 6,6 4,6 4,2 2,2 2,6 0,6"

const whole_grid =
  "-2147483648,-2147483648 2147483647,-2147483648 2147483647,2147483647 -2147483648,2147483647"

test "repeated corners are left out, and corners in a straight line are allowed" {
  expect area("0,0 4,0 4,0 0,4 0,0") == area("0,0 4,0 0,4")
  expect area("0,0 2,0 4,0 0,4").corners.size == 4
}

test "a border that's flat, or that crosses or touches itself, is refused" {
  corners = each(
    "1,1 1,1 1,1",
    "0,0 1,1 2,2",
    "0,0 4,4 4,0 0,4",          // a bow tie
    "0,0 4,0 4,4 2,0 0,4",      // a corner on another edge
    "0,0 2,2 4,0 4,4 2,2 0,4",  // a corner that's visited twice
    "0,0 6,0 4,0 0,4",          // a spike
  )
  expect shape(corners) is none
}

test "a polygon may have up to 256 corners" {
  parabola = List.filled_by(257, i => Point { x: i32(i), y: i32(i * i) })
  expect Polygon.of(parabola[..256]) is not none
  expect Polygon.of(parabola) is none
}

test "a polygon has its inside and its border" {
  for (x, y) in [(1, 1), (0, 0), (3, 2), (4, 6), (1, 2), (5, 6)] {
    expect area(cup).has(Point { x: i32(x), y: i32(y) })
  }

  for (x, y) in [(3, 3), (3, 6), (-1, 0), (-1, 2), (-1, 6), (7, 2)] {
    expect not area(cup).has(Point { x: i32(x), y: i32(y) })
  }

  expect area(whole_grid).has(Point { x: 2147483647, y: 0 })
}

test "a polygon covers itself, and what touches its border from inside" {
  inner = each(cup, "0,6 2,6 2,2 4,2 4,6 6,6 6,0 0,0", "0,0 6,0 6,2 0,2", "0,4 4,0 0,0")
  expect area(cup).covers(area(inner))
}

test "a polygon doesn't cover one that has all its corners inside, but bridges a gap" {
  inner = each(
    "1,1 5,1 5,5 1,5",  // across the gap
    "0,0 6,0 6,6 0,6",  // over the top of it, through two corners
    "2,2 4,2 4,6 2,6",  // the gap itself
    "2,2 4,2 4,3",      // from a corner to an edge
    "2,3 4,3 3,1",      // from one edge to another
  )
  expect area(inner).corners.all(corner => area(cup).has(corner))
  expect not area(cup).covers(area(inner))
}

test "the thinnest sliver outside is noticed, even at the ends of the grid" {
  // The long edge passes less than a billionth of a step below one corner, and above the other.
  outer = area("-2147483648,-2147483648 2147483647,2147483646 2147483647,-2147483648")
  expect not outer.covers(area("0,-5 -2147483647,-2147483647 5,-5"))
  expect outer.covers(area("0,-5 2147483646,2147483645 5,-5"))
  expect area(whole_grid).covers(outer) and not outer.covers(area(whole_grid))
}

// ## A plain model
// It works on a small grid, where corners often fall on each other's edges.

type Small = i32 where 0 <= it <= 4

// Makes a polygon from as many of the points as will go in, or else a triangle.
fn grown_from(points: [(Small, Small)]) -> Polygon {
  var corners = List<Point>()
  for (x, y) in points {
    for index in 0..=corners.size {
      corners.insert(index, Point { x, y })
      if corners.size < 3 or Polygon.of(corners) is not none { break }
      _ = corners.remove(index)
    }
  }

  Polygon.of(corners) else area("0,0 4,0 0,4")
}

// Whether the polygon has the point (x / scale, y / scale), by the angle that its border turns
// around that point.
fn winds_around(polygon: Polygon, x: Int, y: Int, scale: Int) -> Bool {
  var angle = 0.0
  for index, from in polygon.corners {
    to = polygon.corners[(index + 1) % polygon.corners.size]
    (ax, ay, bx, by) = (scale * from.x - x, scale * from.y - y, scale * to.x - x, scale * to.y - y)
    (cross, dot) = (ax * by - ay * bx, ax * bx + ay * by)
    if cross == 0 and dot <= 0 { return true }
    angle += F64(cross).atan2(F64(dot))
  }

  angle.abs() > 3.0
}

test "a polygon has the points that its border winds around" (points: [(Small, Small); 9]) {
  polygon = grown_from(points)
  for x in -1..=5 {
    for y in -1..=5 {
      expect polygon.has(Point { x: i32(x), y: i32(y) }) == winds_around(polygon, x, y, 1)
    }
  }
}

// On this grid, two edges meet at a fraction of their length whose denominator is at most 32. Two
// such fractions are over 1/1024 apart, so these samples miss no stretch of border that's outside.
fn covers_by_samples(outer: Polygon, inner: Polygon) -> Bool {
  for index, from in inner.corners {
    to = inner.corners[(index + 1) % inner.corners.size]
    for step in 0..1024 {
      x = (1024 - step) * from.x + step * to.x
      y = (1024 - step) * from.y + step * to.y
      if not winds_around(outer, x, y, 1024) { return false }
    }
  }

  for x in 0..=16 {
    for y in 0..=16 {
      if winds_around(inner, x, y, 4) and not winds_around(outer, x, y, 4) { return false }
    }
  }

  true
}

// Moves a polygon to a scale that nearly fills the grid.
fn stretched(polygon: Polygon) -> Polygon {
  corners = polygon.corners.map(corner => Point {
    x: (corner.x - 2) * 1_073_741_823,
    y: (corner.y - 2) * 1_073_741_789,
  })

  Polygon.of(corners) else panic("stretching keeps a polygon simple")
}

test "covering agrees with dense samples, at any scale" (
  outer_points: [(Small, Small); 10],
  inner_points: [(Small, Small); 10],
) {
  outer = grown_from(outer_points)

  // The hard cases are those whose corners are all inside.
  inside = inner_points.filter(((x, y)) => winds_around(outer, x, y, 1))
  for points in [
    inner_points.first_items(3),
    inside.first_items(3),
    inside.last_items(4),
    inside[..],
  ] {
    inner = grown_from(points)
    expected = covers_by_samples(outer, inner)
    expect outer.covers(inner) == expected
    expect stretched(outer).covers(stretched(inner)) == expected
  }
}
