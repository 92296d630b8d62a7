import ./protocol

fn shape(text: Str) -> Polygon? { protocol.parse_polygon(text.words().list()) }

fn area(text: Str) -> Polygon { shape(text) else panic("not a polygon: {text}") }

// A U, whose gap is between x = 2 and x = 4, above y = 2.
const cup = "0,0 6,0 6,6 4,6 4,2 2,2 2,6 0,6"

const whole_grid =
  "-2147483648,-2147483648 2147483647,-2147483648 2147483647,2147483647 -2147483648,2147483647"

test "repeated corners are left out, and corners in a straight line are allowed" {
  expect area("0,0 4,0 4,0 0,4 0,0") == area("0,0 4,0 0,4")
  expect area("0,0 2,0 4,0 0,4").corners.size == 4
}

test "a border that's flat, or that crosses or touches itself, is refused" {
  corners = each(
    "1,1 1,1 1,1",
    "0,0 1,1 2,2",
    "0,0 4,4 4,0 0,4",          // a bow tie
    "0,0 4,0 4,4 2,0 0,4",      // a corner on another edge
    "0,0 2,2 4,0 4,4 2,2 0,4",  // a corner that's visited twice
    "0,0 6,0 4,0 0,4",          // a spike
  )
  expect shape(corners) is none
}

test "a polygon may have up to 256 corners" {
  parabola = List.filled_by(257, i => Point { x: i32(i), y: i32(i * i) })
  expect Polygon.of(parabola[..256]) is not none
  expect Polygon.of(parabola) is none
}

test "a polygon has its inside and its border" {
  for (x, y) in [(1, 1), (0, 0), (3, 2), (4, 6), (1, 2), (5, 6)] {
    expect area(cup).has(Point { x: i32(x), y: i32(y) })
  }

  for (x, y) in [(3, 3), (3, 6), (-1, 0), (-1, 2), (-1, 6), (7, 2)] {
    expect not area(cup).has(Point { x: i32(x), y: i32(y) })
  }

  expect area(whole_grid).has(Point { x: 2147483647, y: 0 })
}

// ## A plain model
// It works on a small grid, where corners often fall on each other's edges.

type Small = i32 where 0 <= it <= 4

// Makes a polygon from as many of the points as will go in, or else a triangle.
fn grown_from(points: [(Small, Small)]) -> Polygon {
  var corners = List<Point>()
  for (x, y) in points {
    for index in 0..=corners.size {
      corners.insert(index, Point { x, y })
      if corners.size < 3 or Polygon.of(corners) is not none { break }
      _ = corners.remove(index)
    }
  }

  Polygon.of(corners) else area("0,0 4,0 0,4")
}

// Whether the polygon has the point (x / scale, y / scale), by the angle that its border turns
// around that point.
fn winds_around(polygon: Polygon, x: Int, y: Int, scale: Int) -> Bool {
  var angle = 0.0
  for index, from in polygon.corners {
    to = polygon.corners[(index + 1) % polygon.corners.size]
    (ax, ay, bx, by) = (scale * from.x - x, scale * from.y - y, scale * to.x - x, scale * to.y - y)
    (cross, dot) = (ax * by - ay * bx, ax * bx + ay * by)
    if cross == 0 and dot <= 0 { return true }
    angle += F64(cross).atan2(F64(dot))
  }

  angle.abs() > 3.0
}

test "a polygon has the points that its border winds around" (points: [(Small, Small); 9]) {
  polygon = grown_from(points)
  for x in -1..=5 {
    for y in -1..=5 {
      expect polygon.has(Point { x: i32(x), y: i32(y) }) == winds_around(polygon, x, y, 1)
    }
  }
}
