// Areas on the integer grid. A polygon may be concave, and it includes its border. Nothing here
// divides or rounds, and products are taken in 128 bits, so every answer is exact.
must not panic

import bytes { Bytes }
import ./plane { Place }

pub const max_corners = 256

pub data Point { x: i32, y: i32 }

// The corners go around the border in either direction, and the last is joined to the first.
pub type Polygon { pub readonly corners: List<Point> }
  where 3 <= corners.size <= max_corners and is_simple(corners)

pub Polygon is Bytes

// A corner that repeats the one before it is left out, as is a last one that repeats the first.
// Returns none if there are too few or too many, or if the border crosses or touches itself.
pub fn Polygon.of(points: [Point]) -> Polygon? {
  // A good border is taken as it is, and no corner is ever made up or lost.
  claim if 3 <= points.size <= max_corners and plane.is_simple(points) { result?.corners == points }
  claim if result is some(polygon) {
    every point: Point { polygon.corners.has(point) == points.has(point) }
  }

  proof if points.size >= 3 and plane.is_simple(points) { plane.has_no_repeats(points) }
  var corners = copy points
  corners.dedup()
  if corners.size > 1 and corners.first() == corners.last() { _ = corners.pop() }
  if 3 <= corners.size <= max_corners and is_simple(corners) { Polygon { corners } } else { none }
}

// Whether each edge meets the others only at the corners that it shares with its two neighbors.
fn is_simple(corners: [Point]) -> Bool {
  claim result == plane.is_simple(corners)

  for i in 0..corners.size {
    invariant every done in 0..i {
      every j in 0..corners.size { do_fit(corners, done, j) }
    }

    edge = edge_at(corners, i)
    for j in 0..corners.size {
      invariant every done in 0..j { do_fit(corners, i, done) }

      proof edges_are_exact(
        corners[i],
        corners[after(corners, i)],
        corners[j],
        corners[after(corners, j)],
      )
      prove if plane.is_simple(corners) { do_fit(corners, i, j) } by { each_fits(corners, i, j) }
      other = edge_at(corners, j)
      if j == i or other.is_above(edge.top()) or other.is_below(edge.bottom()) { continue }
      if edge.crosses(other) { return false }

      // The only other edge that may have this corner is the one that leads to it.
      if other.has(edge.from) and after(corners, j) != i { return false }
    }
  }

  proof all_fit(corners)
  true
}

fn after(corners: [Point], index: Size) -> Size {
  if index < corners.size - 1 { index + 1 } else { 0 }
}

fn edge_at(corners: [Point], index: Size) -> Edge {
  require index < corners.size

  Edge { from: Spot.at(corners[index]), to: Spot.at(corners[after(corners, index)]) }
}

pub fn Polygon.has(self, point: Point) -> Bool {
  claim result == plane.contains(@corners, plane.at(point))

  proof plane.scale_is_ignored(@corners, plane.at(point), 2)
  @has_spot(Spot.at(point))
}

// A spot is inside if a ray from it to the right crosses the border an odd number of times. An edge
// counts its lower end and not its upper one, so a corner on the ray is counted rightly.
fn Polygon.has_spot(self, spot: Spot) -> Bool {
  claim result == plane.contains(@corners, spot.place())

  var is_inside = false, previous = @last_spot()
  for index, corner in @corners {
    invariant index == @corners.size or previous == Spot.at(plane.previous(@corners, index))
    invariant is_inside == plane.is_odd(@corners, index, spot.place())

    proof edge_is_exact(plane.previous(@corners, index), corner, spot)
    edge = Edge { from: previous, to: Spot.at(corner) }
    previous = edge.to
    if edge.is_above(spot.y) or edge.is_below(spot.y) { continue }
    if edge.has(spot) { return true }

    rises_past = edge.from.y <= spot.y < edge.to.y
    falls_past = edge.to.y <= spot.y < edge.from.y
    side = edge.side_of(spot)
    if (rises_past and side is :left) or (falls_past and side is :right) {
      is_inside = not is_inside
    }
  }

  is_inside
}

fn Polygon.last_spot(self) -> Spot { Spot.at(@corners[@corners.size - 1]) }

// Whether every point of `inner` is in this polygon. A polygon has no holes, so it's enough that
// the border of `inner` is. Its corners aren't enough, since an edge can bridge a concave part.
pub fn Polygon.covers(self, inner: Polygon) -> Bool {
  claim result == plane.lies_within(inner.corners, @corners)

  if @corners == inner.corners { return true }  // Many alerts have the outline of the same county.
  if not @has(inner.corners[0]) { return false }  // This is quicker than an edge, and settles most.

  for index, corner in inner.corners {
    invariant every i in 0..index {
      plane.contains_edge(
        @corners,
        inner.corners[i],
        inner.corners[plane.next_index(inner.corners, i)],
      )
    }

    // No edge of a simple polygon is a single point.
    proof plane.corner_is_proper(inner.corners, index)
    if not @has_segment(corner, inner.corners[after(inner.corners, index)]) { return false }
  }

  // The whole border is inside, and that settles it.
  prove plane.contains_border(@corners, inner.corners)
  proof plane.border_decides(@corners, inner.corners)
  true
}

fn Polygon.has_segment(self, from: Point, to: Point) -> Bool {
  proved require from != to
  claim result == plane.contains_edge(@corners, from, to)

  prove plane.is_simple(@corners)
  segment = Edge { from: Spot.at(from), to: Spot.at(to) }
  var stops: List<Point> = [from, to], previous = @last_spot()
  for index, corner in @corners {
    invariant index == @corners.size or previous == Spot.at(plane.previous(@corners, index))
    invariant every stop in stops { plane.is_on_edge(from, to, plane.at(stop)) }
    invariant every i in 0..index {
      not plane.do_cross(from, to, plane.previous(@corners, i), @corners[i])
        and (stops.has(@corners[i]) or not plane.is_on_edge(from, to, plane.at(@corners[i])))
    }

    proof edges_are_exact(from, to, plane.previous(@corners, index), corner)
    edge = Edge { from: previous, to: Spot.at(corner) }
    previous = edge.to
    if edge.is_above(segment.top()) or edge.is_below(segment.bottom()) { continue }
    if segment.crosses(edge) {
      proof plane.crossing_edge_leaves(@corners, index, from, to)
      return false
    }

    if segment.has(edge.to) { stops.push(corner) }
  }

  // With no edge crossed, the segment can only leave at a corner that it passes through. So each
  // piece between two stops is wholly in or wholly out, and its middle tells which.
  stops.sort_by(stop => (stop.x, stop.y))
  prove plane.are_stops(@corners, from, to, stops)
  for index in 1..stops.size {
    proof plane.middle_is_on_edge(from, to, stops[index - 1], stops[index])
    if not @has_spot(Spot.between(stops[index - 1], stops[index])) { return false }
  }

  proof plane.middles_decide(@corners, from, to, stops)
  true
}

// ## Spots and edges

// A position in half steps of the grid, so that the middle of any two points is one too.
data Spot { x: HalfSteps, y: HalfSteps }
type HalfSteps = Int where -(1 << 32) <= it <= 1 << 32

fn Spot.at(point: Point) -> Spot { Spot.between(point, point) }

fn Spot.between(a: Point, b: Point) -> Spot { Spot { x: Int(a.x) + b.x, y: Int(a.y) + b.y } }

spec fn Spot.place(self) -> Place { Place { x: @x, y: @y, scale: 2 } }

data Edge { from: Spot, to: Spot }
type Side = left | right | in_line

fn Edge.side_of(self, spot: Spot) -> Side {
  turn = i128(@to.x - @from.x) * (spot.y - @from.y) - i128(@to.y - @from.y) * (spot.x - @from.x)
  if turn > 0 { :left } else if turn < 0 { :right } else { :in_line }
}

fn Edge.top(self) -> HalfSteps { max(@from.y, @to.y) }
fn Edge.bottom(self) -> HalfSteps { min(@from.y, @to.y) }

// These rule out most edges without a product, which is most of the cost of a comparison.
fn Edge.is_above(self, y: HalfSteps) -> Bool { @from.y > y and @to.y > y }
fn Edge.is_below(self, y: HalfSteps) -> Bool { @from.y < y and @to.y < y }

// An edge includes its ends.
fn Edge.has(self, spot: Spot) -> Bool {
  @bottom() <= spot.y <= @top()
    and min(@from.x, @to.x) <= spot.x <= max(@from.x, @to.x)
    and @side_of(spot) is :in_line
}

// Whether the edges pass through each other. Touching or running along each other isn't crossing.
fn Edge.crosses(self, other: Edge) -> Bool {
  @separates_ends_of(other) and other.separates_ends_of(self)
}

fn Edge.separates_ends_of(self, other: Edge) -> Bool {
  (@side_of(other.from), @side_of(other.to)) is (:left, :right) | (:right, :left)
}

// ## For the proofs

// What `is_simple` asks of the edges that start at two corners.
spec fn do_fit(corners: [Point], i: Int, j: Int) -> Bool {
  require 0 <= i < corners.size, 0 <= j < corners.size

  (end_i, end_j) = (plane.next_index(corners, i), plane.next_index(corners, j))
  not plane.do_cross(corners[i], corners[end_i], corners[j], corners[end_j])
    and (j == i
      or end_j == i
      or not plane.is_on_edge(corners[j], corners[end_j], plane.at(corners[i])))
}

proof fn each_fits(corners: [Point], i: Int, j: Int) {
  require plane.is_simple(corners), 0 <= i < corners.size, 0 <= j < corners.size
  claim do_fit(corners, i, j)

  prove plane.previous(corners, plane.next_index(corners, i)) == corners[i]
  prove plane.previous(corners, plane.next_index(corners, j)) == corners[j]
}

proof fn all_fit(corners: [Point]) {
  require every i in 0..corners.size {
    every j in 0..corners.size { do_fit(corners, i, j) }
  }

  claim plane.is_simple(corners)
}

// The tests on an edge in half steps give the answers that `plane` defines.
proof fn edge_is_exact(a: Point, b: Point, spot: Spot) {
  spec edge = Edge { from: Spot.at(a), to: Spot.at(b) }
  claim (edge.side_of(spot) is :left) == (plane.turn(a, b, spot.place()) > 0)
  claim (edge.side_of(spot) is :right) == (plane.turn(a, b, spot.place()) < 0)
  claim edge.has(spot) == plane.is_on_edge(a, b, spot.place())
}

// So do the tests on two edges, and an edge that's skipped couldn't have crossed.
proof fn edges_are_exact(a: Point, b: Point, c: Point, d: Point) {
  spec first = Edge { from: Spot.at(a), to: Spot.at(b) }
  spec second = Edge { from: Spot.at(c), to: Spot.at(d) }
  claim first.crosses(second) == plane.do_cross(a, b, c, d)
  claim first.has(second.to) == plane.is_on_edge(a, b, plane.at(d))
  claim if second.is_above(first.top()) or second.is_below(first.bottom()) {
    not plane.do_cross(a, b, c, d)
  }

  edge_is_exact(a, b, Spot.at(c))
  edge_is_exact(a, b, Spot.at(d))
  edge_is_exact(c, d, Spot.at(a))
  edge_is_exact(c, d, Spot.at(b))
  if plane.do_cross(a, b, c, d) { plane.crossing_edges_overlap(a, b, c, d) }
}
