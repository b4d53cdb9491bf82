// The outline of a building, a post or a bed.
import math { tau }
import ./geometry { Coordinate, Point, squared_micrometres, whole_turn }
import ./metres { Length }

// One side of an outline. The inside is on its left.
pub data Edge { from: Point, to: Point }

// Positive if the point is to the left of the edge's line, and negative if it's to the right.
pub fn Edge.side_of(self, point: Point) -> Int { @from.to(@to).cross(@from.to(point)).sign() }

pub fn Edge.has(self, point: Point) -> Bool {
  @side_of(point) == 0 and point.to(@from).dot(point.to(@to)) <= 0
}

// Whether each edge has its ends on opposite sides of the other, so that they form an X.
pub fn Edge.crosses(self, other: Edge) -> Bool {
  @side_of(other.from) * @side_of(other.to) < 0 and other.side_of(@from) * other.side_of(@to) < 0
}

// The smallest upright box around some points.
pub data Bounds { low: Point, high: Point }

fn Bounds.around(points: [Point]) -> Bounds {
  var low = points[0], high = points[0]
  for point in points {
    low = Point { x: min(low.x, point.x), y: min(low.y, point.y) }
    high = Point { x: max(high.x, point.x), y: max(high.y, point.y) }
  }

  Bounds { low, high }
}

// Whether the edge stays right outside the box, without even touching it.
pub fn Edge.misses(self, bounds: Bounds) -> Bool {
  (low, high) = (bounds.low, bounds.high)
  if max(@from.x, @to.x) < low.x or min(@from.x, @to.x) > high.x { return true }
  if max(@from.y, @to.y) < low.y or min(@from.y, @to.y) > high.y { return true }
  sides = @side_of(low)
    + @side_of(Point { x: low.x, y: high.y })
    + @side_of(high)
    + @side_of(Point { x: high.x, y: low.y })
  sides.abs() == 4
}

// A polygon that neither crosses nor touches itself. Its edges run anticlockwise.
pub type Outline { pub readonly edges: List<Edge>, pub readonly bounds: Bounds }

pub table Flaw   | message: Str {
  too_few_points | "an outline needs at least three different points"
  tangled        | "the outline crosses or touches itself"
  out_of_range   | "the outline goes more than 1,000 km from 0,0"
}

fn edges_through(points: [Point]) -> List<Edge> {
  List.filled_by(points.size, i => Edge { from: points[i], to: points[(i + 1) % points.size] })
}

fn is_tangled(edges: [Edge]) -> Bool {
  for i, edge in edges {
    for j, other in edges {
      is_own_point = j == i or j == (i + 1) % edges.size
      if edge.crosses(other) or (edge.has(other.from) and not is_own_point) { return true }
    }
  }

  false
}

fn runs_anticlockwise(edges: [Edge]) -> Bool {
  var twice_area = i128(0)
  for edge in edges {
    twice_area += edge.from.x * edge.to.y - edge.from.y * edge.to.x
  }

  twice_area > 0
}

// The points may go round either way, and the last may repeat the first.
pub fn Outline.through(take points: List<Point>) -> Outline {
  claim if succeeds {
    every edge in result.edges { (old points).has(edge.from) and (old points).has(edge.to) }
  }

  points.dedup()
  if points.size > 1 and points.first() == points.last() { points.truncate(points.size - 1) }
  if points.size < 3 { fail Flaw.too_few_points }

  edges = edges_through(points)
  if is_tangled(edges) { fail Flaw.tangled }
  if not runs_anticlockwise(edges) { points.reverse() }
  Outline { edges: edges_through(points), bounds: Bounds.around(points) }
}

// Each count is a multiple of 4, so a stake can stand exactly on the north, south, east or west.
table sides_for(radius: Int) -> Int {
  0..=99     => 8
  100..=499  => 16
  500..=1999 => 32
  else       => 64
}

pub data Circle { centre: Point, radius: Length }

// Whether the point is inside the circle, or on it.
pub fn Circle.has(self, point: Point) -> Bool {
  // The claims about a post's corners rest on this, so it's held to the rope's own measure.
  claim result == (squared_micrometres(@centre.to(point)) <= (@radius * 1000) * (@radius * 1000))

  (x, y) = (point.x - @centre.x, point.y - @centre.y)
  x * x + y * y <= @radius * @radius
}

// Whether the point is inside the circle, and not on it.
pub fn Circle.surrounds(self, point: Point) -> Bool {
  offset = @centre.to(point)
  offset.dot(offset) < @radius * @radius
}

fn rounded(millimetres: F64) -> Int {
  millimetres.round().to_int() else panic("it's no more than a radius")
}

fn coordinate(millimetres: Int) -> Coordinate {
  Coordinate.of(millimetres) else fail Flaw.out_of_range
}

// A point of the grid that's on the circle at this angle, or under a millimetre inside it.
fn Circle.point_at(self, angle: F64) -> Point {
  claim if succeeds { @has(result) }

  var x = rounded(F64(@radius) * angle.cos()), y = rounded(F64(@radius) * angle.sin())
  while x * x + y * y > @radius * @radius {
    if x.abs() > y.abs() { x -= x.sign() } else { y -= y.sign() }
  }

  Point { x: coordinate(@centre.x + x), y: coordinate(@centre.y + y) }
}

// The points in order round the centre, with only the farthest of those that are in a row.
fn in_order_round(centre: Point, take points: List<Point>) -> List<Point> {
  claim every point in result { (old points).has(point) }

  points.sort_by(point => -centre.to(point).dot(centre.to(point)))
  points.sort_with((a, b) => whole_turn.meets_before(centre.to(a), centre.to(b)))
  var ordered = List<Point>()
  for point in points {
    if ordered.last() is some(last) and centre.to(last).is_same_way(centre.to(point)) { continue }
    ordered.push(point)
  }

  ordered
}

// A regular polygon whose corners are on the circle, as nearly as the grid allows. It has another
// corner at each of `contacts` that it would otherwise fall short of.
pub fn Outline.round(circle: Circle, contacts: [Point] = []) -> Outline {
  // A corner that stuck out of the true circle could bar a way that the goat really has.
  claim if succeeds {
    every edge in result.edges { circle.has(edge.from) and circle.has(edge.to) }
  }

  sides = sides_for(circle.radius)
  var points = List<Point>()
  for side in 0..sides { points.push(circle.point_at(tau * F64(side) / F64(sides))) }

  regular = Outline.through(points)
  missed = contacts.filter(point => circle.has(point) and not regular.covers(point))
  if missed.is_empty() { return regular }
  Outline.through(in_order_round(circle.centre, points + missed))
}

// Whether the point is inside the outline, or on it.
pub fn Outline.covers(self, point: Point) -> Bool {
  @edges.any(edge => edge.has(point)) or @surrounds(point)
}

// Whether the point is inside the outline, and not on it.
pub fn Outline.surrounds(self, point: Point) -> Bool {
  if @edges.any(edge => edge.has(point)) { return false }

  // Count the edges that a line going east from the point would cross.
  crossings = @edges.count(edge => {
    (edge.from.y <= point.y < edge.to.y and edge.side_of(point) > 0)
      or (edge.to.y <= point.y < edge.from.y and edge.side_of(point) < 0)
  })

  crossings % 2 == 1
}
