// Where posts touch other obstacles. A post's polygon falls a little short of its circle, so it
// needs a corner at each such place, or the goat would slip through.
import ./geometry { Coordinate, Point, Spot, nearest_between }
import ./outline { Circle, Edge, Outline }

// The nearest point of the grid that passes a test, within 2 mm each way.
fn point_near(spot: Spot, passes: fn(Point) -> Bool) -> Point? {
  (x, y) = (try spot.x.round().to_int(), try spot.y.round().to_int())
  var found = List<Point>()
  for east in x - 2..=x + 2 {
    for north in y - 2..=y + 2 {
      point = Point { x: Coordinate.of(east) else continue, y: Coordinate.of(north) else continue }
      if passes(point) { found.push(point) }
    }
  }

  try found.min_by(point => (point.spot() - spot).length())
}

fn shared_with_post(post: Circle, other: Circle) -> Point? {
  apart = post.centre.to(other.centre).vector()
  (distance, radius) = (apart.length(), F64(post.radius))

  // On the line through their centres, this stretch is in both.
  start = max(-radius, distance - F64(other.radius))
  end = min(radius, distance + F64(other.radius))
  if start > end + 1.0 { return none }
  middle = post.centre.spot() + (try apart.normalize()) * ((start + end) / 2.0)
  point_near(middle, point => post.has(point) and other.has(point))
}

fn shared_with_building(post: Circle, building: Outline) -> List<Point> {
  building.edges.filter_map(wall => {
    nearest = nearest_between(post.centre.to(wall.from).vector(), post.centre.to(wall.to).vector())
    if nearest.length() > F64(post.radius) + 1.0 { return none }

    // A building may be too thin here to hold a point of the grid. One beyond it does as well.
    point_near(post.centre.spot() + nearest, point => {
      post.has(point)
        and (building.covers(point) or wall.crosses(Edge { from: post.centre, to: point }))
    })
  })
}

// For each post, a point of the grid that joins it to each post and wall that it touches.
pub fn contacts(circles: [Circle], buildings: [Outline]) -> List<List<Point>> {
  var found =
    circles.map(post => buildings.flat_map(building => shared_with_building(post, building)))
  for i, post in circles {
    for j, other in circles[..i] {
      point = shared_with_post(post, other) else continue
      found[i].push(point)
      found[j].push(point)
    }
  }

  found
}
