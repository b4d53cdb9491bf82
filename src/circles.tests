// Random fields of posts and sheds, and a slow model in which each post is the true circle that the
// user wrote. A way there is made of tangents and arcs.
import random
import vectors { vec2 }
import ./field { Field }
import ./metres { show }
import ./model { Convex, Spot }

// The stake and a shed's corners are circles with no radius.
data Circle { centre: Spot, radius: F64 = 0.0 }

// A straight line that leaves one circle and joins another. `distance` is from the stake to `end`.
data Tangent { from: Circle, start: Spot, to: Circle, end: Spot, distance: F64 = F64.infinity() }

// No two obstacles touch, so every arc is clear.
pub type Grove {
  pub readonly field: Field,
  pub readonly bed: Convex,
  posts: List<Circle>,
  sheds: List<Convex>,
  tangents: List<Tangent> = [],
}

fn Circle.blocks(self, a: Spot, b: Spot) -> Bool {
  along = (b - a).normalize_or_zero()
  nearest = a + along * along.dot(@centre - a).clamp(0.0, (b - a).length())
  (nearest - @centre).length() < @radius - 1e-6
}

fn Grove.clear_tangents(self, from: Circle, to: Circle) -> List<Tangent> {
  apart = to.centre - from.centre
  along = apart.normalize() else return []
  var found = List<Tangent>()
  for first in [from.radius, -from.radius] {
    for second in [to.radius, -to.radius] {
      lean = ((first - second) / apart.length()).clamp(-1.0, 1.0)
      outward = along * lean + along.perpendicular() * (1.0 - lean * lean).sqrt()
      (start, end) = (from.centre + outward * first, to.centre + outward * second)
      if @posts.any(post => post.blocks(start, end)) { continue }
      if @sheds.any(shed => shed.meets(start, end, -1e-6)) { continue }
      found.push_unique(Tangent { from, start, to, end })
    }
  }

  found
}

// The shortest way that's known so far which ends with this tangent.
fn Grove.distance_along(self, last: Tangent) -> F64 {
  var best = if last.from.centre == @field.stake.at.spot() { 0.0 } else { F64.infinity() }
  for before in @tangents {
    if before.to != last.from { continue }
    (a, b) = (before.end - last.from.centre, last.start - last.from.centre)
    best = min(best, before.distance + last.from.radius * a.cross(b).atan2(a.dot(b)).abs())
  }

  best + (last.end - last.start).length()
}

fn Grove.circles(self) -> List<Circle> {
  points = @sheds.flat_map(shed => shed.points) + [@field.stake.at.spot()]
  @posts + points.map(centre => Circle { centre })
}

fn Grove.measure(edit self) {
  circles = @circles()
  @tangents = circles.flat_map(from => circles.flat_map(to => @clear_tangents(from, to)))
  var is_improving = true
  while is_improving {
    is_improving = false
    for i in 0..@tangents.size {
      distance = @distance_along(@tangents[i])
      if distance < @tangents[i].distance {
        @tangents[i].distance = distance
        is_improving = true
      }
    }
  }
}

// The length of the shortest way from the stake, in millimetres.
pub fn Grove.distance_to(self, spot: Spot) -> F64 {
  lasts = @circles().flat_map(from => @clear_tangents(from, Circle { centre: spot }))
  lasts.map(last => @distance_along(last)).min_by(distance => distance) else F64.infinity()
}

fn square(x: Int, y: Int, half: Int) -> (Text, Convex) {
  corners = [(x - half, y - half), (x + half, y - half), (x + half, y + half), (x - half, y + half)]
  text = corners.map(((east, north)) => "{show(east)},{show(north)}").join(" ")
  (text, Convex { points: corners.map(((east, north)) => vec2(F64(east), F64(north))) })
}

// Each thing has a plot of its own. Five are nearly in a row, with the stake and the bed at its
// ends, so that even a thin post is often in the way.
pub fn Grove.random(seed: u32) -> Grove {
  var rng = random.new(seed), posts = List<Circle>(), sheds = List<Convex>()
  var step = [[-6100, 6100][rng.below(2)], rng.below(12_201) - 6100]
  rng.shuffle(edit step)

  (outline, bed) = square(4 * step[0], 4 * step[1], [5, 200, 2000][rng.below(3)])
  var text = "rope: 1\nbed: {outline}\n", stake = (0, 0)
  for plot in 1..=3 {
    (x, y) = (plot * step[0] + rng.below(41) - 20, plot * step[1] + rng.below(41) - 20)
    fifth = 1 + rng.below([20, 100, 400, 600][rng.below(4)])
    if rng.below(5) == 0 {
      (walls, shed) = square(x, y, fifth)
      text.add("building: {walls}\n")
      sheds.push(shed)
    } else {
      text.add("post: {show(x)},{show(y)} radius {show(5 * fifth)}\n")
      posts.push(Circle { centre: vec2(F64(x), F64(y)), radius: F64(5 * fifth) })

      // Sometimes the goat is tied to the side of a post.
      if plot == 1 and rng.below(3) == 0 { stake = (x + 3 * fifth, y - 4 * fifth) }
    }
  }

  field = Field.read("{text}stake: {show(stake.0)},{show(stake.1)}")
  var grove = Grove { field, bed, posts, sheds }
  grove.measure()
  grove
}
