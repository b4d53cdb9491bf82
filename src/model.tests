// Random fields, and a slow model of them that shares no geometry with the program.
//
// The model knows only convex solids, and has no cases for brushing or touching. It makes each
// solid a hair larger, which closes the gap between two that touch, and looks round that. Lengths
// are measured between the true corners.
import math { tau }
import random
import vectors { Vec2, vec2 }
import ./field { Field }

pub type Spot = Vec2<F64>

// In millimetres, like every length here.
pub const hair = 0.002

// Its points run anticlockwise.
pub data Convex { points: List<Spot> }

pub fn Convex.outward(self, side: Int) -> Spot {
  along = @points[(side + 1) % @points.size] - @points[side]
  vec2(along.y, -along.x) / along.length()
}

// Whether the line from `a` to `b` meets this shape, once its sides are moved out by `margin`.
pub fn Convex.meets(self, a: Spot, b: Spot, margin: F64) -> Bool {
  var enters = 0.0, leaves = 1.0
  for side, point in @points {
    outward = @outward(side)
    (from, to) = (outward.dot(a - point) - margin, outward.dot(b - point) - margin)
    if from > 0.0 and to > 0.0 { return false }
    if from > 0.0 { enters = max(enters, from / (from - to)) }
    if to > 0.0 { leaves = min(leaves, from / (from - to)) }
  }

  enters <= leaves
}

pub data World { field: Field, solids: List<Convex>, beds: List<Convex> }

pub fn World.is_clear(self, a: Spot, b: Spot, margin: F64 = hair) -> Bool {
  not @solids.any(solid => solid.meets(a, b, margin))
}

// Spots of open ground on tiny circles around this one, which may be on a wall. The nearest are
// first.
pub fn World.beside(self, spot: Spot) -> List<Spot> {
  around = [0.005, 0.05, 0.5].flat_map(radius => {
    List.filled_by(500, i => spot + direction(tau * F64(i) / 500.0) * radius)
  })

  around.filter(near => @is_clear(near, near, 1.5 * hair))
}

pub fn direction(angle: F64) -> Spot { vec2(angle.cos(), angle.sin()) }

fn convex(metres: [(Int, Int)]) -> Convex {
  Convex { points: metres.map(((x, y)) => vec2(F64(x), F64(y)) * 1000.0) }
}

fn written(metres: [(Int, Int)]) -> Text { metres.map(((x, y)) => "{x},{y}").join(" ") }

fn box(x: Int, y: Int, width: Int, height: Int) -> List<(Int, Int)> {
  [(x, y), (x + width, y), (x + width, y + height), (x, y + height)]
}

// A box or a triangle. On so coarse a grid, shapes often touch, overlap or line up.
fn random_shape(edit rng: random.Rng) -> List<(Int, Int)> {
  (x, y) = (rng.below(9), rng.below(9))
  if rng.below(2) == 0 { return box(x, y, 1 + rng.below(3), 1 + rng.below(3)) }
  loop {
    (ax, ay, bx, by) = (rng.below(7) - 3, rng.below(7) - 3, rng.below(7) - 3, rng.below(7) - 3)
    if ax * by > ay * bx { return [(x, y), (x + ax, y + ay), (x + bx, y + by)] }
  }
}

pub fn World.random(seed: u32) -> World {
  var rng = random.new(seed), text = "", solids = List<Convex>(), beds = List<Convex>()
  for _ in 0..rng.below(9) {
    (x, y) = (rng.below(9), rng.below(9))
    match rng.below(8) {
      0 => text.add("post: {x},{y} radius 0.{rng.below(2)}9\n")
      1 => {
        text.add("building: {written([(x, y + 3), (x + 1, y + 3), (x + 1, y + 1)])} ")
        text.add("{written([(x + 3, y + 1), (x + 3, y), (x, y)])}\n")
        solids.append([convex(box(x, y, 3, 1)), convex(box(x, y, 1, 3))])
      }
      else => {
        shape = random_shape(edit rng)
        text.add("building: {written(shape)}\n")
        solids.push(convex(shape))
      }
    }
  }

  for _ in 0..rng.below(3) {
    shape = random_shape(edit rng)
    text.add("bed: {written(shape)}\n")
    beds.push(convex(shape))
  }

  text.add("rope: {1 + rng.below(16)}\n")
  loop {
    field = Field.read("{text}stake: {rng.below(11)},{rng.below(11)}") catch e {
      expect e.message.starts_with("the stake is")
      continue
    }

    for post in field.yard.obstacles.filter(obstacle => obstacle.kind is :post) {
      solids.push(Convex { points: post.outline.edges.map(edge => edge.from.spot()) })
    }

    return World { field, solids, beds }
  }
}

// A random world with a paddock, and that paddock's shape.
pub fn World.with_paddock(seed: u32) -> (World, Convex) {
  var world = World.random(seed), rng = random.new(~seed)
  var corners = box(rng.below(6), rng.below(6), 2 + rng.below(4), 2 + rng.below(4))
  if rng.below(3) == 0 { corners.remove(rng.below(4)) }
  world.field.paddock = Field.read("stake: 0,0\nrope: 1\npaddock: {written(corners)}").paddock

  // Most of the random ropes would graze so small a paddock from one stake.
  if rng.below(3) > 0 { world.field.rope = 700 + rng.below(3000) }
  (world, convex(corners))
}

// Spots all over a random world, and a little beyond it.
pub fn scattered_spots(seed: u32, count: Size) -> List<Spot> {
  var rng = random.new(seed)
  List.filled_by(count, _ => vec2(rng.float(), rng.float()) * 16_000.0 - 3000.0)
}

// Whether a spot is in the slice of ground between a pivot and two spots on its rim.
pub fn is_in_slice(spot: Spot, from: Spot, to: Spot, is_arc: Bool) -> Bool {
  sign = if from.cross(to) > 0.0 { 1.0 } else { -1.0 }
  is_between = sign * from.cross(spot) > 0.0 and sign * spot.cross(to) > 0.0
  is_between
    and if is_arc {
      spot.length() < from.length()
    } else {
      sign * (to - from).cross(spot - from) > 0.0
    }
}

// A spot that a route may bend at. What's clear from there is judged from `eye`, just outside it.
pub data Stop { at: Spot, eye: Spot, distance: F64 = F64.infinity() }

pub fn World.stops(self) -> List<Stop> {
  stake = @field.stake.at.spot()
  var stops: List<Stop> = [Stop { at: stake, eye: @beside(stake)[0], distance: 0.0 }]
  for solid in @solids {
    for side, point in solid.points {
      (a, b) =
        (solid.outward(side), solid.outward((side + solid.points.size - 1) % solid.points.size))
      stops.push(Stop { at: point, eye: point + (a + b) * (2.0 * hair / (1.0 + a.dot(b))) })
    }
  }

  var is_improving = true
  while is_improving {
    is_improving = false
    for to in 0..stops.size {
      for from in 0..stops.size {
        distance = stops[from].distance + (stops[to].at - stops[from].at).length()
        if distance < stops[to].distance - 1e-9 and @is_clear(stops[from].eye, stops[to].eye) {
          stops[to].distance = distance
          is_improving = true
        }
      }
    }
  }

  stops
}

// The stop that the shortest way to a spot comes from, and that way's length. The first wins a tie.
pub fn World.last_stop(self, stops: [Stop], spot: Spot) -> (Int?, F64) {
  var last: Int? = none, best = F64.infinity()
  for i, stop in stops {
    total = stop.distance + (spot - stop.at).length()
    if total < best - 1e-10 and @is_clear(stop.eye, spot) {
      last = i
      best = total
    }
  }

  (last, best)
}

// The length of the shortest way from the stake, to within `slack`. It's infinite if there's none.
pub fn World.distance_by(self, stops: [Stop], spot: Spot) -> F64 { @last_stop(stops, spot).1 }

pub const slack = 0.01
