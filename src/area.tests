import math { pi, tau }
import random
import ./field { Field }
import ./metres { show }
import ./model { Stop, World, direction, hair }
import ./walk

fn is_about(text: Str, expected: F64, error: F64 = 1e-5) -> Bool {
  (swept_by(walk.grazing_moves(walk.laps(Field.read(text)))) / expected - 1.0).abs() < error
}

test "an open field gives a circle, and a long wall half of one" {
  expect is_about("stake: 3,4\nrope: 5", 25.0 * pi)
  expect is_about("stake: 0,0\nrope: 5\nbuilding: -9,-3 9,3 0,9", 12.5 * pi)
  expect is_about("stake: 1000000,-1000000\nrope: 0.001", 1e-6 * pi)
}

test "the barn puzzle: three quarters of a circle, and two smaller quarters" {
  expect is_about("stake: 0,0\nrope: 10\nbuilding: 0,0 8,0 8,4 0,4", (75.0 + 1.0 + 9.0) * pi)
}

test "tied to the side of a long barn: half a circle, and a quarter round its near end" {
  expect is_about("stake: 2,0\nrope: 7\nbuilding: 0,0 20,0 20,9 0,9", (24.5 + 6.25) * pi)
}

test "grass that's reached from both sides counts once" {
  // Behind a 2 m square, two quarter circles of radius 2 overlap. Together they make two sectors
  // of 30 degrees, and an equilateral triangle.
  behind = 2.0 * pi / 3.0 + (3.0).sqrt()
  expect is_about("stake: 1,0\nrope: 5\nbuilding: 0,0 2,0 2,2 0,2", (12.5 + 8.0) * pi + behind)
}

test "the silo puzzle: half a circle, and two involutes" {
  expected = pi * 15.0 * 15.0 / 2.0 + (15.0).powi(3) / (3.0 * 5.0)
  expect is_about("stake: 5,0\nrope: 15\npost: 0,0 radius 5", expected, error: 1e-3)
}

test "a goat that's walled in grazes just its pen" {
  pen = "building: 0,0 5,0 5,1 1,1 1,4 0,4\nbuilding: 5,1 6,1 6,5 1,5 1,4 5,4"
  expect is_about("stake: 2,2\nrope: 50\n" + pen, 12.0)
}

test "the back wall of a bay counts just where it stands, whichever row it falls in" {
  // Half a circle in front of a long wall, and all of a bay in it that's 8 m by 1 m. A slot that's
  // 1 cm wide runs on north, so the bay's back wall is in the midst of the rows.
  end = each(3, 4, 6)
  bay = "building: -20,0 -4,0 -4,1 4,1 4,0 5,0 5,{end} 5.01,{end} 5.01,0 20,0 20,9 -20,9"
  expect is_about("stake: 0,0\nrope: 13\n" + bay, 84.5 * pi + 8.0 + 0.01 * F64(end))
}

test "the rope may come to lie on a wall that's very nearly level" {
  barn = "building: 0,0 20,0.004 20,9 0,9"
  expect is_about("stake: 0,0\nrope: 5\n" + barn, 12.5 * (1.5 * pi + 0.0002))
}

test "a small patch at the end of a long, narrow way counts in full" {
  slot = "building: -5,-1 5,-1 5,1000 0.001,1000 0.001,0 -0.001,0 -0.001,1000 -5,1000"
  expect is_about("stake: 0,0\nrope: 1001\n" + slot, 2.002 + pi / 2.0)
}

// Whether a building gives this area whichever way it faces, with the stake at 0,0. All of these
// are in millimetres.
fn is_about_each_way(rope: Int, take corners: List<(Int, Int)>, expected: F64) -> Bool {
  for _ in 0..4 {
    corners = corners.map(((x, y)) => (-y, x))
    outline = corners.map(((x, y)) => "{show(x)},{show(y)}").join(" ")
    field = "stake: 0,0\nrope: {show(rope)}\nbuilding: {outline}"
    if not is_about(field, expected / 1e6) { return false }
  }

  true
}

// From 1 to 10 to the power of `digits`. Small numbers are as likely as large ones.
fn any_size(edit rng: random.Rng, digits: Int) -> Int {
  1 + rng.below((10).pow(1 + rng.below(digits)))
}

test "the corner of a barn leaves a sector, at any slant of its wall" (seed: u32) {
  var rng = random.new(seed)
  (rope, rise, side) = (any_size(edit rng, 5), any_size(edit rng, 5), 200_000)
  angle = 1.5 * pi + F64(rise).atan2(F64(side))
  barn: List<(Int, Int)> = [(0, 0), (side, rise), (side, side), (0, side)]
  expect is_about_each_way(rope, barn, angle * F64(rope * rope) / 2.0)
}

test "a lane of any length and width has a fan of grass at its mouth" (seed: u32) {
  var rng = random.new(seed)
  (length, half, spare) = (any_size(edit rng, 8), any_size(edit rng, 4), any_size(edit rng, 5))
  (rope, side) = (length + half + spare, 2 * half + spare + 1)
  walls: List<(Int, Int)> = [(half, 0), (half, length), (side, length), (side, -1)]

  // Rope is wound in whole micrometres, rounded up, which shows if it's only centimetres long.
  left = F64(rope) - (F64(half).hypot(F64(length)) * 1000.0).ceil() / 1000.0

  // The lane, what the stake sees beyond it, and a sector round each corner of its mouth.
  angle = F64(half).atan2(F64(length))
  expected = F64(half * length) + angle * F64(rope * rope) + (pi / 2.0 - angle) * left * left
  expect is_about_each_way(rope, walls + walls.reversed().map(((x, y)) => (-x, y)), expected)
}

// The model's area comes from the border of the ground in reach, by Green's theorem. That border is
// made of walls and of circles about the stops, which are cut up wherever two of them meet.
data Wall { solid: Int, from: Spot, along: Spot, length: F64, outward: Spot }
data Border { world: read World, stops: List<Stop>, walls: List<Wall>, rope: F64 }

fn pieces(cuts: [F64], end: F64) -> List<(F64, F64)> {
  var ends = cuts.filter(cut => 0.0 < cut < end) + [0.0, end]
  ends.sort_by(cut => cut)
  ends.dedup()
  List.filled_by(ends.size - 1, i => (ends[i], ends[i + 1]))
}

fn Border.share_of_wall(self, wall: Wall) -> F64 {
  var cuts =
    @walls.map(other => other.outward.dot(other.from - wall.from) / other.outward.dot(wall.along))
  for stop in @stops {
    (offset, radius) = (stop.at - wall.from, @rope - stop.distance)
    half_chord = max(radius * radius - wall.outward.dot(offset).powi(2), 0.0).sqrt()
    cuts.extend([wall.along.dot(offset) - half_chord, wall.along.dot(offset) + half_chord])
  }

  pieces(cuts, wall.length).sum(((start, end)) => {
    middle = wall.from + wall.along * ((start + end) / 2.0)
    (inside, outside) = (middle - wall.outward * hair, middle + wall.outward * (2.0 * hair))
    is_counted = @world.solids[..wall.solid].any(solid => solid.meets(inside, inside, 0.0))
    last = @stops[@world.last_stop(@stops, outside).0 else return 0.0]
    if is_counted or last.distance + (middle - last.at).length() >= @rope { return 0.0 }
    wall.along.cross(middle - @stops[0].at) * (end - start) / 2.0
  })
}

// The two angles at which a circle of radius 1 is `reach` along `way` from its centre.
fn angles_at(way: Spot, reach: F64) -> [F64; 2] {
  (middle, spread) = (way.y.atan2(way.x), reach.clamp(-1.0, 1.0).acos())
  [(middle - spread + tau) % tau, (middle + spread + tau) % tau]
}

fn Border.share_of_circle(self, index: Int) -> F64 {
  (centre, radius) = (@stops[index].at, @rope - @stops[index].distance)
  var cuts = List<F64>()
  for wall in @walls {
    cuts.extend(angles_at(wall.outward, wall.outward.dot(wall.from - centre) / radius))
  }

  for other in @stops {
    apart = other.at - centre
    reach = radius * radius + apart.length_squared() - (@rope - other.distance).powi(2)
    cuts.extend(angles_at(apart, reach / (2.0 * radius * apart.length())))
  }

  pieces(cuts, tau).sum(((start, end)) => {
    outward = direction((start + end) / 2.0)
    middle = centre + outward * radius

    // A circle that just brushes a wall runs within a hair of it for several millimetres.
    (last, _) = @world.last_stop(@stops, middle - outward * (2.0 * hair))
    if last != index or not @world.is_clear(middle, middle, 0.0) { return 0.0 }
    chord = (direction(end) - direction(start)) * radius
    (radius * radius * (end - start) + (centre - @stops[0].at).cross(chord)) / 2.0
  })
}

fn model_area(world: World) -> F64 {
  var walls = List<Wall>()
  for solid, shape in world.solids {
    for side, from in shape.points {
      length = (shape.points[(side + 1) % shape.points.size] - from).length()
      outward = shape.outward(side)
      walls.push(Wall { solid, from, along: outward.perpendicular(), length, outward })
    }
  }

  rope = F64(world.field.rope)
  stops = world.stops().filter(stop => stop.distance < rope)
  border = Border { world, stops, walls, rope }
  circles = List.filled_by(border.stops.size, i => border.share_of_circle(i))
  (circles.sum() + border.walls.sum(wall => border.share_of_wall(wall))) / 1e6
}

fn error_in(world: World) -> F64 {
  (swept_by(walk.grazing_moves(walk.laps(world.field))) / model_area(world) - 1.0).abs()
}

test "the area of a random field matches the model's to five figures" (seed: u32) {
  expect error_in(World.random(seed)) < 1e-5
}

test "the area is right where the rope's end just brushes a wall" {
  expect error_in(World.random(5493)) < 1e-5
}
