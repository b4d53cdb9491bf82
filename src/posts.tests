import random
import ./field { Field }
import ./garden
import ./metres { show }

// The field is written along and across a line that runs 4 east for each 3 north, in steps of 5 mm.
fn at(along: Int, across: Int) -> Text {
  "{show(4 * along - 3 * across)},{show(3 * along + 4 * across)}"
}

fn post(across: Int, radius: Int) -> Text { "post: {at(0, across)} radius {show(radius)}\n" }

// Whether the goat can walk straight down that line, through 0,0.
fn gets_through(obstacles: Str) -> Bool {
  bed = "bed: {at(2000, 0)} {at(3000, 1)} {at(3000, -1)}"
  field = Field.read("rope: 1\nstake: {at(-2000, 0)}\n{bed}\n{obstacles}")
  garden.ways(field)[0] is some(way) and way.length < 20_000_100
}

test "the goat gets between two posts just if their circles are apart" (seed: u32) {
  var rng = random.new(seed)
  (left, right) = (10 + rng.below(600), 10 + rng.below(600))
  for overlap in [-1, 0, 1, 1 + rng.below(20)] {
    expect gets_through(post(left, 5 * left + overlap) + post(-right, 5 * right)) == (overlap < 0)
  }
}

test "the goat gets between a post and a building just if they're apart" (seed: u32) {
  var rng = random.new(seed)
  away = 10 + rng.below(600)
  wall = "building: {at(-500, 0)} {at(500, 0)} {at(0, -500)}\n"
  corner = "building: {at(0, 0)} {at(500, -500)} {at(-500, -500)}\n"
  for overlap in [-1, 0, 1, 1 + rng.below(20)] {
    expect gets_through(wall + post(away, 5 * away + overlap)) == (overlap < 0)
    expect gets_through(post(away, 5 * away + overlap) + corner) == (overlap < 0)
  }
}

test "a heap of tiny posts is never refused, and each keeps all of its plain outline" (seed: u32) {
  var rng = random.new(seed), text = "stake: 1,1\nrope: 1\n", plain = List<Outline>()
  for _ in 0..8 {
    line = "post: {show(rng.below(25))},{show(rng.below(25))} radius {show(1 + rng.below(12))}\n"
    plain.push(Field.read("stake: 1,1\nrope: 1\n" + line).yard.obstacles[0].outline)
    text.add(line)
  }

  for i, obstacle in Field.read(text).yard.obstacles {
    expect plain[i].edges.all(edge => obstacle.outline.covers(edge.from))
  }
}

test "an overlap of 2 mm closes the gap between posts at any angle" (seed: u32) {
  var rng = random.new(seed)
  (x, y) = (100 + rng.below(5000), rng.below(10_000) - 5000)
  apart = (x * x + y * y).isqrt() + 1
  radius = 1 + rng.below(apart - 1)
  first = Circle { centre: Point { x: 0, y: 0 }, radius }
  second = Circle { centre: Point { x, y }, radius: apart - radius + 2 }
  found = contacts([first, second], [])
  expect Outline.round(first, found[0]).covers(found[0][0])
  expect Outline.round(second, found[1]).covers(found[0][0])
}

test "a post that overlaps a building near its sharp end lets nothing through" {
  field = Field.read("""
    stake: 1.303,-4.827
    rope: 1
    building: 0.005,-0.019 -5.216,19.308 -5.12,19.334
    post: -1.831,-0.495 radius 1.9
    bed: -1.305,4.827 -1.57,5.791 -1.613,5.779
    """)
  expect garden.ways(field)[0] is some(way) and way.length > 12_000_000
}

fn do_touch(a: Outline, b: Outline) -> Bool {
  a.edges.any(edge => {
    b.covers(edge.from) or b.edges.any(other => edge.crosses(other) or a.covers(other.from))
  })
}

test "an overlap of 2 mm closes the gap to a building at any angle, however thin it is" (
  seed: u32,
) {
  var rng = random.new(seed)
  (x, y) = (1000 + rng.below(9000), rng.below(20_000) - 10_000)
  thickness = 1 + rng.below([1, 100, 5000][rng.below(3)])
  wedge = "building: 0,0 {show(x)},{show(y)} {show(x)},{show(y + thickness)}"

  // The post stands off the wedge's first wall, often near its point.
  wall = Point { x, y }.spot()
  for _ in 0..10 {
    spot = wall * rng.float().powi(4) - wall.perpendicular() * rng.float().powi(2)
    centre = Point {
      x: spot.x.to_int() else panic("it's near"),
      y: spot.y.to_int() else panic("it's near"),
    }

    away = nearest_between(-centre.spot(), wall - centre.spot()).length()
    radius = 2 + (away.ceil().to_int() else panic("it's near"))
    circle = "post: {metres.show_point(centre)} radius {show(radius)}"
    obstacles = Field.read("stake: 99,99\nrope: 1\n{wedge}\n{circle}").yard.obstacles
    expect do_touch(obstacles[0].outline, obstacles[1].outline)
  }
}
