import math { pi }
import ./circles { Grove }
import ./model { Convex, World, hair, slack }

fn lengths(text: Str) -> List<Size?> {
  ways(Field.read("rope: 1\n" + text)).map(way => way?.length)
}

fn advice_for(text: Str) -> Advice { advice(ways(Field.read("rope: 1\n" + text))) }

test "the nearest part of a bed may be in the middle of a side" {
  field = Field.read("stake: 0,0\nrope: 1\nbed: 5,-3 6,-3 6,4 5,4")
  expect advice(ways(field)) == :rope(4990)
  expect is_safe(ways(field), 4999) and not is_safe(ways(field), 5000)
}

test "the way goes round a barn, and not through it" {
  barn = "stake: 2,0\nbuilding: 0,0 6,0 6,4 0,4\n"
  expect advice_for(barn + "bed: 2,4 3,4 3,5 2,5") == :rope(7990)

  // This one pokes out of the back wall, and the way ends where it does.
  expect advice_for(barn + "bed: 1,3 5,3 3,5") == :rope(7990)
}

test "a bed is safe behind walls that only touch, but not behind a gap of a millimetre" {
  pen = "stake: 2,2\nbed: 7,0 8,0 8,1\nbuilding: 0,0 5,0 5,1 1,1 1,4 0,4\n"
  expect lengths(pen + "building: 5,1 6,1 6,5 1,5 1,4 5,4") == [none]
  expect advice_for(pen + "building: 5,1 6,1 6,5 1,5 1,4 5,4") == :any_rope
  expect advice_for(pen + "building: 5,1.001 6,1.001 6,5 1,5 1,4 5,4") == :rope(5390)
}

test "a gap of half a millimetre between a round post and a wall lets the goat out" {
  pen = """
    stake: -1,0.5
    post: 0,0 radius 0.09
    building: -0.09,0 -2,0 -2,2.128 1,-0.872 1,3 -3,3 -3,-1
    bed: 0,-2 1,-2 0,-3
    """
  expect advice_for(pen) == :rope(3210)
}

test "a very thin slice of the view doesn't reach back through the wall behind the stake" {
  barn = "stake: 0,0\nbuilding: -1,-5 0,-5 0,5 -1,5\nbed: -1,0 -200000,1 -200000,-1\n"
  expect advice_for(barn + each("", "building: 100000,0 100001,0 100000,0.001")) == :rope(10_990)
}

test "no rope spares a bed that the stake is in, or right beside" {
  expect advice_for("bed: 0,0 4,0 4,4 0,4\nstake: " + each("1,1", "0,0", "2,0", "2,-0.014"))
    == :move_the_stake
  expect advice_for("bed: 0,0 4,0 4,4 0,4\nstake: 2,-0.016") == :rope(10)
}

test "a bed may be as far off as a field allows" {
  far = "stake: -1000000,-1000000\nbed: 1000000,1000000 999999,1000000 1000000,999999"
  expect advice_for(far) == :rope(2_828_426_410)
}

// The bed is this many metres due east.
fn advice_in_steps(distance: Str, step: Step) -> Advice {
  advice(ways(Field.read("stake: 0,0\nrope: 1\nbed: {distance},0 999,-1 999,1")), step)
}

test "the advice is rounded down to a whole number of steps" {
  expect advice_in_steps("9.62", 500) == :rope(9500)
  expect advice_in_steps("4.26", 500) == :rope(4000)
  expect advice_in_steps("5.004", 20) == :rope(4980)
  expect advice_in_steps("240", 100_000) == :rope(200_000)
}

test "a rope is never rounded up, even if it would fall short of the beds" {
  expect advice_in_steps(each("4.8", "4.999", "5", "5.001", "5.004"), 500) == :rope(4500)
  expect advice_in_steps(each("5.005", "5.006"), 500) == :rope(5000)
  expect advice_in_steps("4.006", 500) == :rope(4000)
}

test "the stake has to move if a single step is too long, or if it had to anyway" {
  expect advice_in_steps(each("0.3", "0.8", "1", "1.001"), 1000) == :move_the_stake
  expect advice_in_steps("0.014", each(10, 1000)) == :move_the_stake
}

// Goes along the tether knot by knot, until one is past the most whole centimetres that leave 5 mm.
fn model_advice(shortest: Size, step: Step) -> Advice {
  usual = (shortest - 5000) / 10_000 * 10
  var best = 0, knot: Int = step
  while knot <= usual {
    best = knot
    knot += step
  }

  if best == 0 { :move_the_stake } else { :rope(best) }
}

type Knots = Int where 0 <= it <= 40

test "the advice matches the model's, for a bed at a knot or near one" (step: Step, knots: Knots) {
  for knot_or_between in [knots * step * 1000, knots * step * 500, knots * step * 300] {
    for beyond in [-5000, -1, 0, 1, 4999, 5000, 10_000, 15_000] {
      shortest = Size.of(knot_or_between + beyond) else continue
      expect advice_at(shortest, step) == model_advice(shortest, step)
    }
  }
}

fn border_spots(bed: Convex) -> List<Spot> {
  var spots = List<Spot>()
  for side, point in bed.points {
    for step in 0..30 {
      spots.push(point.mix(bed.points[(side + 1) % bed.points.size], F64(step) / 30.0))
    }
  }

  spots
}

test "no spot of a bed is nearer than its way says" (seed: u32) {
  world = World.random(seed)
  (stops, to_beds) = (world.stops(), ways(world.field))
  for i, bed in world.beds {
    for spot in border_spots(bed)
        + bed.points.map(point => point.mix(bed.points[0].mix(bed.points[2], 0.5), 1e-4)) {
      distance = world.distance_by(stops, spot)
      if distance == F64.infinity() { continue }
      expect to_beds[i] is some(way) and F64(way.length) / 1000.0 < distance + slack
      if advice(to_beds) is :rope(millimetres) { expect F64(millimetres) < distance }
    }
  }
}

fn check_ways_are_real(world: World) {
  stops = world.stops()
  for i, found in ways(world.field) {
    way = found else continue
    (spots, end) = (way.spots(), way.end)
    expect spots[0] == world.field.stake.at.spot() and world.beds[i].meets(end, end, hair)

    var length = 0.0
    for j in 1..spots.size {
      expect world.is_clear(spots[j - 1], spots[j], -hair)
      length += (spots[j] - spots[j - 1]).length()
    }

    expect (length - F64(way.length) / 1000.0).abs() < 0.1
    expect world.beside(end)
      .any(near => world.distance_by(stops, near) < length + (near - end).length() + slack)
  }
}

test "each way is one that a goat could take, and ends at its bed" (seed: u32) {
  check_ways_are_real(World.random(seed))
}

test "a way may touch its bed at the very tip of a notch" {
  check_ways_are_real(World.random(3_642_927_361))
}

test "the way round a silo is a little under two tangents and an arc" {
  silo = "stake: -10,0\npost: 0,0 radius 5\nbed: 10,0 20,-0.1 20,0.1"
  exact = (2.0 * (75.0).sqrt() + 5.0 * pi / 3.0) * 1e6
  expect lengths(silo)[0] is some(length) and exact - 10_000.0 < F64(length) <= exact
}

test "the suggested rope and the verdict hold for the true circles" (seed: u32, step: Step) {
  grove = Grove.random(seed)
  to_beds = ways(grove.field)
  way = to_beds[0] else panic("nothing in a grove is walled off")
  var nearest = grove.distance_to(way.end)
  for spot in border_spots(grove.bed) { nearest = min(nearest, grove.distance_to(spot)) }

  // Polygons never make the way longer, and make it only a little shorter.
  expect nearest - 20.0 < F64(way.length) / 1000.0 <= nearest + 1e-6
  expect advice(to_beds) is :rope(millimetres) and F64(millimetres + 5) <= nearest + 1e-6
  if advice(to_beds, step) is :rope(round) { expect F64(round + 5) <= nearest + 1e-6 }
  expect not is_safe(to_beds, nearest.ceil().to_int(1, 99_000) else panic("a grove is small"))
}
