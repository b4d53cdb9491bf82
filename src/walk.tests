import vectors { vec2 }
import ./metres
import ./model { World, hair, slack }

fn Limit.corners(self) -> Text {
  @held.map(hold => metres.show_point(hold.corner.anchor.at)).join(" ")
}

fn is_near(a: Spot, b: Spot) -> Bool { (a - b).length() < 0.01 }

test "the goat winds round a barn each way until its rope runs out" {
  [first, second] = laps(Field.read("stake: 2,0\nrope: 15\nbuilding: 0,0 6,0 6,4 0,4"))
  expect first.limit.corners() == "6,0 6,4 0,4" and is_near(first.limit.goat, vec2(0.0, 3000.0))
  expect second.limit.corners() == "0,0 0,4 6,4"
    and is_near(second.limit.goat, vec2(6000.0, 1000.0))
}

test "a long rope comes round and catches on the corner that it's tied to" {
  [first, _] = laps(Field.read("stake: 0,0\nrope: 5.5\nbuilding: 0,0 1,0 1,1 0,1"))
  expect first.limit.corners() == "1,0 1,1 0,1 0,0 1,0"
  expect not first.limit.gave_up
}

test "the goat gives up on a post that would take millions of turns" {
  for lap in laps(Field.read("stake: 0,0\nrope: 1000000\npost: 1,0 radius 0.001")) {
    expect lap.limit.gave_up and lap.limit.held.size == max_winding
  }
}

// Spots on the goat's path, from the start of a move to its end.
fn spots_along(move: Move) -> List<Spot> {
  [0.0, 0.3, 0.7, 1.0].map(share => {
    chord = move.from.mix(move.to, share)
    move.pivot.spot()
      + if move.rim is :arc { chord * (move.to.length() / chord.length()) } else { chord }
  })
}

// A rope that's bent at `corner` is taut if an obstacle stops it from cutting across.
fn is_taut(world: World, before: Spot, corner: Spot, after: Spot) -> Bool {
  if (after - corner).length() < 1.0 { return true }
  (back, on) = ((before - corner).normalize_or_zero(), (after - corner).normalize_or_zero())
  (back + on).length() < 0.001
    or not world.is_clear(corner + back * 10.0, corner + on * 10.0, -1e-4)
}

test "the rope stays taut, clear of obstacles and within its length" (seed: u32) {
  world = World.random(seed)
  var goat = world.field.stake.at.spot()
  for lap in laps(world.field) {
    var pivots: List<Spot> = [world.field.stake.at.spot()]
    for event in lap.tether.log {
      pivot = pivots[pivots.size - 1]
      match event {
        :caught(hold) => {
          corner = hold.corner.anchor.at.spot()
          expect world.is_clear(pivot, corner, -hair)
          expect is_straight(pivot, corner, goat)
          pivots.push(corner)
        }
        :released(hold) => {
          expect pivots.pop() == hold.corner.anchor.at.spot()
          expect is_straight(pivots[pivots.size - 1], pivot, goat)
        }
        :moved(move) => {
          expect move.pivot.spot() == pivot and is_near(pivot + move.from, goat)
          wound = List.filled_by(pivots.size - 1, i => (pivots[i + 1] - pivots[i]).length()).sum()
          for spot in spots_along(move) {
            expect world.is_clear(pivot, spot, -hair)
            expect wound + (spot - pivot).length() <= F64(world.field.rope) + 0.002
            expect pivots.size < 2 or is_taut(world, pivots[pivots.size - 2], pivot, spot)
          }

          goat = pivot + move.to
        }
      }
    }

    expect pivots.size == 1
  }
}

// The rope doesn't jump when it catches or lets go, because the corner is then right on it.
fn is_straight(pivot: Spot, corner: Spot, goat: Spot) -> Bool {
  (corner - pivot).length() + (goat - corner).length() < (goat - pivot).length() + 0.002
}

test "the goat grazes just the grass that's within a rope's length, around obstacles" (seed: u32) {
  world = World.random(seed)
  (stops, rope) = (world.stops(), F64(world.field.rope))
  moves = grazing_moves(laps(world.field))
  for spot in model.scattered_spots(seed, 200) {
    distance = world.distance_by(stops, spot)
    is_grazed = moves.any(move => {
      model.is_in_slice(spot - move.pivot.spot(), move.from, move.to, move.rim is :arc)
    })

    is_borderline = (distance - rope).abs() < slack
      or world.is_clear(spot, spot, 0.0) != world.is_clear(spot, spot)
    expect is_borderline or is_grazed == (distance < rope)
  }
}
