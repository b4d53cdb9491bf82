import ./garden
import ./metres { show_point }
import ./model { Convex, World, hair, slack }
import ./survey { Survey }

fn stakes_for(text: Str, wanted: Int) -> Text {
  Plan.new(Field.read(text), wanted).places.map(place => show_point(place.stake.at)).join(" ")
}

test "ties go to the nearest to the stake before, then west, then south" {
  square = "rope: 1\npaddock: 0,0 4,0 4,4 0,4\n"
  expect stakes_for(square + "stake: 9,9", 9) == "3,3 1,3 1,1 3,1"
  expect stakes_for(square + "stake: 9,1.5", 1) == "3,1"
  expect stakes_for(square + "stake: 9,1.501", 1) == "3,2"
}

test "there are no stakes if there's no place, or no grass in reach" {
  square = "stake: 0,0\npaddock: 0,0 4,0 4,4 0,4\n"
  expect stakes_for(square + each("rope: 0.707", "rope: 9\nbed: 0,0 4,0 4,4 0,4"), 3) == ""
  expect stakes_for("stake: 0,0\nrope: 5\npaddock: 0.1,0.1 0.9,0.1 0.5,0.9", 3) == ""
}

test "a place is left out if a step is too long there, though the field's rope would be safe" {
  field = Field.read("stake: 0,0\nrope: 1\npaddock: 0,0 2,0 2,2 0,2\nbed: 4,-1 5,-1 5,3 4,3")
  expect Plan.new(field, 9).places.map(place => place.stake.at.x) == [1000]
  expect Plan.new(field, 9, 3000).places.map(place => place.stake.at.x) == [0]
  expect Plan.new(field, 9, 4000).places.is_empty()
}

test "a planned rope is rounded down, and is never longer than the field's" {
  (bed, rope, planned) = each(
    ("5", "9", 4500),
    ("5.001", "9", 4500),
    ("5.001", "4.995", 4500),
    ("5.005", "9", 5000),
    ("5.005", "4.995", 4995),
  )
  paddock = "paddock: -0.9,-0.9 0.9,-0.9 0.9,0.9 -0.9,0.9"
  field = Field.read("stake: 0,0\nrope: {rope}\nbed: {bed},0 9,-1 9,1\n{paddock}")
  expect Plan.new(field, 1, 500).places.map(place => place.rope) == [planned]
}

data ModelPlace { at: Point, rope: Int, centres: List<Point> }

// From west to east, and from south to north. Each place gets a search of its own.
fn model_places(field: Field, fence: Convex, step: Step) -> List<ModelPlace> {
  grass = Paddock.of(field).centres
  var places = List<ModelPlace>()
  for x in 0..=10_000 by 1000 {
    for y in 0..=10_000 by 1000 {
      at = Point { x, y }
      if not fence.meets(at.spot(), at.spot(), hair) { continue }
      stake = field.stake_at(at) else continue
      advice = garden.advice(garden.ways(Field { ..field, stake }), step)
      if advice is :move_the_stake { continue }
      var rope = field.rope
      if advice is :rope(suggested) and suggested < rope { rope = suggested }
      swings = catches.swings(field.yard, stake, rope)
      centres = grass.filter(centre => swings.any(swing => swing.touches(centre, field.yard)))
      places.push(ModelPlace { at, rope, centres })
    }
  }

  places
}

fn model_plan(field: Field, fence: Convex, step: Step) -> List<ModelPlace> {
  places = model_places(field, fence, step)
  var chosen = List<ModelPlace>(), grazed = List<Point>(), previous = field.stake.at.spot()
  loop {
    var best: ModelPlace? = none, most = 0, nearest = 0.0
    for place in places {
      fresh = place.centres.filter(centre => not grazed.has(centre))
      away = (place.at.spot() - previous).length_squared()
      if fresh.size > most or (fresh.size == most and away < nearest) {
        best = ModelPlace { ..place, centres: fresh }
        most = fresh.size
        nearest = away
      }
    }

    next = best else return chosen
    grazed.extend(next.centres)
    previous = next.at.spot()
    chosen.push(next)
  }
}

test "the plan matches the model's" (seed: u32) {
  (world, fence) = World.with_paddock(seed)
  step = each(centimetre, 700)
  plan = Plan.new(world.field, 99, step)
  found = plan.places.map(place => {
    centres = place.fresh.map(square => plan.paddock.centres[square])
    ModelPlace { at: place.stake.at, rope: place.rope, centres }
  })

  expect found == model_plan(world.field, fence, step)
}

test "each stake is safe on its own, and counts only fresh grass that the model reaches" (
  seed: u32,
) {
  (world, _) = World.with_paddock(seed)
  plan = Plan.new(world.field, 4, each(centimetre, 500))
  var counted = Set<Point>()
  for place in plan.places {
    alone = World { ..world, field: Field { ..world.field, stake: place.stake, rope: place.rope } }
    expect Survey.new(alone.field).is_safe()
    stops = alone.stops()
    for square in place.fresh {
      centre = plan.paddock.centres[square]
      expect alone.distance_by(stops, centre.spot()) < F64(place.rope) + slack
      counted.add(centre)
    }
  }

  expect counted.size == plan.square_metres()
}

type Few = Int where 1 <= it <= 6

test "asking for more stakes never changes the earlier ones" (seed: u32, fewer: Few, extra: Few) {
  field = World.with_paddock(seed).0.field
  expect Plan.new(field, fewer).places == Plan.new(field, fewer + extra).places.first_items(fewer)
}
