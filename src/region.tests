import ./maps { Drawn, Kind }
import ./model { World }
import ./plan_picture
import ./viewer { deepest }

test "all the grazed ground is on the map" (seed: u32) {
  field = Field { ..World.random(seed).field, beds: [] }
  drawn = Drawn.of_walk(field)
  for move in walk.grazing_moves(walk.laps(field)) {
    expect drawn.is_on_map(drawn.pixel(move.pivot.spot() + move.to))
  }
}

test "a long bed just beyond the grazed ground is on the map, with the end of the dotted way" {
  kind = each(Kind.all)
  drawn = Drawn.new(Field.read(maps.strip_beyond_reach), kind)
  beans = drawn.shapes[0]
  expect drawn.is_on_map(beans[0].mix(beans[1], 0.5), inset: 20.0)
  if kind is :walk {
    expect drawn.end_of_way() is some(end) and drawn.is_on_map(end, inset: 20.0)
  }
}

// README.md's rectangle, in pixels, less one for rounding.
fn near_ground(drawn: Drawn, kind: Kind) -> Box {
  var spots = drawn.grazed().join([])
  if kind is :plan {
    spots.extend(drawn.svg.only("id", "paddock").value("points").points())
  }

  ground = Box.around(spots)
  reach = 0.75 * ground.extent().max_abs_component() - 1.0
  ground.grown(vec2(reach, reach))
}

test "the nearest part of each near bed and obstacle is on the map" (seed: u32, kind: Kind) {
  drawn = Drawn.new(maps.sprawling_field(seed, each(1, 3)), kind)
  (near, grazed) = (near_ground(drawn, kind), drawn.grazed())
  for shape in drawn.shapes {
    border = maps.border(shape, 12.0)
    if not border.any(spot => near.has(spot)) { continue }
    gaps = border.map(spot => (spot, -deepest(grazed, spot)))
    (_, least) = gaps.min_by(((_, gap)) => gap) else panic("a shape has a border")

    // Two parts may be as near as each other.
    expect gaps.any(
      ((spot, gap)) => gap < max(least, 0.0) + 1.0 and drawn.is_on_map(spot, inset: 20.0)
    )
  }

  if drawn.end_of_way() is some(end) and near.has(end) { expect drawn.is_on_map(end, inset: 20.0) }
}

test "a bed is near up to three quarters of the grazed ground's width from it, however long it is" {
  (half, kind) = (each(1, 15, 900_000), each(Kind.all))
  (south, is_near) = each(("12.4", true), ("12.6", false))
  alone = "stake: 0,0\nrope: 5\npaddock: -0.9,-0.9 0.9,-0.9 0.9,0.9 -0.9,0.9\n"
  bed = "bed: -{half},{south} {half},{south} {half},14 -{half},14"
  drawn = Drawn.new(Field.read(alone + bed), kind)
  expect drawn.is_on_map(drawn.shapes[0][0].mix(drawn.shapes[0][1], 0.5)) == is_near
  expect is_near or drawn.grazed() == Drawn.new(Field.read(alone), kind).grazed()
}

test "the dotted way's end is on the map, even if another part of its bed is nearer" {
  field = Field.read("""
    stake: 0,0
    rope: 5
    building: -99,5.5 11.5,5.5 11.5,5.6 -99,5.6
    bed: -99,6 99,6 99,-99 -99,-99 -99,-11 98,-11 98,5.8 -99,5.8
    """)
  drawn = Drawn.of_walk(field)
  expect drawn.end_of_way() is some(end) and drawn.is_on_map(end, inset: 20.0)
}

test "a plan of no stakes shows a long bed that's near its paddock" {
  field =
    Field.read("stake: 0,0\nrope: 0.5\npaddock: 0,0 4,0 0,4\nbed Beans: -99,6 99,6 99,7 -99,7")
  plan = Plan.new(field, 2)
  expect plan.places.is_empty() and plan_picture.draw(plan).contains(">Beans<")
}
