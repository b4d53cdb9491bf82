import random
import ./geometry { Point, whole_turn }
import ./picture
import ./plan { Plan }
import ./plan_picture
import ./report
import ./routes { Routes }
import ./yard { Anchor }

// The grid's unit, in millimetres.
table Scale | unit: Int {
  tiny      | 1
  usual     | 1000
  huge      | 100_000_000
}

// Points on a coarse grid that are often a millimetre off it, so that walls and corners very nearly
// line up.
fn nudged_points(edit rng: random.Rng, scale: Scale, count: Size) -> Text {
  var points = List<Text>()
  for _ in 0..count {
    x = (rng.below(9) - 4) * 2 * scale.unit + rng.below(3) - 1
    y = (rng.below(9) - 4) * 2 * scale.unit + rng.below(3) - 1
    points.push("{metres.show(x)},{metres.show(y)}")
  }

  points.join(" ")
}

fn nudged_field(seed: u32, scale: Scale) -> Field {
  var rng = random.new(seed)
  loop {
    var text = "rope: {metres.show((1 + rng.below(10)) * scale.unit)}\n"
    text.add("stake: {nudged_points(edit rng, scale, 1)}\n")
    text.add("bed: {nudged_points(edit rng, scale, 3)}\n")
    for _ in 0..rng.below(5) { text.add("building: {nudged_points(edit rng, scale, 3)}\n") }
    return Field.read(text) catch _ { continue }
  }
}

// Whether any spot of the ground that's grazed is in the bed, going by a sample of them.
fn nibbles(survey: Survey) -> Bool {
  bed = survey.field.beds[0].outline
  walk.grazing_moves(survey.laps).any(move => {
    [move.from, move.to, move.from.mix(move.to, 0.5), move.to * 0.5].any(spot => {
      bed.edges.all(edge => {
        along = edge.from.to(edge.to).vector().normalize_or_zero()
        along.cross(edge.from.to(move.pivot).vector() + spot) > 0.01
      })
    })
  })
}

test "at any scale, the goat keeps out of a bed that's called safe" (seed: u32, scale: Scale) {
  survey = Survey.new(nudged_field(seed, scale))
  expect not (survey.is_safe() and nibbles(survey))
  output = picture.draw(survey) + report.write(survey, lists_corners: true)
  expect not output.contains("NaN") and not output.contains("Infinity")

  if survey.advice() is :rope(millimetres) and metres.Length.of(millimetres) is some(rope) {
    shortened = Survey.new(Field { ..survey.field, rope })
    expect shortened.is_safe() and not nibbles(shortened)
  }
}

fn gets_to(point: Point, routes: Routes, field: Field) -> Bool {
  any i, anchor in routes.anchors {
    routes.distances[i] is some(so_far)
      and so_far + anchor.at.to(point).length_at_least() <= field.rope * 1000
      and field.yard.is_clear(anchor, Anchor { at: point, open: whole_turn })
  }
}

test "at any scale, each planned stake is safe and gets to the grass that it counts" (
  seed: u32,
  scale: Scale,
) {
  paddock = Field.read("stake: 0,0\nrope: 1\npaddock: -3,-3 3,-3 3,3 -3,3").paddock
  plan =
    Plan.new(Field { ..nudged_field(seed, scale), paddock, rope: max(3000, 9 * scale.unit) }, 3)
  svg = plan_picture.draw(plan)
  expect not svg.contains("NaN") and not svg.contains("Infinity")
  for place in plan.places {
    alone = Survey.new(Field { ..plan.field, stake: place.stake, rope: place.rope })
    expect alone.is_safe() and not nibbles(alone)
    routes = Routes.new(alone.field.yard, place.stake)
    expect place.fresh.all(square => gets_to(plan.paddock.centres[square], routes, alone.field))
  }
}
