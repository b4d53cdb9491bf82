import random
import ./field { Field }
import ./model { World }
import ./viewer { Svg, depth_in }
import ./walk

fn drawn(text: Str) -> Text { draw(Survey.new(Field.read(text))) }

test "the picture gives the verdict, and stains only a bed that's in reach" {
  field = "stake: 0,0\nbed: 5,-1 6,-1 6,1 5,1\n"
  safe = drawn(field + "rope: 4.99")
  expect safe.contains(">The garden is safe.<") and safe.contains(`<clipPath id="in-reach"></`)
  eaten = drawn(field + "rope: 5.5")
  expect eaten.contains(">The garden is not safe.<") and eaten.contains(`"in-reach"><polygon`)
  expect eaten.contains("A rope of 4.99 m spares every bed.")
}

test "a name can't add markup" {
  svg = drawn("stake: 0,0\nrope: 5\nbed <script>&: 5,-1 6,-1 6,1\npost <b>: 2,2 radius 1")
  expect svg.contains("&lt;script&gt;&amp;")
  expect not svg.contains("<script") and not svg.contains("<b>")
}

test "all the grazed ground is on the map" (seed: u32) {
  survey = Survey.new(Field { ..model.World.random(seed).field, beds: [] })
  canvas = Canvas.new(survey)
  for move in walk.grazing_moves(survey.laps) {
    pixel = canvas.pixel(move.pivot.spot() + move.to)
    expect margin < pixel.x < width - margin and map_top < pixel.y < canvas.map_bottom()
  }
}

// Positions are written to a tenth of a pixel, and an arc goes by three of them.
const rounding = 0.15

// A picture as it's read back. `stake` is the pixel that it's marked at.
data Shown { svg: Svg, stake: Spot, survey: Survey, scale: F64 }

fn Shown.new(field: Field, seconds: F64? = none) -> Shown {
  survey = Survey.new(field)
  svg = Svg.read(draw(survey, seconds))
  marked = svg.only("r", "4.5").value("transform").points()[0]
  Shown { svg, stake: marked, scale: Canvas.new(survey).scale, survey }
}

// East is to the right of the stake, and north is above it.
fn Shown.pixel(self, spot: Spot) -> Spot {
  @stake + (spot - @survey.field.stake.at.spot()).times(vec2(@scale, -@scale))
}

fn Shown.shading(self, time: F64?) -> List<List<Spot>> {
  @svg.children("grazed").map(path => path.value("d", time).polygon())
}

fn deepest(shading: [List<Spot>], pixel: Spot) -> F64 {
  shading.map(polygon => depth_in(polygon, pixel)).max_by(depth => depth) else -F64.infinity()
}

fn is_near(a: Spot, b: Spot, pixels: F64 = rounding) -> Bool { (a - b).length() < pixels }

test "the SVG shades all the grass in reach, and no more" (seed: u32) {
  world = World.random(seed)
  (shown, stops, rope) = (Shown.new(world.field), world.stops(), F64(world.field.rope))
  (halfway, still) = (shown.shading(0.45), shown.shading(none))
  var rng = random.new(seed)
  for _ in 0..150 {
    spot = world.field.stake.at.spot() + (vec2(rng.float(), rng.float()) - 0.5) * (2.1 * rope)
    pixel = shown.pixel(spot)
    if world.distance_by(stops, spot) < rope {
      expect deepest(still, pixel) > -rounding
    } else {
      expect deepest(still, pixel) < rounding and deepest(halfway, pixel) < rounding
    }
  }
}

test "the shading starts from nothing, spreads behind the rope, and ends as the still picture" (
  seed: u32,
  is_rushed: Bool,
) {
  svg = Shown.new(World.random(seed).field, if is_rushed { 1.0 } else { none }).svg
  free_end = svg.only("id", "free-end")
  for path in svg.children("grazed") {
    times = (path.animations.get("d") else panic("each slice is animated")).times
    unswept = path.value("d", times[1] / 2.0).polygon()
    expect unswept.all(corner => corner == unswept[0])

    for i in 2..times.size - 1 {
      if times[i] == times[i - 1] { continue }
      time = (times[i - 1] + times[i]) / 2.0
      (slice, rope) = (path.value("d", time).polygon(), free_end.value("points", time).points())
      expect is_near(slice[0], rope[0]) and is_near(slice[slice.size - 1], rope[1])
    }

    (last, still) = (path.value("d", 0.95), path.value("d"))
    expect last.letters == still.letters
    for i, expected in still.numbers { expect (last.numbers[i] - expected).abs() < rounding }
  }
}
