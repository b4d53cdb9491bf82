import random
import ./field { Field }
import ./maps { Drawn }
import ./model { World }
import ./viewer { Element, Svg, Value, deepest, depth_in, is_near, rounding }

fn picture_of(text: Str) -> Text { draw(Survey.new(Field.read(text))) }

test "the picture gives the verdict, and stains only a bed that's in reach" {
  field = "stake: 0,0\nbed: 5,-1 6,-1 6,1 5,1\n"
  safe = picture_of(field + "rope: 4.99")
  expect safe.contains(">The garden is safe.<") and safe.contains(`<clipPath id="in-reach"></`)
  eaten = picture_of(field + "rope: 5.5")
  expect eaten.contains(">The garden is not safe.<") and eaten.contains(`"in-reach"><polygon`)
  expect eaten.contains("A rope of 4.99 m spares every bed.")
}

test "a name can't add markup" {
  svg = picture_of("stake: 0,0\nrope: 5\nbed <script>&: 5,-1 6,-1 6,1\npost <b>: 2,2 radius 1")
  expect svg.contains("&lt;script&gt;&amp;")
  expect not svg.contains("<script") and not svg.contains("<b>")
}

fn Drawn.shading(self, time: F64?) -> List<List<Spot>> {
  @svg.children("grazed").map(path => path.value("d", time).polygon())
}

test "the SVG shades all the grass in reach, and no more" (seed: u32) {
  world = World.random(seed)
  (drawn, stops, rope) = (Drawn.of_walk(world.field), world.stops(), F64(world.field.rope))
  (halfway, still) = (drawn.shading(0.45), drawn.shading(none))
  var rng = random.new(seed)
  for _ in 0..150 {
    spot = world.field.stake.at.spot() + (vec2(rng.float(), rng.float()) - 0.5) * (2.1 * rope)
    pixel = drawn.pixel(spot)
    if world.distance_by(stops, spot) < rope {
      expect deepest(still, pixel) > -rounding
    } else {
      expect deepest(still, pixel) < rounding and deepest(halfway, pixel) < rounding
    }
  }
}

test "the shading starts from nothing, spreads behind the rope, and ends as the still picture" (
  seed: u32,
  is_rushed: Bool,
) {
  svg = Drawn.of_walk(World.random(seed).field, if is_rushed { 1.0 } else { none }).svg
  free_end = svg.only("id", "free-end")
  for path in svg.children("grazed") {
    times = (path.animations.get("d") else panic("each slice is animated")).times
    unswept = path.value("d", times[1] / 2.0).polygon()
    expect unswept.all(corner => corner == unswept[0])

    for i in 2..times.size - 1 {
      if times[i] == times[i - 1] { continue }
      time = (times[i - 1] + times[i]) / 2.0
      (slice, rope) = (path.value("d", time).polygon(), free_end.value("points", time).points())
      expect is_near(slice[0], rope[0]) and is_near(slice[slice.size - 1], rope[1])
    }

    (last, still) = (path.value("d", 0.95), path.value("d"))
    expect last.letters == still.letters
    for i, expected in still.numbers { expect (last.numbers[i] - expected).abs() < rounding }
  }
}

// What's drawn in the key beside these words.
fn Drawn.swatch(self, words: Str) -> Element {
  index = @svg.elements.find_where(element => element.text == words) else panic("it's in the key")
  @svg.elements[index - 1]
}

fn Drawn.is_outline(self, polygon: Element, corners: [Spot]) -> Bool {
  pixels = polygon.value("points").points()
  pixels.size == corners.size and every i, corner in corners { is_near(pixels[i], @pixel(corner)) }
}

fn length_of(line: [Spot]) -> F64 {
  List.filled_by(line.size - 1, i => (line[i + 1] - line[i]).length()).sum()
}

fn hue(colour: Str) -> Str {
  (red, green, blue) = (colour[1..3], colour[3..5], colour[5..7])
  if red > green and red > blue { "red" } else if green > blue { "green" } else { "blue" }
}

test "the heading has the report's area, advice and verdict, in red or green" (seed: u32) {
  drawn = Drawn.of_walk(World.random(seed).field)
  (summary, badge) = (drawn.svg.only("class", "summary").text, drawn.svg.only("class", "badge"))
  (figures, some(advice)) = summary.cut_text("m². ") else panic("the summary has an area")
  [_, rope, _, _, _, _, _, _, _, area] = figures.words().list()[..] else panic("it's reworded")
  expect drawn.reported("The goat is on {rope} m of rope").ends_with(" about {area} m².")
  expect drawn.report.ends_with("\n{badge.text} {advice}\n")
  expect drawn.svg.elements.any(title => title.text == "{badge.text} {advice}")

  is_eaten = drawn.report.contains("IN REACH")
  expect is_eaten == (badge.text == "The garden is not safe.")
  expect hue(drawn.svg.elements[badge.index - 1].get("fill"))
    == if is_eaten { "red" } else { "green" }
}

fn check_beds(world: World) {
  drawn = Drawn.of_walk(world.field)
  polygons = drawn.svg.children("beds")
  expect polygons.size == world.beds.size

  var in_reach = List<Text>()
  for i, bed in world.beds {
    expect drawn.is_outline(polygons[i], bed.points)
    status = drawn.reported("bed {i + 1}: ")
    if status.starts_with("IN REACH") { in_reach.push(polygons[i].get("points")) }
  }

  expect drawn.svg.children("in-reach").map(polygon => polygon.get("points")) == in_reach
}

test "each bed is drawn where it lies, and stained just if it's in reach" (seed: u32) {
  check_beds(World.random(seed))
}

test "so is a bed that runs off the map" { check_beds(World.random(61)) }

test "of two beds, only the one in reach is stained, whichever comes first" {
  (near, far) = ("bed: 2,0 3,0 3,1\n", "bed: 6,0 7,0 7,1\n")
  eaten = each(0, 1)
  svg = Svg.read(picture_of("stake: 0,0\nrope: 5\n" + [near + far, far + near][eaten]))
  expect svg.children("in-reach").map(polygon => polygon.get("points"))
    == [svg.children("beds")[eaten].get("points")]
}

test "the grazed grass and the stain have the key's colours, and lie over what they cover" {
  drawn = Drawn.of_walk(Field.read("stake: 0,0\nrope: 6\nbed: 5,-1 6,-1 6,1 5,1"))
  (grazed, stain) = (drawn.svg.only("id", "grazed"), drawn.svg.only("href", "#grazed"))
  expect grazed.parent is some(group)
    and drawn.svg.elements[group].get("fill") == drawn.swatch("grazed").get("fill")
  expect stain.get("fill") == drawn.swatch("eaten flowers").get("fill")
  expect hue(stain.get("fill")) == "red" and stain.get("clip-path") == "url(#in-reach)"

  // A colour on the slices themselves would override the stain's.
  expect grazed.get("fill") == ""
  expect grazed.index < drawn.svg.only("id", "beds").index < stain.index
}

test "the dotted way goes to the nearest bed, and is as long as the report says" (seed: u32) {
  world = World.random(seed)
  drawn = Drawn.of_walk(world.field)
  distances = List.filled_by(world.beds.size, i => {
    Value.read(drawn.reported("bed {i + 1}: ").trim_suffix(".")).numbers.first() else F64.infinity()
  })

  nearest = distances.min_by(distance => distance) else F64.infinity()
  lines = drawn.svg.all("class", "way").filter(element => element.name == "polyline")
  expect lines.size == if nearest == F64.infinity() { 0 } else { 1 }
  for line in lines {
    way = line.value("points").points()
    expect way[0] == drawn.stakes()[0]
    expect (length_of(way) - nearest * 1000.0 * drawn.canvas.scale).abs()
      < 5.0 * drawn.canvas.scale + F64(way.size) * rounding
    expect any i, bed in world.beds {
      distances[i] == nearest
        and depth_in(bed.points.map(spot => drawn.pixel(spot)), way[way.size - 1]) > -rounding
    }
  }
}

test "each flag stands at the limit that's reported for its lap" (seed: u32) {
  drawn = Drawn.of_walk(World.random(seed).field)
  for sense in Sense.all {
    [on_map, in_key] = drawn.svg.all("class", sense.name)[..] else panic("each lap has two flags")
    expect in_key.index == drawn.swatch("{sense} limit").index
    (_, some(place)) = drawn.reported("Going {sense}, ").cut_text(" at ") else continue
    limit = drawn.pixel(Value.read(place.trim_suffix(".")).points()[0] * 1000.0)

    // The report rounds each coordinate to a centimetre.
    expect is_near(
      on_map.value("transform").points()[0],
      limit,
      7.1 * drawn.canvas.scale + rounding,
    )
  }
}

test "the stake is marked where it stands, to the nearest tenth of a pixel" (seed: u32) {
  drawn = Drawn.of_walk(World.random(seed).field)
  [marked] = drawn.stakes()[..] else panic("a walk has one stake")
  expect (marked - drawn.pixel(drawn.field.stake.at.spot())).max_abs_component() < 0.0501
}

test "each obstacle is drawn where it stands" (seed: u32) {
  field = World.random(seed).field
  drawn = Drawn.of_walk(field)
  polygons = maps.obstacles_in(drawn.svg)
  expect polygons.size == field.yard.obstacles.size
  for i, obstacle in field.yard.obstacles {
    expect polygons[i].get("class") == obstacle.kind.name
    expect drawn.is_outline(polygons[i], obstacle.outline.edges.map(edge => edge.from.spot()))
  }
}

test "the scale bar measures the rope that's drawn" (rope: metres.Length) {
  drawn = Drawn.of_walk(Field.read("stake: 3,4\nrope: {metres.show(rope)}"))
  (svg, bar) = (drawn.svg, drawn.scale_bar())
  pixels = bar.value("d").numbers[3]
  stated = Value.read(svg.elements[bar.index + 1].text)
  expect stated.letters == "m" and 50.0 < pixels < 150.0

  drawn_rope = length_of(svg.only("id", "free-end").value("points").points())
  expect (drawn_rope / F64(rope) * stated.numbers[0] * 1000.0 - pixels).abs() < rounding
}

// The still picture, and moments all through the film.
fn moments() -> List<F64?> {
  List<F64?>.filled_by(40, i => (F64(i) + 0.37) / 40.0) + [none]
}

test "the rope runs unbroken from the stake to the goat, and the gauge measures it" (seed: u32) {
  drawn = Drawn.of_walk(World.random(seed).field)
  (svg, marked) = (drawn.svg, drawn.stakes()[0])
  goat = svg.elements[svg.only("href", "#goat").parent else panic("the goat is in a group")]
  gauge = svg.only("class", "free")
  rope = F64(drawn.field.rope) * drawn.canvas.scale
  on_map = rope / gauge.number("width")
  for time in moments() {
    var end = marked, left = gauge.number("x")
    (bars, marks) = (svg.visible("held", time), svg.visible("catch", time))

    // Spans are written in the order of their release.
    for i, wound in reverse svg.visible("wound", time) {
      span = wound.value("points").points()
      expect span[0] == end and (bars[i].number("x") - left).abs() < rounding
      expect (bars[i].number("width") * on_map - length_of(span)).abs() < rounding + 0.05 * on_map
      end = span[1]
      expect marks[i].value("transform").points() == [end]
      left = bars[i].number("x") + bars[i].number("width")
    }

    free_end = svg.only("id", "free-end").value("points", time).points()
    expect free_end[0] == end and is_near(goat.value("transform", time).points()[0], free_end[1])
    expect (left - gauge.number("x") - 0.1) * on_map + length_of(free_end) < rope + rounding
  }
}

test "each lap's caption says which way the goat is going" {
  drawn = Drawn.of_walk(Field.read("stake: 0,0\nrope: 5"))
  (free_end, marked) = (drawn.svg.only("id", "free-end"), drawn.stakes()[0])
  for tick in 10..89 {
    time = F64(tick) / 100.0
    before = free_end.value("points", time).points()[1]
    after = free_end.value("points", time + 1e-4).points()[1]

    // The page's y runs down.
    is_clockwise = (before - marked).cross(after - marked) > 0.0
    expect drawn.svg.visible("lap clockwise", time).any(lap => lap.text == "clockwise")
      == is_clockwise
    expect drawn.svg.visible("lap anticlockwise", time).is_empty() == is_clockwise
  }
}

test "the goat faces the way that it's going" {
  svg = Svg.read(picture_of("stake: 0,0\nrope: 5"))
  (goat, free_end) = (svg.only("href", "#goat"), svg.only("id", "free-end"))
  for tick in 0..89 {
    time = F64(tick) / 100.0
    eastward =
      free_end.value("points", time + 1e-4).numbers[2] - free_end.value("points", time).numbers[2]
    if eastward.abs() > 0.1 {
      expect goat.value("transform", time).numbers[0] * eastward > 0.0
    }
  }
}

test "the gauge names the right obstacles, and a bed just out of reach is on the map" {
  drawn = Drawn.of_walk(Field.read(maps.barn_and_sty))

  for mark in drawn.svg.all("class", "catch") {
    name = if mark.value("transform").points()[0].y < drawn.stakes()[0].y { "Barn" } else { "Sty" }
    expect drawn.svg.all("class", "span")
      .any(words => words.parent == mark.parent and words.text == "to {name}")
  }

  expect drawn.is_on_map(drawn.pixel(vec2(10_000.0, 0.0)))
}
