import random
import ./canvas { map_top }
import ./field { Field }
import ./model { World }
import ./viewer { Element, Svg, Value, deepest, depth_in }
import ./walk

fn drawn(text: Str) -> Text { draw(Survey.new(Field.read(text))) }

test "the picture gives the verdict, and stains only a bed that's in reach" {
  field = "stake: 0,0\nbed: 5,-1 6,-1 6,1 5,1\n"
  safe = drawn(field + "rope: 4.99")
  expect safe.contains(">The garden is safe.<") and safe.contains(`<clipPath id="in-reach"></`)
  eaten = drawn(field + "rope: 5.5")
  expect eaten.contains(">The garden is not safe.<") and eaten.contains(`"in-reach"><polygon`)
  expect eaten.contains("A rope of 4.99 m spares every bed.")
}

test "a name can't add markup" {
  svg = drawn("stake: 0,0\nrope: 5\nbed <script>&: 5,-1 6,-1 6,1\npost <b>: 2,2 radius 1")
  expect svg.contains("&lt;script&gt;&amp;")
  expect not svg.contains("<script") and not svg.contains("<b>")
}

test "all the grazed ground is on the map" (seed: u32) {
  survey = Survey.new(Field { ..model.World.random(seed).field, beds: [] })
  canvas = Canvas.new(survey)
  for move in walk.grazing_moves(survey.laps) {
    pixel = canvas.pixel(move.pivot.spot() + move.to)
    expect margin < pixel.x < width - margin and map_top < pixel.y < canvas.map_bottom()
  }
}

// Positions are written to a tenth of a pixel, and an arc goes by three of them.
const rounding = 0.15

// A picture as it's read back. `stake` is the pixel that it's marked at.
data Shown { svg: Svg, stake: Spot, survey: Survey, scale: F64 }

fn Shown.new(field: Field, seconds: F64? = none) -> Shown {
  survey = Survey.new(field)
  svg = Svg.read(draw(survey, seconds))
  marked = svg.only("r", "4.5").value("transform").points()[0]
  Shown { svg, stake: marked, scale: Canvas.new(survey).scale, survey }
}

// East is to the right of the stake, and north is above it.
fn Shown.pixel(self, spot: Spot) -> Spot {
  @stake + (spot - @survey.field.stake.at.spot()).times(vec2(@scale, -@scale))
}

fn Shown.is_on_map(self, spot: Spot) -> Bool { Canvas.new(@survey).inner_map().has(@pixel(spot)) }

fn Shown.shading(self, time: F64?) -> List<List<Spot>> {
  @svg.children("grazed").map(path => path.value("d", time).polygon())
}

fn is_near(a: Spot, b: Spot, pixels: F64 = rounding) -> Bool { (a - b).length() < pixels }

test "the SVG shades all the grass in reach, and no more" (seed: u32) {
  world = World.random(seed)
  (shown, stops, rope) = (Shown.new(world.field), world.stops(), F64(world.field.rope))
  (halfway, still) = (shown.shading(0.45), shown.shading(none))
  var rng = random.new(seed)
  for _ in 0..150 {
    spot = world.field.stake.at.spot() + (vec2(rng.float(), rng.float()) - 0.5) * (2.1 * rope)
    pixel = shown.pixel(spot)
    if world.distance_by(stops, spot) < rope {
      expect deepest(still, pixel) > -rounding
    } else {
      expect deepest(still, pixel) < rounding and deepest(halfway, pixel) < rounding
    }
  }
}

test "the shading starts from nothing, spreads behind the rope, and ends as the still picture" (
  seed: u32,
  is_rushed: Bool,
) {
  svg = Shown.new(World.random(seed).field, if is_rushed { 1.0 } else { none }).svg
  free_end = svg.only("id", "free-end")
  for path in svg.children("grazed") {
    times = (path.animations.get("d") else panic("each slice is animated")).times
    unswept = path.value("d", times[1] / 2.0).polygon()
    expect unswept.all(corner => corner == unswept[0])

    for i in 2..times.size - 1 {
      if times[i] == times[i - 1] { continue }
      time = (times[i - 1] + times[i]) / 2.0
      (slice, rope) = (path.value("d", time).polygon(), free_end.value("points", time).points())
      expect is_near(slice[0], rope[0]) and is_near(slice[slice.size - 1], rope[1])
    }

    (last, still) = (path.value("d", 0.95), path.value("d"))
    expect last.letters == still.letters
    for i, expected in still.numbers { expect (last.numbers[i] - expected).abs() < rounding }
  }
}

fn Shown.report(self) -> Text { report.write(@survey, lists_corners: false) }

// The rest of the report's line that starts with these words.
fn Shown.reported(self, start: Str) -> Text {
  for line in @report().lines() {
    if line.strip_prefix(start) is some(rest) { return rest }
  }

  panic("the report has no such line")
}

// What's drawn in the key beside these words.
fn Shown.swatch(self, words: Str) -> Element {
  index = @svg.elements.find_where(element => element.text == words) else panic("it's in the key")
  @svg.elements[index - 1]
}

fn Shown.is_outline(self, polygon: Element, corners: [Spot]) -> Bool {
  pixels = polygon.value("points").points()
  pixels.size == corners.size and every i, corner in corners { is_near(pixels[i], @pixel(corner)) }
}

fn length_of(line: [Spot]) -> F64 {
  List.filled_by(line.size - 1, i => (line[i + 1] - line[i]).length()).sum()
}

fn hue(colour: Str) -> Str {
  (red, green, blue) = (colour[1..3], colour[3..5], colour[5..7])
  if red > green and red > blue { "red" } else if green > blue { "green" } else { "blue" }
}

test "the heading has the report's area, advice and verdict, in red or green" (seed: u32) {
  shown = Shown.new(World.random(seed).field)
  (summary, badge) = (shown.svg.only("class", "summary").text, shown.svg.only("class", "badge"))
  (figures, some(advice)) = summary.cut_text("m². ") else panic("the summary has an area")
  [_, rope, _, _, _, _, _, _, _, area] = figures.words().list()[..] else panic("it's reworded")
  expect shown.reported("The goat is on {rope} m of rope").ends_with(" about {area} m².")
  expect shown.report().ends_with("\n{badge.text} {advice}\n")
  expect shown.svg.elements.any(title => title.text == "{badge.text} {advice}")

  is_eaten = shown.report().contains("IN REACH")
  expect is_eaten == (badge.text == "The garden is not safe.")
  expect hue(shown.svg.elements[badge.index - 1].get("fill"))
    == if is_eaten { "red" } else { "green" }
}

fn check_beds(world: World) {
  shown = Shown.new(world.field)
  polygons = shown.svg.children("beds")
  expect polygons.size == world.beds.size

  var in_reach = List<Text>()
  for i, bed in world.beds {
    expect shown.is_outline(polygons[i], bed.points)
    status = shown.reported("bed {i + 1}: ")
    if status.starts_with("IN REACH") { in_reach.push(polygons[i].get("points")) }

    distance = status.cut_text(" from").0.cut(',').1
    words = if distance is some(away) { "bed {i + 1},{away}" } else { "bed {i + 1}" }

    if bed.points.any(spot => shown.is_on_map(spot)) {
      expect shown.svg.all("class", "label").any(label => label.text == words)
    }
  }

  expect shown.svg.children("in-reach").map(polygon => polygon.get("points")) == in_reach
}

test "each bed is drawn with its reported distance, and stained just if it's in reach" (seed: u32) {
  check_beds(World.random(seed))
}

test "a bed that runs off the map keeps its label on it" { check_beds(World.random(61)) }

test "where there's room, a bed's label is just above its middle" {
  shown = Shown.new(Field.read("stake: 0,0\nrope: 5\nbed: 1,1 4,1 4,3 1,3"))
  expect is_near(
    shown.svg.all("class", "label")[0].place(),
    shown.pixel(vec2(2500.0, 3000.0)),
    10.0,
  )
}

test "of two beds, only the one in reach is stained, whichever comes first" {
  (near, far) = ("bed: 2,0 3,0 3,1\n", "bed: 6,0 7,0 7,1\n")
  eaten = each(0, 1)
  svg = Svg.read(drawn("stake: 0,0\nrope: 5\n" + [near + far, far + near][eaten]))
  expect svg.children("in-reach").map(polygon => polygon.get("points"))
    == [svg.children("beds")[eaten].get("points")]
}

test "the grazed grass and the stain have the key's colours, and lie over what they cover" {
  shown = Shown.new(Field.read("stake: 0,0\nrope: 6\nbed: 5,-1 6,-1 6,1 5,1"))
  (grazed, stain) = (shown.svg.only("id", "grazed"), shown.svg.only("href", "#grazed"))
  expect grazed.parent is some(group)
    and shown.svg.elements[group].get("fill") == shown.swatch("grazed").get("fill")
  expect stain.get("fill") == shown.swatch("eaten flowers").get("fill")
  expect hue(stain.get("fill")) == "red" and stain.get("clip-path") == "url(#in-reach)"

  // A colour on the slices themselves would override the stain's.
  expect grazed.get("fill") == ""
  expect grazed.index < shown.svg.only("id", "beds").index < stain.index
}

test "the dotted way goes to the nearest bed, and is as long as the report says" (seed: u32) {
  world = World.random(seed)
  shown = Shown.new(world.field)
  distances = List.filled_by(world.beds.size, i => {
    Value.read(shown.reported("bed {i + 1}: ").trim_suffix(".")).numbers.first() else F64.infinity()
  })

  nearest = distances.min_by(distance => distance) else F64.infinity()
  lines = shown.svg.all("class", "way").filter(element => element.name == "polyline")
  expect lines.size == if nearest == F64.infinity() { 0 } else { 1 }
  for line in lines {
    way = line.value("points").points()
    expect way[0] == shown.stake
    expect (length_of(way) - nearest * 1000.0 * shown.scale).abs()
      < 5.0 * shown.scale + F64(way.size) * rounding
    expect any i, bed in world.beds {
      distances[i] == nearest
        and depth_in(bed.points.map(spot => shown.pixel(spot)), way[way.size - 1]) > -rounding
    }
  }
}

test "each flag stands at the limit that's reported for its lap" (seed: u32) {
  shown = Shown.new(World.random(seed).field)
  for sense in Sense.all {
    [on_map, in_key] = shown.svg.all("class", sense.name)[..] else panic("each lap has two flags")
    expect in_key.index == shown.swatch("{sense} limit").index
    (_, some(place)) = shown.reported("Going {sense}, ").cut_text(" at ") else continue
    limit = shown.pixel(Value.read(place.trim_suffix(".")).points()[0] * 1000.0)

    // The report rounds each coordinate to a centimetre.
    expect is_near(on_map.value("transform").points()[0], limit, 7.1 * shown.scale + rounding)
  }
}

test "each obstacle is drawn where it stands" (seed: u32) {
  field = World.random(seed).field
  shown = Shown.new(field)
  polygons = shown.svg.elements.filter(element => element.get("class") is "building" | "post")
  expect polygons.size == field.yard.obstacles.size
  for i, obstacle in field.yard.obstacles {
    expect polygons[i].get("class") == obstacle.kind.name
    expect shown.is_outline(polygons[i], obstacle.outline.edges.map(edge => edge.from.spot()))
  }
}

test "the scale bar measures the rope that's drawn" (rope: metres.Length) {
  svg = Shown.new(Field.read("stake: 3,4\nrope: {metres.show(rope)}")).svg
  bar = svg.elements.first_where(path => path.get("d").ends_with("v-5")) else panic("there's a bar")
  pixels = bar.value("d").numbers[3]
  stated = Value.read(svg.elements[bar.index + 1].text)
  expect stated.letters == "m" and 50.0 < pixels < 150.0

  drawn_rope = length_of(svg.only("id", "free-end").value("points").points())
  expect (drawn_rope / F64(rope) * stated.numbers[0] * 1000.0 - pixels).abs() < rounding
}

// The still picture, and moments all through the film.
fn moments() -> List<F64?> {
  List<F64?>.filled_by(40, i => (F64(i) + 0.37) / 40.0) + [none]
}

test "the rope runs unbroken from the stake to the goat, and the gauge measures it" (seed: u32) {
  shown = Shown.new(World.random(seed).field)
  svg = shown.svg
  goat = svg.elements[svg.only("href", "#goat").parent else panic("the goat is in a group")]
  gauge = svg.only("class", "free")
  rope = F64(shown.survey.field.rope) * shown.scale
  on_map = rope / gauge.number("width")
  for time in moments() {
    var end = shown.stake, left = gauge.number("x")
    (bars, marks) = (svg.visible("held", time), svg.visible("catch", time))

    // Spans are written in the order of their release.
    for i, wound in reverse svg.visible("wound", time) {
      span = wound.value("points").points()
      expect span[0] == end and (bars[i].number("x") - left).abs() < rounding
      expect (bars[i].number("width") * on_map - length_of(span)).abs() < rounding + 0.05 * on_map
      end = span[1]
      expect marks[i].value("transform").points() == [end]
      left = bars[i].number("x") + bars[i].number("width")
    }

    free_end = svg.only("id", "free-end").value("points", time).points()
    expect free_end[0] == end and is_near(goat.value("transform", time).points()[0], free_end[1])
    expect (left - gauge.number("x") - 0.1) * on_map + length_of(free_end) < rope + rounding
  }
}

test "each lap's caption says which way the goat is going" {
  shown = Shown.new(Field.read("stake: 0,0\nrope: 5"))
  free_end = shown.svg.only("id", "free-end")
  for tick in 10..89 {
    time = F64(tick) / 100.0
    before = free_end.value("points", time).points()[1]
    after = free_end.value("points", time + 1e-4).points()[1]

    // The page's y runs down.
    is_clockwise = (before - shown.stake).cross(after - shown.stake) > 0.0
    expect shown.svg.visible("lap clockwise", time).any(lap => lap.text == "clockwise")
      == is_clockwise
    expect shown.svg.visible("lap anticlockwise", time).is_empty() == is_clockwise
  }
}

test "the goat faces the way that it's going" {
  svg = Svg.read(drawn("stake: 0,0\nrope: 5"))
  (goat, free_end) = (svg.only("href", "#goat"), svg.only("id", "free-end"))
  for tick in 0..89 {
    time = F64(tick) / 100.0
    eastward =
      free_end.value("points", time + 1e-4).numbers[2] - free_end.value("points", time).numbers[2]
    if eastward.abs() > 0.1 {
      expect goat.value("transform", time).numbers[0] * eastward > 0.0
    }
  }
}

test "the map and the gauge name the right obstacles, and a bed just out of reach is on the map" {
  shown = Shown.new(Field.read("""
    stake: 0,0
    rope: 6
    building Barn: -3,4 3,4 3,6 -3,6
    building Sty: -4,-3 4,-3 4,-7 -4,-7
    bed: 9,0 10,0 10,1
    """))

  for (name, y) in [("Barn", 5000.0), ("Sty", -5000.0)] {
    expect shown.svg.all("class", "label")
      .any(label => label.text == name and is_near(label.place(), shown.pixel(vec2(0.0, y)), 5.0))
  }

  for mark in shown.svg.all("class", "catch") {
    name = if mark.value("transform").points()[0].y < shown.stake.y { "Barn" } else { "Sty" }
    expect shown.svg.all("class", "span")
      .any(words => words.parent == mark.parent and words.text == "to {name}")
  }

  expect shown.pixel(vec2(10_000.0, 0.0)).x < width - margin
}

// In Chromium, a label's letters are about 7.5 pixels wide.
fn is_on_map(label: Element) -> Bool {
  half = 3.75 * F64(label.text.char_count())
  margin <= label.number("x") - half and label.number("x") + half <= width - margin
}

test "the label of a bed at the map's edge isn't cut off" {
  svg = Svg.read(drawn("stake: 0,0\nrope: 60\nbed Strawberries: 125.5,-1 127,-1 127,1 125.5,1"))
  expect svg.all("class", "label")
    .any(label => label.text == "Strawberries, 125.5 m" and is_on_map(label))
}

fn check_whole_label(seed: u32) {
  var rng = random.new(seed)
  (x, y) = ([-1, 1][rng.below(2)] * (2 + rng.below(22)), rng.below(21) - 10)
  name = "n".repeat(1 + rng.below(60))
  corners = "{x - 1},{y} {x + 1},{y} {x},{y + 1}"
  shapes = ["bed {name}: {corners}", "building {name}: {corners}", "post {name}: {x},{y} radius 1"]
  shown = Shown.new(Field.read("stake: 0,0\nrope: 10\n" + shapes[rng.below(3)]))
  label = shown.svg.all("class", "label")[0]
  expect label.text.starts_with(name) and is_on_map(label)

  middle = shown.pixel(vec2(F64(x), F64(y)) * 1000.0)
  expect (label.number("x") - middle.x).abs() < 3.75 * F64(label.text.char_count())
    or shown.svg.all("class", "pointer").size == 1
  _ = check_labels(shown.survey.field)
}

test "everything on the map has its whole label there" (seed: u32) { check_whole_label(seed) }

test "a long name that would run across the stake goes elsewhere" { check_whole_label(47) }

test "a bed that's left off the map has no label" {
  svg = Svg.read(drawn("stake: 0,0\nrope: 5\nbed: 90,0 91,0 91,1"))
  expect svg.all("class", "label").map(label => label.text) == ["2 m"]
}

// Returns the names of the obstacles that have a label.
fn check_labels(field: Field) -> List<Text> {
  shown = Shown.new(field)
  all = shown.svg.all("class", "label")
  named = all.filter(label => field.yard.obstacles.any(obstacle => obstacle.name == label.text))
  for label in named {
    expect not label.covers(shown.stake, vec2(5.5, 5.5))
    expect not all.any(other => label.overprints(other))
  }

  named.map(label => label.text)
}

test "no obstacle's label covers the stake or another label" (seed: u32) {
  _ = check_labels(World.random(seed).field)
}

test "in a close row of posts, each has a label" {
  posts = List.filled_by(6, i => "post: {5 * i},42 radius 0.05\n").join("")
  expect check_labels(Field.read("stake: 0,0\nrope: 40\n" + posts))
    == List.filled_by(6, i => "post {i + 1}")
}

test "an obstacle's label gives way to the stake, a bed's label and the scale bar's" {
  crowded = each(
    "post: 0,0.4 radius 0.05",
    "post: 9,9 radius 0.05\nbed: 8.5,8 9.5,8 9,8.2",
    "post: -11.8,-9.95 radius 0.05\nbed: 11.8,10 11,10 11,9",
  )
  expect check_labels(Field.read("stake: 0,0\nrope: 10\n" + crowded)) == ["post 1"]
}

test "wide letters need more room" {
  (name, fit_in_a_row) = each(("nnnnnn", true), ("WWWWWW", false), ("山羊山羊山羊", false))
  posts = "post {name}: 7,9.5 radius 0.05\npost {name}: 9.4,9.5 radius 0.05"
  labels = Svg.read(drawn("stake: 0,0\nrope: 10\n" + posts)).all("class", "label")
  expect labels[0].text == name and labels[1].text == name
  expect (labels[0].get("y") == labels[1].get("y")) == fit_in_a_row
}
