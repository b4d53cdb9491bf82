// Every test of where labels go, in both kinds of picture.
import random
import vectors { vec2 }
import ./field { Field }
import ./maps { Drawn, Kind }
import ./metres
import ./model { World }
import ./plan { Plan }
import ./viewer { Element, depth_in, is_near, rounding }

// Each shape that shows on the map has all of its label there, and the others have no label.
fn check_all_named(drawn: Drawn) {
  for i, shape in drawn.shapes {
    (border, label) = (maps.border(shape, 4.0), drawn.label_of(i))
    if border.any(spot => drawn.is_on_map(spot, inset: 6.0)) {
      expect label is some(found) and drawn.label(found.text) is not none
    } else if not border.any(spot => drawn.is_on_map(spot, inset: -4.0)) {
      expect label is none
    }
  }
}

fn is_over(label: Element, shape: [Spot]) -> Bool {
  shape.any(corner => label.covers(corner, Spot.zero()))
    or maps.border(label.corners(), 3.0).any(spot => depth_in(shape, spot) > 0.0)
}

// A reader takes a label to name what its line points at. If it has none, it names what it's on or
// nearest to, and it's a puzzle if it runs over anything else.
fn check_belonging(drawn: Drawn) {
  for i, shape in drawn.shapes {
    label = drawn.label_of(i) else continue
    others = drawn.shapes[..i] + drawn.shapes[i + 1..]
    depth = depth_in(shape, label.middle())
    expect depth > 0.0 or others.all(other => depth_in(other, label.middle()) < 0.0)
    if drawn.pointer_of(label) is some(line) {
      expect label.covers(line[0], vec2(0.0, 3.0))
      expect drawn.is_on_map(line[1]) and depth_in(shape, line[1]) > -rounding
    } else {
      expect depth > -18.0
      for other in others {
        other_depth = depth_in(other, label.middle())
        expect (depth > 0.0 and other_depth > 0.0)
          or (other_depth < depth and not is_over(label, other))
      }
    }
  }

  // On a bed, a rope's length would be taken for the bed's distance.
  for rope in drawn.svg.visible("label", none)
      .filter(label => label.parent != drawn.svg.only("id", "beds").parent) {
    expect drawn.shapes.all(shape => depth_in(shape, rope.middle()) < 0.0)
  }
}

// Where each thing that's drawn over the labels is, and how far it reaches each way.
fn marks(drawn: Drawn) -> List<(Spot, Spot)> {
  drawn.svg.elements.filter_map(element => {
    at = try element.value("transform").points().first()
    if element.get("r") == "4.5" { return (at, vec2(5.5, 5.5)) }
    if element.get("class") == "stake" { return (at, vec2(9.5, 9.5)) }
    if element.get("href") == "#flag" { return (at + vec2(7.0, -10.0), vec2(7.0, 10.0)) }
    is_goat = drawn.svg.all("href", "#goat").any(goat => goat.parent == element.index)
    if is_goat { (at, vec2(28.0, 20.0)) } else { none }
  })
}

// In the still picture, each label is wholly on the map, and clear of the stakes, the flags, the
// goat, the rope, the other labels and their lines.
fn check_legible(drawn: Drawn, checks_scale_bar: Bool = true) {
  (labels, in_the_way) = (drawn.labels(), marks(drawn))
  rope = drawn.svg.all("id", "free-end").map(line => line.value("points").points())
  lines = (labels.filter_map(label => drawn.pointer_of(label)) + rope).flat_map(
    line => maps.border(line, 4.0)
  )
  for label in labels {
    if not checks_scale_bar and label.index == drawn.scale_bar().index + 1 { continue }
    expect label.corners().all(corner => drawn.is_on_map(corner))
    expect not labels.any(other => label.overprints(other))
    expect not in_the_way.any(((at, reach)) => label.covers(at, reach))
    expect not lines.any(spot => label.covers(spot, Spot.zero()))
  }
}

test "where there's room, a bed's label is just above its middle" {
  drawn = Drawn.of_walk(Field.read("stake: 0,0\nrope: 5\nbed: 1,1 4,1 4,3 1,3"))
  expect is_near(drawn.labels()[0].place(), drawn.pixel(vec2(2500.0, 3000.0)), 10.0)
}

test "a bed's name is above it, unless a stake is there" {
  (south, is_above) = each((9, true), (1, false))
  field = "stake: 0,0\nrope: 1\nbed Roses: -9,-30 9,-30 9,0.2 -9,0.2\n"
  paddock = "paddock: -0.5,{south} 0.5,{south} 0.5,60 -0.5,60"
  drawn = Drawn.of_plan(Plan.new(Field.read(field + paddock), 99)) else panic("there's grass")
  top = drawn.pixel(vec2(0.0, 200.0)).y
  expect drawn.labels()
    .any(label => label.text == "Roses" and (label.number("y") < top) == is_above)
}

test "an obstacle's name is in its middle, if it fits there" {
  drawn = Drawn.of_walk(Field.read(maps.barn_and_sty))
  (name, north) = each(("Barn", 5000.0), ("Sty", -5000.0))
  expect drawn.label(name) is some(label)
    and is_near(label.place(), drawn.pixel(vec2(0.0, north)), 5.0)
}

fn check_distances(world: World) {
  drawn = Drawn.of_walk(world.field)
  for i, bed in world.beds {
    distance = drawn.reported("bed {i + 1}: ").cut_text(" from").0.cut(',').1
    words = if distance is some(away) { "bed {i + 1},{away}" } else { "bed {i + 1}" }
    if bed.points.any(spot => drawn.is_on_map(drawn.pixel(spot), inset: 4.0)) {
      expect drawn.label(words) is not none
    }
  }
}

test "each bed's label has its reported distance" (seed: u32) {
  check_distances(World.random(seed))
}

test "a bed that runs off the map keeps its label on it" { check_distances(World.random(61)) }

test "the label of a bed at the map's edge isn't cut off" {
  field = Field.read("stake: 0,0\nrope: 60\nbed Strawberries: 125.5,-1 127,-1 127,1 125.5,1")
  expect Drawn.of_walk(field).label("Strawberries, 125.5 m") is not none
}

test "a bed that's left off the map has no label" {
  drawn = Drawn.of_walk(Field.read("stake: 0,0\nrope: 5\nbed: 90,0 91,0 91,1"))
  expect drawn.labels().map(label => label.text) == ["2 m"]
}

fn check_whole_label(seed: u32) {
  var rng = random.new(seed)
  (x, y) = ([-1, 1][rng.below(2)] * (2 + rng.below(22)), rng.below(21) - 10)
  name = "n".repeat(1 + rng.below(60))
  corners = "{x - 1},{y} {x + 1},{y} {x},{y + 1}"
  shapes = ["bed {name}: {corners}", "building {name}: {corners}", "post {name}: {x},{y} radius 1"]
  drawn = Drawn.of_walk(Field.read("stake: 0,0\nrope: 10\n" + shapes[rng.below(3)]))
  label = drawn.labels()[0]
  expect label.text.starts_with(name)

  middle = drawn.pixel(vec2(F64(x), F64(y)) * 1000.0)
  expect (label.number("x") - middle.x).abs() < label.half_size().x
    or drawn.svg.all("class", "pointer").size == 1
  check_legible(drawn)
}

test "everything on the map has its whole label there" (seed: u32) { check_whole_label(seed) }

test "a long name that would run across the stake goes elsewhere" { check_whole_label(47) }

test "a long bed has its label, whether it's eaten or just out of reach" {
  eaten = Field.read("stake: 0,0\nrope: 5\nbed Beans: 3,-15 5,-15 5,15 3,15")
  expect Drawn.of_walk(eaten).label("Beans, 3 m") is not none
  expect Drawn.of_walk(Field.read(maps.strip_beyond_reach)).label("Beans, 6 m") is not none
}

test "a long bed has its label in a plan" {
  beside = "stake: 0,0\nrope: 5\npaddock: 0,0 10,0 10,10 0,10\nbed Beans: 11,-20 13,-20 13,40 11,40"
  field = Field.read(each(beside, maps.strip_beyond_reach))
  expect Drawn.new(field, :plan).label("Beans") is not none
}

test "a lone shape has its label on the map, just if some of it is there" (seed: u32, kind: Kind) {
  drawn = Drawn.new(maps.sprawling_field(seed, 1), kind)
  if drawn.shapes.size == 1 { check_all_named(drawn) }
}

test "each label belongs plainly to its own shape" (seed: u32, kind: Kind) {
  check_belonging(Drawn.new(maps.sprawling_field(seed, each(3, 8)), kind))
}

test "so does each label among shapes that touch and overlap" (seed: u32, kind: Kind) {
  field = World.with_paddock(seed).0.field
  if kind is :walk or not Plan.new(field, 1).places.is_empty() {
    check_belonging(Drawn.new(field, kind))
  }
}

test "a rope's length is no nearer to another stake than to its own" (seed: u32) {
  drawn = Drawn.of_plan(Plan.new(World.with_paddock(seed).0.field, 20)) else return
  markers = drawn.stakes()
  for i, stake in drawn.svg.all("class", "stake")[..markers.size] {
    label = drawn.labels().first_where(label => label.parent == stake.parent) else continue
    gaps = markers.map(marker => (label.middle() - marker).length())
    expect gaps.all(gap => gap > gaps[i] - 1.5)
  }
}

// Both shapes have labels, and the first one's isn't on the second.
fn check_not_misplaced(lines: Str) {
  field = Field.read("{lines}\npaddock: -10,-10 10,-10 10,10 -10,10")
  drawn = Drawn.new(field, each(Kind.all))
  check_all_named(drawn)
  check_belonging(drawn)
  expect drawn.label_of(0) is some(label) and depth_in(drawn.shapes[1], label.middle()) < 0.0
}

test "a U-shaped bed's label isn't on the bed inside it" {
  check_not_misplaced("""
    stake: 0,0
    rope: 6
    bed Border: -8,-8 8,-8 8,8 7,8 7,-7 -7,-7 -7,8 -8,8
    bed Roses: -2,5 2,5 2,10 -2,10
    """)
}

test "a U-shaped wall's label isn't on the shed inside it" {
  check_not_misplaced("""
    stake: 0,-8
    rope: 10
    building Wall: -6,-5 -5.7,-5 -5.7,4.7 5.7,4.7 5.7,-5 6,-5 6,5 -6,5
    building Shed: -2,-1.5 2,-1.5 2,1.5 -2,1.5
    """)
}

test "a bed's label isn't on the shed that it backs on to" {
  check_not_misplaced("""
    stake: 0,0
    rope: 6
    bed Roses: -2,5 2,5 2,6 -2,6
    building Shed: -3,6 3,6 3,9 -3,9
    """)
}

test "beds side by side all have labels that can be read" {
  field = Field.read("""
    stake: 0,0
    rope: 10
    paddock: -10,-10 10,-10 10,10 -10,10
    bed Carrots: -3,9 -1.8,9 -1.8,12 -3,12
    bed Onions: -1.2,9 0,9 0,12 -1.2,12
    bed Lettuce: 0.6,9 1.8,9 1.8,12 0.6,12
    bed Beans: 2.4,9 3.6,9 3.6,12 2.4,12
    """)
  drawn = Drawn.new(field, each(Kind.all))
  check_all_named(drawn)
  check_belonging(drawn)
  check_legible(drawn)
}

test "every label can be read" (seed: u32, kind: Kind) {
  check_legible(Drawn.new(maps.sprawling_field(seed, each(3, 25)), kind))
}

// The scale bar has a fixed place, and in a few of these fields the goat ends its walk there.
test "labels can be read among shapes that touch and overlap" (seed: u32) {
  check_legible(Drawn.of_walk(World.random(seed).field), checks_scale_bar: false)
}

test "the shapes' labels can be read when the goat stands on the scale bar" {
  check_legible(Drawn.of_walk(World.random(14_983).field), checks_scale_bar: false)
}

test "labels can be read among many stakes" (seed: u32) {
  drawn = Drawn.of_plan(Plan.new(World.with_paddock(seed).0.field, 20)) else return
  check_legible(drawn)
}

fn check_all_readable(field: Str) {
  drawn = Drawn.of_walk(Field.read(field))
  for i in 0..drawn.shapes.size { expect drawn.label_of(i) is not none }
  check_legible(drawn)
}

test "in a close row of posts, each has a label" {
  posts = List.filled_by(6, i => "post: {5 * i},42 radius 0.05\n").join("")
  check_all_readable("stake: 0,0\nrope: 40\n" + posts)
}

test "an obstacle's label gives way to the stake, a bed's label and the scale bar's" {
  in_the_way = each(
    "post: 0,0.4 radius 0.05",
    "post: 9,9 radius 0.05\nbed: 8.5,8 9.5,8 9,8.2",
    "post: -11.8,-9.95 radius 0.05\nbed: 11.8,10 11,10 11,9",
  )
  check_all_readable("stake: 0,0\nrope: 10\n" + in_the_way)
}

test "wide letters need more room" {
  (name, fit_in_a_row) = each(("nnnnnn", true), ("WWWWWW", false), ("山羊山羊山羊", false))
  posts = "post {name}: 7,9.5 radius 0.05\npost {name}: 9.4,9.5 radius 0.05"
  labels = Drawn.of_walk(Field.read("stake: 0,0\nrope: 10\n" + posts)).labels()
  expect labels[0].text == name and labels[1].text == name
  expect (labels[0].get("y") == labels[1].get("y")) == fit_in_a_row
}

test "with a few shapes, there's room for all of their labels" (seed: u32, kind: Kind) {
  check_all_named(Drawn.new(maps.sprawling_field(seed, 3), kind))
}

// More beds with long names than the map has room for, in one place. The last ones are nearest.
fn crowd_of_beds(count: Int) -> Text {
  List
    .filled_by(count, i => {
      west = metres.show(6000 + 2 * (count - i))
      "bed Michaelmas daisies {i}: {west},0 6.5,-0.1 6.5,0.1\n"
    })
    .join("")
}

const crowded = "stake: 0,0\nrope: 5\npaddock: -1,-1 1,-1 1,1 -1,1\n"

// Whether each shape has a label.
fn named_in(lines: Str, kind: Kind) -> List<Bool> {
  drawn = Drawn.new(Field.read(crowded + lines), kind)
  check_legible(drawn)
  check_belonging(drawn)
  List.filled_by(drawn.shapes.size, i => drawn.label_of(i) is not none)
}

// Some are named and some aren't, and those that are come first.
fn is_first_come(named: [Bool]) -> Bool {
  named.has(true) and named.has(false) and named.reversed().is_sorted()
}

test "on a crowded map, the nearer beds get room first, or in a plan the earlier" {
  expect is_first_come(named_in(crowd_of_beds(80), :walk).reversed())
  expect is_first_come(named_in(crowd_of_beds(80), :plan))
}

test "of beds that are equally near, and of obstacles, the earlier get room first" {
  kind = each("bed", "building")
  same = List.filled_by(80, i => "{kind} Michaelmas daisies {i}: 6,0 6.5,-0.1 6.5,0.1\n")
  expect is_first_come(named_in(same.join(""), each(Kind.all)))
}

test "an obstacle waits for the beds, and a walled-off bed for the others" {
  shed = "building Michaelmas daisy shed: 6.3,-0.01 6.32,-0.01 6.32,0.01 6.3,0.01\n"
  walled_off = "bed Michaelmas daisy seeds: 6.305,0 6.31,0 6.31,0.005\n"
  expect named_in(shed + walled_off, :walk) == [true, true]
  named = named_in(shed + walled_off + crowd_of_beds(80), :walk)
  expect not named[0] and named[80] and not named[81]
}

test "a post in a bed that fills the map has its name on it, and the bed's is elsewhere" {
  meadow = "bed Meadow: -99,-99 99,-99 99,99 -99,99\n"
  expect named_in(meadow + "post Oak: 2,2 radius 0.3", :walk) == [true, true]
}

test "a name that's wider than the map is left off" {
  (letters, fits) = each((90, true), (120, false))
  expect named_in("bed {"n".repeat(letters)}: 6,0 7,0 7,1", each(Kind.all)) == [fits]
}

const smallholding: Str = embed "../examples/smallholding.txt"

test "the smallholding's pictures have all of their labels" {
  field = Field.read(smallholding + "paddock: -20,-15 20,-15 20,15 -20,15")
  (kind, stakes, ropes) = each((Kind.walk, 1, 0), (Kind.plan, 7, 7), (Kind.plan, 15, 15))
  drawn = Drawn.new(field, kind, stakes)

  // There are three beds, four obstacles and the scale bar.
  expect drawn.labels().size == 8 + ropes
  check_legible(drawn)
  check_belonging(drawn)
}
