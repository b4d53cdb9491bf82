import vectors { vec2 }
import ./field { Field }
import ./maps { Drawn, Kind }
import ./metres
import ./model { World }
import ./plan { Plan }
import ./viewer { Element, depth_in, rounding }

test "a long bed has its label, whether it's eaten or just out of reach" {
  eaten = Field.read("stake: 0,0\nrope: 5\nbed Beans: 3,-15 5,-15 5,15 3,15")
  expect Drawn.of_walk(eaten).label("Beans, 3 m") is not none
  expect Drawn.of_walk(Field.read(maps.strip_beyond_reach)).label("Beans, 6 m") is not none
}

test "a long bed has its label in a plan" {
  beside = "stake: 0,0\nrope: 5\npaddock: 0,0 10,0 10,10 0,10\nbed Beans: 11,-20 13,-20 13,40 11,40"
  field = Field.read(each(beside, maps.strip_beyond_reach))
  expect Drawn.new(field, :plan).label("Beans") is not none
}

// Each shape that shows on the map has all of its label there, and the others have no label.
fn check_all_named(drawn: Drawn) {
  for i, shape in drawn.shapes {
    (border, label) = (maps.border(shape, 4.0), drawn.label_of(i))
    if border.any(spot => drawn.is_on_map(spot, inset: 6.0)) {
      expect label is some(found) and drawn.label(found.text) is not none
    } else if not border.any(spot => drawn.is_on_map(spot, inset: -4.0)) {
      expect label is none
    }
  }
}

test "a lone shape has its label on the map, just if some of it is there" (seed: u32, kind: Kind) {
  drawn = Drawn.new(maps.sprawling_field(seed, 1), kind)
  if drawn.shapes.size == 1 { check_all_named(drawn) }
}

fn is_over(label: Element, shape: [Spot]) -> Bool {
  shape.any(corner => label.covers(corner, Spot.zero()))
    or maps.border(label.corners(), 3.0).any(spot => depth_in(shape, spot) > 0.0)
}

// A reader takes a label to name what its line points at. If it has none, it names what it's on or
// nearest to, and it's a puzzle if it runs over anything else.
fn check_belonging(drawn: Drawn) {
  for i, shape in drawn.shapes {
    label = drawn.label_of(i) else continue
    others = drawn.shapes[..i] + drawn.shapes[i + 1..]
    depth = depth_in(shape, label.middle())
    expect depth > 0.0 or others.all(other => depth_in(other, label.middle()) < 0.0)
    if drawn.pointer_of(label) is some(line) {
      expect label.covers(line[0], vec2(0.0, 3.0))
      expect drawn.is_on_map(line[1]) and depth_in(shape, line[1]) > -rounding
    } else {
      expect depth > -18.0
      for other in others {
        other_depth = depth_in(other, label.middle())
        expect (depth > 0.0 and other_depth > 0.0)
          or (other_depth < depth and not is_over(label, other))
      }
    }
  }

  // On a bed, a rope's length would be taken for the bed's distance.
  for rope in drawn.svg.visible("label", none)
      .filter(label => label.parent != drawn.svg.only("id", "beds").parent) {
    expect drawn.shapes.all(shape => depth_in(shape, rope.middle()) < 0.0)
  }
}

test "each label belongs plainly to its own shape" (seed: u32, kind: Kind) {
  check_belonging(Drawn.new(maps.sprawling_field(seed, each(3, 8)), kind))
}

test "so does each label among shapes that touch and overlap" (seed: u32, kind: Kind) {
  field = World.with_paddock(seed).0.field
  if kind is :walk or not Plan.new(field, 1).places.is_empty() {
    check_belonging(Drawn.new(field, kind))
  }
}

// Both shapes have labels, and the first one's isn't on the second.
fn check_not_misplaced(lines: Str) {
  field = Field.read("{lines}\npaddock: -10,-10 10,-10 10,10 -10,10")
  drawn = Drawn.new(field, each(Kind.all))
  check_all_named(drawn)
  check_belonging(drawn)
  expect drawn.label_of(0) is some(label) and depth_in(drawn.shapes[1], label.middle()) < 0.0
}

test "a U-shaped bed's label isn't on the bed inside it" {
  check_not_misplaced("""
    stake: 0,0
    rope: 6
    bed Border: -8,-8 8,-8 8,8 7,8 7,-7 -7,-7 -7,8 -8,8
    bed Roses: -2,5 2,5 2,10 -2,10
    """)
}

test "a U-shaped wall's label isn't on the shed inside it" {
  check_not_misplaced("""
    stake: 0,-8
    rope: 10
    building Wall: -6,-5 -5.7,-5 -5.7,4.7 5.7,4.7 5.7,-5 6,-5 6,5 -6,5
    building Shed: -2,-1.5 2,-1.5 2,1.5 -2,1.5
    """)
}

test "a bed's label isn't on the shed that it backs on to" {
  check_not_misplaced("""
    stake: 0,0
    rope: 6
    bed Roses: -2,5 2,5 2,6 -2,6
    building Shed: -3,6 3,6 3,9 -3,9
    """)
}

test "beds side by side all have labels that can be read" {
  field = Field.read("""
    stake: 0,0
    rope: 10
    paddock: -10,-10 10,-10 10,10 -10,10
    bed Carrots: -3,9 -1.8,9 -1.8,12 -3,12
    bed Onions: -1.2,9 0,9 0,12 -1.2,12
    bed Lettuce: 0.6,9 1.8,9 1.8,12 0.6,12
    bed Beans: 2.4,9 3.6,9 3.6,12 2.4,12
    """)
  drawn = Drawn.new(field, each(Kind.all))
  check_all_named(drawn)
  check_belonging(drawn)
  check_legible(drawn)
}

// Where each thing that's drawn over the labels is, and how far it reaches each way.
fn marks(drawn: Drawn) -> List<(Spot, Spot)> {
  drawn.svg.elements.filter_map(element => {
    at = try element.value("transform").points().first()
    if element.get("r") == "4.5" { return (at, vec2(5.5, 5.5)) }
    if element.get("class") == "stake" { return (at, vec2(9.5, 9.5)) }
    if element.get("href") == "#flag" { return (at + vec2(7.0, -10.0), vec2(7.0, 10.0)) }
    is_goat = drawn.svg.all("href", "#goat").any(goat => goat.parent == element.index)
    if is_goat { (at, vec2(28.0, 20.0)) } else { none }
  })
}

// In the still picture, each label is wholly on the map, and clear of the stakes, the flags, the
// goat, the rope, the other labels and their lines.
fn check_legible(drawn: Drawn) {
  (labels, in_the_way) = (drawn.labels(), marks(drawn))
  rope = drawn.svg.all("id", "free-end").map(line => line.value("points").points())
  lines = (labels.filter_map(label => drawn.pointer_of(label)) + rope).flat_map(
    line => maps.border(line, 4.0)
  )
  for label in labels {
    expect label.corners().all(corner => drawn.is_on_map(corner))
    expect not labels.any(other => label.overprints(other))
    expect not in_the_way.any(((at, reach)) => label.covers(at, reach))
    expect not lines.any(spot => label.covers(spot, Spot.zero()))
  }
}

test "every label can be read" (seed: u32, kind: Kind) {
  check_legible(Drawn.new(maps.sprawling_field(seed, each(3, 25)), kind))
}

test "with a few shapes, there's room for all of their labels" (seed: u32, kind: Kind) {
  check_all_named(Drawn.new(maps.sprawling_field(seed, 3), kind))
}

// More beds with long names than the map has room for, in one place. The last ones are nearest.
fn crowd_of_beds(count: Int) -> Text {
  List
    .filled_by(count, i => {
      west = metres.show(6000 + 2 * (count - i))
      "bed Michaelmas daisies {i}: {west},0 6.5,-0.1 6.5,0.1\n"
    })
    .join("")
}

const crowded = "stake: 0,0\nrope: 5\npaddock: -1,-1 1,-1 1,1 -1,1\n"

// Whether each shape has a label.
fn named_in(lines: Str, kind: Kind) -> List<Bool> {
  drawn = Drawn.new(Field.read(crowded + lines), kind)
  check_legible(drawn)
  check_belonging(drawn)
  List.filled_by(drawn.shapes.size, i => drawn.label_of(i) is not none)
}

// Some are named and some aren't, and those that are come first.
fn is_first_come(named: [Bool]) -> Bool {
  named.has(true) and named.has(false) and named.reversed().is_sorted()
}

test "on a crowded map, the nearer beds get room first, or in a plan the earlier" {
  expect is_first_come(named_in(crowd_of_beds(80), :walk).reversed())
  expect is_first_come(named_in(crowd_of_beds(80), :plan))
}

test "of beds that are equally near, and of obstacles, the earlier get room first" {
  kind = each("bed", "building")
  same = List.filled_by(80, i => "{kind} Michaelmas daisies {i}: 6,0 6.5,-0.1 6.5,0.1\n")
  expect is_first_come(named_in(same.join(""), each(Kind.all)))
}

test "an obstacle waits for the beds, and a walled-off bed for the others" {
  shed = "building Michaelmas daisy shed: 6.3,-0.01 6.32,-0.01 6.32,0.01 6.3,0.01\n"
  walled_off = "bed Michaelmas daisy seeds: 6.305,0 6.31,0 6.31,0.005\n"
  expect named_in(shed + walled_off, :walk) == [true, true]
  named = named_in(shed + walled_off + crowd_of_beds(80), :walk)
  expect not named[0] and named[80] and not named[81]
}

test "a post in a bed that fills the map has its name on it, and the bed's is elsewhere" {
  meadow = "bed Meadow: -99,-99 99,-99 99,99 -99,99\n"
  expect named_in(meadow + "post Oak: 2,2 radius 0.3", :walk) == [true, true]
}

test "a name that's wider than the map is left off" {
  (letters, fits) = each((90, true), (120, false))
  expect named_in("bed {"n".repeat(letters)}: 6,0 7,0 7,1", each(Kind.all)) == [fits]
}

const smallholding: Str = embed "../examples/smallholding.txt"

test "the smallholding's pictures have all of their labels" {
  field = Field.read(smallholding + "paddock: -20,-15 20,-15 20,15 -20,15")
  (kind, stakes, ropes) = each((Kind.walk, 1, 0), (Kind.plan, 7, 7), (Kind.plan, 15, 15))
  drawn = Drawn.new(field, kind, stakes)

  // There are three beds, four obstacles and the scale bar.
  expect drawn.labels().size == 8 + ropes
  check_legible(drawn)
  check_belonging(drawn)
}
