import ./field { Field }
import ./maps { Drawn, Kind }
import ./model { World }
import ./plan { Plan }
import ./viewer { Element, depth_in }

test "a long bed has its label, whether it's eaten or just out of reach" {
  eaten = Field.read("stake: 0,0\nrope: 5\nbed Beans: 3,-15 5,-15 5,15 3,15")
  expect Drawn.new(eaten, :walk).label("Beans, 3 m") is not none
  expect Drawn.new(Field.read(maps.strip_beyond_reach), :walk).label("Beans, 6 m") is not none
}

test "a long bed has its label in a plan" {
  beside = "stake: 0,0\nrope: 5\npaddock: 0,0 10,0 10,10 0,10\nbed Beans: 11,-20 13,-20 13,40 11,40"
  field = Field.read(each(beside, maps.strip_beyond_reach))
  expect Drawn.new(field, :plan).label("Beans") is not none
}

// Each shape that shows on the map has all of its label there, and the others have no label.
fn check_all_named(drawn: Drawn) {
  for i, shape in drawn.shapes {
    (border, label) = (maps.border(shape, 4.0), drawn.label_of(i))
    if border.any(spot => drawn.has(spot, inset: 6.0)) {
      expect label is some(found) and drawn.label(found.text) is not none
    } else if not border.any(spot => drawn.has(spot, inset: -4.0)) {
      expect label is none
    }
  }
}

test "a lone shape has its label on the map, just if some of it is there" (seed: u32, kind: Kind) {
  drawn = Drawn.new(maps.sprawling_field(seed, 1), kind)
  if drawn.shapes.size == 1 { check_all_named(drawn) }
}

// Positions are written to a tenth of a pixel.
const rounding = 0.15

fn is_over(label: Element, shape: [Spot]) -> Bool {
  shape.any(corner => label.covers(corner, Spot.zero()))
    or maps.border(label.corners(), 3.0).any(spot => depth_in(shape, spot) > 0.0)
}

// A reader takes a label to name what its line points at. If it has none, it names what it's on or
// nearest to, and it's a puzzle if it runs over anything else.
fn check_belonging(drawn: Drawn) {
  for i, shape in drawn.shapes {
    label = drawn.label_of(i) else continue
    others = drawn.shapes[..i] + drawn.shapes[i + 1..]
    depth = depth_in(shape, label.middle())
    expect depth > 0.0 or others.all(other => depth_in(other, label.middle()) < 0.0)
    if drawn.pointer_of(label) is some(line) {
      expect label.covers(line[0], vec2(0.0, 3.0))
      expect drawn.has(line[1]) and depth_in(shape, line[1]) > -rounding
    } else {
      expect depth > -18.0
      for other in others {
        other_depth = depth_in(other, label.middle())
        expect (depth > 0.0 and other_depth > 0.0)
          or (other_depth < depth and not is_over(label, other))
      }
    }
  }

  // On a bed, a rope's length would be taken for the bed's distance.
  for rope in drawn.svg.visible("label", none)
      .filter(label => label.parent != drawn.svg.only("id", "beds").parent) {
    expect drawn.shapes.all(shape => depth_in(shape, rope.middle()) < 0.0)
  }
}

test "each label belongs plainly to its own shape" (seed: u32, kind: Kind) {
  check_belonging(Drawn.new(maps.sprawling_field(seed, each(3, 8)), kind))
}

test "so does each label among shapes that touch and overlap" (seed: u32, kind: Kind) {
  field = World.with_paddock(seed).0.field
  if kind is :walk or not Plan.new(field, 1).places.is_empty() {
    check_belonging(Drawn.new(field, kind))
  }
}

// Both shapes have labels, and the first one's isn't on the second.
fn check_not_misplaced(lines: Str) {
  field = Field.read("{lines}\npaddock: -10,-10 10,-10 10,10 -10,10")
  drawn = Drawn.new(field, each(Kind.all))
  check_all_named(drawn)
  check_belonging(drawn)
  expect drawn.label_of(0) is some(label) and depth_in(drawn.shapes[1], label.middle()) < 0.0
}

test "a U-shaped bed's label isn't on the bed inside it" {
  check_not_misplaced("""
    stake: 0,0
    rope: 6
    bed Border: -8,-8 8,-8 8,8 7,8 7,-7 -7,-7 -7,8 -8,8
    bed Roses: -2,5 2,5 2,10 -2,10
    """)
}

test "a U-shaped wall's label isn't on the shed inside it" {
  check_not_misplaced("""
    stake: 0,-8
    rope: 10
    building Wall: -6,-5 -5.7,-5 -5.7,4.7 5.7,4.7 5.7,-5 6,-5 6,5 -6,5
    building Shed: -2,-1.5 2,-1.5 2,1.5 -2,1.5
    """)
}

test "a bed's label isn't on the shed that it backs on to" {
  check_not_misplaced("""
    stake: 0,0
    rope: 6
    bed Roses: -2,5 2,5 2,6 -2,6
    building Shed: -3,6 3,6 3,9 -3,9
    """)
}

test "beds side by side all have labels that can be read" {
  field = Field.read("""
    stake: 0,0
    rope: 10
    paddock: -10,-10 10,-10 10,10 -10,10
    bed Carrots: -3,9 -1.8,9 -1.8,12 -3,12
    bed Onions: -1.2,9 0,9 0,12 -1.2,12
    bed Lettuce: 0.6,9 1.8,9 1.8,12 0.6,12
    bed Beans: 2.4,9 3.6,9 3.6,12 2.4,12
    """)
  drawn = Drawn.new(field, each(Kind.all))
  check_all_named(drawn)
  check_belonging(drawn)
  labels = drawn.svg.all("class", "label")
  expect not labels.any(label => labels.any(other => label.overprints(other)))
}
