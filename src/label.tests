import ./field { Field }
import ./maps { Drawn, Kind }
import ./viewer { depth_in }

test "a long bed has its label, whether it's eaten or just out of reach" {
  eaten = Field.read("stake: 0,0\nrope: 5\nbed Beans: 3,-15 5,-15 5,15 3,15")
  expect Drawn.new(eaten, :walk).label("Beans, 3 m") is not none
  expect Drawn.new(Field.read(maps.strip_beyond_reach), :walk).label("Beans, 6 m") is not none
}

test "a long bed has its label in a plan" {
  beside = "stake: 0,0\nrope: 5\npaddock: 0,0 10,0 10,10 0,10\nbed Beans: 11,-20 13,-20 13,40 11,40"
  field = Field.read(each(beside, maps.strip_beyond_reach))
  expect Drawn.new(field, :plan).label("Beans") is not none
}

// Each shape that shows on the map has all of its label there, and the others have no label.
fn check_all_named(drawn: Drawn) {
  for i, shape in drawn.shapes {
    (border, label) = (maps.border(shape, 4.0), drawn.label_of(i))
    if border.any(spot => drawn.has(spot, inset: 6.0)) {
      expect label is some(found) and drawn.label(found.text) is not none
    } else if not border.any(spot => drawn.has(spot, inset: -4.0)) {
      expect label is none
    }
  }
}

test "a lone shape has its label on the map, just if some of it is there" (seed: u32, kind: Kind) {
  drawn = Drawn.new(maps.sprawling_field(seed, 1), kind)
  if drawn.shapes.size == 1 { check_all_named(drawn) }
}

// Both shapes have labels, and the first one's isn't on the second.
fn check_not_misplaced(lines: Str) {
  field = Field.read("{lines}\npaddock: -10,-10 10,-10 10,10 -10,10")
  drawn = Drawn.new(field, each(Kind.all))
  check_all_named(drawn)
  expect drawn.label_of(0) is some(label) and depth_in(drawn.shapes[1], label.middle()) < 0.0
}

test "a U-shaped bed's label isn't on the bed inside it" {
  check_not_misplaced("""
    stake: 0,0
    rope: 6
    bed Border: -8,-8 8,-8 8,8 7,8 7,-7 -7,-7 -7,8 -8,8
    bed Roses: -2,5 2,5 2,10 -2,10
    """)
}

test "a U-shaped wall's label isn't on the shed inside it" {
  check_not_misplaced("""
    stake: 0,-8
    rope: 10
    building Wall: -6,-5 -5.7,-5 -5.7,4.7 5.7,4.7 5.7,-5 6,-5 6,5 -6,5
    building Shed: -2,-1.5 2,-1.5 2,1.5 -2,1.5
    """)
}

test "a bed's label isn't on the shed that it backs on to" {
  check_not_misplaced("""
    stake: 0,0
    rope: 6
    bed Roses: -2,5 2,5 2,6 -2,6
    building Shed: -3,6 3,6 3,9 -3,9
    """)
}
