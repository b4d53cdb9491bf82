import ./field { Field }
import ./maps { Drawn, Kind }

test "a long bed has its label, whether it's eaten or just out of reach" {
  eaten = Field.read("stake: 0,0\nrope: 5\nbed Beans: 3,-15 5,-15 5,15 3,15")
  expect Drawn.new(eaten, :walk).label("Beans, 3 m") is not none
  expect Drawn.new(Field.read(maps.strip_beyond_reach), :walk).label("Beans, 6 m") is not none
}

test "a long bed has its label in a plan" {
  beside = "stake: 0,0\nrope: 5\npaddock: 0,0 10,0 10,10 0,10\nbed Beans: 11,-20 13,-20 13,40 11,40"
  field = Field.read(each(beside, maps.strip_beyond_reach))
  expect Drawn.new(field, :plan).label("Beans") is not none
}

// Each shape that shows on the map has all of its label there, and the others have no label.
fn check_all_named(drawn: Drawn) {
  for i, shape in drawn.shapes {
    (border, label) = (maps.border(shape, 4.0), drawn.label_of(i))
    if border.any(spot => drawn.has(spot, inset: 6.0)) {
      expect label is some(found) and drawn.label(found.text) is not none
    } else if not border.any(spot => drawn.has(spot, inset: -4.0)) {
      expect label is none
    }
  }
}

test "a lone shape has its label on the map, just if some of it is there" (seed: u32, kind: Kind) {
  drawn = Drawn.new(maps.sprawling_field(seed, 1), kind)
  if drawn.shapes.size == 1 { check_all_named(drawn) }
}
