import ./field { Field }
import ./maps { Drawn }

test "a long bed has its label, whether it's eaten or just out of reach" {
  eaten = Field.read("stake: 0,0\nrope: 5\nbed Beans: 3,-15 5,-15 5,15 3,15")
  expect Drawn.new(eaten, :walk).label("Beans, 3 m") is not none
  expect Drawn.new(Field.read(maps.strip_beyond_reach), :walk).label("Beans, 6 m") is not none
}

test "a long bed has its label in a plan" {
  beside = "stake: 0,0\nrope: 5\npaddock: 0,0 10,0 10,10 0,10\nbed Beans: 11,-20 13,-20 13,40 11,40"
  field = Field.read(each(beside, maps.strip_beyond_reach))
  expect Drawn.new(field, :plan).label("Beans") is not none
}
