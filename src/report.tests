import ./model { World }

fn report_on(text: Str, lists_corners: Bool = false) -> Text {
  write(Survey.new(Field.read(text)), lists_corners)
}

test "the barn puzzle, with two beds" {
  field = """
    stake: 0,0
    rope: 10
    building Barn: 0,0 8,0 8,4 0,4
    bed Roses: 4,7 5,7 5,8
    bed Beans: 12,-1 13,-1 13,1 12,1
    """
  expect report_on(field, lists_corners: true) == """
    The goat is on 10 m of rope, staked at 0,0. It grazes about 267.04 m².

    Going anticlockwise, it reaches its limit at 8,2.
      The rope is caught on Barn (8,0).
        catch   Barn at 8,0, with 2 m free
        release Barn at 8,0, with 10 m free
    Going clockwise, it reaches its limit at 6,4.
      The rope is caught on Barn (0,4).
        catch   Barn at 0,4, with 6 m free
        release Barn at 0,4, with 10 m free

    Roses: IN REACH, 9 m from the stake by the shortest way.
    Beans: out of reach, 12 m from the stake by the shortest way.
    The garden is not safe. A rope of 8.99 m spares every bed.

    """
}

const smallholding: Str = embed "../examples/smallholding.txt"

test "the smallholding that README.md shows" {
  expect report_on(smallholding) == """
    The goat is on 13 m of rope, staked at 0,0. It grazes about 472.92 m².

    Going anticlockwise, it reaches its limit at 10,4.8.
      The rope is caught on Barn (10,2).
    Going clockwise, it reaches its limit at 6.6,-4.48.
      The rope is caught on Trough (34 corners).

    Roses: IN REACH, 9.62 m from the stake by the shortest way.
    Cabbages: IN REACH, 11.11 m from the stake by the shortest way.
    Beans: out of reach, 14 m from the stake by the shortest way.
    The garden is not safe. A rope of 9.61 m spares every bed.

    """
}

test "a bed inside a building is walled off" {
  expect report_on("stake: 0,0\nrope: 9\nbuilding: 1,1 5,1 5,5 1,5\nbed: 2,2 3,2 3,3")
    .ends_with("bed 1: walled off.\nThe garden is safe. Any length of rope will do.\n")
}

test "the rope that's printed makes the garden safe, and 15 mm more doesn't" (seed: u32) {
  field = World.random(seed).field
  (_, some(rest)) =
    write(Survey.new(field), lists_corners: false).cut_text("A rope of ") else return
  rope = metres.read_length(rest.cut(' ').0) else panic("it's a length")
  expect verdict(Survey.new(Field { ..field, rope })) == "The garden is safe."
  expect verdict(Survey.new(Field { ..field, rope: rope + 15 })) == "The garden is not safe."
}

test "a step changes only the advice, and the rope that's printed is round and safe" (seed: u32) {
  (field, step) = (World.random(seed).field, each(30, 500, 2000))
  usual = write(Survey.new(field), lists_corners: true)
  stepped = Survey.new(field, step)
  expect write(stepped, lists_corners: true)
    == usual.replace(suggestion(Survey.new(field)), suggestion(stepped))

  (_, some(rest)) = suggestion(stepped).cut_text("A rope of ") else return
  rope = metres.read_length(rest.cut(' ').0) else panic("it's a length")
  expect rope % step == 0
  expect verdict(Survey.new(Field { ..field, rope })) == "The garden is safe."
}

test "fields with little to catch on, or too much" {
  open = "stake: 0,0\nrope: 9\n"
  expect report_on(open).contains("Going clockwise, it walks right round the stake")
  expect report_on(open).ends_with("There are no beds to spare. Any length of rope will do.\n")
  expect report_on(open + "building: -20,0 20,0 0,9")
    .contains("at 9,0.\n  The rope is caught on nothing.")
  expect report_on(open + "post Oak: 6,0 radius 0.5").contains("caught on Oak (31 corners).")
  expect report_on("stake: 0,0\nrope: 30\npost: 1,0 radius 0.1\npost: -1,0 radius 0.1")
    .contains(", and so on: ")
  expect report_on(open + "bed: -1,-1 1,-1 0,1").contains("not safe. Move the stake")
}

expect area(3_141_592.6) == "3141600 m²"
expect area(0.031415926) == "0.031416 m²"

fn planned(text: Str, wanted: Int, step: metres.Step = metres.centimetre) -> Text {
  write_plan(Plan.new(Field.read(text), wanted, step))
}

test "a plan stops when the grass runs out" {
  field = """
    stake: 0,0
    rope: 3
    paddock: 0,0 8,0 8,4 0,4
    """
  expect planned(field, 5) == """
    Stake 1: 3,2 on 3 m of rope grazes 24 m² of fresh grass.
    Stake 2: 5,2 on 3 m of rope grazes 8 m² of fresh grass.
    No fresh grass is left in safe reach.
    The plan grazes 32 of the paddock's 32 m².

    """
  expect not planned(field, 2).contains("No fresh grass")
}

test "a plan shortens the rope near a bed" {
  field = """
    stake: 9,5
    rope: 20
    paddock: 0,0 10,0 10,6 0,6
    bed Roses: 4,2 6,2 6,4 4,4
    """
  expect planned(field, 3) == """
    Stake 1: 9,3 on 2.99 m of rope grazes 22 m² of fresh grass.
    Stake 2: 1,3 on 2.99 m of rope grazes 22 m² of fresh grass.
    Stake 3: 5,0 on 1.99 m of rope grazes 6 m² of fresh grass.
    The plan grazes 50 of the paddock's 56 m².

    """
}

test "a plan's rope goes round a barn to a bed" {
  field = """
    stake: 0,0
    rope: 4.5
    paddock Home: -6,-3 6,-3 6,3 -6,3
    building Barn: 1,-2 3,-2 3,3 1,3
    bed Beans: 3,1 5,1 5,3 3,3
    """
  expect planned(field, 3) == """
    Stake 1: -2,0 on 4.5 m of rope grazes 43 m² of fresh grass.
    Stake 2: 4,-2 on 2.99 m of rope grazes 13 m² of fresh grass.
    Stake 3: 6,2 on 0.99 m of rope grazes 2 m² of fresh grass.
    The plan grazes 58 of the paddock's 58 m².

    """
}

test "a plan in steps keeps the field's own rope as it is" {
  field = """
    stake: 0,0
    rope: 3.3
    paddock: 0,0 8,0 8,5 0,5
    bed Beans: 8.4,-1 10,-1 10,6 8.4,6
    """
  expect planned(field, 6, step: 1000) == """
    Stake 1: 3,2 on 3.3 m of rope grazes 28 m² of fresh grass.
    Stake 2: 5,2 on 3 m of rope grazes 10 m² of fresh grass.
    Stake 3: 5,3 on 3 m of rope grazes 1 m² of fresh grass.
    Stake 4: 3,3 on 3.3 m of rope grazes 1 m² of fresh grass.
    No fresh grass is left in safe reach.
    The plan grazes 40 of the paddock's 40 m².

    """
}

test "a plan in steps counts its grass on the round ropes" {
  field = """
    stake: 0,0
    rope: 20
    paddock: 0,0 3,0 3,6 0,6
    bed Beans: 3.2,-1 5,-1 5,7 3.2,7
    """
  expect planned(field, 2, step: 500) == """
    Stake 1: 0,3 on 3 m of rope grazes 16 m² of fresh grass.
    Stake 2: 0,2 on 3 m of rope grazes 1 m² of fresh grass.
    The plan grazes 17 of the paddock's 18 m².

    """
}

test "a plan may have no stakes" {
  field = """
    stake: 0,0
    rope: 0.7
    paddock: 0,0 4,0 0,4
    post: 1,1.5 radius 0.5
    """
  expect planned(field, 2) == """
    No fresh grass is left in safe reach.
    The plan grazes 0 of the paddock's 8 m².

    """
}

test "a plan's counts have no thousands separator" {
  expect planned("stake: 0,0\nrope: 50\npaddock: 0,0 40,0 40,25 0,25", 1) == """
    Stake 1: 0,0 on 50 m of rope grazes 1000 m² of fresh grass.
    The plan grazes 1000 of the paddock's 1000 m².

    """
}
