fn report_on(text: Str, lists_corners: Bool = false) -> Text {
  write(Survey.new(Field.read(text)), lists_corners)
}

test "the barn puzzle, with two beds" {
  field = """
    stake: 0,0
    rope: 10
    building Barn: 0,0 8,0 8,4 0,4
    bed Roses: 4,7 5,7 5,8
    bed Beans: 12,-1 13,-1 13,1 12,1
    """
  expect report_on(field, lists_corners: true) == """
    The goat is on 10 m of rope, staked at 0,0. It grazes about 267.04 m².

    Going anticlockwise, it reaches its limit at 8,2.
      The rope is caught on Barn (8,0).
        catch   Barn at 8,0, with 2 m free
        release Barn at 8,0, with 10 m free
    Going clockwise, it reaches its limit at 6,4.
      The rope is caught on Barn (0,4).
        catch   Barn at 0,4, with 6 m free
        release Barn at 0,4, with 10 m free

    Roses: IN REACH, 9 m from the stake by the shortest way.
    Beans: out of reach, 12 m from the stake by the shortest way.
    The garden is not safe. A rope of 8.99 m spares every bed.

    """
}

test "fields with little to catch on, or too much" {
  open = "stake: 0,0\nrope: 9\n"
  expect report_on(open).contains("Going clockwise, it walks right round the stake")
  expect report_on(open).ends_with("There are no beds to spare. Any length of rope will do.\n")
  expect report_on(open + "building: -20,0 20,0 0,9")
    .contains("at 9,0.\n  The rope is caught on nothing.")
  expect report_on(open + "post Oak: 6,0 radius 0.5").contains("caught on Oak (31 corners).")
  expect report_on("stake: 0,0\nrope: 30\npost: 1,0 radius 0.1\npost: -1,0 radius 0.1")
    .contains(", and so on: ")
  expect report_on(open + "bed: -1,-1 1,-1 0,1").contains("not safe. Move the stake")
}

expect area(3_141_592.6) == "3141600 m²"
expect area(0.031415926) == "0.031416 m²"
