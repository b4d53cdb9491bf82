import ./metres { show_point }
import ./model { World, hair }

fn paddock_in(text: Str) -> Paddock { Paddock.of(Field.read("stake: 9,9\nrope: 1\n" + text)) }

fn Paddock.listed_stakes(self) -> Text { @stakes.map(stake => show_point(stake.at)).join(" ") }

fn Paddock.listed_centres(self) -> Text { @centres.map(show_point).join(" ") }

test "a paddock is needed, and may span 100 m each way" {
  expect paddock_in("") fails :missing
  expect paddock_in("paddock: -50,-50 " + each("50.001,0 0,4", "4,0 0,50.001")) fails :too_large
  expect paddock_in("paddock: 0.5,0.5 100.5,0.5 100.5,100.5 0.5,100.5").centres.size == 101 * 101
}

test "stakes and centres may be on the paddock's edge, but not a millimetre past it" {
  edged = paddock_in("paddock: -2,-2 0,-2 -2,0")
  expect edged.listed_stakes() == "-2,-2 -2,-1 -2,0 -1,-2 -1,-1 0,-2"
  expect edged.listed_centres() == "-1.5,-1.5 -1.5,-0.5 -0.5,-1.5"

  short = paddock_in("paddock: -1.999,-2 -0.001,-2 -1.999,-0.002")
  expect short.listed_stakes() == "-1,-2" and short.listed_centres() == "-1.5,-1.5"
}

test "a paddock may be at the limit of the field, or hold nothing" {
  far = paddock_in("paddock: 1000000,-1000000 999999,-1000000 1000000,-999999")
  expect far.stakes.size == 3 and far.listed_centres() == "999999.5,-999999.5"
  tiny = paddock_in("paddock: 0.1,0.1 0.2,0.1 0.1,0.2")
  expect tiny.stakes.is_empty() and tiny.centres.is_empty()
}

test "a post takes its true circle, with its rim for grass and without it for a stake" {
  square = "paddock: 0,0 1,0 1,1 0,1\n"
  expect paddock_in(square + "post: 0.2,0.1 radius 0.5").centres.is_empty()
  expect paddock_in(square + "post: 0.2,0.1 radius 0.499").centres.size == 1
  expect paddock_in(square + "post: -0.3,-0.4 radius 0.5").stakes.size == 4
  expect paddock_in(square + "post: -0.3,-0.4 radius 0.501").stakes.size == 3
}

test "no stake goes where obstacles meet" {
  pinch = "paddock: 0,0 1,0 0,1\nbuilding: 0,0 1,0 0,1\nbuilding: 0,0 -1,0 0,-1"
  expect paddock_in(pinch).listed_stakes() == "0,1 1,0"
}

test "the squares of grass match the model's" (seed: u32) {
  (world, fence) = World.with_paddock(seed)
  var expected = List<Point>()
  for x in -500..12_000 by 1000 {
    for y in -500..12_000 by 1000 {
      spot = Point { x, y }.spot()
      is_taken = (world.solids + world.beds).any(shape => shape.meets(spot, spot, hair))
      if fence.meets(spot, spot, hair) and not is_taken { expected.push(Point { x, y }) }
    }
  }

  expect Paddock.of(world.field).centres == expected
}
