import math { tau }
import random
import ./metres { show }
import ./model { direction }

const sample = """
  # A comment, and then a blank line

  stake: 0,-1.5
  rope: 12  # metres
  building Old barn: 0,0 8,0 8,5 0,5
  post: -3,4 radius 0.05
  bed: 9,9 10,9 10,10
  """

fn mistake_in(text: Str) -> Text {
  _ = Field.read(text) catch e { return "{e.line else 0}: {e.message}" }
  "no mistake"
}

test "reads each kind of line" {
  field = Field.read(each(sample, "\u{feff}" + sample.replace("\n", "\r\n")))
  expect field.stake.at == Point { x: 0, y: -1500 }
  expect field.rope == 12_000
  expect field.yard.obstacles.map(obstacle => obstacle.name) == ["Old barn", "post 1"]
  expect field.yard.corners.size == 12
  expect field.beds.map(bed => bed.name) == ["bed 1"]
}

test "every shape is kept, in order, however many there are" (kinds: List<yard.Kind?>) {
  var text = "stake: 0,9\nrope: 1\n", beds = List<Text>(), obstacles = List<Text>()
  for i, kind in kinds {
    corners = if kind == :post { "{i + 1},0 radius 1" } else { "{i},0 {i + 1},0 {i},1" }
    text.add("{kind?.name else "bed"} at {i}: {corners}\n")
    edit expected = if kind is none { beds } else { obstacles }
    expected.push("at {i} = {i}")
  }

  field = Field.read(text)
  expect field.beds.map(bed => "{bed.name} = {show(bed.outline.bounds.low.x)}") == beds
  expect field.yard.obstacles.map(
    obstacle => "{obstacle.name} = {show(obstacle.outline.bounds.low.x)}"
  ) == obstacles
}

test "says what's wrong, and on which line" {
  expect mistake_in("rope: 1") == "0: there's no stake"
  expect mistake_in("stake: 0,0") == "0: there's no rope"
  expect mistake_in("rope: 1\nrope: 2") == "2: there's a rope already"
  expect mistake_in("stake: 0,0\nstake: 0,0") == "2: there's a stake already"
  expect mistake_in("rope 1") == `1: expected a colon, as in "rope: 7.5"`
  expect mistake_in(": 1") == "1: expected a word before the colon"
  expect mistake_in("rope: 1 m") == `1: a rope is written as in "rope: 7.5"`
  expect mistake_in("stake: 1, 2") == `1: a stake is written as in "stake: 3,4"`
  expect mistake_in("post: 1,2") == `1: a post is written as in "post Oak: 3,4 radius 0.2"`
  expect mistake_in("post: 1,2 radius 0").starts_with(`1: "0" isn't a length`)
  expect mistake_in("bed: 0,0 1.1 2,0").starts_with(`1: "1.1" isn't a point`)
  expect mistake_in("bed: 0,0 1,1") == "1: an outline needs at least three different points"
  expect mistake_in("bed a\u{1b}: 0,0") == "1: the name has a character that can't be printed"
  expect mistake_in("pond: 1")
    == `1: expected stake, rope, building, post, bed or paddock, but found "pond"`
  expect mistake_in("rope: 1\nstake: 0,0\npost: 0,0 radius 1")
    == "2: the stake is inside an obstacle"
}

test "a field may have one paddock, whose name is ignored" {
  paddock = "paddock{each("", " Home")}: 0,0 8,0 8,4\n"
  expect Field.read(sample).paddock is none
  expect Field.read(paddock + sample).paddock?.bounds.high == Point { x: 8000, y: 4000 }
  expect mistake_in(paddock + paddock) == "2: there's a paddock already"
  expect mistake_in("rope: 1\npaddock: 0,0 1,1 1,0 0,1")
    == "2: the outline crosses or touches itself"
}

test "a stake that's just inside a post is refused" {
  expect mistake_in("rope: 2\nstake: 0.083,0.034\npost: 0,0 radius 0.095")
    == "2: the stake is inside an obstacle"
}

test "a stake near a post's rim is refused just if it's inside the true circle" (seed: u32) {
  var rng = random.new(seed)
  radius = 1 + rng.below((10).pow(1 + rng.below(6)))
  rim = direction(tau * rng.float()) * F64(radius)
  for _ in 0..10 {
    x = rim.x.to_int_clamped(-radius, radius) + rng.below(5) - 2
    y = rim.y.to_int_clamped(-radius, radius) + rng.below(5) - 2
    is_inside = x * x + y * y < radius * radius
    expect mistake_in("rope: 1\nstake: {show(x + 7000)},{show(y)}\npost: 7,0 radius {show(radius)}")
      == if is_inside { "2: the stake is inside an obstacle" } else { "no mistake" }
  }
}

test "damaged input is read or refused, without a panic" (position: u8, new_byte: u8?) {
  var input = copy sample.bytes
  index = Int(position) % input.size
  if new_byte is some(byte) { input[index] = byte } else { input.truncate(index) }
  _ = mistake_in(input.utf8_lossy())
}
