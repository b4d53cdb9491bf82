import math { tau }

type Small = Int where -3 <= it <= 3
data Direction { x: Small, y: Small } where x != 0 or y != 0

fn Direction.offset(self) -> Offset { Offset { x: @x, y: @y } }

// The angle from one direction round to another, from 0 to just under a whole turn.
fn angle_between(from: Direction, to: Direction, sense: Sense) -> F64 {
  anticlockwise = F64(to.y).atan2(F64(to.x)) - F64(from.y).atan2(F64(from.x))
  angle = if sense is :anticlockwise { anticlockwise } else { -anticlockwise }
  if angle < -1e-9 { angle + tau } else { angle }
}

test "a sector agrees with measured angles" (
  from: Direction,
  to: Direction,
  other: Direction,
  sense: Sense,
) {
  sector = Sector { from: from.offset(), to: to.offset(), sense }
  width = angle_between(from, to, sense)
  angle = angle_between(from, other, sense)
  expect sector.has(other.offset()) == (width < 1e-9 or angle < width + 1e-9)
  expect sector.meets_before(other.offset(), to.offset()) == (angle < width - 1e-9)
  expect sector.swept(each(Sense.all)).has(other.offset()) == sector.has(other.offset())
}

test "lengths are rounded to a micrometre each way" {
  expect Offset { x: 3, y: -4 }.length_at_least() == 5000
  expect Offset { x: 3, y: -4 }.length_at_most() == 5000
  expect Offset { x: 1, y: 1 }.length_at_least() == 1414
  expect Offset { x: 1, y: 1 }.length_at_most() == 1415
  expect Offset { x: 2_000_000_000, y: 2_000_000_000 }.length_at_least() == 2_828_427_124_746
}
