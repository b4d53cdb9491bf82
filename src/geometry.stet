// Points and directions on a millimetre grid. Every test of which side or which way is done in
// whole numbers, so that corners in a row and walls that touch are never misjudged.
import vectors { Vec2, vec2 }

// 1,000 km, in millimetres. Up to here, the cross product of two offsets fits in an Int.
pub const max_coordinate = 1_000_000_000

pub type Coordinate = Int where -max_coordinate <= it <= max_coordinate
type Difference = Int where -2 * max_coordinate <= it <= 2 * max_coordinate

pub data Point { x: Coordinate, y: Coordinate }

// How far east and north one point is from another. It also serves as a direction.
pub data Offset { x: Difference, y: Difference }

// A place that may be off the grid, such as where the goat stands. It's in millimetres too.
pub type Spot = Vec2<F64>

pub const east = Offset { x: 1, y: 0 }

pub fn Point.to(self, other: Point) -> Offset { Offset { x: other.x - @x, y: other.y - @y } }

pub fn Point.spot(self) -> Spot { vec2(F64(@x), F64(@y)) }

pub fn Offset.vector(self) -> Spot { vec2(F64(@x), F64(@y)) }

pub fn Offset.reversed(self) -> Offset { Offset { x: -@x, y: -@y } }

// Positive if `other` points to the left of this offset, and negative if it points to the right.
pub fn Offset.cross(self, other: Offset) -> Int { @x * other.y - @y * other.x }

pub fn Offset.dot(self, other: Offset) -> Int { @x * other.x + @y * other.y }

pub fn Offset.is_same_way(self, other: Offset) -> Bool { @cross(other) == 0 and @dot(other) > 0 }

// The spot between `from` and `to` that's nearest to the origin.
pub fn nearest_between(from: Spot, to: Spot) -> Spot {
  along = to - from
  if along.length_squared() == 0.0 { return from }
  from + along * (-from.dot(along) / along.length_squared()).clamp(0.0, 1.0)
}

// The short way round from `a` to `b`, in radians. It's positive if that's anticlockwise.
pub fn signed_angle(a: Spot, b: Spot) -> F64 { a.cross(b).atan2(a.dot(b)) }

// Lengths of rope are whole micrometres, so that rounding stays small over many corners.
pub type Micrometres = Int where 0 <= it <= 3000 * max_coordinate

pub spec fn squared_micrometres(offset: Offset) -> Int {
  (offset.x * offset.x + offset.y * offset.y) * 1_000_000
}

// Returns the length, rounded down.
pub fn Offset.length_at_least(self) -> Micrometres {
  claim result * result <= squared_micrometres(self) < (result + 1) * (result + 1)
  claim result < 2900 * max_coordinate

  squared_millimetres = @x * @x + @y * @y
  squared = i128(squared_millimetres) * 1_000_000
  var low = squared_millimetres.isqrt() * 1000
  var high = low + 1000
  while high - low > 1 {
    // The true length is always between the two.
    invariant low * low <= squared < high * high

    middle = (low + high) / 2
    if i128(middle) * middle <= squared { low = middle } else { high = middle }
  }

  low
}

// Returns the length, rounded up.
pub fn Offset.length_at_most(self) -> Micrometres {
  claim result * result >= squared_micrometres(self)
  claim result == 0 or (result - 1) * (result - 1) < squared_micrometres(self)

  low = @length_at_least()
  is_exact = i128(low) * low == i128(@x * @x + @y * @y) * 1_000_000
  if is_exact { low } else { low + 1 }
}

// This is exact, and far quicker than finding the length.
pub fn Offset.is_within(self, micrometres: Int) -> Bool {
  claim result == (micrometres >= 0 and squared_micrometres(self) <= micrometres * micrometres)

  micrometres >= 0 and i128(@dot(self)) * 1_000_000 <= i128(micrometres) * micrometres
}

// A way of turning, seen from above with north at the top.
pub type Sense = anticlockwise | clockwise

// Positive if the short way round from `from` to `to` is in this sense, and 0 if they're in line.
pub fn Sense.turn(self, from: Offset, to: Offset) -> Int {
  match self {
    :anticlockwise => from.cross(to)
    :clockwise => to.cross(from)
  }
}

// The directions from `from` round to `to`, both included. If they're the same, it's a whole turn.
pub data Sector { from: Offset, to: Offset, sense: Sense = :anticlockwise }

pub const whole_turn = Sector { from: east, to: east }

pub fn Sector.is_whole_turn(self) -> Bool { @from.is_same_way(@to) }

pub fn Sector.is_over_half_turn(self) -> Bool { @is_whole_turn() or @sense.turn(@from, @to) < 0 }

// Returns the same directions, in the order that `sense` meets them.
pub fn Sector.swept(self, sense: Sense) -> Sector {
  if sense == @sense { self } else { Sector { from: @to, to: @from, sense } }
}

fn Sector.is_in_first_half(self, direction: Offset) -> Bool {
  @sense.turn(@from, direction) > 0 or @from.is_same_way(direction)
}

// Whether a sweep that starts at `from` meets `a` before `b`.
pub fn Sector.meets_before(self, a: Offset, b: Offset) -> Bool {
  is_a_early = @is_in_first_half(a)
  if is_a_early == @is_in_first_half(b) { @sense.turn(a, b) > 0 } else { is_a_early }
}

pub fn Sector.has(self, direction: Offset) -> Bool {
  @is_whole_turn() or not @meets_before(@to, direction)
}
