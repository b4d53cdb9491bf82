// Lengths and points as people write them, in metres.
import ./geometry { Coordinate, Point, Spot, max_coordinate }

type Metres = Decimal(3)

// A length in millimetres.
pub type Length = Int where 1 <= it <= max_coordinate

// The millimetres between a tether's knots. A suggested rope is a whole number of these.
pub type Step = Int where 10 <= it <= 100_000 and it % 10 == 0

pub const centimetre: Step = 10

pub fn read_length(word: Str) -> Length? { Length.of((try Metres.read(word)).units) }

pub fn read_step(word: Str) -> Step? { Step.of(try read_length(word)) }

fn read_coordinate(word: Str) -> Coordinate? { Coordinate.of((try Metres.read(word)).units) }

pub fn read_point(word: Str) -> Point? {
  (x, y) = word.cut(',')
  Point { x: try read_coordinate(x), y: try read_coordinate(try y) }
}

pub fn show(millimetres: Int) -> Text { Metres.units(millimetres).text().without_trailing_zeros() }

pub fn show_point(point: Point) -> Text { "{show(point.x)},{show(point.y)}" }

// To the nearest centimetre, with halves rounded up.
pub fn show_rounded(millimetres: F64) -> Text {
  centimetres = (millimetres / 10.0 + 0.5).floor().to_int() else panic("it's within the field")
  show(centimetres * 10)
}

pub fn show_micrometres(length: Int) -> Text { show_rounded(F64(length) / 1000.0) }

pub fn show_spot(spot: Spot) -> Text { "{show_rounded(spot.x)},{show_rounded(spot.y)}" }

test "what's shown reads back the same" (point: Point, length: Length) {
  expect read_point(show_point(point)) == point
  expect read_length(show(length)) == length
}

expect show_point(Point { x: -1500, y: 10_000 }) == "-1.5,10"
expect show_micrometres(each(4_995_000, 5_004_999)) == "5"
expect read_length(each("0", "-1", "0.0005", "1000000.001", "ten", "")) is none
expect read_point(each("1", "1,", ",1", "1,2,3", "1,1e7")) is none
