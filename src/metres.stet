// Lengths and points as people write them, in metres.
import ./geometry { Coordinate, Point, max_coordinate }

type Metres = Decimal(3)

// A length in millimetres.
pub type Length = Int where 1 <= it <= max_coordinate

pub fn read_length(word: Str) -> Length? { Length.of((try Metres.read(word)).units) }

fn read_coordinate(word: Str) -> Coordinate? { Coordinate.of((try Metres.read(word)).units) }

pub fn read_point(word: Str) -> Point? {
  (x, y) = word.cut(',')
  Point { x: try read_coordinate(x), y: try read_coordinate(try y) }
}

pub fn show(millimetres: Int) -> Text { Metres.units(millimetres).text().without_trailing_zeros() }

pub fn show_point(point: Point) -> Text { "{show(point.x)},{show(point.y)}" }

test "what's shown reads back the same" (point: Point, length: Length) {
  expect read_point(show_point(point)) == point
  expect read_length(show(length)) == length
}

expect show_point(Point { x: -1500, y: 10_000 }) == "-1.5,10"
expect read_length(each("0", "-1", "0.0005", "1000000.001", "ten", "")) is none
expect read_point(each("1", "1,", ",1", "1,2,3", "1,1e7")) is none
