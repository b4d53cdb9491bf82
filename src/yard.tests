import ./geometry { Coordinate }

fn point(x: Coordinate, y: Coordinate) -> Point { Point { x, y } }

fn box(left: Coordinate, bottom: Coordinate, right: Coordinate, top: Coordinate) -> Obstacle {
  corners = [point(left, bottom), point(right, bottom), point(right, top), point(left, top)]
  Obstacle { kind: :building, name: "box", outline: Outline.through(copy corners[..]) }
}

fn Yard.joins(self, from: Point, to: Point) -> Bool {
  is_clear = @is_clear(@stake_at(from), @stake_at(to))
  expect is_clear == @is_clear(@stake_at(to), @stake_at(from))
  is_clear
}

test "a rope may brush a building, but not enter it" {
  yard = Yard.new([box(0, 0, 4, 4)])
  expect yard.joins(point(-2, 0), point(6, 0))
  expect yard.joins(point(0, 0), point(4, 0))
  expect yard.joins(point(-1, 1), point(1, -1))
  expect not yard.joins(point(-1, 2), point(5, 2))
  expect not yard.joins(point(-1, -1), point(5, 5))
  expect not yard.joins(point(0, 0), point(4, 4))
  expect not yard.joins(point(0, 2), point(4, 2))
}

test "a rope can't slip between obstacles that touch" {
  expect not Yard.new([box(0, 0, 2, 2), box(2, 0, 4, 2)]).joins(point(2, -1), point(2, 3))
  expect not Yard.new([box(0, 0, 2, 2), box(2, 0, 4, 2)]).joins(point(2, 0), point(2, 2))
  expect not Yard.new([box(0, 0, 2, 2), box(2, 2, 4, 4)]).joins(point(0, 4), point(4, 0))
  expect not Yard.new([box(0, 0, 2, 2), box(2, 2, 4, 4)]).joins(point(2, -1), point(2, 5))
  expect Yard.new([box(0, 0, 2, 2), box(2, 3, 4, 5)]).joins(point(2, -1), point(2, 6))
}

test "only points that stick out are corners" {
  expect Yard.new([box(0, 0, 2, 2), box(2, 0, 4, 2)]).corners.size == 4
  expect Yard.new([box(0, 0, 4, 2), box(0, 0, 2, 4)]).corners.size == 5
  expect Yard.new([box(0, 0, 9, 9), box(2, 2, 4, 4)]).corners.size == 4
  expect Yard.new([box(0, 0, 2, 2), box(2, 2, 4, 4)]).corners.size == 6
}

test "a stake needs open ground on just one side" {
  yard = Yard.new([box(0, 0, 2, 2), box(2, 0, 4, 2), box(4, 2, 6, 4)])
  expect yard.stake_at(point(9, 9)).open.is_whole_turn()
  expect not yard.stake_at(point(2, 0)).open.is_over_half_turn()
  expect yard.stake_at(point(1, 1)) fails :buried
  expect yard.stake_at(point(2, 1)) fails :buried
  expect yard.stake_at(point(4, 2)) fails :pinched
}

test "a rope bends towards the side that the corner is on" {
  south_east = Yard.new([box(0, 0, 4, 4)]).corners[1]
  expect south_east.bend(Offset { x: 1, y: 0 })?.sense == :anticlockwise
  expect south_east.bend(Offset { x: -1, y: -1 })?.sense == :clockwise
  expect south_east.bend(Offset { x: -1, y: 1 }) is none
  expect south_east.bend(Offset { x: 0, y: 1 }) is none
}
