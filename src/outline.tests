fn through(pairs: [(Coordinate, Coordinate)]) -> Outline {
  Outline.through(pairs.map(((x, y)) => Point { x, y }))
}

test "the inside is on the left, whichever way the points were given" {
  for outline in [through([(0, 0), (9, 0), (0, 9)]), through([(0, 0), (0, 9), (9, 0), (0, 0)])] {
    expect outline.edges.size == 3
    expect outline.edges.all(edge => edge.side_of(Point { x: 1, y: 1 }) > 0)
  }
}

test "outlines with no clear inside are refused" {
  expect through([]) fails :too_few_points
  expect through([(0, 0), (4, 4), (4, 4), (0, 0)]) fails :too_few_points
  expect through([(0, 0), (2, 0), (4, 0)]) fails :tangled
  expect through([(0, 0), (4, 4), (4, 0), (0, 4)]) fails :tangled
  expect through([(0, 0), (4, 0), (4, 4), (2, 0), (0, 4)]) fails :tangled
  expect through([(0, 0), (2, 2), (4, 0), (4, 4), (2, 2), (0, 4)]) fails :tangled
}

test "an L surrounds the points in its arms, and not those on its walls" {
  shape = through([(0, 0), (4, 0), (4, 2), (2, 2), (2, 4), (0, 4)])
  x = each(-1..=5)
  y = each(-1..=5)
  expect shape.surrounds(Point { x, y }) == ((x == 1 and 0 < y < 4) or (y == 1 and 0 < x < 4))
}

test "a post of any size has a corner due east of its centre" {
  for radius in 1..2100 {
    post = Outline.round(Circle { centre: Point { x: 7, y: -3 }, radius })
    expect post.edges.any(edge => edge.from == Point { x: 7 + radius, y: -3 })
  }

  expect Outline.round(Circle {
    centre: Point { x: 1_000_000_000, y: 0 },
    radius: 1,
  }) fails :out_of_range
}

test "a post's outline falls short of its circle by no more than 11 mm and 0.13% of its radius" {
  centre = Point { x: 0, y: 0 }
  for radius in List.filled_by(2100, i => i + 1) + [9999, 1_234_567, 1_000_000_000] {
    for edge in Outline.round(Circle { centre, radius }).edges {
      (from, to) = (edge.from.spot(), edge.to.spot())
      expect 0.0 <= F64(radius) - from.length() < 1.0
      expect F64(radius) - from.cross(to) / (to - from).length() < 11.0 + 0.0013 * F64(radius)
    }
  }
}
