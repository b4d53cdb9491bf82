// The obstacles, and where a rope can run among them. Obstacles may touch or overlap, and then
// act as one.
import ./geometry { Offset, Point, Sector, Sense, whole_turn }
import ./outline { Edge, Outline }

pub type Kind = building | post
pub data Obstacle { kind: Kind, name: Text, outline: Outline }

// A point that a straight span of rope can start from, and the directions that are open there.
pub data Anchor { at: Point, open: Sector }

// A point that sticks out, so that a rope can catch on it. `obstacle` is an index in the yard.
pub data Corner { anchor: Anchor, obstacle: Size }

pub type Yard {
  pub readonly obstacles: List<Obstacle>,
  pub readonly walls: List<Edge>,
  pub readonly corners: List<Corner>,
}

// The directions that lead from a point on the outline into it.
fn solid_sector(outline: Outline, point: Point) -> Sector? {
  leaving = try outline.edges.first_where(edge => edge.has(point) and edge.to != point)
  arriving = try outline.edges.first_where(edge => edge.has(point) and edge.from != point)
  Sector { from: point.to(leaving.to), to: point.to(arriving.from) }
}

// The sectors of open ground around a point. There are several where obstacles meet at it.
fn open_sectors(obstacles: [Obstacle], point: Point) -> List<Sector> {
  if obstacles.any(obstacle => obstacle.outline.surrounds(point)) { return [] }
  solids = obstacles.filter_map(obstacle => solid_sector(obstacle.outline, point))
  if solids.is_empty() { return [whole_turn] }

  // Open ground starts where one solid ends and no other carries on, and lasts until the next.
  var open = List<Sector>()
  for solid in solids {
    from = solid.to
    if solids.any(other => other.meets_before(from, other.to)) { continue }
    if open.any(found => found.from.is_same_way(from)) { continue }

    var gap = Sector { from, to: solid.from }
    for other in solids {
      if gap.meets_before(other.from, gap.to) { gap.to = other.from }
    }

    open.push(gap)
  }

  open
}

pub fn Yard.new(take obstacles: List<Obstacle>) -> Yard {
  var walls = List<Edge>(), corners = List<Corner>(), seen = Set<Point>()
  for index, obstacle in obstacles {
    for wall in obstacle.outline.edges {
      walls.push(wall)
      if seen.has(wall.from) { continue }
      seen.add(wall.from)
      for open in open_sectors(obstacles, wall.from) {
        if open.is_over_half_turn() {
          corners.push(Corner { anchor: Anchor { at: wall.from, open }, obstacle: index })
        }
      }
    }
  }

  Yard { obstacles, walls, corners }
}

pub table BadStake | message: Str {
  buried           | "the stake is inside an obstacle"
  pinched          | "the stake is where obstacles meet, so the goat could be on either side"
}

pub fn Yard.stake_at(self, at: Point) -> Anchor {
  match open_sectors(@obstacles, at)[..] {
    [] => fail BadStake.buried
    [open] => Anchor { at, open }
    else => fail BadStake.pinched
  }
}

// A stretch of a span that has an obstacle right beside it. `start` and `end` grow along the span.
data Contact { start: Int, end: Int, is_on_left: Bool }

// Where a wall that doesn't cross the span's line touches that line.
fn contact(span: Edge, wall: Edge) -> Contact? {
  along = span.from.to(span.to)
  from = along.dot(span.from.to(wall.from))
  to = along.dot(span.from.to(wall.to))
  match (span.side_of(wall.from), span.side_of(wall.to)) {
    (0, 0) => Contact { start: min(from, to), end: max(from, to), is_on_left: from < to }
    (0, side) => Contact { start: from, end: from, is_on_left: side > 0 }
    (side, 0) => Contact { start: to, end: to, is_on_left: side > 0 }
    else => none
  }
}

// Whether a straight rope can run between two anchors. It may brush a corner or lie along a wall,
// but can't have obstacles on both sides at one place.
pub fn Yard.is_clear(self, from: Anchor, to: Anchor) -> Bool {
  along = from.at.to(to.at)
  if from.at == to.at or not from.open.has(along) or not to.open.has(along.reversed()) {
    return false
  }

  span = Edge { from: from.at, to: to.at }
  var contacts = List<Contact>()
  for obstacle in @obstacles {
    if span.misses(obstacle.outline.bounds) { continue }
    for wall in obstacle.outline.edges {
      if span.side_of(wall.from) * span.side_of(wall.to) > 0 { continue }
      if span.crosses(wall) { return false }
      found = contact(span, wall) else continue
      if found.end <= 0 or found.start >= along.dot(along) { continue }
      if contacts.any(other => found.faces(other)) { return false }
      contacts.push(found)
    }
  }

  true
}

fn Contact.faces(self, other: Contact) -> Bool {
  @is_on_left != other.is_on_left and @start <= other.end and other.start <= @end
}

// The directions that a rope which arrives along `heading` can bend to around this corner, before
// it lies on the wall. None if the rope would run into the corner, or couldn't bend at all.
pub fn Corner.bend(self, heading: Offset) -> Sector? {
  for sense in Sense.all {
    open = @anchor.open.swept(sense)
    if sense.turn(heading, open.to) > 0 and sense.turn(heading, open.from) >= 0 {
      return Sector { from: heading, to: open.to, sense }
    }
  }

  none
}
