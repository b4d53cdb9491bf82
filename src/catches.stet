// Which corners a swinging rope catches on.
import ./field { Field }
import ./geometry { Offset, Point, Sector, whole_turn }
import ./metres { Length }
import ./yard { Anchor, Corner, Yard }

// A taut rope as it swings about the stake or a corner. `free` is in micrometres.
pub data Swing { pivot: Anchor, sector: Sector, free: Int, is_at_stake: Bool }

// A corner that a swing meets, and the directions that the rope can then bend to around it.
pub data Turn { corner: Corner, bend: Sector }

// Whether the goat can touch a point of open ground during this swing.
pub fn Swing.touches(self, point: Point, yard: Yard) -> Bool {
  heading = @pivot.at.to(point)
  heading.is_within(@free)
    and @sector.has(heading)
    and yard.is_clear(@pivot, Anchor { at: point, open: whole_turn })
}

// The rope that would be left at the corner, if it's in this swing's sector and reach.
fn Swing.left_at(self, corner: Corner) -> Int? {
  heading = @pivot.at.to(corner.anchor.at)

  // A corner that's dead ahead of a rope which has just been caught belongs to the swing before.
  is_ahead = not @is_at_stake and heading.is_same_way(@sector.from)
  if corner.anchor.at == @pivot.at or is_ahead or not @sector.has(heading) { return none }
  left = @free - heading.length_at_most()
  if left > 0 { left } else { none }
}

fn Swing.turn_at(self, corner: Corner) -> Turn? {
  Turn { corner, bend: try corner.bend(@pivot.at.to(corner.anchor.at)) }
}

// Of corners in a row, the rope bends at the farthest.
fn Swing.catches_before(self, a: Offset, b: Offset) -> Bool {
  if a.is_same_way(b) { a.dot(a) > b.dot(b) } else { @sector.meets_before(a, b) }
}

// The corner that the rope catches on next, if the goat keeps going the same way round.
pub fn Swing.first_catch(self, yard: Yard) -> Turn? {
  var first: Turn? = none
  for corner in yard.corners {
    turn = @turn_at(corner) else continue
    if turn.bend.sense != @sector.sense or @left_at(corner) is none { continue }
    if first is some(found) and not @catches_before(turn.bend.from, found.bend.from) { continue }
    if yard.is_clear(@pivot, corner.anchor) { first = turn }
  }

  first
}

// The best way found so far to one corner. `turn` is none if it meets the corner head on.
data Arrival { from: Point, left: Int, turn: Turn? }

fn Swing.at_stake(stake: Anchor, rope: Length) -> Swing {
  Swing { pivot: stake, sector: stake.open, free: rope * 1000, is_at_stake: true }
}

fn Swing.round(turn: Turn, free: Int) -> Swing {
  Swing { pivot: turn.corner.anchor, sector: turn.bend, free, is_at_stake: false }
}

// The corners that a rope can catch on by their shortest way. A rope that's caught like this
// reaches all that any rope can. This is Dijkstra's search.
fn shortest_turns(yard: Yard, stake: Anchor, rope: Length) -> List<(Arrival, Turn)> {
  corners = yard.corners.filter(corner => corner.anchor.at != stake.at)
  var arrivals = List<Arrival?>.filled(corners.size, none)
  var is_settled = List.filled(corners.size, false), turns = List<(Arrival, Turn)>()
  var swing = Swing.at_stake(stake, rope)
  loop {
    for i, corner in corners {
      if is_settled[i] { continue }
      left = swing.left_at(corner) else continue
      if arrivals[i] is some(best) and best.left >= left { continue }
      if yard.is_clear(swing.pivot, corner.anchor) {
        arrivals[i] = Arrival { from: swing.pivot.at, left, turn: swing.turn_at(corner) }
      }
    }

    (arrival, turn) = settle_next_turn(arrivals, edit is_settled) else return turns
    turns.push((arrival, turn))
    swing = Swing.round(turn, arrival.left)
  }
}

// For each pivot, the corners that a rope can catch on from there by their shortest way.
pub fn shortest_catches(field: Field) -> Map<Point, List<Turn>> {
  var catches = Map<Point, List<Turn>>()
  for (arrival, turn) in shortest_turns(field.yard, field.stake, field.rope) {
    catches.get_or_insert(arrival.from, []).push(turn)
  }

  catches
}

// Between them, these cover all the ground that the goat can reach.
pub fn swings(yard: Yard, stake: Anchor, rope: Length) -> List<Swing> {
  [Swing.at_stake(stake, rope)]
    + shortest_turns(yard, stake, rope).map(((arrival, turn)) => Swing.round(turn, arrival.left))
}

// Settles corners, nearest first, as far as one that the rope bends around.
fn settle_next_turn(arrivals: [Arrival?], edit is_settled: [Bool]) -> (Arrival, Turn)? {
  loop {
    var nearest: (Int, Arrival)? = none
    for i, candidate in arrivals {
      arrival = candidate else continue
      if is_settled[i] or (nearest is some((_, best)) and best.left >= arrival.left) { continue }
      nearest = (i, arrival)
    }

    (index, arrival) = try nearest
    is_settled[index] = true
    if arrival.turn is some(turn) { return (arrival, turn) }
  }
}
