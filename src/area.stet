// The area of the grazed grass. Slices overlap where the goat can get to grass by several ways, so
// this adds up thin rows, and counts the grass in each row once.
import ./geometry { Spot }
import ./tether { Move }

// With this many rows, the area of a circle is right to a few parts in a million.
const row_count = 4000

// Where the line between two spots is at height `y`.
fn x_between(a: Spot, b: Spot, y: F64) -> F64? {
  if (a.y < y) == (b.y < y) { return none }
  a.x + (b.x - a.x) * (y - a.y) / (b.y - a.y)
}

// The stretch of the row at height `y` that the rope sweeps during a move.
fn stretch(move: Move, y: F64) -> (F64, F64)? {
  pivot = move.pivot.spot()
  rise = y - pivot.y
  var at_rim = x_between(move.from, move.to, rise)
  if move.rim is :arc and at_rim is not none {
    half_width = max(move.to.length_squared() - rise * rise, 0.0).sqrt()
    at_rim = if move.from.x + move.to.x > 0.0 { half_width } else { -half_width }
  }

  // A row that meets the slice crosses two of its three sides.
  at_from = x_between(Spot.zero(), move.from, rise)
  at_to = x_between(Spot.zero(), move.to, rise)
  (a, b) = (try (at_from else at_rim), try (at_to else at_rim))
  (pivot.x + min(a, b), pivot.x + max(a, b))
}

fn grazed_width(moves: [Move], y: F64) -> F64 {
  var stretches = moves.filter_map(move => stretch(move, y))
  stretches.sort_by(((start, _)) => start)

  var width = 0.0, reached = -F64.infinity()
  for (start, end) in stretches {
    if end > reached {
      width += end - max(start, reached)
      reached = end
    }
  }

  width
}

// Evenly spaced, and also wherever the width may jump, such as along a wall.
fn row_borders(moves: [Move]) -> List<F64> {
  var borders = List<F64>(), low = F64.infinity(), high = -F64.infinity()
  for move in moves {
    y = F64(move.pivot.y)
    ends = [y + move.from.y, y + move.to.y]
    borders.push(y)
    if move.rim is :wall { borders.extend(ends) }
    low = min(low, min(ends[0], ends[1]))
    high = max(high, max(ends[0], ends[1]))
  }

  for row in 0..=row_count { borders.push(low + (high - low) * F64(row) / F64(row_count)) }
  borders.sort_by(y => y)
  borders.dedup()
  borders
}

// The ground that the rope sweeps during these moves, in square metres.
pub fn swept_by(moves: [Move]) -> F64 {
  require not moves.is_empty()

  borders = row_borders(moves)
  var total = 0.0
  for i in 1..borders.size {
    total += (borders[i] - borders[i - 1])
      * grazed_width(moves, (borders[i] + borders[i - 1]) / 2.0)
  }

  total / 1e6
}
