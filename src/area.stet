// The area of the grazed grass. Slices overlap where the goat can get to grass by several ways, so
// this adds up thin rows, and counts the grass in each row once.
import ./geometry { Spot }
import ./tether { Move }

// With this many rows, the area of a circle is right to a few parts in a million.
const row_count = 4000

// Where the line between two spots is at height `y`.
fn x_between(a: Spot, b: Spot, y: F64) -> F64? {
  if (a.y < y) == (b.y < y) { return none }
  a.x + (b.x - a.x) * (y - a.y) / (b.y - a.y)
}

// The stretch of the row at height `y` that the rope sweeps during a move.
fn stretch(move: Move, y: F64) -> (F64, F64)? {
  pivot = move.pivot.spot()
  rise = y - pivot.y
  var at_rim = x_between(move.from, move.to, rise)
  if move.rim is :arc and at_rim is not none {
    half_width = max(move.to.length_squared() - rise * rise, 0.0).sqrt()
    at_rim = if move.from.x + move.to.x > 0.0 { half_width } else { -half_width }
  }

  // A row that meets the slice crosses two of its three sides.
  at_from = x_between(Spot.zero(), move.from, rise)
  at_to = x_between(Spot.zero(), move.to, rise)
  (a, b) = (try (at_from else at_rim), try (at_to else at_rim))
  (pivot.x + min(a, b), pivot.x + max(a, b))
}

fn grazed_width(moves: [Move], y: F64) -> F64 {
  var stretches = moves.filter_map(move => stretch(move, y))
  stretches.sort_by(((start, _)) => start)

  var width = 0.0, reached = -F64.infinity()
  for (start, end) in stretches {
    if end > reached {
      width += end - max(start, reached)
      reached = end
    }
  }

  width
}

// The ground between two heights, with no corner of a slice between them. Unless an arc curves
// through it, its width changes evenly.
data Band { low: F64, height: F64, is_curved: Bool }

fn has_arc_at(moves: [Move], y: F64) -> Bool {
  moves.any(move => {
    move.rim is :arc and x_between(move.from, move.to, y - F64(move.pivot.y)) is not none
  })
}

fn bands_across(moves: [Move]) -> List<Band> {
  var borders = List<F64>()
  for move in moves {
    y = F64(move.pivot.y)
    borders.extend([y, y + move.from.y, y + move.to.y])
  }

  borders.sort_by(y => y)
  borders.dedup()
  List.filled_by(borders.size - 1, i => {
    (low, height) = (borders[i], borders[i + 1] - borders[i])
    Band { low, height, is_curved: has_arc_at(moves, low + height / 2.0) }
  })
}

// The ground that the rope sweeps during these moves, in square metres.
pub fn swept_by(moves: [Move]) -> F64 {
  require not moves.is_empty()

  bands = bands_across(moves)
  curved_height = bands.filter(band => band.is_curved).sum(band => band.height)
  var total = 0.0
  for band in bands {
    // One row measures a straight band exactly, so the curved ones share all the rest.
    share = if band.is_curved { band.height / curved_height } else { 0.0 }
    rows = 1 + ((share * F64(row_count)).floor().to_int() else panic("a share is at most 1"))
    height = band.height / F64(rows)
    for row in 0..rows {
      total += height * grazed_width(moves, band.low + height * (F64(row) + 0.5))
    }
  }

  total / 1e6
}
