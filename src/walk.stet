// The goat's walk. It goes once round the stake each way, as far out as the rope and the walls
// allow. The first time that the rope catches on a lap, the goat winds on to its limit. At other
// corners it goes only as far as there may be grass that's nearer that way. Then it unwinds.
import ./catches { Swing, Turn }
import ./field { Field }
import ./geometry { Point, Sector, Sense, Spot }
import ./tether { Catch, Move, Tether }
import ./view { View, tolerance }
import ./yard { Yard }

// A long rope could wind round a thin post millions of times. Those turns reach no new grass, and
// no viewer could show them, so the goat turns back here.
pub const max_winding = 5000

// Where the goat turned back from winding, and the corners that the rope was then caught on.
pub data Limit { goat: Spot, held: List<Catch>, gave_up: Bool }

pub data Lap { sense: Sense, limit: Limit, tether: Tether }

// The lap was walked on this field's stake and rope, and every corner was released again.
pub spec fn Lap.is_for(self, field: Field) -> Bool {
  @tether.stake == field.stake and @tether.length == field.rope * 1000 and @tether.held.is_empty()
}

// Why the rope is taken round a corner. At least one of these is true.
data Purpose { is_shortest: Bool, is_winding: Bool }
data Visit { turn: Turn, purpose: Purpose }

// What doesn't change during a lap.
data Walker { yard: read Yard, shortest: read Map<Point, List<Turn>>, sense: Sense }

// The corners to go round during a swing, in the order that the rope meets them.
fn Walker.visits(self, swing: Swing, purpose: Purpose, winding: Turn?) -> List<Visit> {
  var visits = List<Visit>()
  if purpose.is_shortest and @shortest.get(swing.pivot.at) is some(turns) {
    for turn in turns {
      if swing.is_at_stake and turn.bend.sense != @sense { continue }  // It's for the other lap.
      visits.push(Visit {
        turn,
        purpose: Purpose { is_shortest: true, is_winding: winding == turn },
      })
    }
  }

  if winding is some(turn) and not visits.any(visit => visit.turn == turn) {
    visits.push(Visit { turn, purpose: Purpose { is_shortest: false, is_winding: true } })
  }

  visits.sort_with((a, b) => swing.sector.meets_before(a.turn.bend.from, b.turn.bend.from))
  visits
}

// Takes the goat along the rope's line, unless it's there already.
fn slide_to(edit tether: Tether, to: Spot) {
  claim tether.held == old tether.held

  distance = (tether.pivot().at.spot() + to - tether.goat).length()
  if distance > tolerance { tether.move_to(to, :wall, is_grazing: false) }
}

// Swings the rope across a sector and round the corners on the way. Returns the ground that it
// swung over, and sets `limit` if the winding ends here or further on.
fn Walker.sweep(
  self,
  edit tether: Tether,
  sector: Sector,
  purpose: Purpose,
  edit limit: Limit?,
) -> View {
  claim tether.held == old tether.held

  is_at_stake = tether.held.is_empty()
  swing = Swing { pivot: tether.pivot(), sector, free: tether.free, is_at_stake }
  next_catch = if purpose.is_winding { swing.first_catch(@yard) } else { none }
  winding = if tether.held.size < max_winding { next_catch } else { none }
  visits = @visits(swing, purpose, winding)

  // A rope that's only here to wind has no need of the ground beyond its next catch.
  var swept = sector
  if not purpose.is_shortest and winding is some(turn) { swept.to = turn.bend.from }
  headings = visits.map(visit => visit.turn.bend.from)
  ground = View.new(@yard, swing.pivot.at, swept, tether.radius(), headings)

  // The first lap has grazed all round the stake.
  is_grazing = not is_at_stake or @sense is :anticlockwise
  var done = 0
  for slice in ground.slices {
    while done < visits.size and not sector.meets_before(slice.bearing, headings[done]) {
      @go_round(edit tether, visits[done], edit limit)
      done += 1
    }

    slide_to(edit tether, slice.from)
    tether.move_to(slice.to, slice.rim, is_grazing)
  }

  if purpose.is_winding and winding is none {
    limit = Limit { goat: tether.goat, held: tether.held, gave_up: next_catch is not none }
  }

  for visit in visits[done..] { @go_round(edit tether, visit, edit limit) }
  ground
}

// Catches the rope on a corner that it's in line with, grazes beyond it, and unwinds again.
fn Walker.go_round(self, edit tether: Tether, visit: Visit, edit limit: Limit?) {
  claim tether.held == old tether.held

  to_corner = visit.turn.bend.from.vector()
  if (tether.goat - tether.pivot().at.spot()).length() < to_corner.length() {
    slide_to(edit tether, to_corner)
  }

  // allow(slow-guard): the check that the span is clear is meant to run at every catch.
  tether.catch_on(visit.turn.corner, @yard)
  ground = @sweep(edit tether, visit.turn.bend, visit.purpose, edit limit)
  for slice in reverse ground.slices {
    slide_to(edit tether, slice.to)
    tether.move_to(slice.from, slice.rim, is_grazing: false)
  }

  tether.release()
}

fn Walker.lap(self, field: Field, start: Spot) -> Lap {
  claim result.is_for(field)

  var tether = Tether.new(field.stake, field.rope, start), limit: Limit? = none
  purpose = Purpose { is_shortest: true, is_winding: true }
  _ = @sweep(edit tether, field.stake.open.swept(@sense), purpose, edit limit)
  Lap { sense: @sense, limit: limit else panic("every winding ends somewhere"), tether }
}

// The goat sets out from the stake, and starts its second lap where the first one ends.
pub fn laps(field: Field) -> [Lap; 2] {
  claim every lap in result { lap.is_for(field) }

  shortest = catches.shortest_catches(field)
  outward = Walker { yard: field.yard, shortest, sense: :anticlockwise }
  first = outward.lap(field, field.stake.at.spot())
  second = Walker { ..outward, sense: :clockwise }.lap(field, first.tether.goat)
  [first, second]
}

// The moves in which the rope sweeps over grass, rather than coming back over it.
pub fn grazing_moves(walked: [Lap]) -> List<Move> {
  var moves = List<Move>()
  for lap in walked {
    for event in lap.tether.log {
      if event is :moved(move) and move.is_grazing { moves.push(move) }
    }
  }

  moves
}
