// The rope, the corners that it's caught on and the goat at its end, with a log of all that they
// do. The report and the animation are both made from that log.
import vectors { vec2 }
import ./geometry { Micrometres, Point, Spot, signed_angle, squared_micrometres }
import ./metres { Length }
import ./view { Rim, tolerance }
import ./yard { Anchor, Corner, Yard }

// `span` is the rope that it takes to get here from the pivot before.
pub data Catch { corner: Corner, span: Micrometres }

// The goat goes along an arc about the pivot, or straight. `from` and `to` are measured from there.
pub data Move { pivot: Point, from: Spot, to: Spot, rim: Rim, is_grazing: Bool }

// How far the goat goes, in millimetres.
pub fn Move.distance(self) -> F64 {
  match @rim {
    :arc => signed_angle(@from, @to).abs() * @to.length()
    :wall => (@to - @from).length()
  }
}

// Where the goat is when it has gone this share of the way, measured from the pivot.
pub fn Move.spot_at(self, share: F64) -> Spot {
  if @rim is :wall { return @from.mix(@to, share) }
  angle = signed_angle(@from, @to) * share
  @from * angle.cos() + vec2(-@from.y, @from.x) * angle.sin()
}

pub type Event = caught(Catch) | released(Catch) | moved(Move)

// The corners that have been caught and not yet released, oldest first.
pub spec fn still_held(log: [Event]) -> [Catch] {
  last = log.last() else return []
  before = still_held(log[..log.size - 1])
  match last {
    :caught(hold) => before + [hold]
    :released(_) => before[..max(before.size - 1, 0)]
    :moved(_) => before
  }
}

// Each release is of the most recently caught corner that's still held.
pub spec fn releases_in_reverse(log: [Event]) -> Bool {
  last = log.last() else return true
  before = log[..log.size - 1]
  releases_in_reverse(before)
    and if last is :released(hold) { still_held(before).last() == hold } else { true }
}

pub type Tether {
  pub readonly stake: Anchor,
  pub readonly length: Micrometres,
  pub readonly held: List<Catch> = [],
  pub readonly free: Micrometres,  // What's left beyond the last corner.
  pub readonly goat: Spot,
  pub readonly log: List<Event> = [],
}
  claim @held == still_held(@log) and releases_in_reverse(@log)

  // No rope is gained or lost by winding, and no span counts as shorter than it is.
  claim @held.sum(hold => hold.span) + @free == @length
  claim every i, hold in @held {
    from = if i == 0 { @stake.at } else { @held[i - 1].corner.anchor.at }
    hold.span * hold.span >= squared_micrometres(from.to(hold.corner.anchor.at))
  }

// The goat starts at `goat`, which has to be in a straight line of sight from the stake.
pub fn Tether.new(stake: Anchor, rope: Length, goat: Spot) -> Tether {
  claim result.length == rope * 1000 and result.held.is_empty()

  Tether { stake, length: rope * 1000, free: rope * 1000, goat }
}

// What the rope swings about: the last corner that it caught, or the stake.
pub fn Tether.pivot(self) -> Anchor {
  if @held.last() is some(hold) { hold.corner.anchor } else { @stake }
}

// How far the goat can get from the pivot, in millimetres.
pub fn Tether.radius(self) -> F64 { F64(@free) / 1000.0 }

pub fn Tether.span_to(self, corner: Corner) -> Micrometres {
  @pivot().at.to(corner.anchor.at).length_at_most()
}

pub fn Tether.catch_on(edit self, corner: Corner, yard: Yard) {
  require yard.is_clear(@pivot(), corner.anchor), @span_to(corner) < @free
  claim @held == old @held + [Catch { corner, span: (old self).span_to(corner) }]

  // This holds only by the check above, and keeps that from being dropped.
  claim yard.is_clear((old self).pivot(), @pivot())

  hold = Catch { corner, span: @span_to(corner) }
  @held.push(hold)
  @free -= hold.span
  @log.push(:caught(hold))
}

pub fn Tether.release(edit self) {
  require not @held.is_empty()
  claim @held == (old @held)[..old @held.size - 1]

  hold = @held.remove(@held.size - 1)
  @free += hold.span
  @log.push(:released(hold))
}

// Moves the goat to a spot that's measured from the pivot.
pub fn Tether.move_to(edit self, to: Spot, rim: Rim, is_grazing: Bool) {
  require to.length() <= @radius() + tolerance
  claim @held == old @held

  // This holds only by the check above, and keeps that from being dropped or loosened.
  claim @log.last() is some(:moved(move)) and move.to.length() <= F64(@free) / 1000.0 + 0.001

  pivot = @pivot().at
  @log.push(:moved(Move { pivot, from: @goat - pivot.spot(), to, rim, is_grazing }))
  @goat = pivot.spot() + to
}
