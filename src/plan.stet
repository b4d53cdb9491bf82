// Where to move the stake, day after day, to graze the most fresh grass.
import parallel
import ./catches
import ./clearance { Clearance }
import ./field { Field }
import ./geometry { Point }
import ./metres { Length, Step, centimetre }
import ./paddock { Paddock, Square, is_accepted }
import ./safety { has_5_mm_to_spare }
import ./yard { Anchor, Yard }

// `fresh` is the squares that the goat grazes from here, and from no earlier stake.
pub data Place { stake: Anchor, rope: Length, fresh: List<Square> }

// On their own, the stake is accepted and the garden is safe, with 5 mm to spare. The rope is no
// longer than the field's, and if it's shorter, it's a whole number of steps.
spec fn is_allowed(stake: Anchor, rope: Int, field: Field, step: Step) -> Bool {
  is_accepted(stake, field)
    and rope <= field.rope
    and (rope == field.rope or rope % step == 0)
    and has_5_mm_to_spare(rope, Field { ..field, stake })
}

spec fn shares_no_grass(a: Place, b: Place) -> Bool {
  every square in a.fresh { not b.fresh.has(square) }
}

spec fn counts_grass_once(places: [Place]) -> Bool {
  every i, place in places {
    every earlier in places[..i] { shares_no_grass(place, earlier) }
  }
}

pub type Plan {
  pub readonly field: Field,
  pub readonly paddock: Paddock,
  pub readonly wanted: Int,
  pub readonly step: Step,
  pub readonly places: List<Place>,  // In the order that they're used.
}
  claim every place in @places { is_allowed(place.stake, place.rope, @field, @step) }
  claim counts_grass_once(@places)

// None if the advice is to move the stake.
fn rope_at(stake: Anchor, clearance: Clearance, field: Field, step: Step) -> Length? {
  proved require clearance.is_for(field)
  claim if result is some(rope) and is_accepted(stake, field) {
    is_allowed(stake, rope, field, step)
  }

  match clearance.advice(stake, field, step) {
    :rope(suggested) => min(suggested, field.rope)
    :any_rope => field.rope
    :move_the_stake => none
  }
}

fn squares_in_reach(stake: Anchor, rope: Length, centres: [Point], yard: Yard) -> List<Square> {
  swings = catches.swings(yard, stake, rope)
  var squares = List<Square>()
  for i, centre in centres {
    if swings.any(swing => swing.touches(centre, yard)) { squares.push(Square(i)) }
  }

  squares
}

// Every place, as it is before any grass is grazed.
fn all_places(field: Field, paddock: Paddock, step: Step) -> List<Place> {
  proved require every stake in paddock.stakes { is_accepted(stake, field) }
  claim every place in result { is_allowed(place.stake, place.rope, field, step) }

  clearance = Clearance.new(field)
  ropes = parallel.map(paddock.stakes, stake => (stake, rope_at(stake, clearance, field, step)))
  parallel.map(ropes.filter_map(((stake, rope)) => (stake, try rope)), ((stake, rope)) => {
    Place { stake, rope, fresh: squares_in_reach(stake, rope, paddock.centres, field.yard) }
  })
}

// The lowest is best: the most fresh grass, and then the nearest, westernmost and southernmost.
fn Place.rank(self, previous: Point) -> (Int, Int, Int, Int) {
  apart = previous.to(@stake.at)
  (-@fresh.size, apart.dot(apart), @stake.at.x, @stake.at.y)
}

// Whether `after` is the place `before`, with some of its grass gone.
spec fn remains_of(after: Place, before: Place) -> Bool {
  after.stake == before.stake
    and after.rope == before.rope
    and every square in after.fresh { before.fresh.has(square) }
}

// Takes these squares from every place, and drops the places that are left with none.
fn graze(edit places: List<Place>, squares: [Square], square_count: Size) {
  claim every place in places {
    any before in old places { remains_of(place, before) }
  }

  claim every place in places {
    every square in place.fresh { not squares.has(square) }
  }

  var is_grazed = List.filled(square_count, false)
  for square in squares { is_grazed[square] = true }
  for edit place in places { place.fresh.retain(square => not is_grazed[square]) }
  places.retain(place => not place.fresh.is_empty())
}

fn choose(take places: List<Place>, start: Point, wanted: Int, square_count: Size) -> List<Place> {
  claim every place in result {
    any before in old places { remains_of(place, before) }
  }

  claim counts_grass_once(result)

  var chosen = List<Place>()
  while chosen.size < wanted {
    invariant every place in places {
      any before in old places { remains_of(place, before) }
    }

    invariant every place in places {
      every earlier in chosen { shares_no_grass(place, earlier) }
    }

    previous = chosen.last()?.stake.at else start
    best = places.min_by(place => place.rank(previous)) else break
    if best.fresh.is_empty() { break }
    graze(edit places, best.fresh, square_count)
    chosen.push(best)
  }

  chosen
}

// It has fewer than `wanted` stakes if the fresh grass in safe reach runs out.
pub fn Plan.new(take field: Field, wanted: Int, step: Step = centimetre) -> Plan {
  claim if succeeds { identical(result.field, old field) and result.step == step }

  paddock = Paddock.of(field)
  places = choose(all_places(field, paddock, step), field.stake.at, wanted, paddock.centres.size)
  Plan { field, paddock, wanted, step, places }
}

pub fn Plan.square_metres(self) -> Int { @places.sum(place => place.fresh.size) }
