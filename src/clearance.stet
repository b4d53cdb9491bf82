// The advice for a stake anywhere in the field. A plan tries thousands of places, and a search from
// each would be slow, so this searches once, backwards from the beds.
import parallel
import ./field { Field }
import ./garden { Advice, last_stretch, reaches, straight_distance }
import ./metres { Step }
import ./routes { is_joined, is_route, route_length, span_length }
import ./safety { has_5_mm_to_spare, too_near }
import ./yard { Anchor, Yard }

// For each of the yard's corners, the micrometres to the nearest bed, or none if there's no way.
pub type Clearance { distances: List<Size?> }

spec fn is_at_most(distance: Size?, limit: Int) -> Bool {
  distance is some(found) and found <= limit
}

spec fn is_no_worse(distance: Size?, known: Size?) -> Bool {
  if known is some(limit) { is_at_most(distance, limit) } else { true }
}

// No straight stretch from the anchor to a bed is shorter than `distance`.
spec fn beats_stretches(distance: Size?, from: Anchor, field: Field) -> Bool {
  every bed in field.beds {
    if last_stretch(from, bed.outline, field.yard) returns _
        and last_stretch(from, bed.outline, field.yard) is some(stretch) {
      is_at_most(distance, stretch.length)
    }
  }
}

// Nor is a span to any corner, with the distance on from there.
spec fn beats_corners(distance: Size?, from: Anchor, distances: [Size?], yard: Yard) -> Bool {
  distances.size == yard.corners.size and every i, corner in yard.corners {
    if distances[i] is some(onward) and is_joined(from, corner.anchor, yard) {
      is_at_most(distance, span_length(from, corner.anchor) + onward)
    }
  }
}

pub spec fn Clearance.is_for(self, field: Field) -> Bool {
  @distances.size == field.yard.corners.size and every i, corner in field.yard.corners {
    beats_stretches(@distances[i], corner.anchor, field)
      and beats_corners(@distances[i], corner.anchor, @distances, field.yard)
  }
}

// The shortest of `known` and the straight stretches from an anchor to each bed.
fn by_stretches(from: Anchor, known: Size?, field: Field) -> Size? {
  claim is_no_worse(result, known) and beats_stretches(result, from, field)

  var best = known
  for bed in field.beds {
    if best is some(length) and length <= straight_distance(from.at, bed.outline) { continue }
    stretch = last_stretch(from, bed.outline, field.yard) else continue
    best = min(stretch.length, best else stretch.length)
  }

  best
}

// The shortest of `known` and the ways from an anchor that begin with a span to a corner.
fn by_corners(from: Anchor, known: Size?, distances: [Size?], yard: Yard) -> Size? {
  require distances.size == yard.corners.size
  claim is_no_worse(result, known) and beats_corners(result, from, distances, yard)

  var best = known
  for i, corner in yard.corners {
    onward = distances[i] else continue
    span = from.at.to(corner.anchor.at)
    if best is some(length) and not span.is_within(length - onward) { continue }
    if yard.is_clear(from, corner.anchor) { best = span.length_at_least() + onward }
  }

  best
}

pub fn Clearance.new(field: Field) -> Clearance {
  claim result.is_for(field)

  corners = field.yard.corners
  var distances = parallel.map(corners, corner => by_stretches(corner.anchor, none, field))
  loop {
    invariant every i, corner in corners { beats_stretches(distances[i], corner.anchor, field) }

    shortened = parallel.filled_by(corners.size, i => {
      by_corners(corners[i].anchor, distances[i], distances, field.yard)
    })

    if shortened == distances { return Clearance { distances } }
    distances = shortened
  }
}

// A distance that beats every first span beats every route, of any number of spans.
proof fn beats_routes(
  distance: Size?,
  route: [Anchor],
  stake: Anchor,
  clearance: Clearance,
  field: Field,
) {
  require clearance.is_for(field), is_route(route, field.yard, stake)
  require beats_corners(distance, stake, clearance.distances, field.yard)
  claim route.size == 1 or any i, corner in field.yard.corners {
    corner.anchor == route[route.size - 1]
      and if clearance.distances[i] is some(onward) {
        is_at_most(distance, route_length(route) + onward)
      } else {
        true
      }
  }

  if route.size > 1 {
    beats_routes(distance, route[..route.size - 1], stake, clearance, field)
  }
}

proof fn shorter_rope_is_safe(rope: Int, distance: Size?, clearance: Clearance, field: Field) {
  require clearance.is_for(field), beats_stretches(distance, field.stake, field)
  require beats_corners(distance, field.stake, clearance.distances, field.yard)
  require every bed in field.beds { not bed.outline.surrounds(field.stake.at) }
  claim is_at_most(distance, too_near(rope)) or has_5_mm_to_spare(rope, field)

  prove every route: List<Anchor> {
    if is_route(route, field.yard, field.stake) {
      every bed in field.beds {
        if reaches(too_near(rope), route, bed.outline, field) {
          is_at_most(distance, too_near(rope))
        }
      }
    }
  } by {
    beats_routes(distance, route, field.stake, clearance, field)
  }
}

// What a survey would advise, if the field's stake were this one.
pub fn Clearance.advice(self, stake: Anchor, field: Field, step: Step) -> Advice {
  proved require @is_for(field)
  claim if result is :rope(suggested) { suggested % step == 0 }
  claim every rope: Int {
    if result is :any_rope or (result is :rope(suggested) and rope <= suggested) {
      has_5_mm_to_spare(rope, Field { ..field, stake })
    }
  }

  if field.beds.any(bed => bed.outline.surrounds(stake.at)) { return :move_the_stake }
  round_corners = by_corners(stake, none, @distances, field.yard)
  shortest = by_stretches(stake, round_corners, field)
  prove every rope: Int {
    is_at_most(shortest, too_near(rope)) or has_5_mm_to_spare(rope, Field { ..field, stake })
  } by {
    shorter_rope_is_safe(rope, shortest, self, Field { ..field, stake })
  }

  garden.advice_at(shortest, step)
}
