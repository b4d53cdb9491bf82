// The advice for a stake anywhere in the field. A plan tries thousands of places, and a search from
// each would be slow, so this searches once, backwards from the beds.
import parallel
import ./field { Field }
import ./garden { Advice, last_stretch, straight_distance }
import ./yard { Anchor, Yard }

// For each of the yard's corners, the micrometres to the nearest bed, or none if there's no way.
pub type Clearance { distances: List<Size?> }

// The shortest of `known` and the straight stretches from an anchor to each bed.
fn by_stretches(from: Anchor, known: Size?, field: Field) -> Size? {
  var best = known
  for bed in field.beds {
    if best is some(length) and length <= straight_distance(from.at, bed.outline) { continue }
    stretch = last_stretch(from, bed.outline, field.yard) else continue
    best = min(stretch.length, best else stretch.length)
  }

  best
}

// The shortest of `known` and the ways from an anchor that begin with a span to a corner.
fn by_corners(from: Anchor, known: Size?, distances: [Size?], yard: Yard) -> Size? {
  var best = known
  for i, corner in yard.corners {
    onward = distances[i] else continue
    span = from.at.to(corner.anchor.at)
    if best is some(length) and not span.is_within(length - onward) { continue }
    if yard.is_clear(from, corner.anchor) { best = span.length_at_least() + onward }
  }

  best
}

pub fn Clearance.new(field: Field) -> Clearance {
  corners = field.yard.corners
  var distances = parallel.map(corners, corner => by_stretches(corner.anchor, none, field))
  loop {
    shortened = parallel.filled_by(corners.size, i => {
      by_corners(corners[i].anchor, distances[i], distances, field.yard)
    })

    if shortened == distances { return Clearance { distances } }
    distances = shortened
  }
}

// What a survey would advise, if the field's stake were this one.
pub fn Clearance.advice(self, stake: Anchor, field: Field) -> Advice {
  if field.beds.any(bed => bed.outline.surrounds(stake.at)) { return :move_the_stake }
  round_corners = by_corners(stake, none, @distances, field.yard)
  garden.advice_at(by_stretches(stake, round_corners, field))
}
