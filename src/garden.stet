// How far the beds are around the obstacles, and what rope spares them.
import vectors { vec2 }
import ./field { Field }
import ./geometry { Point, Spot }
import ./metres { Length }
import ./outline { Outline }
import ./routes { Routes }
import ./view { Slice, View, nearest_between, tolerance }
import ./yard { Anchor, Yard }

// The shortest way from the stake to a bed. Its length is in micrometres, rounded down.
pub data Way { length: Size, route: List<Spot> }

// The part of a line that's on the left of the line through `at` along `direction`, or as good as
// on it.
fn left_part(line: (Spot, Spot), at: Spot, direction: Spot) -> (Spot, Spot)? {
  (from, to) = line
  along = direction.normalize_or_zero()
  (before, after) = (along.cross(from - at) + tolerance, along.cross(to - at) + tolerance)
  if before < 0.0 and after < 0.0 { return none }
  if before >= 0.0 and after >= 0.0 { return line }
  crossing = from.mix(to, before / (before - after))
  if before < 0.0 { (crossing, to) } else { (from, crossing) }
}

// The spot of a line that's nearest to the pivot, of those in an anticlockwise slice.
fn nearest_in(slice: Slice, line: (Spot, Spot)) -> Spot? {
  var part = try left_part(line, Spot.zero(), slice.from)
  part = try left_part(part, Spot.zero(), -slice.to)
  if slice.rim is :wall {
    part = try left_part(part, slice.from, slice.to - slice.from)
  }

  // The tolerance would let a very thin slice reach back past its pivot, or on past its rim.
  part = try left_part(part, Spot.zero(), vec2(slice.from.y, -slice.from.x))
  nearest = nearest_between(part.0, part.1)
  if nearest.length() <= max(slice.from.length(), slice.to.length()) + tolerance {
    nearest
  } else {
    none
  }
}

fn sides_from(point: Point, bed: Outline) -> List<(Spot, Spot)> {
  bed.edges.map(edge => (point.to(edge.from).vector(), point.to(edge.to).vector()))
}

// The nearest spot on a bed's border that a straight rope of this length reaches from an anchor.
fn nearest_in_view(yard: Yard, anchor: Anchor, bed: Outline, radius: F64) -> Spot? {
  sides = sides_from(anchor.at, bed)
  slices = View.new(yard, anchor.at, anchor.open, radius).slices
  reached = slices.flat_map(slice => sides.filter_map(side => nearest_in(slice, side)))
  try reached.min_by(spot => spot.length())
}

fn micrometres(spot: Spot) -> Size {
  (spot.length() * 1000.0).floor().to_int(0, 1 << 56) else panic("a bed is within the field")
}

// A way that ends with a straight line from one anchor can't be shorter than `at_least`.
data Approach { anchor: Size, so_far: Int, at_least: Int, farthest: F64 }

fn approaches(routes: Routes, bed: Outline) -> List<Approach> {
  claim every approach in result {
    approach.anchor < routes.distances.size and routes.distances[approach.anchor] == approach.so_far
  }

  var found = List<Approach>()
  for anchor, distance in routes.distances {
    so_far = distance else continue
    var nearest = Int.max_value(), farthest = 0.0
    for (from, to) in sides_from(routes.anchors[anchor].at, bed) {
      nearest = min(nearest, micrometres(nearest_between(from, to)))
      farthest = max(farthest, from.length())
    }

    found.push(Approach { anchor, so_far, at_least: so_far + nearest, farthest })
  }

  found.sorted_by(approach => approach.at_least)
}

// None if the bed is walled off from the stake.
fn way_to(bed: Outline, routes: Routes, yard: Yard) -> Way? {
  proved require routes.are_for(yard, routes.anchors[0])

  stake = routes.anchors[0].at
  if bed.surrounds(stake) { return Way { length: 0, route: [stake.spot()] } }

  var best: Way? = none
  for approach in approaches(routes, bed) {
    var radius = approach.farthest
    if best is some(way) {
      if way.length <= approach.at_least { break }
      radius = min(radius, F64(way.length - approach.so_far) / 1000.0)
    }

    anchor = routes.anchors[approach.anchor]
    last_span = nearest_in_view(yard, anchor, bed, radius + 1.0) else continue
    length = approach.so_far + micrometres(last_span)
    if best is some(way) and way.length <= length { continue }
    corners = routes.route_to(approach.anchor, yard).map(corner => corner.at.spot())
    best = Way { length, route: corners + [anchor.at.spot() + last_span] }
  }

  best
}

// The way to each bed, in the field's order.
pub fn ways(field: Field) -> List<Way?> {
  if field.beds.is_empty() { return [] }
  routes = Routes.new(field.yard, field.stake)
  field.beds.map(bed => way_to(bed.outline, routes, field.yard))
}

// A goat that can just touch a bed can nibble it.
pub fn is_in_reach(way: Way?, rope: Length) -> Bool {
  way is some(found) and found.length <= rope * 1000
}

pub fn is_safe(to_beds: [Way?], rope: Length) -> Bool {
  claim result == every way in to_beds {
    if way is some(found) { rope * 1000 < found.length } else { true }
  }

  not to_beds.any(way => is_in_reach(way, rope))
}

// `rope` holds millimetres.
pub type Advice = rope(Int) | any_rope | move_the_stake

// Suggests the most whole centimetres that leave at least 5 mm to spare, which is far more than
// the rounding in a way's length.
pub fn advice(to_beds: [Way?]) -> Advice {
  // The suggested rope is shorter than the way to any bed, and a centimetre more would be too long.
  claim if result is :rope(millimetres) {
    millimetres > 0
      and every way in to_beds {
        if way is some(found) { (millimetres + 5) * 1000 <= found.length }
      }
      and any way in to_beds {
        way is some(found) and found.length < (millimetres + 15) * 1000
      }
  }

  claim (result is :any_rope) == every way in to_beds { way is none }
  claim (result is :move_the_stake)
    == any way in to_beds { way is some(found) and found.length < 15_000 }

  var shortest: Size? = none
  for way in to_beds {
    if way is some(found) { shortest = min(found.length, shortest else found.length) }
  }

  length = shortest else return :any_rope
  centimetres = (length - 5000) / 10_000
  if centimetres > 0 { :rope(centimetres * 10) } else { :move_the_stake }
}
