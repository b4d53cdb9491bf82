// How far the beds are around the obstacles, and what rope spares them.
import vectors { vec2 }
import ./field { Field }
import ./geometry { Point, Spot, nearest_between }
import ./metres { Length, Step, centimetre }
import ./outline { Outline }
import ./routes { Routes, is_route, no_route_is_shorter, route_length }
import ./view { Slice, View, tolerance }
import ./yard { Anchor, Yard }

// The shortest way from the stake to a bed: a route, and then a straight stretch to `end`. Its
// length is in micrometres, rounded down.
pub data Way { length: Size, route: List<Anchor>, end: Spot }

pub fn Way.spots(self) -> List<Spot> { @route.map(anchor => anchor.at.spot()) + [@end] }

// The part of a line that's on the left of the line through `at` along `direction`, or as good as
// on it.
fn left_part(line: (Spot, Spot), at: Spot, direction: Spot) -> (Spot, Spot)? {
  (from, to) = line
  along = direction.normalize_or_zero()
  (before, after) = (along.cross(from - at) + tolerance, along.cross(to - at) + tolerance)
  if before < 0.0 and after < 0.0 { return none }
  if before >= 0.0 and after >= 0.0 { return line }
  crossing = from.mix(to, before / (before - after))
  if before < 0.0 { (crossing, to) } else { (from, crossing) }
}

// The spot of a line that's nearest to the pivot, of those in an anticlockwise slice.
fn nearest_in(slice: Slice, line: (Spot, Spot)) -> Spot? {
  var part = try left_part(line, Spot.zero(), slice.from)
  part = try left_part(part, Spot.zero(), -slice.to)
  if slice.rim is :wall {
    part = try left_part(part, slice.from, slice.to - slice.from)
  }

  // The tolerance would let a very thin slice reach back past its pivot, or on past its rim.
  part = try left_part(part, Spot.zero(), vec2(slice.from.y, -slice.from.x))
  nearest = nearest_between(part.0, part.1)
  if nearest.length() <= max(slice.from.length(), slice.to.length()) + tolerance {
    nearest
  } else {
    none
  }
}

fn sides_from(point: Point, bed: Outline) -> List<(Spot, Spot)> {
  bed.edges.map(edge => (point.to(edge.from).vector(), point.to(edge.to).vector()))
}

fn micrometres(spot: Spot) -> Size {
  (spot.length() * 1000.0).floor().to_int(0, 1 << 56) else panic("a bed is within the field")
}

// How far a bed's border is from a point, with no regard to obstacles.
pub fn straight_distance(point: Point, bed: Outline) -> Size {
  distances = sides_from(point, bed).map(((from, to)) => micrometres(nearest_between(from, to)))
  distances.min() else panic("a bed has sides")
}

// The nearest spot on a bed's border that a straight rope reaches, measured from its anchor.
fn nearest_in_view(anchor: Anchor, bed: Outline, yard: Yard) -> Spot? {
  sides = sides_from(anchor.at, bed)
  var farthest = 0.0
  for (corner, _) in sides { farthest = max(farthest, corner.length()) }
  slices = View.new(yard, anchor.at, anchor.open, farthest + 1.0).slices
  reached = slices.flat_map(slice => sides.filter_map(side => nearest_in(slice, side)))
  try reached.min_by(spot => spot.length())
}

pub data Stretch { length: Size, end: Spot }

// The shortest clear line from an anchor to a bed's border. That's worked out in floats, and is
// only tested. The claims about ways take it as given.
pub fn last_stretch(anchor: Anchor, bed: Outline, yard: Yard) -> Stretch? {
  claim if result is some(stretch) { stretch.length >= straight_distance(anchor.at, bed) }

  nearest = try nearest_in_view(anchor, bed, yard)

  // Rounding could otherwise put a part of the border nearer than the whole of it.
  length = max(micrometres(nearest), straight_distance(anchor.at, bed))
  Stretch { length, end: anchor.at.spot() + nearest }
}

// Whether this many micrometres of rope get to a bed by this route.
pub spec fn reaches(rope: Int, route: [Anchor], bed: Outline, field: Field) -> Bool {
  if not is_route(route, field.yard, field.stake) { return false }
  if bed.surrounds(field.stake.at) { return route_length(route) <= rope }
  last_stretch(route[route.size - 1], bed, field.yard) returns _
    and last_stretch(route[route.size - 1], bed, field.yard) is some(stretch)
    and route_length(route) + stretch.length <= rope
}

// The way gets to the bed, and no shorter rope does by any route. If it's none, no rope does.
pub spec fn is_shortest(way: Way?, bed: Outline, field: Field) -> Bool {
  (if way is some(found) { reaches(found.length, found.route, bed, field) } else { true })
    and every route: List<Anchor> {
      every rope: Int {
        if reaches(rope, route, bed, field) { way is some(found) and found.length <= rope }
      }
    }
}

// A way that ends with a straight line from one anchor can't be shorter than `at_least`.
data Approach { anchor: Size, so_far: Int, at_least: Int }

fn approaches(routes: Routes, bed: Outline) -> List<Approach> {
  claim every approach in result {
    approach.anchor < routes.distances.size
      and routes.distances[approach.anchor] == approach.so_far
      and approach.at_least
        == approach.so_far + straight_distance(routes.anchors[approach.anchor].at, bed)
  }

  claim every anchor, distance in routes.distances {
    distance is none or any approach in result { approach.anchor == anchor }
  }

  var found = List<Approach>()
  for anchor, distance in routes.distances {
    so_far = distance else continue
    at_least = so_far + straight_distance(routes.anchors[anchor].at, bed)
    found.push(Approach { anchor, so_far, at_least })
  }

  found.sorted_by(approach => approach.at_least)
}

// Whether the way is at least as short as going straight to the bed from an anchor.
spec fn beats(way: Way?, anchor: Anchor, so_far: Int, bed: Outline, yard: Yard) -> Bool {
  if last_stretch(anchor, bed, yard) returns _
      and last_stretch(anchor, bed, yard) is some(stretch) {
    way is some(found) and found.length <= so_far + stretch.length
  } else {
    true
  }
}

// None if the bed is walled off from the stake.
fn way_to(bed: Outline, routes: Routes, field: Field) -> Way? {
  proved require routes.are_for(field.yard, field.stake)
  claim is_shortest(result, bed, field)

  (yard, stake) = (field.yard, field.stake)
  if bed.surrounds(stake.at) {
    return Way { length: 0, route: [stake], end: stake.at.spot() }
  }

  var best: Way? = none
  nearest_first = approaches(routes, bed)
  for i, approach in nearest_first {
    invariant if best is some(way) { reaches(way.length, way.route, bed, field) }
    invariant every tried in nearest_first[..i] {
      beats(best, routes.anchors[tried.anchor], tried.so_far, bed, yard)
    }

    if best is some(way) and way.length <= approach.at_least { continue }
    stretch = last_stretch(routes.anchors[approach.anchor], bed, yard) else continue
    length = approach.so_far + stretch.length
    if best is some(way) and way.length <= length { continue }
    best = Way { length, route: routes.route_to(approach.anchor, yard), end: stretch.end }
  }

  prove every end, anchor in routes.anchors {
    if routes.distances[end] is some(so_far) { beats(best, anchor, so_far, bed, yard) }
  }

  prove every route: List<Anchor> {
    if is_route(route, yard, stake) {
      beats(best, route[route.size - 1], route_length(route), bed, yard)
    }
  } by {
    no_route_is_shorter(route, routes, yard, stake)
  }

  best
}

// The way to each bed, in the field's order.
pub fn ways(field: Field) -> List<Way?> {
  claim result.size == field.beds.size
  claim every i, bed in field.beds { is_shortest(result[i], bed.outline, field) }

  if field.beds.is_empty() { return [] }
  routes = Routes.new(field.yard, field.stake)
  field.beds.map(bed => way_to(bed.outline, routes, field))
}

// A goat that can just touch a bed can nibble it.
pub fn is_in_reach(way: Way?, rope: Length) -> Bool {
  way is some(found) and found.length <= rope * 1000
}

pub fn is_safe(to_beds: [Way?], rope: Length) -> Bool {
  claim result == every way in to_beds {
    if way is some(found) { rope * 1000 < found.length } else { true }
  }

  not to_beds.any(way => is_in_reach(way, rope))
}

// `rope` holds millimetres.
pub type Advice = rope(Int) | any_rope | move_the_stake

// This is far more than the rounding in a way's length.
const millimetres_to_spare = 5

// The most whole steps that leave enough to spare. `shortest` is the micrometres to the nearest
// bed.
pub fn advice_at(shortest: Size?, step: Step) -> Advice {
  length = shortest else return :any_rope
  longest = length / 1000 - millimetres_to_spare
  if longest < step { :move_the_stake } else { :rope(longest - longest % step) }
}

spec fn is_nearer(way: Way?, millimetres: Int) -> Bool {
  way is some(found) and found.length < millimetres * 1000
}

pub fn advice(to_beds: [Way?], step: Step = centimetre) -> Advice {
  // The suggested rope leaves 5 mm to spare, and a step more wouldn't.
  claim if result is :rope(millimetres) {
    millimetres > 0
      and millimetres % step == 0
      and every way in to_beds { not is_nearer(way, millimetres + 5) }
      and any way in to_beds { is_nearer(way, millimetres + step + 5) }
  }

  claim (result is :any_rope) == every way in to_beds { way is none }
  claim if to_beds.any(way => is_nearer(way, step + 5)) { result is :move_the_stake }
  claim if result is :move_the_stake {
    any way in to_beds { is_nearer(way, step + 5) }
  }

  var shortest: Size? = none
  for way in to_beds {
    if way is some(found) { shortest = min(found.length, shortest else found.length) }
  }

  advice_at(shortest, step)
}
