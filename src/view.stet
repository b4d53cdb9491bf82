// The ground that a straight rope covers as it swings about one pivot. Which walls are in the way
// is decided exactly, and only where the rope meets them is worked out in floats.
import vectors { vec2 }
import ./geometry { Offset, Point, Sector, Spot, nearest_between }
import ./yard { Yard }

// How close two spots are to count as one, in millimetres.
pub const tolerance = 0.001

// What stops the goat: the end of its rope, on an arc, or a straight wall.
pub type Rim = arc | wall

// A slice of ground from the pivot out to its rim. It's convex, and stays in one quarter of the
// compass. `from` and `to` are measured from the pivot.
pub data Slice {
  from: Spot,
  to: Spot,
  rim: Rim,
  bearing: Offset,  // The exact direction of `from`, or of a spot before it with no break between.
}

// The slices are in the order that the rope sweeps them.
pub data View { pivot: Point, radius: F64, slices: List<Slice> }

// A wall that faces the pivot, with its ends measured from there.
data Face { left: Offset, right: Offset }

fn Face.covers(self, direction: Offset) -> Bool {
  @right.cross(direction) >= 0 and direction.cross(@left) >= 0
}

fn Face.is_in(self, sector: Sector) -> Bool {
  sector.has(@left) or sector.has(@right) or @covers(sector.from)
}

// Positive behind the wall's line, and negative on the pivot's side.
fn Face.depth_of(self, spot: Spot) -> F64 {
  (@right.vector() - @left.vector()).cross(spot) + F64(@left.cross(@right))
}

// The walls that may be in the way, nearest first.
fn faces_in(yard: Yard, pivot: Point, sector: Sector, radius: F64) -> List<Face> {
  var found = List<(F64, Face)>()
  for wall in yard.walls {
    if wall.side_of(pivot) >= 0 { continue }
    face = Face { left: pivot.to(wall.from), right: pivot.to(wall.to) }
    if face.is_in(sector) {
      distance = nearest_between(face.left.vector(), face.right.vector()).length()
      if distance < radius { found.push((distance, face)) }
    }
  }

  found.sort_by(((distance, _)) => distance)
  found.map(((_, face)) => face)
}

// The sector's two ends, and between them each different direction that it has, in order.
fn in_sweep_order(sector: Sector, directions: [Offset]) -> List<Offset> {
  var inside = directions.filter(direction => sector.has(direction))
  inside.sort_with((a, b) => sector.meets_before(a, b))

  var ordered: List<Offset> = [sector.from]
  for direction in inside {
    is_new = not direction.is_same_way(ordered[ordered.size - 1])
    if is_new and not direction.is_same_way(sector.to) { ordered.push(direction) }
  }

  ordered + [sector.to]
}

// Cuts off what's behind a wall, from the polygon that the pivot and `border` make.
fn cut_back(border: [Spot], face: Face) -> List<Spot> {
  pivot = vec2(0.0, 0.0)
  var kept = List<Spot>(), previous = pivot
  for i in 0..=border.size {
    spot = if i < border.size { border[i] } else { pivot }
    (before, after) = (face.depth_of(previous), face.depth_of(spot))
    if before <= 0.0 < after { kept.push(previous.mix(spot, before / (before - after))) }
    if after <= 0.0 < before { kept.push(spot.mix(previous, after / (after - before))) }
    if after <= 0.0 and i < border.size { kept.push(spot) }
    previous = spot
  }

  kept
}

fn at_distance(direction: Spot, distance: F64) -> Spot {
  direction * (distance / direction.length())
}

// The far border of the open ground between two directions, with no wall's end between them.
// Where there's no wall, it lies beyond the radius.
fn border_between(from: Offset, to: Offset, faces: [Face], radius: F64) -> List<Spot> {
  var border: List<Spot> = [
    at_distance(from.vector(), 2.0 * radius),
    at_distance(to.vector(), 2.0 * radius),
  ]

  for face in faces {
    if face.covers(from) and face.covers(to) and border.any(spot => face.depth_of(spot) > 0.0) {
      border = cut_back(border, face)
    }
  }

  border
}

fn arc(from: Spot, to: Spot, radius: F64, bearing: Offset) -> Slice {
  Slice { from: at_distance(from, radius), to: at_distance(to, radius), rim: :arc, bearing }
}

// Splits a stretch of border into the part that the rope reaches, and arcs where it falls short.
fn slices_up_to(from: Spot, to: Spot, radius: F64, bearing: Offset) -> List<Slice> {
  if nearest_between(from, to).length() >= radius { return [arc(from, to, radius, bearing)] }
  along = (to - from).normalize() else return [Slice { from, to, rim: :wall, bearing }]

  foot = from - along * from.dot(along)
  half_chord = along * max(radius * radius - foot.length_squared(), 0.0).sqrt()
  (starts_far, ends_far) = (from.length() > radius, to.length() > radius)
  start = if starts_far { foot - half_chord } else { from }
  end = if ends_far { foot + half_chord } else { to }

  var slices = List<Slice>()
  if starts_far { slices.push(arc(from, start, radius, bearing)) }
  slices.push(Slice { from: start, to: end, rim: :wall, bearing })
  if ends_far { slices.push(arc(end, to, radius, bearing)) }
  slices
}

fn Slice.runs_into(self, next: Slice) -> Bool {
  if @rim != next.rim or (@to - next.from).length() > tolerance { return false }
  @rim is :arc or nearest_between(@from - @to, next.to - @to).length() < tolerance / 1000.0
}

const compass = [
  Offset { x: 1, y: 0 },
  Offset { x: 0, y: 1 },
  Offset { x: -1, y: 0 },
  Offset { x: 0, y: -1 },
]

// A crowded view has thousands of walls, so they're narrowed down for this many bearings at a time.
const batch_size = 64

// `sector` has to be open at the pivot. No slice runs across a direction in `breaks`.
pub fn View.new(
  yard: Yard,
  pivot: Point,
  sector: Sector,
  radius: F64,
  breaks: [Offset] = [],
) -> View {
  require radius > 0.0

  faces = faces_in(yard, pivot, sector, radius)
  all_breaks = compass[..] + breaks
  var directions = copy all_breaks
  for face in faces { directions.extend([face.left, face.right]) }
  bearings = in_sweep_order(sector, directions)

  var slices = List<Slice>(), since_break = 0, ahead = List<Face>()
  for i in 1..bearings.size {
    bearing = bearings[i - 1]
    if (i - 1) % batch_size == 0 {
      batch = Sector {
        ..sector,
        from: bearing,
        to: bearings[min(i + batch_size, bearings.size) - 1],
      }

      ahead = faces.filter(face => face.is_in(batch))
    }

    if all_breaks.any(direction => direction.is_same_way(bearing)) { since_break = slices.size }
    border = border_between(bearing, bearings[i], ahead, radius)
    for j in 1..border.size {
      for slice in slices_up_to(border[j - 1], border[j], radius, bearing) {
        if slices.size > since_break and slices[slices.size - 1].runs_into(slice) {
          slices[slices.size - 1].to = slice.to
        } else {
          slices.push(slice)
        }
      }
    }
  }

  View { pivot, radius, slices }
}
