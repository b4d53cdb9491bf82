// Where a plan's stakes may go, and which grass it counts.
import ./field { Field }
import ./geometry { Point }
import ./outline { Outline }
import ./yard { Anchor }

const metre = 1000
const max_span = 100 * metre

pub type Paddock {
  pub readonly outline: Outline,
  pub readonly stakes: List<Anchor>,  // Each point at whole metres where a stake is accepted.
  pub readonly centres: List<Point>,  // The middle of each square metre of grass.
}

// An index in a paddock's centres, of which there are at most 101 each way.
pub type Square = u16

pub table BadPaddock | message: Str {
  missing            | "there's no paddock to plan in"
  too_large          | "the paddock spans over 100 m, which is too large to plan in"
}

// The points in the outline or on it that are `offset` millimetres past whole metres, both ways.
fn grid_in(outline: Outline, offset: Int) -> List<Point> {
  (low, high) = (outline.bounds.low, outline.bounds.high)
  var points = List<Point>()
  for east in (low.x - offset).ceil_div(metre)..=(high.x - offset).floor_div(metre) {
    for north in (low.y - offset).ceil_div(metre)..=(high.y - offset).floor_div(metre) {
      point = Point { x: east * metre + offset, y: north * metre + offset }
      if outline.covers(point) { points.push(point) }
    }
  }

  points
}

fn is_grass(point: Point, field: Field) -> Bool {
  not field.beds.any(bed => bed.outline.covers(point))
    and not field.circles.any(circle => circle.has(point))
    and not field.yard.obstacles.any(
      obstacle => obstacle.kind is :building and obstacle.outline.covers(point)
    )
}

// Whether reading the field would give this stake, if that's where its own was.
pub spec fn is_accepted(stake: Anchor, field: Field) -> Bool {
  field.stake_at(stake.at) returns _ and field.stake_at(stake.at) == stake
}

pub fn Paddock.of(field: Field) -> Paddock {
  claim if succeeds {
    every stake in result.stakes { is_accepted(stake, field) }
  }

  outline = field.paddock else fail BadPaddock.missing
  span = outline.bounds.low.to(outline.bounds.high)
  if max(span.x, span.y) > max_span { fail BadPaddock.too_large }

  Paddock {
    outline,
    stakes: grid_in(outline, 0).filter_map(point => field.stake_at(point)),
    centres: grid_in(outline, metre / 2).filter(point => is_grass(point, field)),
  }
}
