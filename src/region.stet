// Which ground a map shows. All of this is in millimetres.
import vectors { vec2 }
import ./field { Field }
import ./geometry { Spot, nearest_between }
import ./plan { Plan }
import ./plane { Box, Line }
import ./reach { Reach }
import ./survey { Survey }
import ./tether { Move }
import ./walk

// A rectangle of ground. `extent` is its size from west to east, and from south to north.
pub data Region { centre: Spot, extent: Spot }

// README.md's rule for what's near: each side of the rectangle round the grazed ground moves out by
// this share of the longer side's length.
const near_share = 0.75

// How far a spot is from the border of the ground that a move sweeps.
fn gap_to(move: Move, spot: Spot) -> F64 {
  offset = spot - move.pivot.spot()
  sides = [(Spot.zero(), move.from), (Spot.zero(), move.to), (move.from, move.to)]
  var gap = F64.infinity()
  for (from, to) in sides {
    gap = min(gap, nearest_between(from - offset, to - offset).length())
  }

  is_facing = move.from.cross(offset) * offset.cross(move.to) > 0.0 and offset.dot(move.to) > 0.0
  if move.rim is :arc and is_facing { (offset.length() - move.to.length()).abs() } else { gap }
}

// The spot of a shape's border that's nearest to the grazed ground, or to `centre` if there's none.
fn nearest_part(sides: [Line], grazing: [Move], centre: Spot) -> Spot {
  central = sides.map(side => side.nearest_to(centre))
  var nearest = central.min_by(spot => (spot - centre).length()) else panic("a shape has sides")
  var least = F64.infinity()
  for move in grazing {
    (pivot, radius) = (move.pivot.spot(), max(move.from.length(), move.to.length()))
    for side in sides {
      foot = side.nearest_to(pivot)
      if (foot - pivot).length() - radius >= least { continue }
      ends = [side.nearest_to(pivot + move.from), side.nearest_to(pivot + move.to)]
      for spot in [foot, side.from, ends[0], ends[1]] {
        gap = gap_to(move, spot)
        if gap < least {
          nearest = spot
          least = gap
        }
      }
    }
  }

  nearest
}

// All that the goat grazes and the spots in `also`, with whatever is near enough not to dwarf them:
// the spots in `if_near`, the corners of beds and obstacles, and the nearest part of each.
fn Region.around(grazing: [Move], field: Field, also: [Spot], if_near: [Spot]) -> Region {
  var spots = copy also
  for move in grazing {
    pivot = move.pivot.spot()
    spots.extend([pivot, pivot + move.from, pivot + move.to])
  }

  grazed = Box.around(spots)
  near = grazed.grown(vec2(near_share, near_share) * grazed.extent().max_abs_component())
  spots.append(if_near.filter(spot => near.has(spot)))
  for outline in field.outlines() {
    sides = outline.edges.map(edge => Line { from: edge.from.spot(), to: edge.to.spot() })
    corners = sides.map(side => side.from).filter(corner => near.has(corner))
    spots.extend(corners)
    if corners.size < sides.size and sides.any(side => side.meets(near)) {
      spots.push(nearest_part(sides, grazing, grazed.centre()))
    }
  }

  shown = Box.around(spots)
  Region { centre: shown.centre(), extent: shown.extent() }
}

pub fn Region.of_walk(survey: Survey) -> Region {
  ends = survey.ways.filter_map(way => way?.end)
  Region.around(walk.grazing_moves(survey.laps), survey.field, also: [], if_near: ends)
}

// `reaches` has one for each of the plan's places.
pub fn Region.of_plan(plan: Plan, reaches: [Reach]) -> Region {
  grazing = reaches.flat_map(reach => reach.slices)
  fence = plan.paddock.outline.bounds
  Region.around(grazing, plan.field, also: [fence.low.spot(), fence.high.spot()], if_near: [])
}
