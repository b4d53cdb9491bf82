// The ground that the goat can reach from one of a plan's stakes, in the paddock or out of it.
import ./catches { Swing }
import ./geometry { Coordinate, Point, Spot }
import ./plan { Place }
import ./tether { Move }
import ./view { View }
import ./yard { Yard }

// The slices overlap where the goat can get to grass by several ways.
pub type Reach { swings: List<Swing>, pub readonly slices: List<Move> }

pub fn Reach.new(place: Place, yard: Yard) -> Reach {
  swings = catches.swings(yard, place.stake, place.rope)
  slices = swings.flat_map(swing => {
    pivot = swing.pivot.at
    View.new(yard, pivot, swing.sector, F64(swing.free) / 1000.0).slices.map(slice => {
      Move { pivot, from: slice.from, to: slice.to, rim: slice.rim, is_grazing: true }
    })
  })

  Reach { swings, slices }
}

// The four points of the grid round a spot, apart from any that are more than 1,000 km out.
fn points_round(spot: Spot) -> List<Point> {
  [(0, 0), (0, 1), (1, 0), (1, 1)].filter_map(((east, north)) => {
    (x, y) = (try spot.x.floor().to_int(), try spot.y.floor().to_int())
    Point { x: try Coordinate.of(x + east), y: try Coordinate.of(y + north) }
  })
}

// In micrometres. It's more than the distance from a spot to any of the points round it.
const grid_slack = 2000

// Whether another way takes the goat to this part of an arc with rope left over.
fn Reach.goes_past(self, arc: Move, share: F64, yard: Yard) -> Bool {
  points_round(arc.pivot.spot() + arc.spot_at(share)).any(point => {
    @swings.any(swing => Swing { ..swing, free: swing.free - grid_slack }.touches(point, yard))
  })
}

// The arcs at the very edge of the ground, cut to the nearest `precision` millimetres along them.
pub fn Reach.edge(self, precision: F64, yard: Yard) -> List<Move> {
  var parts = List<Move>()
  for arc in @slices.filter(slice => slice.rim is :arc) {
    count = (arc.distance() / precision).ceil().to_int() else panic("an arc fits on the map")
    var was_edge = false
    for i in 0..count {
      (start, end) = (F64(i) / F64(count), F64(i + 1) / F64(count))
      is_edge = not @goes_past(arc, (start + end) / 2.0, yard)
      if is_edge and not was_edge { parts.push(Move { ..arc, from: arc.spot_at(start) }) }

      if is_edge { parts[parts.size - 1].to = arc.spot_at(end) }
      was_edge = is_edge
    }
  }

  parts
}
