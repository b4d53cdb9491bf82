// Upright boxes and straight lines. Those in region.stet are in millimetres, and never leave it.
// Everywhere else they're in pixels, so y runs down, and a box's `low` is its top left corner.
import vectors { vec2 }
import ./geometry { Spot, nearest_between }

pub data Box { low: Spot, high: Spot }

pub fn Box.around(spots: [Spot]) -> Box {
  var box = Box { low: spots[0], high: spots[0] }
  for spot in spots {
    box = Box { low: box.low.min(spot), high: box.high.max(spot) }
  }

  box
}

pub fn Box.about(centre: Spot, radius: F64) -> Box {
  Box { low: centre - vec2(radius, radius), high: centre + vec2(radius, radius) }
}

pub fn Box.overlaps(self, other: Box) -> Bool {
  @low.x < other.high.x
    and other.low.x < @high.x
    and @low.y < other.high.y
    and other.low.y < @high.y
}

pub fn Box.centre(self) -> Spot { @low.mix(@high, 0.5) }

pub fn Box.extent(self) -> Spot { @high - @low }

pub fn Box.grown(self, by_each_way: Spot) -> Box {
  Box { low: @low - by_each_way, high: @high + by_each_way }
}

pub fn Box.has(self, spot: Spot) -> Bool {
  @low.x <= spot.x <= @high.x and @low.y <= spot.y <= @high.y
}

pub data Line { from: Spot, to: Spot }

pub fn Line.nearest_to(self, spot: Spot) -> Spot {
  spot + nearest_between(@from - spot, @to - spot)
}

fn Line.parts(self, a: Spot, b: Spot) -> Bool {
  (@to - @from).cross(a - @from) * (@to - @from).cross(b - @from) < 0.0
}

pub fn Line.crosses(self, other: Line) -> Bool {
  @parts(other.from, other.to) and other.parts(@from, @to)
}

// The part of the line that's in the box.
pub fn Line.within(self, box: Box) -> Line? {
  var enters = 0.0, leaves = 1.0
  for axis in 0..2 {
    (start, along) = (@from.component(axis), (@to - @from).component(axis))
    (low, high) = (box.low.component(axis) - start, box.high.component(axis) - start)
    if low > max(along, 0.0) or high < min(along, 0.0) { return none }
    if along == 0.0 { continue }
    enters = max(enters, min(low / along, high / along))
    leaves = min(leaves, max(low / along, high / along))
  }

  if enters > leaves { return none }
  Line { from: @from.mix(@to, enters), to: @from.mix(@to, leaves) }
}

// Most lines are nowhere near most boxes, so that's tested first.
pub fn Line.meets(self, box: Box) -> Bool {
  Box { low: @from.min(@to), high: @from.max(@to) }.overlaps(box) and @within(box) is not none
}
