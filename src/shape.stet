// A bed or an obstacle, as far as it's on the map. All of this is in pixels.
import vectors { vec2 }
import ./canvas { Canvas }
import ./geometry { Spot }
import ./outline { Outline }
import ./plane { Box, Line }

// A position in the field's beds, or in its yard's obstacles.
pub type ShapeId = bed(Size) | obstacle(Size)

// `shown` is the parts of `sides` that are on the map, and `box` goes round all that's there.
pub type Shape {
  pub readonly id: ShapeId,
  sides: List<Line>,
  shown: List<Line>,
  pub readonly box: Box,
}

// Counts the sides that a line going right from the spot would cross.
fn encloses(sides: [Line], spot: Spot) -> Bool {
  crossings = sides.count(side => {
    (from, to) = (side.from - spot, side.to - spot)
    (from.y > 0.0) != (to.y > 0.0) and (from.cross(to) > 0.0) == (from.y < to.y)
  })

  crossings % 2 == 1
}

// None if it's wholly off the map.
pub fn Shape.new(id: ShapeId, canvas: Canvas, outline: Outline) -> Shape? {
  sides = outline.edges.map(edge => Line {
    from: canvas.pixel(edge.from.spot()),
    to: canvas.pixel(edge.to.spot()),
  })

  map = canvas.inner_map()
  shown = sides.filter_map(side => side.within(map))
  corners = [map.low, vec2(map.low.x, map.high.y), map.high, vec2(map.high.x, map.low.y)]
  spots =
    shown.flat_map(side => [side.from, side.to]) + corners.filter(corner => encloses(sides, corner))
  if spots.is_empty() { return none }
  Shape { id, sides, shown, box: Box.around(spots) }
}

pub fn Shape.has(self, spot: Spot) -> Bool { @box.has(spot) and encloses(@sides, spot) }

pub fn Shape.border_meets(self, box: Box) -> Bool {
  @box.overlaps(box) and @shown.any(side => side.meets(box))
}

pub fn Shape.meets(self, box: Box) -> Bool { @border_meets(box) or @has(box.centre()) }

pub fn Shape.is_crossed_by(self, line: Line) -> Bool {
  line.meets(@box) and @shown.any(side => side.crosses(line))
}

// The middle of a side, and more spots along it if it's long.
fn spots_along(side: Line) -> List<Spot> {
  pairs = ((side.to - side.from).length() / 48.0).to_int() else panic("it's on the map")
  count = 2 * pairs + 1
  List.filled_by(count, i => side.from.mix(side.to, (F64(i) + 0.5) / F64(count)))
}

pub fn Shape.border_spots(self) -> List<Spot> {
  @shown.flat_map(side => [side.from] + spots_along(side))
}

// The spots of a grid that are on the shape.
pub fn Shape.inner_spots(self) -> List<Spot> {
  shares = List.filled_by(81, i => vec2(F64(i % 9 + 1), F64(i / 9 + 1)) / 10.0)
  shares.map(share => @box.low + @box.extent().times(share)).filter(spot => @has(spot))
}

// Spots for a line to point at. They're just inside the border, or on it where the shape is thin.
pub fn Shape.targets(self) -> List<Spot> {
  @shown.flat_map(side => {
    inward = (side.from - side.to).perpendicular().normalize_or_zero() * 5.0
    spots_along(side).map(spot => if @has(spot + inward) { spot + inward } else { spot })
  })
}
