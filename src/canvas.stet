// Where the field goes on the page, and how its shapes are written in SVG.
import markup
import vectors { vec2 }
import ./field { Field }
import ./geometry { Spot, nearest_between }
import ./outline { Outline }
import ./survey { Survey }
import ./tether { Move }
import ./walk

// The page's layout, in pixels.
pub const width = 900.0
pub const margin = 24.0
pub const map_top = 88.0
pub const map_width = width - 2.0 * margin
const max_map_height = 640.0
const min_map_height = 280.0
const padding = 44.0

pub data Box { low: Spot, high: Spot }

pub fn Box.around(spots: [Spot]) -> Box {
  var box = Box { low: spots[0], high: spots[0] }
  for spot in spots {
    box = Box { low: box.low.min(spot), high: box.high.max(spot) }
  }

  box
}

pub fn Box.of(outline: Outline) -> Box {
  Box { low: outline.bounds.low.spot(), high: outline.bounds.high.spot() }
}

pub fn Box.about(centre: Spot, radius: F64) -> Box {
  Box { low: centre - vec2(radius, radius), high: centre + vec2(radius, radius) }
}

pub fn Box.overlaps(self, other: Box) -> Bool {
  @low.x < other.high.x
    and other.low.x < @high.x
    and @low.y < other.high.y
    and other.low.y < @high.y
}

pub fn Box.centre(self) -> Spot { @low.mix(@high, 0.5) }

pub fn Box.extent(self) -> Spot { @high - @low }

pub fn Box.grown(self, by_each_way: Spot) -> Box {
  Box { low: @low - by_each_way, high: @high + by_each_way }
}

pub fn Box.has(self, spot: Spot) -> Bool {
  @low.x <= spot.x <= @high.x and @low.y <= spot.y <= @high.y
}

pub data Line { from: Spot, to: Spot }

fn Line.nearest_to(self, spot: Spot) -> Spot { spot + nearest_between(@from - spot, @to - spot) }

fn Line.parts(self, a: Spot, b: Spot) -> Bool {
  (@to - @from).cross(a - @from) * (@to - @from).cross(b - @from) < 0.0
}

pub fn Line.crosses(self, other: Line) -> Bool {
  @parts(other.from, other.to) and other.parts(@from, @to)
}

// The part of the line that's in the box.
pub fn Line.within(self, box: Box) -> Line? {
  var enters = 0.0, leaves = 1.0
  for axis in 0..2 {
    (start, along) = (@from.component(axis), (@to - @from).component(axis))
    (low, high) = (box.low.component(axis) - start, box.high.component(axis) - start)
    if low > max(along, 0.0) or high < min(along, 0.0) { return none }
    if along == 0.0 { continue }
    enters = max(enters, min(low / along, high / along))
    leaves = min(leaves, max(low / along, high / along))
  }

  if enters > leaves { return none }
  Line { from: @from.mix(@to, enters), to: @from.mix(@to, leaves) }
}

// Most lines are nowhere near most boxes, so that's tested first.
pub fn Line.meets(self, box: Box) -> Bool {
  Box { low: @from.min(@to), high: @from.max(@to) }.overlaps(box) and @within(box) is not none
}

// How far a spot is from the border of the ground that a move sweeps.
fn gap_to(move: Move, spot: Spot) -> F64 {
  offset = spot - move.pivot.spot()
  sides = [(Spot.zero(), move.from), (Spot.zero(), move.to), (move.from, move.to)]
  var gap = F64.infinity()
  for (from, to) in sides {
    gap = min(gap, nearest_between(from - offset, to - offset).length())
  }

  is_facing = move.from.cross(offset) * offset.cross(move.to) > 0.0 and offset.dot(move.to) > 0.0
  if move.rim is :arc and is_facing { (offset.length() - move.to.length()).abs() } else { gap }
}

// The spot of a shape's border that's nearest to the grazed ground, or to `centre` if there's none.
fn nearest_part(sides: [Line], grazing: [Move], centre: Spot) -> Spot {
  central = sides.map(side => side.nearest_to(centre))
  var nearest = central.min_by(spot => (spot - centre).length()) else panic("a shape has sides")
  var least = F64.infinity()
  for move in grazing {
    (pivot, radius) = (move.pivot.spot(), max(move.from.length(), move.to.length()))
    for side in sides {
      foot = side.nearest_to(pivot)
      if (foot - pivot).length() - radius >= least { continue }
      ends = [side.nearest_to(pivot + move.from), side.nearest_to(pivot + move.to)]
      for spot in [foot, side.from, ends[0], ends[1]] {
        gap = gap_to(move, spot)
        if gap < least {
          nearest = spot
          least = gap
        }
      }
    }
  }

  nearest
}

// All that the goat grazes and the spots in `also`, with whatever is near enough not to dwarf them:
// the spots in `if_near`, the corners of beds and obstacles, and the nearest part of each.
fn ground_to_show(grazing: [Move], field: Field, also: [Spot], if_near: [Spot]) -> Box {
  var spots = copy also
  for move in grazing {
    pivot = move.pivot.spot()
    spots.extend([pivot, pivot + move.from, pivot + move.to])
  }

  grazed = Box.around(spots)
  near = grazed.grown(vec2(0.75, 0.75) * grazed.extent().max_abs_component())
  spots.append(if_near.filter(spot => near.has(spot)))
  for outline in field.outlines() {
    sides = outline.edges.map(edge => Line { from: edge.from.spot(), to: edge.to.spot() })
    corners = sides.map(side => side.from).filter(corner => near.has(corner))
    spots.extend(corners)
    if corners.size < sides.size and sides.any(side => side.meets(near)) {
      spots.push(nearest_part(sides, grazing, grazed.centre()))
    }
  }

  Box.around(spots)
}

// `centre` is the ground at the middle of the map, and `scale` is pixels to the millimetre.
pub data Canvas { centre: Spot, scale: F64, map_height: F64 }

pub fn Canvas.new(survey: Survey) -> Canvas {
  ends = survey.ways.filter_map(way => way?.end)
  Canvas.around(walk.grazing_moves(survey.laps), survey.field, if_near: ends)
}

pub fn Canvas.around(
  grazing: [Move],
  field: Field,
  also: [Spot] = [],
  if_near: [Spot] = [],
) -> Canvas {
  ground = ground_to_show(grazing, field, also, if_near)
  extent = ground.extent()
  scale = min((map_width - 2.0 * padding) / extent.x, (max_map_height - 2.0 * padding) / extent.y)
  map_height = max((extent.y * scale + 2.0 * padding).round(), min_map_height)
  Canvas { centre: ground.centre(), scale, map_height }
}

pub fn Canvas.map_bottom(self) -> F64 { map_top + @map_height }

// The map, less enough of its edge to keep clear of its round corners.
pub fn Canvas.inner_map(self) -> Box {
  Box { low: vec2(margin, map_top), high: vec2(width - margin, @map_bottom()) }.grown(
    vec2(-4.0, -4.0)
  )
}

// The attributes of the map's rectangle.
pub fn Canvas.map_place(self) -> Text {
  "x=\"{margin}\" y=\"{map_top}\" width=\"{map_width}\" height=\"{@map_height}\""
}

// North is at the top.
pub fn Canvas.pixel(self, spot: Spot) -> Spot {
  offset = (spot - @centre) * @scale
  vec2(width / 2.0 + offset.x, map_top + @map_height / 2.0 - offset.y)
}

pub fn number(pixels: F64) -> Text { pixels.to_fixed(1).without_trailing_zeros() }

pub fn pair(pixel: Spot) -> Text { "{number(pixel.x)},{number(pixel.y)}" }

pub fn Canvas.at(self, spot: Spot) -> Text { pair(@pixel(spot)) }

pub fn Canvas.points(self, outline: Outline) -> Text {
  outline.edges.map(edge => @at(edge.from.spot())).join(" ")
}

// The command that takes a path along a move's rim, as far as `to`.
fn Canvas.along_rim(self, move: Move, to: Spot) -> Text {
  radius = number(move.to.length() * @scale)
  flag = if move.from.cross(move.to) > 0.0 { 0 } else { 1 }
  rim = if move.rim is :arc { "A{radius},{radius} 0 0 {flag} " } else { "L" }
  rim + @at(move.pivot.spot() + to)
}

pub fn Canvas.rim(self, move: Move) -> Text {
  "M{@at(move.pivot.spot() + move.from)}{@along_rim(move, move.to)}"
}

fn Canvas.slice_path(self, move: Move, from: Spot, to: Spot) -> Text {
  pivot = move.pivot.spot()
  "M{@at(pivot)}L{@at(pivot + from)}{@along_rim(move, to)}Z"
}

// The path round the ground that the rope has swept, from a move's start until the goat is at `to`.
pub fn Canvas.swept(self, move: Move, to: Spot) -> Text { @slice_path(move, move.from, to) }

// A path that draws nothing. It has the same commands as `swept`, or it couldn't turn into that.
pub fn Canvas.unswept(self, move: Move) -> Text { @slice_path(move, Spot.zero(), Spot.zero()) }

// Html won't take data in an animation's attributes, so the picture is built as plain text. All of
// that data is numbers, apart from names and messages, which have to go through here.
pub fn escaped(words: Str) -> Text {
  html: Html = "{words}"
  html.xml()
}

pub fn text_at(pixel: Spot, class: Str, words: Str) -> Text {
  """
    <text class="{class}" x="{number(pixel.x)}" y="{number(pixel.y)}">{escaped(words)}</text>

    """
}

// A guess, since the viewer chooses the font.
pub fn fits_in(words: Str, pixels: F64) -> Bool { 8.0 * F64(words.char_count()) + 8.0 < pixels }
