// Where the field goes on the page, and how its shapes are written in SVG.
import markup
import vectors { vec2 }
import ./geometry { Spot }
import ./outline { Outline }
import ./plane { Box }
import ./region { Region }
import ./tether { Move }

// The page's layout, in pixels.
pub const width = 900.0
pub const margin = 24.0
pub const map_top = 88.0
pub const map_width = width - 2.0 * margin
const max_map_height = 640.0
const min_map_height = 280.0
const padding = 44.0

// `centre` is the ground at the middle of the map, and `scale` is pixels to the millimetre.
pub data Canvas { centre: Spot, scale: F64, map_height: F64 }

pub fn Canvas.new(region: Region) -> Canvas {
  extent = region.extent
  scale = min((map_width - 2.0 * padding) / extent.x, (max_map_height - 2.0 * padding) / extent.y)
  map_height = max((extent.y * scale + 2.0 * padding).round(), min_map_height)
  Canvas { centre: region.centre, scale, map_height }
}

pub fn Canvas.map_bottom(self) -> F64 { map_top + @map_height }

// The map, less enough of its edge to keep clear of its round corners.
pub fn Canvas.inner_map(self) -> Box {
  Box { low: vec2(margin, map_top), high: vec2(width - margin, @map_bottom()) }.grown(
    vec2(-4.0, -4.0)
  )
}

// The attributes of the map's rectangle.
pub fn Canvas.map_place(self) -> Text {
  "x=\"{margin}\" y=\"{map_top}\" width=\"{map_width}\" height=\"{@map_height}\""
}

// North is at the top.
pub fn Canvas.pixel(self, spot: Spot) -> Spot {
  offset = (spot - @centre) * @scale
  vec2(width / 2.0 + offset.x, map_top + @map_height / 2.0 - offset.y)
}

pub fn number(pixels: F64) -> Text { pixels.to_fixed(1).without_trailing_zeros() }

pub fn pair(pixel: Spot) -> Text { "{number(pixel.x)},{number(pixel.y)}" }

pub fn Canvas.at(self, spot: Spot) -> Text { pair(@pixel(spot)) }

pub fn Canvas.points(self, outline: Outline) -> Text {
  outline.edges.map(edge => @at(edge.from.spot())).join(" ")
}

// The command that takes a path along a move's rim, as far as `to`.
fn Canvas.along_rim(self, move: Move, to: Spot) -> Text {
  radius = number(move.to.length() * @scale)
  flag = if move.from.cross(move.to) > 0.0 { 0 } else { 1 }
  rim = if move.rim is :arc { "A{radius},{radius} 0 0 {flag} " } else { "L" }
  rim + @at(move.pivot.spot() + to)
}

pub fn Canvas.rim(self, move: Move) -> Text {
  "M{@at(move.pivot.spot() + move.from)}{@along_rim(move, move.to)}"
}

fn Canvas.slice_path(self, move: Move, from: Spot, to: Spot) -> Text {
  pivot = move.pivot.spot()
  "M{@at(pivot)}L{@at(pivot + from)}{@along_rim(move, to)}Z"
}

// The path round the ground that the rope has swept, from a move's start until the goat is at `to`.
pub fn Canvas.swept(self, move: Move, to: Spot) -> Text { @slice_path(move, move.from, to) }

// A path that draws nothing. It has the same commands as `swept`, or it couldn't turn into that.
pub fn Canvas.unswept(self, move: Move) -> Text { @slice_path(move, Spot.zero(), Spot.zero()) }

// Html won't take data in an animation's attributes, so the picture is built as plain text. All of
// that data is numbers, apart from names and messages, which have to go through here.
pub fn escaped(words: Str) -> Text {
  html: Html = "{words}"
  html.xml()
}

pub fn text_at(pixel: Spot, class: Str, words: Str) -> Text {
  """
    <text class="{class}" x="{number(pixel.x)}" y="{number(pixel.y)}">{escaped(words)}</text>

    """
}

// A guess, since the viewer chooses the font.
pub fn fits_in(words: Str, pixels: F64) -> Bool { 8.0 * F64(words.char_count()) + 8.0 < pixels }
