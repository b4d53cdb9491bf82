// How numbers, shapes and words are written in SVG. A function that takes a canvas is given ground,
// in millimetres, and the others are given pixels.
import markup
import ./canvas { Canvas, map_top, map_width, margin }
import ./geometry { Spot }
import ./outline { Outline }
import ./tether { Move }

pub fn number(pixels: F64) -> Text { pixels.to_fixed(1).without_trailing_zeros() }

pub fn pair(pixel: Spot) -> Text { "{number(pixel.x)},{number(pixel.y)}" }

pub fn at(canvas: Canvas, spot: Spot) -> Text { pair(canvas.pixel(spot)) }

pub fn points(canvas: Canvas, outline: Outline) -> Text {
  outline.edges.map(edge => at(canvas, edge.from.spot())).join(" ")
}

// The attributes of the map's rectangle.
pub fn map_place(canvas: Canvas) -> Text {
  "x=\"{margin}\" y=\"{map_top}\" width=\"{map_width}\" height=\"{canvas.map_height}\""
}

// The command that takes a path along a move's rim, as far as `to`.
fn along_rim(canvas: Canvas, move: Move, to: Spot) -> Text {
  radius = number(move.to.length() * canvas.scale)
  flag = if move.from.cross(move.to) > 0.0 { 0 } else { 1 }
  command = if move.rim is :arc { "A{radius},{radius} 0 0 {flag} " } else { "L" }
  command + at(canvas, move.pivot.spot() + to)
}

pub fn rim(canvas: Canvas, move: Move) -> Text {
  "M{at(canvas, move.pivot.spot() + move.from)}{along_rim(canvas, move, move.to)}"
}

fn slice_path(canvas: Canvas, move: Move, from: Spot, to: Spot) -> Text {
  pivot = move.pivot.spot()
  "M{at(canvas, pivot)}L{at(canvas, pivot + from)}{along_rim(canvas, move, to)}Z"
}

// The path round the ground that the rope has swept, from a move's start until the goat is at `to`.
pub fn swept(canvas: Canvas, move: Move, to: Spot) -> Text {
  slice_path(canvas, move, move.from, to)
}

// A path that draws nothing. It has the same commands as `swept`, or it couldn't turn into that.
pub fn unswept(canvas: Canvas, move: Move) -> Text {
  slice_path(canvas, move, Spot.zero(), Spot.zero())
}

// Html won't take data in an animation's attributes, so the picture is built as plain text. All of
// that data is numbers, apart from names and messages, which have to go through here.
pub fn escaped(words: Str) -> Text {
  html: Html = "{words}"
  html.xml()
}

pub fn text_at(pixel: Spot, class: Str, words: Str) -> Text {
  """
    <text class="{class}" x="{number(pixel.x)}" y="{number(pixel.y)}">{escaped(words)}</text>

    """
}
