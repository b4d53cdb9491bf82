// The words on a map, and the room that they take. All of this is in pixels.
import vectors { vec2 }
import ./canvas { Canvas }
import ./geometry { Spot }
import ./lettering
import ./plane { Box, Line }
import ./svg { pair, text_at }

// If it has a `target` on its shape, a thin line joins it to that.
pub data Label { middle: Spot, half_size: Spot, words: Text, target: Spot? = none }

// Its size takes in the pale edge round its letters.
pub fn Label.new(middle: Spot, words: Str) -> Label {
  Label { middle, half_size: vec2(lettering.generous_width(words) / 2.0 + 2.0, 8.0), words }
}

pub fn Label.box(self) -> Box { Box { low: @middle, high: @middle }.grown(@half_size) }

// The same label at another place, moved in from the side of the map if that would cut it. None if
// it still isn't wholly on the map.
pub fn Label.moved_to(self, middle: Spot, canvas: Canvas) -> Label? {
  room = canvas.inner_map().grown(-@half_size)
  moved = vec2(min(max(middle.x, room.low.x), room.high.x), middle.y)
  if room.has(moved) { Label { ..self, middle: moved } } else { none }
}

// It leaves from the label's top or bottom, since where the words end depends on the font.
pub fn Label.pointer(self) -> Line? {
  target = try @target
  reach = @half_size.times(vec2(0.5, 1.0))
  Line { from: target.max(@middle - reach).min(@middle + reach), to: target }
}

pub fn Label.svg(self) -> Text {
  words = text_at(@middle + vec2(0.0, 4.0), "label", @words)
  line = @pointer() else return words
  points = "{pair(line.from)} {pair(line.to)}"
  """
    <polyline class="pointer-edge" points="{points}"/>
    <polyline class="pointer" points="{points}"/>
    <circle class="dot" transform="translate({pair(line.to)})" r="2"/>
    {words}
    """
}
