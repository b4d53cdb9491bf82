// The words on a map, and where there's room for them. All of this is in pixels.
import vectors { vec2 }
import ./canvas { Box, Canvas, fits_in, map_width, text_at, text_width, width }
import ./geometry { Spot }
import ./outline { Outline }
import ./yard { Yard }

// `at` is the middle of the baseline.
pub data Label { at: Spot, words: Text }

// A label whose middle is on the map is moved in from the edge, which would cut off its end.
pub fn Label.new(pixel: Spot, words: Str) -> Label {
  from_middle = pixel.x - width / 2.0
  if from_middle.abs() > map_width / 2.0 { return Label { at: pixel, words } }
  room = max(map_width - text_width(words), 0.0) / 2.0
  Label { at: vec2(width / 2.0 + from_middle.clamp(-room, room), pixel.y), words }
}

pub fn Label.of_bed(canvas: Canvas, outline: Outline, words: Str) -> Label {
  box = Box.of(outline)
  Label.new(canvas.pixel(vec2(box.centre().x, box.high.y)) - vec2(0.0, 7.0), words)
}

// A name goes in the middle of its shape if it fits, or else below it.
pub fn Label.of_shape(canvas: Canvas, outline: Outline, name: Str) -> Label {
  box = Box.of(outline)
  room = box.extent() * canvas.scale
  fits = room.y > 24.0 and fits_in(name, room.x)
  drop = if fits { 4.0 } else { room.y / 2.0 + 16.0 }
  Label.new(canvas.pixel(box.centre()) + vec2(0.0, drop), name)
}

// A generous guess, since a name in capitals or in Chinese is far wider than most.
fn letter_width(letter: Char) -> F64 {
  if letter is 'm' | 'w' | 'M' | 'W' or Int(letter) >= 0x1100 { return 13.0 }
  if letter is 'a'..='z' | '0'..='9' | ' ' | '.' | ',' { 8.0 } else { 10.0 }
}

// What the label covers, with the pale edge round its letters.
pub fn Label.box(self) -> Box {
  half = @words.char_list().sum(letter_width) / 2.0 + 2.0
  Box { low: @at - vec2(half, 12.0), high: @at + vec2(half, 4.0) }
}

pub fn Label.is_clear_of(self, taken: [Box]) -> Bool {
  box = @box()
  not taken.any(other => box.overlaps(other))
}

pub fn Label.svg(self) -> Text { text_at(@at, "label", @words) }

// An obstacle has no label if that would cover what's `taken`, or an earlier obstacle's label.
pub fn obstacle_labels(canvas: Canvas, yard: Yard, take taken: List<Box>) -> List<Label> {
  var kept = List<Label>()
  for obstacle in yard.obstacles {
    label = Label.of_shape(canvas, obstacle.outline, obstacle.name)
    if label.is_clear_of(taken) {
      taken.push(label.box())
      kept.push(label)
    }
  }

  kept
}
