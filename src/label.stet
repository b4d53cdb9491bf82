// The words on a map, and where there's room for them. All of this is in pixels.
import vectors { vec2 }
import ./canvas { Box, Canvas, Line, fits_in, pair, text_at }
import ./geometry { Spot }
import ./outline { Outline }
import ./shape { Shape }
import ./yard { Yard }

// If it has a `target` on its shape, a thin line joins it to that.
pub data Label { middle: Spot, half_size: Spot, words: Text, target: Spot? = none }

// A generous guess, since a name in capitals or in Chinese is far wider than most.
fn letter_width(letter: Char) -> F64 {
  if letter is 'm' | 'w' | 'M' | 'W' or Int(letter) >= 0x1100 { return 13.0 }
  if letter is 'a'..='z' | '0'..='9' | ' ' | '.' | ',' { 8.0 } else { 10.0 }
}

// Its size takes in the pale edge round its letters.
pub fn Label.new(middle: Spot, words: Str) -> Label {
  Label { middle, half_size: vec2(words.char_list().sum(letter_width) / 2.0 + 2.0, 8.0), words }
}

pub fn Label.box(self) -> Box { Box { low: @middle, high: @middle }.grown(@half_size) }

// The same label at another place, moved in from the side of the map if that would cut it. None if
// it still isn't wholly on the map.
pub fn Label.moved_to(self, middle: Spot, canvas: Canvas) -> Label? {
  room = canvas.inner_map().grown(-@half_size)
  moved = vec2(min(max(middle.x, room.low.x), room.high.x), middle.y)
  if room.has(moved) { Label { ..self, middle: moved } } else { none }
}

pub fn Label.is_clear_of(self, taken: [Box]) -> Bool {
  box = @box()
  not taken.any(other => box.overlaps(other))
}

// It leaves from the label's top or bottom, since where the words end depends on the font.
fn Label.pointer(self) -> Line? {
  target = try @target
  reach = @half_size.times(vec2(0.5, 1.0))
  Line { from: target.max(@middle - reach).min(@middle + reach), to: target }
}

pub fn Label.svg(self) -> Text {
  words = text_at(@middle + vec2(0.0, 4.0), "label", @words)
  line = @pointer() else return words
  """
    <polyline class="pointer" points="{pair(line.from)} {pair(line.to)}"/>
    <circle class="dot" transform="translate({pair(line.to)})" r="2"/>
    {words}
    """
}

// From a shape's border to the middle of a label that's above or below it.
const beside = vec2(0.0, 11.0)

fn above(box: Box) -> Spot { vec2(box.centre().x, box.low.y) - beside }

fn below(box: Box) -> Spot { vec2(box.centre().x, box.high.y) + beside }

// The usual place, and then others on or beside the shape, from its centre outwards. Those others
// keep off its border, so that they can't hide a small shape.
fn places_by(shape: Shape, usual: Label, canvas: Canvas) -> List<Label> {
  middles = [below(shape.box), above(shape.box)]
    + shape.inner_spots()
    + shape.border_spots().flat_map(spot => [spot + beside, spot - beside])
  others = middles
    .sorted_by(middle => (middle - shape.box.centre()).length().round())
    .filter_map(middle => usual.moved_to(middle, canvas))
    .filter(label => not shape.border_meets(label.box()))
  [usual].filter_map(label => label.moved_to(label.middle, canvas)) + others
}

const pointer_lengths = [18.0, 28.0, 40.0, 56.0, 76.0, 100.0, 130.0, 170.0, 220.0, 300.0]

// In degrees from upright.
const pointer_slants = [0.0, -30.0, 30.0, -55.0, 55.0, -75.0, 75.0]

const max_targets = 10

// Places that are joined to the shape by a line of about this length.
fn places_off(targets: [Spot], length: F64, usual: Label, canvas: Canvas) -> List<Label> {
  var places = List<Label>()
  for slant in pointer_slants {
    angle = slant.to_radians()
    offset = vec2(angle.sin(), angle.cos())
        .times(vec2(length, length) + vec2(usual.half_size.x, 0.0))
      + vec2(0.0, usual.half_size.y)
    for target in targets {
      for middle in [target - offset, target + offset] {
        places.push(Label { ..usual.moved_to(middle, canvas) else continue, target })
      }
    }
  }

  places
}

// A few of the spots, from all round the shape. The most central are first.
fn some_of(spots: [Spot], shape: Shape) -> List<Spot> {
  count = min(spots.size, max_targets)
  List
    .filled_by(count, i => spots[i * spots.size / count])
    .sorted_by(spot => (spot - shape.box.centre()).length().round())
}

fn place(shape: Shape, usual: Label, canvas: Canvas, taken: [Box]) -> Label? {
  for label in places_by(shape, usual, canvas) {
    if shape.meets(Box.about(label.middle, beside.y + 1.0)) and label.is_clear_of(taken) {
      return label
    }
  }

  targets = some_of(shape.targets(), shape)
  for length in pointer_lengths {
    for label in places_off(targets, length, usual, canvas) {
      if label.is_clear_of(taken) and not shape.meets(label.box()) { return label }
    }
  }

  none
}

// A bed's label usually goes above it.
pub fn Label.of_bed(canvas: Canvas, outline: Outline, words: Str, taken: [Box]) -> Label? {
  shape = try Shape.new(canvas, outline)
  place(shape, Label.new(above(shape.box), words), canvas, taken)
}

// An obstacle's name usually goes in its middle if it fits, or else below it.
fn Label.of_obstacle(canvas: Canvas, outline: Outline, name: Str, taken: [Box]) -> Label? {
  shape = try Shape.new(canvas, outline)
  fits = shape.box.extent().y > 24.0 and fits_in(name, shape.box.extent().x)
  place(
    shape,
    Label.new(if fits { shape.box.centre() } else { below(shape.box) }, name),
    canvas,
    taken,
  )
}

// An obstacle has no label if that would cover what's `taken`, or an earlier obstacle's label.
pub fn obstacle_labels(canvas: Canvas, yard: Yard, take taken: List<Box>) -> List<Label> {
  var kept = List<Label>()
  for obstacle in yard.obstacles {
    label = Label.of_obstacle(canvas, obstacle.outline, obstacle.name, taken) else continue
    taken.push(label.box())
    kept.push(label)
  }

  kept
}
