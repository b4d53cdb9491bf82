// Where each label goes, to be read easily and to name just one thing. All of this is in pixels.
import vectors { vec2 }
import ./canvas { Canvas }
import ./field { Field }
import ./geometry { Spot }
import ./label { Label }
import ./lettering { roughly_fits }
import ./plane { Box, Line }
import ./shape { Shape }

// Labels are added one at a time, and each has to make do with the room that's left.
pub type Layout {
  field: read Field,
  canvas: Canvas,
  shapes: List<Shape?>,  // Each bed, and then each obstacle. One that's off the map is none.
  marks: List<Box>,      // What no label may cover, though a line may pass under it.
  taken: List<Box>,      // The labels so far.
  lines: List<Line>,     // Their lines, and any others that would strike through a label.
}

pub fn Layout.new(
  field: Field,
  canvas: Canvas,
  take marks: List<Box>,
  scale_bar: Box,
  take lines: List<Line> = [],
) -> Layout {
  shapes = field.outlines().map(outline => Shape.new(canvas, outline))
  Layout { field, canvas, shapes, marks, taken: [scale_bar], lines }
}

fn Layout.is_in_way_of(self, line: Line) -> Bool {
  @taken.any(other => line.meets(other)) or @lines.any(other => line.crosses(other))
}

fn Layout.has_room_for(self, label: Label) -> Bool {
  box = label.box()
  not @taken.any(other => box.overlaps(other))
    and not @lines.any(line => line.meets(box))
    and not @marks.any(mark => box.overlaps(mark))
    and not (label.pointer() is some(line) and @is_in_way_of(line))
}

fn Layout.keep(edit self, take label: Label) -> Label {
  @taken.push(label.box())
  if label.pointer() is some(line) { @lines.push(line) }
  label
}

// Whether any shape on the map passes the test, apart from `own`.
fn Layout.any_other(self, own: Size?, passes: fn(Shape) -> Bool) -> Bool {
  for i, shown in @shapes {
    if own != i and shown is some(shape) and passes(shape) { return true }
  }

  false
}

// Whether the label's middle is well off every shape but `own`.
fn Layout.has_free_middle(self, label: Label, own: Size?) -> Bool {
  not @any_other(own, other => other.meets(Box.about(label.middle, 5.0)))
}

// Whether the label is too far from every shape but `own` to seem to be beside it.
fn Layout.stands_apart(self, label: Label, own: Size) -> Bool {
  surroundings = label.box().grown(vec2(3.0, 10.0))
  not @any_other(own, other => other.meets(surroundings))
}

// From a shape's border to the middle of a label that's above or below it.
const beside = vec2(0.0, 11.0)

fn above(box: Box) -> Spot { vec2(box.centre().x, box.low.y) - beside }

fn below(box: Box) -> Spot { vec2(box.centre().x, box.high.y) + beside }

// Rounding leaves spots that are equally far in the order that they came.
fn from_centre_out(spots: [Spot], shape: Shape) -> List<Spot> {
  spots.sorted_by(spot => (spot - shape.box.centre()).length().round())
}

fn is_on(shape: Shape, label: Label) -> Bool {
  shape.has(label.middle) and not shape.border_meets(Box.about(label.middle, 0.5))
}

// Beside the shape, or else on it, where it can't be taken to name another. Apart from the usual
// place, these keep off the shape's border, so that they can't hide a small one.
fn Layout.close_to(self, shape: Shape, own: Size, usual: Label) -> Label? {
  by_border = shape.border_spots().flat_map(spot => [spot + beside, spot - beside])
  outside = from_centre_out([below(shape.box), above(shape.box)] + by_border, shape)
    .filter(spot => not shape.has(spot))
  for i, middle in [usual.middle] + outside + from_centre_out(shape.inner_spots(), shape) {
    label = usual.moved_to(middle, @canvas) else continue
    if not @has_room_for(label) or (i > 0 and shape.border_meets(label.box())) { continue }
    is_plain = if is_on(shape, label) {
      not @any_other(own, other => other.meets(label.box()))
    } else {
      shape.meets(Box.about(label.middle, beside.y + 1.0)) and @stands_apart(label, own)
    }

    if is_plain { return label }
  }

  none
}

const max_targets = 10

// A few spots from all round the shape, off the other shapes if that can be.
fn Layout.targets_on(self, shape: Shape, own: Size) -> List<Spot> {
  all = shape.targets()
  unshared = all.filter(spot => not @any_other(own, other => other.meets(Box.about(spot, 1.0))))
  spots = if unshared.is_empty() { all } else { unshared }
  count = min(spots.size, max_targets)
  from_centre_out(List.filled_by(count, i => spots[i * spots.size / count]), shape)
}

const pointer_lengths = [18.0, 28.0, 40.0, 56.0, 76.0, 100.0, 130.0, 170.0, 220.0, 300.0]

// In degrees from upright.
const pointer_slants = [0.0, -30.0, 30.0, -55.0, 55.0, -75.0, 75.0]

// The places at the end of a line of about this length.
fn Layout.places_off(self, targets: [Spot], length: F64, usual: Label) -> List<Label> {
  var places = List<Label>()
  for slant in pointer_slants {
    (across, down) = (slant.to_radians().sin(), slant.to_radians().cos())
    offset = vec2(across * (length + usual.half_size.x), down * length + usual.half_size.y)
    for target in targets {
      for middle in [target - offset, target + offset] {
        moved = usual.moved_to(middle, @canvas) else continue
        places.push(Label { ..moved, target })
      }
    }
  }

  places
}

// Only a line this short can make it plain that a label doesn't name what it's right next to.
const short_pointer = 40.0

// The line's length, plus what it would be worth adding to be rid of anything awkward. None if the
// label could mislead.
fn Layout.cost_of(self, label: Label, length: F64, own: Size) -> F64? {
  if not @stands_apart(label, own) {
    if length > short_pointer or not @has_free_middle(label, own) { return none }
    return length + 200.0
  }

  line = try label.pointer()
  is_crossing =
    @any_other(own, other => other.is_crossed_by(line)) or @marks.any(mark => line.meets(mark))
  if is_crossing { length + 60.0 } else { length }
}

// Off the shape, and joined to it by as short and clear a line as there's room for.
fn Layout.joined_to(self, shape: Shape, own: Size, usual: Label) -> Label? {
  targets = @targets_on(shape, own)
  var best: Label? = none, least = F64.infinity()
  for length in pointer_lengths {
    for label in @places_off(targets, length, usual) {
      if least <= length { return best }
      if not @has_room_for(label) or shape.meets(label.box()) { continue }
      cost = @cost_of(label, length, own) else continue
      if cost < least {
        best = label
        least = cost
      }
    }
  }

  best
}

// For a shape that's deep inside another: on both, but not running over a third.
fn Layout.on_overlap(self, shape: Shape, own: Size, usual: Label) -> Label? {
  places =
    from_centre_out(shape.inner_spots(), shape).filter_map(spot => usual.moved_to(spot, @canvas))
  try places.first_where(label => {
    is_on(shape, label)
      and @has_room_for(label)
      and not @any_other(own, other => other.meets(label.box()) and not is_on(other, label))
  })
}

// None if there's no room.
fn Layout.name(edit self, shape: Shape, own: Size, usual: Label) -> Label? {
  label = @close_to(shape, own, usual)
    else @joined_to(shape, own, usual)
    else @on_overlap(shape, own, usual)
  @keep(try label)
}

// A bed's label usually goes above it.
pub fn Layout.name_bed(edit self, bed: Size, words: Str) -> Label? {
  shape = try @shapes[bed]
  @name(shape, bed, Label.new(above(shape.box), words))
}

// An obstacle's name usually goes in its middle if it fits, or else below it.
pub fn Layout.name_obstacles(edit self) -> List<Label> {
  var labels = List<Label>()
  for i in 0..@field.yard.obstacles.size {
    (own, name) = (@field.beds.size + i, @field.yard.obstacles[i].name)
    shape = @shapes[own] else continue
    fits = shape.box.extent().y > 24.0 and roughly_fits(name, shape.box.extent().x)
    usual = Label.new(if fits { shape.box.centre() } else { below(shape.box) }, name)
    labels.push(@name(shape, own, usual) else continue)
  }

  labels
}

// Below a stake's marker, above it, to one side or at a corner, wherever there's first room that's
// no nearer to another stake.
pub fn Layout.label_stake(edit self, marker: Box, words: Str) -> Label? {
  centred = Label.new(marker.centre(), words)
  away = marker.extent() / 2.0 + centred.half_size + 1.0
  sides = [(0.0, 1.0), (0.0, -1.0), (1.0, 0.0), (-1.0, 0.0)]
  corners = [(0.6, 1.0), (0.6, -1.0), (-0.6, 1.0), (-0.6, -1.0)]
  for (x, y) in sides[..] + corners {
    label = centred.moved_to(centred.middle + away.times(vec2(x, y)), @canvas) else continue
    if not @has_room_for(label) or not @has_free_middle(label, none) { continue }
    gap = (label.middle - centred.middle).length()
    if @marks.all(other => (label.middle - other.centre()).length() >= gap) { return @keep(label) }
  }

  none
}
