// Where each label goes, to be read easily and to name just one thing. All of this is in pixels.
import vectors { vec2 }
import ./canvas { Canvas }
import ./field { Field }
import ./geometry { Spot }
import ./label { Label }
import ./lettering { roughly_fits }
import ./plane { Box, Line }
import ./scale_bar { ScaleBar }
import ./shape { Shape, ShapeId }

// Labels are added one at a time, and each has to make do with the room that's left.
pub type Layout {
  field: read Field,
  canvas: Canvas,
  shapes: Map<ShapeId, Shape>,  // The beds and obstacles that are on the map.
  stakes: List<Box>,  // Each stake's marker. They're among `marks` too.
  marks: List<Box>,  // What no label may cover, though a line may pass under it.
  taken: List<Box>,  // The scale bar, and the labels so far.
  lines: List<Line>,  // The labels' lines, and any others that would strike through a label.
}

pub fn Layout.new(
  field: Field,
  canvas: Canvas,
  take stakes: List<Box>,
  other_marks: [Box] = [],
  take lines: List<Line> = [],
) -> Layout {
  var shapes = Map<ShapeId, Shape>()
  for i, bed in field.beds {
    shapes[:bed(i)] = Shape.new(:bed(i), canvas, bed.outline) else continue
  }

  for i, obstacle in field.yard.obstacles {
    shapes[:obstacle(i)] = Shape.new(:obstacle(i), canvas, obstacle.outline) else continue
  }

  marks = stakes + other_marks
  Layout { field, canvas, shapes, stakes, marks, taken: [ScaleBar.new(canvas).box()], lines }
}

fn Layout.is_in_way_of(self, line: Line) -> Bool {
  @taken.any(other => line.meets(other)) or @lines.any(other => line.crosses(other))
}

fn Layout.has_room_for(self, label: Label) -> Bool {
  box = label.box()
  not @taken.any(other => box.overlaps(other))
    and not @lines.any(line => line.meets(box))
    and not @marks.any(mark => box.overlaps(mark))
    and not (label.pointer() is some(line) and @is_in_way_of(line))
}

fn Layout.keep(edit self, take label: Label) -> Label {
  @taken.push(label.box())
  if label.pointer() is some(line) { @lines.push(line) }
  label
}

// Whether any shape on the map passes the test, apart from `own`. Few do, so that's asked first.
fn Layout.any_other(self, own: Shape, passes: fn(Shape) -> Bool) -> Bool {
  @shapes.any((id, shape) => passes(shape) and id != own.id)
}

// A label seems to be on any shape that's this near its middle, each way.
const on_gap = 5.0

// It seems to be beside any that's this near its ends, or its top or bottom.
const beside_gap = vec2(3.0, 10.0)

fn seems_on(shape: Shape, label: Label) -> Bool { shape.meets(Box.about(label.middle, on_gap)) }

// Whether the label is too far from every shape but `own` to seem to be beside it.
fn Layout.stands_apart(self, label: Label, own: Shape) -> Bool {
  surroundings = label.box().grown(beside_gap)
  not @any_other(own, other => other.meets(surroundings))
}

// From a shape's border to the middle of a label that's above or below it.
const beside = vec2(0.0, 11.0)

// A little more or less than an exact fit, so that rounding doesn't decide it.
const slack = 1.0

fn above(box: Box) -> Spot { vec2(box.centre().x, box.low.y) - beside }

fn below(box: Box) -> Spot { vec2(box.centre().x, box.high.y) + beside }

// Rounding leaves spots that are equally far in the order that they came.
fn from_centre_out(spots: [Spot], shape: Shape) -> List<Spot> {
  spots.sorted_by(spot => (spot - shape.box.centre()).length().round())
}

fn is_on(shape: Shape, label: Label) -> Bool {
  shape.has(label.middle) and not shape.border_meets(Box.about(label.middle, slack / 2.0))
}

// Whether the label is on or beside the shape, and can't be taken to name another.
fn Layout.plainly_names(self, label: Label, shape: Shape) -> Bool {
  if is_on(shape, label) {
    return not @any_other(shape, other => other.meets(label.box()))
  }

  shape.meets(Box.about(label.middle, beside.y + slack)) and @stands_apart(label, shape)
}

// Places for a label's middle, best first: beside the shape, and then on it.
fn spots_close_to(shape: Shape) -> List<Spot> {
  by_border = shape.border_spots().flat_map(spot => [spot + beside, spot - beside])
  outside = from_centre_out([below(shape.box), above(shape.box)] + by_border, shape)
    .filter(spot => not shape.has(spot))
  outside + from_centre_out(shape.inner_spots(), shape)
}

fn Layout.in_usual_place(self, shape: Shape, usual: Label) -> Label? {
  label = try usual.moved_to(usual.middle, @canvas)
  if @has_room_for(label) and @plainly_names(label, shape) { label } else { none }
}

// Unlike the usual place, these keep off the shape's border, so that they can't hide a small one.
fn Layout.close_to(self, shape: Shape, usual: Label) -> Label? {
  for middle in spots_close_to(shape) {
    label = usual.moved_to(middle, @canvas) else continue
    if not @has_room_for(label) or shape.border_meets(label.box()) { continue }
    if @plainly_names(label, shape) { return label }
  }

  none
}

const max_targets = 10

// A few spots from all round the shape, off the other shapes if that can be.
fn Layout.targets_on(self, shape: Shape) -> List<Spot> {
  all = shape.targets()
  unshared = all.filter(spot => not @any_other(shape, other => other.meets(Box.about(spot, slack))))
  spots = if unshared.is_empty() { all } else { unshared }
  count = min(spots.size, max_targets)
  from_centre_out(List.filled_by(count, i => spots[i * spots.size / count]), shape)
}

const pointer_lengths = [18.0, 28.0, 40.0, 56.0, 76.0, 100.0, 130.0, 170.0, 220.0, 300.0]

// In degrees from upright.
const pointer_slants = [0.0, -30.0, 30.0, -55.0, 55.0, -75.0, 75.0]

// The places at the end of a line of about this length.
fn Layout.places_off(self, targets: [Spot], length: F64, usual: Label) -> List<Label> {
  var places = List<Label>()
  for slant in pointer_slants {
    (across, down) = (slant.to_radians().sin(), slant.to_radians().cos())
    offset = vec2(across * (length + usual.half_size.x), down * length + usual.half_size.y)
    for target in targets {
      for middle in [target - offset, target + offset] {
        moved = usual.moved_to(middle, @canvas) else continue
        places.push(Label { ..moved, target })
      }
    }
  }

  places
}

// Only a line this short can make it plain that a label doesn't name what it's right next to.
const short_pointer = 40.0

// It's worth this much more line to keep a label apart from other shapes.
const crowding_cost = 200.0

// And this much more to keep the line itself off other shapes and marks.
const crossing_cost = 60.0

// The line's length, plus the cost of anything awkward. None if the label could mislead.
fn Layout.cost_of(self, label: Label, length: F64, own: Shape) -> F64? {
  if not @stands_apart(label, own) {
    if length > short_pointer or @any_other(own, other => seems_on(other, label)) { return none }
    return length + crowding_cost
  }

  line = try label.pointer()
  is_crossing =
    @any_other(own, other => other.is_crossed_by(line)) or @marks.any(mark => line.meets(mark))
  if is_crossing { length + crossing_cost } else { length }
}

// Off the shape, and joined to it by as short and clear a line as there's room for.
fn Layout.joined_to(self, shape: Shape, usual: Label) -> Label? {
  targets = @targets_on(shape)
  var best: Label? = none, least = F64.infinity()
  for length in pointer_lengths {
    for label in @places_off(targets, length, usual) {
      if least <= length { return best }
      if not @has_room_for(label) or shape.meets(label.box()) { continue }
      cost = @cost_of(label, length, shape) else continue
      if cost < least {
        best = label
        least = cost
      }
    }
  }

  best
}

// For a shape that's deep inside another: on both, but not running over a third.
fn Layout.on_overlap(self, shape: Shape, usual: Label) -> Label? {
  places =
    from_centre_out(shape.inner_spots(), shape).filter_map(spot => usual.moved_to(spot, @canvas))
  try places.first_where(label => {
    is_on(shape, label)
      and @has_room_for(label)
      and not @any_other(shape, other => other.meets(label.box()) and not is_on(other, label))
  })
}

// None if there's no room.
fn Layout.name(edit self, shape: Shape, usual: Label) -> Label? {
  label = @in_usual_place(shape, usual)
    else @close_to(shape, usual)
    else @joined_to(shape, usual)
    else @on_overlap(shape, usual)
  @keep(try label)
}

// A bed's label usually goes above it.
pub fn Layout.name_bed(edit self, bed: Size, words: Str) -> Label? {
  shape = try @shapes.get(:bed(bed))
  @name(shape, Label.new(above(shape.box), words))
}

// A shape has to be taller than this for a label to fit in it.
const height_to_hold_label = 24.0

// An obstacle's name usually goes in its middle if it fits, or else below it.
pub fn Layout.name_obstacles(edit self) -> List<Label> {
  var labels = List<Label>()
  for i in 0..@field.yard.obstacles.size {
    shape = @shapes.get(:obstacle(i)) else continue
    name = @field.yard.obstacles[i].name
    fits = shape.box.extent().y > height_to_hold_label and roughly_fits(name, shape.box.extent().x)
    usual = Label.new(if fits { shape.box.centre() } else { below(shape.box) }, name)
    labels.push(@name(shape, usual) else continue)
  }

  labels
}

// Below a stake's marker, above it, to each side and at each corner. Each is a share, across and
// down, of the distance that takes a label clear of the marker.
const places_round_stake = [
  vec2(0.0, 1.0),
  vec2(0.0, -1.0),
  vec2(1.0, 0.0),
  vec2(-1.0, 0.0),
  vec2(0.6, 1.0),
  vec2(0.6, -1.0),
  vec2(-0.6, 1.0),
  vec2(-0.6, -1.0),
]

// Wherever there's first room that's off the shapes, and no nearer to another stake.
pub fn Layout.label_stake(edit self, stake: Size, words: Str) -> Label? {
  marker = @stakes[stake]
  centred = Label.new(marker.centre(), words)
  away = marker.extent() / 2.0 + centred.half_size + slack
  for share in places_round_stake {
    label = centred.moved_to(centred.middle + away.times(share), @canvas) else continue
    if not @has_room_for(label) or @shapes.any((_, shape) => seems_on(shape, label)) { continue }
    gap = (label.middle - centred.middle).length()
    if @stakes.all(other => (label.middle - other.centre()).length() >= gap) { return @keep(label) }
  }

  none
}
