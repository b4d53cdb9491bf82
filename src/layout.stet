// Where each label goes, so that it's plain what it names. All of this is in pixels.
import vectors { vec2 }
import ./canvas { Box, Canvas, fits_in }
import ./field { Field }
import ./geometry { Spot }
import ./label { Label }
import ./shape { Shape }

// `shapes` has each bed, and then each obstacle. One that's off the map is none.
pub type Layout { field: read Field, canvas: Canvas, shapes: List<Shape?> }

pub fn Layout.new(field: Field, canvas: Canvas) -> Layout {
  Layout { field, canvas, shapes: field.outlines().map(outline => Shape.new(canvas, outline)) }
}

// Whether any shape on the map passes the test, apart from `own`.
fn Layout.any_other(self, own: Size?, passes: fn(Shape) -> Bool) -> Bool {
  for i, shown in @shapes {
    if own != i and shown is some(shape) and passes(shape) { return true }
  }

  false
}

// Whether the label's middle is well off every shape but `own`.
fn Layout.has_free_middle(self, label: Label, own: Size?) -> Bool {
  not @any_other(own, other => other.meets(Box.about(label.middle, 5.0)))
}

// Whether the label is too far from every shape but `own` to seem to be beside it.
fn Layout.stands_apart(self, label: Label, own: Size) -> Bool {
  surroundings = label.box().grown(vec2(3.0, 10.0))
  not @any_other(own, other => other.meets(surroundings))
}

// From a shape's border to the middle of a label that's above or below it.
const beside = vec2(0.0, 11.0)

fn above(box: Box) -> Spot { vec2(box.centre().x, box.low.y) - beside }

fn below(box: Box) -> Spot { vec2(box.centre().x, box.high.y) + beside }

// Rounding leaves spots that are equally far in the order that they came.
fn from_centre_out(spots: [Spot], shape: Shape) -> List<Spot> {
  spots.sorted_by(spot => (spot - shape.box.centre()).length().round())
}

fn is_on(shape: Shape, label: Label) -> Bool {
  shape.has(label.middle) and not shape.border_meets(Box.about(label.middle, 0.5))
}

// On the shape or beside it, where it can't be taken to name another. Apart from the usual place,
// these keep off the shape's border, so that they can't hide a small one.
fn Layout.close_to(self, shape: Shape, own: Size, usual: Label, taken: [Box]) -> Label? {
  middles = [below(shape.box), above(shape.box)]
    + shape.inner_spots()
    + shape.border_spots().flat_map(spot => [spot + beside, spot - beside])
  for i, middle in [usual.middle] + from_centre_out(middles, shape) {
    label = usual.moved_to(middle, @canvas) else continue
    if not label.is_clear_of(taken) or (i > 0 and shape.border_meets(label.box())) { continue }
    is_plain = if is_on(shape, label) {
      not @any_other(own, other => other.meets(label.box()))
    } else {
      shape.meets(Box.about(label.middle, beside.y + 1.0)) and @stands_apart(label, own)
    }

    if is_plain { return label }
  }

  none
}

const max_targets = 10

// A few spots from all round the shape, off the other shapes if that can be.
fn Layout.targets_on(self, shape: Shape, own: Size) -> List<Spot> {
  all = shape.targets()
  unshared = all.filter(spot => not @any_other(own, other => other.meets(Box.about(spot, 1.0))))
  spots = if unshared.is_empty() { all } else { unshared }
  count = min(spots.size, max_targets)
  from_centre_out(List.filled_by(count, i => spots[i * spots.size / count]), shape)
}

const pointer_lengths = [18.0, 28.0, 40.0, 56.0, 76.0, 100.0, 130.0, 170.0, 220.0, 300.0]

// In degrees from upright.
const pointer_slants = [0.0, -30.0, 30.0, -55.0, 55.0, -75.0, 75.0]

// The places at the end of a line of about this length.
fn Layout.places_off(self, targets: [Spot], length: F64, usual: Label) -> List<Label> {
  var places = List<Label>()
  for slant in pointer_slants {
    (across, down) = (slant.to_radians().sin(), slant.to_radians().cos())
    offset = vec2(across * (length + usual.half_size.x), down * length + usual.half_size.y)
    for target in targets {
      for middle in [target - offset, target + offset] {
        moved = usual.moved_to(middle, @canvas) else continue
        places.push(Label { ..moved, target })
      }
    }
  }

  places
}

// How much longer a line is worth, to be rid of what's awkward about this one.
fn Layout.awkwardness(self, label: Label, own: Size) -> F64 {
  if not @stands_apart(label, own) { return 200.0 }
  is_crossing =
    label.pointer() is some(line) and @any_other(own, other => other.is_crossed_by(line))
  if is_crossing { 60.0 } else { 0.0 }
}

// Off the shape, and joined to it by as short and clear a line as there's room for.
fn Layout.joined_to(self, shape: Shape, own: Size, usual: Label, taken: [Box]) -> Label? {
  targets = @targets_on(shape, own)
  var best: Label? = none, least = F64.infinity()
  for length in pointer_lengths {
    for label in @places_off(targets, length, usual) {
      if least <= length { return best }
      if not label.is_clear_of(taken) or shape.meets(label.box()) { continue }
      if not @has_free_middle(label, own) { continue }
      cost = length + @awkwardness(label, own)
      if cost < least {
        best = label
        least = cost
      }
    }
  }

  best
}

// For a shape that's deep inside another: on both, but not running over a third.
fn Layout.on_overlap(self, shape: Shape, own: Size, usual: Label, taken: [Box]) -> Label? {
  places =
    from_centre_out(shape.inner_spots(), shape).filter_map(spot => usual.moved_to(spot, @canvas))
  try places.first_where(label => {
    is_on(shape, label)
      and label.is_clear_of(taken)
      and not @any_other(own, other => other.meets(label.box()) and not is_on(other, label))
  })
}

fn Layout.place(self, shape: Shape, own: Size, usual: Label, taken: [Box]) -> Label? {
  @close_to(shape, own, usual, taken)
    else @joined_to(shape, own, usual, taken)
    else @on_overlap(shape, own, usual, taken)
}

// A bed's label usually goes above it.
pub fn Layout.bed_label(self, bed: Size, words: Str, taken: [Box]) -> Label? {
  shape = try @shapes[bed]
  @place(shape, bed, Label.new(above(shape.box), words), taken)
}

// An obstacle's name usually goes in its middle if it fits, or else below it. It's left off if it
// would cover what's `taken`, or an earlier obstacle's label.
pub fn Layout.obstacle_labels(self, take taken: List<Box>) -> List<Label> {
  var kept = List<Label>()
  for i, obstacle in @field.yard.obstacles {
    own = @field.beds.size + i
    shape = @shapes[own] else continue
    fits = shape.box.extent().y > 24.0 and fits_in(obstacle.name, shape.box.extent().x)
    usual = Label.new(if fits { shape.box.centre() } else { below(shape.box) }, obstacle.name)
    label = @place(shape, own, usual, taken) else continue
    taken.push(label.box())
    kept.push(label)
  }

  kept
}

// Below a stake's marker, above it or to one side, wherever there's first room.
pub fn Layout.stake_label(self, marker: Box, words: Str, taken: [Box]) -> Label? {
  centred = Label.new(marker.centre(), words)
  away = marker.extent() / 2.0 + centred.half_size + 1.0
  offsets = [vec2(0.0, away.y), vec2(0.0, -away.y), vec2(away.x, 0.0), vec2(-away.x, 0.0)]
  places = offsets.filter_map(offset => centred.moved_to(centred.middle + offset, @canvas))
  try places.first_where(label => label.is_clear_of(taken) and @has_free_middle(label, none))
}
