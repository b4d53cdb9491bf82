// The map in either kind of picture, as it's read back from the SVG. All of this is in pixels.
import math { tau }
import random
import vectors { vec2 }
import ./field { Field }
import ./model { Spot, direction }
import ./picture
import ./plan { Plan }
import ./plan_picture
import ./survey { Survey }
import ./viewer { Element, Svg }

pub type Kind = walk | plan

// `shapes` has the corners of each bed, and then of each obstacle.
pub data Drawn { field: Field, svg: Svg, shapes: List<List<Spot>> }

// A plan has to have at least one stake.
pub fn Drawn.new(field: Field, kind: Kind, stakes: Int = 3) -> Drawn {
  svg = Svg.read(match kind {
    :walk => picture.draw(Survey.new(field))
    :plan => plan_picture.draw(Plan.new(field, stakes))
  })

  polygons = svg.children("beds")
    + svg.elements.filter(element => element.get("class") is "building" | "post")
  Drawn { field, shapes: polygons.map(polygon => polygon.value("points").points()), svg }
}

// Whether the pixel is at least `inset` inside the map's edge.
pub fn Drawn.has(self, pixel: Spot, inset: F64 = 0.0) -> Bool {
  map = @svg.children("map")[0]
  from_middle = pixel - map.place() - vec2(map.number("width"), map.number("height")) / 2.0
  from_middle.x.abs() + inset <= map.number("width") / 2.0
    and from_middle.y.abs() + inset <= map.number("height") / 2.0
}

pub fn Drawn.end_of_way(self) -> Spot? {
  way = try @svg.all("class", "way").first_where(element => element.name == "polyline")
  try way.value("points").points().last()
}

// The label with these words, if the map has just one, and all of it shows.
pub fn Drawn.label(self, words: Str) -> Element? {
  [label] = @svg.all("class", "label").filter(label => label.text == words)[..] else return none
  if label.corners().all(corner => @has(corner)) { label } else { none }
}

// The label of one of `shapes`, wherever it is. No two of them may have the same name.
pub fn Drawn.label_of(self, shape: Int) -> Element? {
  names = @field.beds.map(bed => bed.name) + @field.yard.obstacles.map(obstacle => obstacle.name)
  try @svg.all("class", "label").first_where(label => label.text.cut(',').0 == names[shape])
}

// The two ends of the line that joins a label to its shape.
pub fn Drawn.pointer_of(self, label: Element) -> List<Spot>? {
  line = @svg.elements[label.index - 2]
  if line.get("class") == "pointer" { line.value("points").points() } else { none }
}

// The slices of grazed ground.
pub fn Drawn.grazed(self) -> List<List<Spot>> {
  groups = @svg.all("id", "grazed") + @svg.all("class", "ground")
  groups.flat_map(group => @svg.children(group.get("id"))).map(slice => slice.value("d").polygon())
}

// Spots all along a polygon's border, no more than `gap` apart.
pub fn border(polygon: [Spot], gap: F64) -> List<Spot> {
  var spots = List<Spot>()
  for i, corner in polygon {
    next = polygon[(i + 1) % polygon.size]
    count = ((next - corner).length() / gap).to_int_clamped(0, 1_000_000) + 1
    for step in 0..count { spots.push(corner.mix(next, F64(step) / F64(count))) }
  }

  spots
}

fn between(edit rng: random.Rng, low: F64, high: F64) -> F64 { low + (high - low) * rng.float() }

fn oblong(left: F64, width: F64, depth: F64) -> List<Spot> {
  [vec2(left, 0.0), vec2(left + width, 0.0), vec2(left + width, depth), vec2(left, depth)]
}

// In metres: a small plot, a long strip, a U, a triangle, or a row of plots.
fn random_outlines(edit rng: random.Rng) -> List<List<Spot>> {
  (width, depth) = (between(edit rng, 0.2, 3.0), between(edit rng, 0.2, 4.0))
  long = between(edit rng, 8.0, 60.0)
  match rng.below(5) {
    0 => [oblong(0.0, width, depth)]
    1 => [oblong(-long, long * between(edit rng, 1.0, 3.0), depth)]
    2 => {
      (outer, inner) = (long / 4.0, long / 4.0 - width / 2.0)
      arm: List<Spot> = [
        vec2(inner, 0.0),
        vec2(inner, -long),
        vec2(outer, -long),
        vec2(outer, depth),
      ]
      [arm + arm.reversed().map(corner => vec2(-corner.x, corner.y))]
    }
    3 => [[vec2(-long, 0.0), vec2(width, 0.0), vec2(depth, long)]]
    else => List.filled_by(4, i => oblong(F64(i) * (width + 0.4), width, depth))
  }
}

// Shapes of all lengths, at all angles and distances. They may overlap. A plan has room for a
// stake.
pub fn sprawling_field(seed: u32, shape_count: Int) -> Field {
  var rng = random.new(seed)
  loop {
    var text = "stake: 0,0\nrope: {3 + rng.below(8)}\npaddock: -2,-2 2,-2 2,2 -2,2\n"
    for i in 0..shape_count {
      turn = direction(tau * if rng.below(2) == 0 { rng.float() } else { F64(rng.below(4)) / 4.0 })
      away = vec2(between(edit rng, -3.0, 3.0), between(edit rng, 2.0, 22.0))
      kind = if rng.below(3) == 0 { "building" } else { "bed" }
      for j, outline in random_outlines(edit rng) {
        corners = outline.map(corner => (corner + away).rotate(turn))
        points = corners.map(corner => "{corner.x.to_fixed(3)},{corner.y.to_fixed(3)}")
        text.add("{kind} {"Plot".first_bytes(1 + rng.below(4))} {i}-{j}: {points.join(" ")}\n")
      }
    }

    field = Field.read(text) catch e {
      expect e.message.starts_with("the stake is")
      continue
    }

    if not Plan.new(field, 1).places.is_empty() { return field }
  }
}

pub const strip_beyond_reach = """
  stake: 0,0
  rope: 5
  paddock: -1,-1 1,-1 1,1 -1,1
  bed Beans: -15,6 15,6 15,8 -15,8
  bed Roses: 11,-1 12,-1 12,1 11,1
  """
