// The map in either kind of picture, as it's read back from the SVG. All of this is in pixels.
import math { tau }
import random
import vectors { vec2 }
import ./canvas { Canvas }
import ./field { Field }
import ./model { Spot, direction }
import ./picture
import ./plan { Plan }
import ./plan_picture
import ./reach { Reach }
import ./region { Region }
import ./report
import ./survey { Survey }
import ./viewer { Element, Svg }

pub type Kind = walk | plan

pub data Drawn {
  field: Field,
  svg: Svg,
  report: Text,              // What's printed along with the picture.
  canvas: Canvas,            // The program's choice of centre and scale.
  middle: Spot,              // The map's.
  half_size: Spot,           // From its middle to a corner.
  shapes: List<List<Spot>>,  // The corners of each bed, and then of each obstacle.
}

pub fn obstacles_in(svg: Svg) -> List<Element> {
  svg.elements.filter(element => element.get("class") is "building" | "post")
}

fn Drawn.read(field: Field, source: Str, report: Str, canvas: Canvas) -> Drawn {
  svg = Svg.read(source)
  shapes =
    (svg.children("beds") + obstacles_in(svg)).map(polygon => polygon.value("points").points())
  map = svg.children("map")[0]
  half_size = vec2(map.number("width"), map.number("height")) / 2.0
  Drawn { field, svg, report, canvas, middle: map.place() + half_size, half_size, shapes }
}

pub fn Drawn.of_walk(field: Field, seconds: F64? = none) -> Drawn {
  survey = Survey.new(field)
  words = report.write(survey, lists_corners: false)
  Drawn.read(field, picture.draw(survey, seconds), words, Canvas.new(Region.of_walk(survey)))
}

// None if the plan has no stakes, and so nothing to play.
pub fn Drawn.of_plan(plan: Plan) -> Drawn? {
  if plan.places.is_empty() { return none }
  reaches = plan.places.map(place => Reach.new(place, plan.field.yard))
  canvas = Canvas.new(Region.of_plan(plan, reaches))
  Drawn.read(plan.field, plan_picture.draw(plan), report.write_plan(plan), canvas)
}

pub fn Drawn.new(field: Field, kind: Kind, stakes: Int = 3) -> Drawn {
  match kind {
    :walk => Drawn.of_walk(field)
    :plan => Drawn.of_plan(Plan.new(field, stakes)) else panic("the field has room for a stake")
  }
}

// Where a spot of the field belongs. East is to the right, and north is up.
pub fn Drawn.pixel(self, millimetres: Spot) -> Spot {
  @middle + (millimetres - @canvas.centre).times(vec2(@canvas.scale, -@canvas.scale))
}

// Whether the pixel is more than `inset` inside the map's edge.
pub fn Drawn.is_on_map(self, pixel: Spot, inset: F64 = 0.0) -> Bool {
  room = @half_size - (pixel - @middle).abs()
  room.x > inset and room.y > inset
}

// Where each stake is marked. A plan repeats its markers in the list under the map.
pub fn Drawn.stakes(self) -> List<Spot> {
  planned = @svg.all("class", "stake")
  markers = @svg.all("r", "4.5") + planned[..planned.size / 2]
  markers.map(marker => marker.value("transform").points()[0])
}

// The rest of the report's line that starts with these words.
pub fn Drawn.reported(self, start: Str) -> Text {
  for line in @report.lines() {
    if line.strip_prefix(start) is some(rest) { return rest }
  }

  panic("the report has no such line")
}

pub fn Drawn.end_of_way(self) -> Spot? {
  way = try @svg.all("class", "way").first_where(element => element.name == "polyline")
  try way.value("points").points().last()
}

// Its label is the next element.
pub fn Drawn.scale_bar(self) -> Element {
  @svg.elements.first_where(path => path.get("d").ends_with("v-5")) else panic("there's a bar")
}

pub fn Drawn.labels(self) -> List<Element> { @svg.all("class", "label") }

// The label with these words, if the map has just one, and all of it shows.
pub fn Drawn.label(self, words: Str) -> Element? {
  [label] = @labels().filter(label => label.text == words)[..] else return none
  if label.corners().all(corner => @is_on_map(corner)) { label } else { none }
}

// The label of one of `shapes`, wherever it is. No two of them may have the same name.
pub fn Drawn.label_of(self, shape: Int) -> Element? {
  names = @field.beds.map(bed => bed.name) + @field.yard.obstacles.map(obstacle => obstacle.name)
  try @labels().first_where(label => label.text.cut(',').0 == names[shape])
}

// The two ends of the line that joins a label to its shape.
pub fn Drawn.pointer_of(self, label: Element) -> List<Spot>? {
  line = @svg.elements[label.index - 2]
  if line.get("class") == "pointer" { line.value("points").points() } else { none }
}

// The slices of grazed ground.
pub fn Drawn.grazed(self) -> List<List<Spot>> {
  groups = @svg.all("id", "grazed") + @svg.all("class", "ground")
  groups.flat_map(group => @svg.children(group.get("id"))).map(slice => slice.value("d").polygon())
}

// Spots all along a polygon's border, no more than `gap` apart.
pub fn border(polygon: [Spot], gap: F64) -> List<Spot> {
  var spots = List<Spot>()
  for i, corner in polygon {
    next = polygon[(i + 1) % polygon.size]
    count = ((next - corner).length() / gap).to_int_clamped(0, 1_000_000) + 1
    for step in 0..count { spots.push(corner.mix(next, F64(step) / F64(count))) }
  }

  spots
}

fn between(edit rng: random.Rng, low: F64, high: F64) -> F64 { low + (high - low) * rng.float() }

fn oblong(left: F64, width: F64, depth: F64) -> List<Spot> {
  [vec2(left, 0.0), vec2(left + width, 0.0), vec2(left + width, depth), vec2(left, depth)]
}

// In metres: a small plot, a long strip, a U, a triangle, or a row of plots.
fn random_outlines(edit rng: random.Rng) -> List<List<Spot>> {
  (width, depth) = (between(edit rng, 0.2, 3.0), between(edit rng, 0.2, 4.0))
  long = between(edit rng, 8.0, 60.0)
  match rng.below(5) {
    0 => [oblong(0.0, width, depth)]
    1 => [oblong(-long, long * between(edit rng, 1.0, 3.0), depth)]
    2 => {
      (outer, inner) = (long / 4.0, long / 4.0 - width / 2.0)
      arm: List<Spot> = [
        vec2(inner, 0.0),
        vec2(inner, -long),
        vec2(outer, -long),
        vec2(outer, depth),
      ]
      [arm + arm.reversed().map(corner => vec2(-corner.x, corner.y))]
    }
    3 => [[vec2(-long, 0.0), vec2(width, 0.0), vec2(depth, long)]]
    else => List.filled_by(4, i => oblong(F64(i) * (width + 0.4), width, depth))
  }
}

// Shapes of all lengths, at all angles and distances. They may overlap. A plan has room for a
// stake.
pub fn sprawling_field(seed: u32, shape_count: Int) -> Field {
  var rng = random.new(seed)
  loop {
    var text = "stake: 0,0\nrope: {3 + rng.below(8)}\npaddock: -2,-2 2,-2 2,2 -2,2\n"
    for i in 0..shape_count {
      turn = direction(tau * if rng.below(2) == 0 { rng.float() } else { F64(rng.below(4)) / 4.0 })
      away = vec2(between(edit rng, -3.0, 3.0), between(edit rng, 2.0, 22.0))
      kind = if rng.below(3) == 0 { "building" } else { "bed" }
      for j, outline in random_outlines(edit rng) {
        corners = outline.map(corner => (corner + away).rotate(turn))
        points = corners.map(corner => "{corner.x.to_fixed(3)},{corner.y.to_fixed(3)}")
        text.add("{kind} {"Plot".first_bytes(1 + rng.below(4))} {i}-{j}: {points.join(" ")}\n")
      }
    }

    field = Field.read(text) catch e {
      expect e.message.starts_with("the stake is")
      continue
    }

    if not Plan.new(field, 1).places.is_empty() { return field }
  }
}

pub const strip_beyond_reach = """
  stake: 0,0
  rope: 5
  paddock: -1,-1 1,-1 1,1 -1,1
  bed Beans: -15,6 15,6 15,8 -15,8
  bed Roses: 11,-1 12,-1 12,1 11,1
  """

pub const barn_and_sty = """
  stake: 0,0
  rope: 6
  building Barn: -3,4 3,4 3,6 -3,6
  building Sty: -4,-3 4,-3 4,-7 -4,-7
  bed: 9,0 10,0 10,1
  """
