// Reads an SVG back and plays it, by the rules of SVG and SMIL. It shares no code with the drawing.
import math { tau }
import vectors { vec2 }
import ./model { Spot, direction }

// Positions are written to a tenth of a pixel, and an arc goes by three of them.
pub const rounding = 0.15

pub fn is_near(a: Spot, b: Spot, pixels: F64 = rounding) -> Bool { (a - b).length() < pixels }

// The letters of an attribute, such as a path's commands, and its numbers.
pub data Value { letters: Text, numbers: List<F64> }

pub fn Value.read(text: Str) -> Value {
  var letters = "", digits = ""
  for c in text.chars {
    if c is 'a'..='z' | 'A'..='Z' { letters.push_char(c) }
    digits.push_char(if c is '0'..='9' | '.' | '-' { c } else { ' ' })
  }

  Value { letters, numbers: digits.words().map(word => word.to_float() else panic("not a number")) }
}

pub fn Value.points(self) -> List<Spot> { @numbers.chunks(2).map(pair => vec2(pair[0], pair[1])) }

pub data Animation { times: List<F64>, values: List<Value>, is_discrete: Bool }

fn Animation.at(self, time: F64) -> Value {
  next = @times.partition_point(key => key <= time)
  if @is_discrete { return @values[next - 1] }

  (before, after) = (@values[next - 1], @values[next])
  expect before.letters == after.letters
  share = (time - @times[next - 1]) / (@times[next] - @times[next - 1])
  numbers = List.filled_by(before.numbers.size, i => {
    before.numbers[i] + (after.numbers[i] - before.numbers[i]) * share
  })

  Value { letters: before.letters, numbers }
}

// `index` and `parent` are positions in the picture.
pub data Element {
  index: Int,
  parent: Int?,
  name: Text,
  attributes: Map<Text, Text>,
  text: Text,
  animations: Map<Text, Animation> = Map(),
}

pub fn Element.get(self, attribute: Str) -> Text { @attributes.get(attribute) else "" }

// With no time, this is what a viewer that can't animate shows.
pub fn Element.value(self, attribute: Str, time: F64? = none) -> Value {
  if time is some(now) and @animations.get(attribute) is some(animation) {
    return animation.at(now)
  }

  Value.read(@get(attribute))
}

pub fn Element.number(self, attribute: Str) -> F64 { @value(attribute).numbers[0] }

pub fn Element.place(self) -> Spot { vec2(@number("x"), @number("y")) }

// A browser ignores an animation whose times are amiss, and says nothing.
fn Element.animation(self) -> Animation {
  times = Value.read(@get("keyTimes")).numbers
  values = @get("values").split(';').map(text => Value.read(text))
  is_discrete = @get("calcMode") == "discrete"
  expect times.size == values.size and times == times.sorted_by(time => time)
  expect times[0] == 0.0 and times.all(time => time <= 1.0) and (is_discrete or times.has(1.0))
  expect @get("repeatCount") == "indefinite"
  Animation { times, values, is_discrete }
}

pub data Svg { elements: List<Element> }

pub fn Svg.read(source: Str) -> Svg {
  var elements = List<Element>(), open = List<Int>()
  for piece in source.split('<') {
    (tag, some(content)) = piece.cut('>') else continue
    if tag.strip_prefix("/") is some(closed) {
      expect open.pop() is some(index) and elements[index].name == closed
      continue
    }

    (name, rest) = tag.cut(' ')
    parts = (rest else "").split('"').list()
    var attributes = Map<Text, Text>()
    for i in 1..parts.size by 2 { attributes[parts[i - 1].trim().trim_suffix("=")] = parts[i] }

    text = content.replace("&#39;", "'")
    element = Element { index: elements.size, parent: open.last(), name, attributes, text }
    if name.starts_with("animate") and element.parent is some(parent) {
      elements[parent].animations[element.get("attributeName")] = element.animation()
    }

    if not tag.ends_with("/") { open.push(element.index) }
    elements.push(element)
  }

  expect open.is_empty()

  // Times are shares of a duration, so the animations keep in step only if they all have the same.
  expect Set.of(elements.filter_map(element => element.attributes.get("dur"))).size == 1
  Svg { elements }
}

pub fn Svg.all(self, attribute: Str, value: Str) -> List<Element> {
  @elements.filter(element => element.get(attribute) == value)
}

pub fn Svg.only(self, attribute: Str, value: Str) -> Element {
  found = @all(attribute, value)
  expect found.size == 1
  found[0]
}

pub fn Svg.children(self, id: Str) -> List<Element> {
  parent = @only("id", id).index
  @elements.filter(element => element.parent == parent)
}

pub fn Svg.visible(self, class: Str, time: F64?) -> List<Element> {
  @all("class", class).filter(element => {
    element.parent is some(group) and @elements[group].value("visibility", time).letters != "hidden"
  })
}

// In Chromium, a label's letters are about 7.5 pixels wide, and go from 10 above the baseline to 3
// below.
pub fn Element.half_size(self) -> Spot { vec2(3.75 * F64(@text.char_count()), 6.5) }

pub fn Element.middle(self) -> Spot { @place() - vec2(0.0, 3.5) }

pub fn Element.corners(self) -> List<Spot> {
  signs = [vec2(-1.0, -1.0), vec2(1.0, -1.0), vec2(1.0, 1.0), vec2(-1.0, 1.0)]
  signs.map(sign => @middle() + @half_size().times(sign))
}

// Whether a label's letters come within `gap` of a pixel, each way.
pub fn Element.covers(self, pixel: Spot, gap: Spot) -> Bool {
  (apart, reach) = ((pixel - @middle()).abs(), @half_size() + gap)
  apart.x < reach.x and apart.y < reach.y
}

pub fn Element.overprints(self, other: Element) -> Bool {
  @index != other.index and @covers(other.middle(), other.half_size())
}

// Spots along an arc. Its flags choose one of two circles through its ends, and a way round that.
fn arc(from: Spot, to: Spot, radius: F64, is_large: Bool, is_sweep: Bool) -> List<Spot> {
  half = (to - from) / 2.0
  across = half.perpendicular().normalize() else return [from]
  depth = max(radius * radius - half.length_squared(), 0.0).sqrt()
  centre = from + half + across * if is_large == is_sweep { -depth } else { depth }
  (start, end) = (from - centre, to - centre)
  var angle = start.cross(end).atan2(start.dot(end))
  if is_sweep and angle < 0.0 { angle += tau }
  if not is_sweep and angle > 0.0 { angle -= tau }
  steps = (angle.abs() * 50.0).ceil().to_int_clamped(1, 400)
  List.filled_by(steps + 1, i => centre + start.rotate(direction(angle * F64(i) / F64(steps))))
}

// The corners of the polygon that a path fills.
pub fn Value.polygon(self) -> List<Spot> {
  if @letters == "MLLZ" { return @points() }
  [x, y, from_x, from_y, radius, other_radius, _, large, sweep, to_x, to_y] =
    @numbers[..] else panic("not a slice")
  expect @letters == "MLAZ" and radius == other_radius
  [vec2(x, y)] + arc(vec2(from_x, from_y), vec2(to_x, to_y), radius, large != 0.0, sweep != 0.0)
}

// How far a pixel is inside a polygon. It's negative outside.
pub fn depth_in(polygon: [Spot], pixel: Spot) -> F64 {
  var nearest = F64.infinity(), is_inside = false
  for i, corner in polygon {
    (a, b) = (corner - pixel, polygon[(i + 1) % polygon.size] - pixel)
    share = if a == b { 0.0 } else { (a.dot(a - b) / (a - b).length_squared()).clamp(0.0, 1.0) }
    nearest = min(nearest, a.mix(b, share).length())
    if (a.y < 0.0) != (b.y < 0.0) and (a.cross(b) > 0.0) == (a.y < b.y) {
      is_inside = not is_inside
    }
  }

  if is_inside { nearest } else { -nearest }
}

pub fn deepest(shading: [List<Spot>], pixel: Spot) -> F64 {
  shading.map(polygon => depth_in(polygon, pixel)).max_by(depth => depth) else -F64.infinity()
}
