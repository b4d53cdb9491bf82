// The parts of the picture that move, as SMIL. Their plain attributes give the end of the film, so
// a viewer that can't animate shows all the grazed grass.
import vectors { vec2 }
import ./canvas { Canvas, map_width, margin }
import ./field { Field }
import ./film { Film, Frame, Wrap }
import ./lettering { roughly_fits }
import ./svg { number, text_at }

// A value, and the time that it's reached.
type Key = (F64, Text)

fn timing(seconds: F64, keys: [Key]) -> Text {
  times = keys.map(((time, _)) => time.to_fixed(7).without_trailing_zeros()).join(";")
  values = keys.map(((_, value)) => value).join(";")
  "dur=\"{seconds.to_fixed(2)}s\" repeatCount=\"indefinite\" keyTimes=\"{times}\" values=\"{values}\""
}

fn visibility(seconds: F64, keys: [Key]) -> Text {
  "<animate attributeName=\"visibility\" calcMode=\"discrete\" {timing(seconds, keys)}/>"
}

fn shown_between(film: Film, start: F64, end: F64, content: Str) -> Text {
  keys: List<Key> = [(0.0, "hidden"), (start, "visible"), (end, "hidden")]
  "<g visibility=\"hidden\">{visibility(film.seconds, keys)}\n{content}</g>\n"
}

// Content that appears at `start`, and stays to the end and in the still picture.
pub fn shown_from(seconds: F64, start: F64, content: Str) -> Text {
  "<g>{visibility(seconds, [(0.0, "hidden"), (start, "visible")])}\n{content}</g>\n"
}

// A path for each bite, which is empty at first, and then opens like a fan behind the rope.
pub fn grazed_slices(canvas: Canvas, film: Film) -> Text {
  var slices = ""
  for bite in film.bites {
    (move, frames) = (bite.move, film.frames[bite.first_frame..=bite.last_frame])
    empty = svg.unswept(canvas, move)
    whole = svg.swept(canvas, move, move.to)
    var keys: List<Key> = [(0.0, empty), (frames[0].time, empty)]
    for frame in frames {
      keys.push((frame.time, svg.swept(canvas, move, frame.goat - move.pivot.spot())))
    }

    keys.push((1.0, whole))
    slices.add(
      "<path d=\"{whole}\"><animate attributeName=\"d\" {timing(film.seconds, keys)}/></path>\n"
    )
  }

  slices
}

// The gauge is the rope laid out straight, with the wound spans on the left.
const gauge_left = margin + 120.0
const gauge_width = map_width - 120.0

fn gauge_top(canvas: Canvas) -> F64 { canvas.map_bottom() + 14.0 }

fn gauge_bar(canvas: Canvas, class: Str, left: F64, width: F64) -> Text {
  place = "x=\"{number(left)}\" y=\"{gauge_top(canvas)}\""
  "<rect class=\"{class}\" {place} width=\"{number(width)}\" height=\"22\"/>\n"
}

fn gauge(canvas: Canvas, film: Film) -> Text {
  baseline = gauge_top(canvas) + 16.0
  captions = film.lap_times.map(((sense, start, end)) => {
    shown_between(film, start, end, text_at(vec2(margin, baseline), "lap {sense}", sense.name))
  })

  gauge_bar(canvas, "free", gauge_left, gauge_width)
    + text_at(vec2(gauge_left + gauge_width - 42.0, baseline), "span", "free rope")
    + captions.join("")
}

// A wound span, on the map and on the gauge.
fn wound_span(canvas: Canvas, field: Field, wrap: Wrap) -> Text {
  corner = svg.at(canvas, wrap.hold.corner.anchor.at.spot())
  pixels_each = gauge_width / F64(field.rope * 1000)
  left = gauge_left + F64(wrap.wound_before) * pixels_each
  width = F64(wrap.hold.span) * pixels_each
  var span = "<polyline class=\"wound\" points=\"{svg.at(canvas, wrap.from.spot())} {corner}\"/>\n"
  span.add("<circle class=\"catch\" transform=\"translate({corner})\" r=\"3\"/>\n")
  span.add(gauge_bar(canvas, "held", left, width))

  words = "to {field.yard.obstacles[wrap.hold.corner.obstacle].name}"
  if roughly_fits(words, width) {
    span.add(text_at(vec2(left + width / 2.0, gauge_top(canvas) + 16.0), "span", words))
  }

  span
}

fn free_end(canvas: Canvas, frame: Frame) -> Text {
  "{svg.at(canvas, frame.pivot.spot())} {svg.at(canvas, frame.goat)}"
}

// The goat is drawn facing east, and is mirrored while it goes west.
fn facings(canvas: Canvas, film: Film) -> List<Key> {
  var keys: List<Key> = [(0.0, "1 1")]
  for i in 1..film.frames.size {
    eastward = (film.frames[i].goat.x - film.frames[i - 1].goat.x) * canvas.scale
    facing = if eastward > 0.0 { "1 1" } else { "-1 1" }
    if eastward.abs() > 0.5 and facing != keys[keys.size - 1].1 {
      keys.push((film.frames[i - 1].time, facing))
    }
  }

  keys
}

pub fn rope_and_goat(canvas: Canvas, film: Film, field: Field) -> Text {
  spans = film.wraps.map(wrap => {
    shown_between(film, wrap.caught_at, wrap.released_at, wound_span(canvas, field, wrap))
  })

  last = film.frames[film.frames.size - 1]
  ends = film.frames.map(frame => (frame.time, free_end(canvas, frame)))
  places = film.frames.map(frame => (frame.time, svg.at(canvas, frame.goat)))
  """
    {gauge(canvas, film)}{spans.join("")}<polyline id="free-end" class="rope" points="{free_end(canvas, last)}">
    <animate attributeName="points" {timing(film.seconds, ends)}/></polyline>
    <g transform="translate({svg.at(canvas, last.goat)})">
    <animateTransform attributeName="transform" type="translate" {timing(film.seconds, places)}/>
    <use href="#goat">
    <animateTransform attributeName="transform" type="scale" calcMode="discrete" {timing(film.seconds, facings(canvas, film))}/>
    </use></g>

    """
}
