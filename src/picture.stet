// The SVG: a heading, the map of the field, a gauge of the rope and a key.
import vectors { vec2 }
import ./animation
import ./canvas { Canvas, margin, width }
import ./film { Film }
import ./garden
import ./geometry { Sense, Spot }
import ./label { Label }
import ./layout { Layout }
import ./metres
import ./plane { Box, Line }
import ./region { Region }
import ./report
import ./survey { Survey }
import ./svg { escaped, number, pair, text_at }
import ./yard { Yard }

// The styles, the patterns and the goat.
pub const art: Str = embed "art.svg"

const grazed_colour = "#e3d88f"
const eaten_colour = "#e03131"
const footer_height = 84.0
const stake_radius = 4.5

fn heading(survey: Survey) -> Text {
  area = report.area(survey.square_metres)
  summary = "On {metres.show(survey.field.rope)} m of rope, the goat grazes about {area}."
  colour = if survey.is_safe() { "#2b8a3e" } else { "#c92a2a" }
  badge = """
    <rect x="{width - margin - 230.0}" y="18" width="230" height="32" rx="16" fill="{colour}"/>

    """
  text_at(vec2(margin, 43.0), "title", "The Goat's Winding Rope")
    + text_at(vec2(margin, 72.0), "summary", "{summary} {report.suggestion(survey)}")
    + badge
    + text_at(vec2(width - margin - 115.0, 39.0), "badge", report.verdict(survey))
}

// Each slice is stroked too, or hairlines would show between them.
fn grazed_grass(canvas: Canvas, film: Film) -> Text {
  """
    <g fill="{grazed_colour}" stroke="{grazed_colour}">
    <g id="grazed" stroke-width=".9" stroke-linejoin="round">
    {animation.grazed_slices(canvas, film)}</g></g>

    """
}

// Where the grazed ground covers a bed, it's drawn again in red. Safe beds are left out of that,
// since the stroke would stain one that's just beyond reach.
fn beds(canvas: Canvas, survey: Survey) -> Text {
  var all = "", in_reach = ""
  for i, bed in survey.field.beds {
    polygon = "<polygon points=\"{svg.points(canvas, bed.outline)}\"/>\n"
    all.add(polygon)
    if garden.is_in_reach(survey.ways[i], survey.field.rope) { in_reach.add(polygon) }
  }

  """
    <g id="beds" fill="url(#flowers)" stroke="#3e2c20" stroke-width="1.5">
    {all}</g>
    <clipPath id="in-reach">{in_reach}</clipPath>
    <use href="#grazed" clip-path="url(#in-reach)" fill="{eaten_colour}" stroke="{eaten_colour}" opacity=".8"/>

    """
}

pub fn obstacles(canvas: Canvas, yard: Yard) -> Text {
  yard.obstacles
    .map(obstacle => {
      "<polygon class=\"{obstacle.kind}\" points=\"{svg.points(canvas, obstacle.outline)}\"/>\n"
    })
    .join("")
}

// The shortest way to the nearest bed, which is what sets the suggested length.
fn nearest_way(canvas: Canvas, survey: Survey) -> Text {
  ways = survey.ways.filter_map(way => way)
  nearest = ways.min_by(way => way.length) else return ""
  "<polyline class=\"way\" points=\"{nearest.spots().map(spot => svg.at(canvas, spot)).join(" ")}\"/>\n"
}

// Labels keep clear of the stake and the flags, and of the goat and rope in the still picture.
fn layout_for(canvas: Canvas, survey: Survey, film: Film) -> Layout {
  last = film.frames[film.frames.size - 1]
  rope = Line { from: canvas.pixel(last.pivot.spot()), to: canvas.pixel(last.goat) }
  goat = Box.around([rope.to]).grown(vec2(31.0, 22.0))
  on_stake = Box.about(canvas.pixel(survey.field.stake.at.spot()), stake_radius + 1.0)
  flags = survey.laps.map(lap => Box.about(canvas.pixel(lap.limit.goat) + vec2(7.0, -10.0), 10.0))
  Layout.new(survey.field, canvas, flags + [on_stake, goat], ScaleBar.new(canvas).box(), [rope])
}

// The nearest bed has first choice, and walled-off ones have last.
fn labels(canvas: Canvas, survey: Survey, film: Film) -> Text {
  (field, ways) = (survey.field, survey.ways)
  var layout = layout_for(canvas, survey, film)
  var found = List<Label>()
  for i in List.filled_by(ways.size, i => i).sorted_by(i => ways[i]?.length else Int.max_value()) {
    distance = if ways[i] is some(way) { ", {metres.show_micrometres(way.length)} m" } else { "" }
    found.push(layout.name_bed(i, field.beds[i].name + distance) else continue)
  }

  (layout.name_obstacles() + found).map(label => label.svg()).join("")
}

fn flag(pixel: Spot, sense: Sense) -> Text {
  "<use href=\"#flag\" transform=\"translate({pair(pixel)})\" class=\"{sense}\"/>\n"
}

fn stake(canvas: Canvas, survey: Survey) -> Text {
  at = svg.at(canvas, survey.field.stake.at.spot())
  "<circle transform=\"translate({at})\" r=\"{stake_radius}\" fill=\"#3b3226\" stroke=\"#fffaf0\" stroke-width=\"2\"/>\n"
}

// A bar of 1, 2 or 5 times a power of ten millimetres.
pub data ScaleBar { left: Spot, pixels: F64, label: Label }

pub fn ScaleBar.new(canvas: Canvas) -> ScaleBar {
  most = 140.0 / canvas.scale
  power = (10.0).pow(most.log10().floor())
  length = power * if most >= 5.0 * power { 5.0 } else if most >= 2.0 * power { 2.0 } else { 1.0 }
  left = vec2(margin + 18.0, canvas.map_bottom() - 16.0)
  pixels = length * canvas.scale
  words = "{(length / 1000.0).to_fixed(6).without_trailing_zeros()} m"
  ScaleBar { left, pixels, label: Label.new(left + vec2(pixels / 2.0, -6.0), words) }
}

// Round the bar and its label.
pub fn ScaleBar.box(self) -> Box {
  Box.around([@left, @left + vec2(@pixels, 6.0), @label.box().low, @label.box().high])
}

pub fn ScaleBar.svg(self, colour: Str) -> Text {
  "<path d=\"M{pair(@left)}v5h{number(@pixels)}v-5\" fill=\"none\" stroke=\"{colour}\" stroke-width=\"2\"/>\n"
    + @label.svg()
}

fn key(top: F64) -> Text {
  swatch = "width=\"18\" height=\"14\" y=\"{top - 12.0}\" rx=\"3\""
  "<rect x=\"{margin}\" {swatch} fill=\"{grazed_colour}\"/>\n"
    + text_at(vec2(margin + 24.0, top), "key", "grazed")
    + "<rect x=\"124\" {swatch} fill=\"{eaten_colour}\"/>\n"
    + text_at(vec2(148.0, top), "key", "eaten flowers")
    + "<path class=\"way\" d=\"M272,{top - 5.0}h16\"/>\n"
    + text_at(vec2(294.0, top), "key", "way to the nearest bed")
    + flag(vec2(490.0, top + 4.0), :anticlockwise)
    + text_at(vec2(510.0, top), "key", "anticlockwise limit")
    + flag(vec2(670.0, top + 4.0), :clockwise)
    + text_at(vec2(690.0, top), "key", "clockwise limit")
}

// With no `seconds`, the goat goes at its own pace.
pub fn draw(survey: Survey, seconds: F64? = none) -> Text {
  canvas = Canvas.new(Region.of_walk(survey))
  film = Film.new(survey.laps, canvas.scale, seconds)
  height = canvas.map_bottom() + footer_height
  map = svg.map_place(canvas)
  flags = survey.laps.map(lap => flag(canvas.pixel(lap.limit.goat), lap.sense)).join("")
  """
    <svg xmlns="http://www.w3.org/2000/svg" width="{width}" height="{height}" viewBox="0 0 {width} {height}">
    <title>{escaped(report.verdict(survey))} {escaped(report.suggestion(survey))}</title>
    {art}<rect width="{width}" height="{height}" fill="#fffaf0"/>
    {heading(survey)}<clipPath id="map"><rect {map} rx="12"/></clipPath>
    <g clip-path="url(#map)">
    <rect {map} fill="#6aa84f"/>
    {grazed_grass(canvas, film)}<rect {map} fill="url(#tufts)"/>
    {beds(canvas, survey)}
    {obstacles(canvas, survey.field.yard)}{nearest_way(canvas, survey)}{labels(canvas, survey, film)}
    {flags}{ScaleBar.new(canvas).svg("#fffaf0")}{stake(canvas, survey)}</g>
    {animation.rope_and_goat(canvas, film, survey.field)}{key(height - 18.0)}</svg>

    """
}
