// The SVG of a walk: a heading, the map of the field, a gauge of the rope and a key.
import vectors { vec2 }
import ./animation
import ./art
import ./canvas { Canvas, margin, width }
import ./film { Film }
import ./garden
import ./geometry { Sense, Spot }
import ./label { Label }
import ./layout { Layout }
import ./metres
import ./page { Page }
import ./plane { Box, Line }
import ./region { Region }
import ./report
import ./scale_bar { ScaleBar }
import ./survey { Survey }
import ./svg { pair, text_at }

const grazed_colour = "#e3d88f"
const eaten_colour = "#e03131"
const footer_height = 84.0
const stake_radius = 4.5

fn summary(survey: Survey) -> Text {
  (rope, area) = (metres.show(survey.field.rope), report.area(survey.square_metres))
  "On {rope} m of rope, the goat grazes about {area}. {report.suggestion(survey)}"
}

const badge_width = 230.0

fn badge(survey: Survey) -> Text {
  left = width - margin - badge_width
  colour = if survey.is_safe() { "#2b8a3e" } else { "#c92a2a" }
  """
    <rect x="{left}" y="18" width="{badge_width}" height="32" rx="16" fill="{colour}"/>
    {text_at(vec2(left + badge_width / 2.0, 39.0), "badge", report.verdict(survey))}
    """
}

// Each slice is stroked too, or hairlines would show between them.
fn grazed_grass(canvas: Canvas, film: Film) -> Text {
  """
    <g fill="{grazed_colour}" stroke="{grazed_colour}">
    <g id="grazed" stroke-width=".9" stroke-linejoin="round">
    {animation.grazed_slices(canvas, film)}</g></g>

    """
}

// Where the grazed ground covers a bed, it's drawn again in red. Safe beds are left out of that,
// since the stroke would stain one that's just beyond reach.
fn stain(canvas: Canvas, survey: Survey) -> Text {
  var in_reach = ""
  for i, bed in survey.field.beds {
    if garden.is_in_reach(survey.ways[i], survey.field.rope) {
      in_reach.add(page.bed_polygon(canvas, bed))
    }
  }

  """
    <clipPath id="in-reach">{in_reach}</clipPath>
    <use href="#grazed" clip-path="url(#in-reach)" fill="{eaten_colour}" stroke="{eaten_colour}" opacity=".8"/>

    """
}

// The shortest way to the nearest bed, which is what sets the suggested length.
fn nearest_way(canvas: Canvas, survey: Survey) -> Text {
  ways = survey.ways.filter_map(way => way)
  nearest = ways.min_by(way => way.length) else return ""
  "<polyline class=\"way\" points=\"{nearest.spots().map(spot => svg.at(canvas, spot)).join(" ")}\"/>\n"
}

// Labels keep clear of the stake and the flags, and of the goat and rope in the still picture.
fn layout_for(canvas: Canvas, survey: Survey, film: Film) -> Layout {
  last = film.frames[film.frames.size - 1]
  rope = Line { from: canvas.pixel(last.pivot.spot()), to: canvas.pixel(last.goat) }
  on_stake = Box.about(canvas.pixel(survey.field.stake.at.spot()), stake_radius + 1.0)
  flags = survey.laps.map(lap => art.flag_box(canvas.pixel(lap.limit.goat)))
  other_marks = flags + [art.goat_box(rope.to)]
  Layout.new(survey.field, canvas, [on_stake], other_marks, [rope])
}

// The nearest bed has first choice, and walled-off ones have last.
fn labels(canvas: Canvas, survey: Survey, film: Film) -> Text {
  (field, ways) = (survey.field, survey.ways)
  var layout = layout_for(canvas, survey, film)
  var found = List<Label>()
  for i in List.filled_by(ways.size, i => i).sorted_by(i => ways[i]?.length else Int.max_value()) {
    distance = if ways[i] is some(way) { ", {metres.show_micrometres(way.length)} m" } else { "" }
    found.push(layout.name_bed(i, field.beds[i].name + distance) else continue)
  }

  (layout.name_obstacles() + found).map(label => label.svg()).join("")
}

fn flag(pixel: Spot, sense: Sense) -> Text {
  "<use href=\"#flag\" transform=\"translate({pair(pixel)})\" class=\"{sense}\"/>\n"
}

fn stake(canvas: Canvas, survey: Survey) -> Text {
  at = svg.at(canvas, survey.field.stake.at.spot())
  "<circle transform=\"translate({at})\" r=\"{stake_radius}\" fill=\"#3b3226\" stroke=\"#fffaf0\" stroke-width=\"2\"/>\n"
}

fn key(top: F64) -> Text {
  swatch = "width=\"18\" height=\"14\" y=\"{top - 12.0}\" rx=\"3\""
  "<rect x=\"{margin}\" {swatch} fill=\"{grazed_colour}\"/>\n"
    + text_at(vec2(margin + 24.0, top), "key", "grazed")
    + "<rect x=\"124\" {swatch} fill=\"{eaten_colour}\"/>\n"
    + text_at(vec2(148.0, top), "key", "eaten flowers")
    + "<path class=\"way\" d=\"M272,{top - 5.0}h16\"/>\n"
    + text_at(vec2(294.0, top), "key", "way to the nearest bed")
    + flag(vec2(490.0, top + 4.0), :anticlockwise)
    + text_at(vec2(510.0, top), "key", "anticlockwise limit")
    + flag(vec2(670.0, top + 4.0), :clockwise)
    + text_at(vec2(690.0, top), "key", "clockwise limit")
}

// With no `seconds`, the goat goes at its own pace.
pub fn draw(survey: Survey, seconds: F64? = none) -> Text {
  canvas = Canvas.new(Region.of_walk(survey))
  film = Film.new(survey.laps, canvas.scale, seconds)
  height = canvas.map_bottom() + footer_height
  flags = survey.laps.map(lap => flag(canvas.pixel(lap.limit.goat), lap.sense)).join("")
  map = """
    {grazed_grass(canvas, film)}<rect {svg.map_place(canvas)} fill="url(#tufts)"/>
    {page.beds(canvas, survey.field.beds)}{stain(canvas, survey)}
    {page.obstacles(canvas, survey.field.yard)}{nearest_way(canvas, survey)}{labels(canvas, survey, film)}
    {flags}{ScaleBar.new(canvas).svg("#fffaf0")}{stake(canvas, survey)}
    """
  Page {
    canvas,
    height,
    paper_colour: "#fffaf0",
    map_colour: "#6aa84f",
    title: "{report.verdict(survey)} {report.suggestion(survey)}",
    heading: "The Goat's Winding Rope",
    summary: summary(survey),
    badge: badge(survey),
    map,
    overlay: animation.rope_and_goat(canvas, film, survey.field) + key(height - 18.0),
  }.svg()
}
