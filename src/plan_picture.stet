// The SVG of a plan: a heading, the map of the paddock, a key and a list of the stakes. Its colours
// are pale, since it's meant to be printed.
import vectors { vec2 }
import ./animation { shown_from }
import ./canvas { Canvas, map_width, margin }
import ./film { Schedule }
import ./geometry { Spot }
import ./label { Label }
import ./layout { Layout }
import ./metres
import ./page { Page }
import ./plan { Place, Plan }
import ./plane { Box }
import ./reach { Reach }
import ./region { Region }
import ./report
import ./scale_bar { ScaleBar }
import ./svg { pair, text_at }

table Colour | ground: Str | ink: Str {
  straw      | "#f5e08c"   | "#8a6d00"
  blue       | "#b5d8f7"   | "#1864ab"
  orange     | "#ffc999"   | "#b8480a"
  violet     | "#d5c6fa"   | "#5f3dc4"
  teal       | "#9fe3dc"   | "#0b7285"
  pink       | "#f9c4dc"   | "#a61e4d"
  brown      | "#dcc3a5"   | "#6b4423"
  grey       | "#ccd2d9"   | "#3d4650"
}

// Once every colour is used, a stake takes the one whose ground is farthest from its own.
fn colours_for(places: [Place]) -> List<Colour> {
  var colours = List<Colour>()
  for place in places {
    var gaps = List.filled(Colour.all.size, F64.infinity())
    for i, colour in colours {
      apart = place.stake.at.to(places[i].stake.at).vector().length()
      gaps[Int(colour)] = min(gaps[Int(colour)], apart - F64(places[i].rope))
    }

    colours.push(Colour.all.min_by(colour => -gaps[Int(colour)]) else panic("there are colours"))
  }

  colours
}

const marker_radius = 9.0
const row_height = 24.0

// Without this, a browser prints only the stakes that have appeared so far.
const print_style = `<style>@media print { g { visibility: visible !important } }</style>`

// `reaches` and `colours` have one for each of the plan's places.
data Sheet {
  plan: read Plan,
  reaches: List<Reach>,
  colours: List<Colour>,
  canvas: Canvas,
  schedule: Schedule,
}

fn Sheet.new(plan: Plan, seconds: F64?) -> Sheet {
  reaches = plan.places.map(place => Reach.new(place, plan.field.yard))
  canvas = Canvas.new(Region.of_plan(plan, reaches))
  schedule = Schedule.new(plan.places.size, seconds)
  Sheet { plan, reaches, colours: colours_for(plan.places), canvas, schedule }
}

// Draws something for each stake, to appear when that stake does.
fn Sheet.in_turn(self, part: fn(Size) -> Text) -> List<Text> {
  List.filled_by(
    @plan.places.size,
    i => shown_from(@schedule.seconds, @schedule.starts[i], part(i)),
  )
}

// Later ground goes under earlier ground, so that a stake's colour shows only on its fresh grass.
// Each slice is stroked too, or hairlines would show between them.
fn Sheet.ground(self) -> Text {
  layers = @in_turn(i => {
    slices =
      @reaches[i].slices.map(move => "<path d=\"{svg.swept(@canvas, move, move.to)}\"/>\n").join("")
    paint = "fill=\"{@colours[i].ground}\" stroke=\"{@colours[i].ground}\""
    "<g id=\"ground-{i + 1}\" class=\"ground\" {paint}>\n{slices}</g>\n"
  })

  "<g stroke-width=\".9\" stroke-linejoin=\"round\">\n{layers.reversed().join("")}</g>\n"
}

// The end of each rope, which shows how far it goes over earlier grazing.
fn Sheet.rims(self) -> Text {
  rims = @in_turn(i => {
    edge = @reaches[i].edge(1.0 / @canvas.scale, @plan.field.yard)
    arcs = edge.map(move => svg.rim(@canvas, move)).join("")
    "<path class=\"rim\" d=\"{arcs}\" fill=\"none\" stroke=\"{@colours[i].ink}\"/>\n"
  })

  rims.join("")
}

fn Sheet.marker(self, pixel: Spot, index: Size) -> Text {
  size = if index + 1 < 100 { 11 } else { 8 }
  """
    <g class="stake" transform="translate({pair(pixel)})">
    <circle r="{marker_radius}" fill="{@colours[index].ink}" stroke="#fffaf0"/>
    <text class="badge" y=".36em" style="font-size: {size}px">{index + 1}</text></g>

    """
}

fn Sheet.stake_pixel(self, place: Place) -> Spot { @canvas.pixel(place.stake.at.spot()) }

// The beds have first choice of room, then the ropes, and then the obstacles.
fn Sheet.labels_and_stakes(self) -> Text {
  (field, places) = (@plan.field, @plan.places)
  markers = places.map(place => Box.about(@stake_pixel(place), marker_radius))
  var layout = Layout.new(field, @canvas, markers)
  var on_beds = List<Label>(), ropes = List<Label?>()
  for i, bed in field.beds { on_beds.push(layout.name_bed(i, bed.name) else continue) }
  for i, place in places {
    ropes.push(layout.label_stake(i, "{metres.show(place.rope)} m"))
  }

  names = (layout.name_obstacles() + on_beds).map(label => label.svg())
  stakes = @in_turn(i => @marker(@stake_pixel(places[i]), i) + (ropes[i]?.svg() else ""))
  (names + stakes).join("")
}

const key_lines = [
  "A stake's colour fills its fresh grass, and its line marks the rope's end. Green is ungrazed.",
  "The paddock is dashed. North is at the top, and places are metres east and north of 0,0.",
]

fn Sheet.key(self) -> Text {
  top = @canvas.map_bottom() + 24.0
  List
    .filled_by(key_lines.size, i => text_at(vec2(margin, top + 20.0 * F64(i)), "key", key_lines[i]))
    .join("")
}

// The list has two columns.
fn Sheet.row_count(self) -> Int { @plan.places.size.ceil_div(2) }

fn Sheet.row_middle(self, row: Int) -> F64 { @canvas.map_bottom() + 70.0 + F64(row) * row_height }

fn Sheet.list(self) -> Text {
  entries = @in_turn(i => {
    place = @plan.places[i]
    left = vec2(margin + F64(i / @row_count()) * map_width / 2.0, @row_middle(i % @row_count()))
    words = "{report.stake_and_rope(place)}: {place.fresh.size} m² fresh"
    @marker(left + vec2(marker_radius, 0.0), i) + text_at(left + vec2(26.0, 5.0), "entry", words)
  })

  entries.join("")
}

// With no `seconds`, the stakes appear at their own pace.
pub fn draw(plan: Plan, seconds: F64? = none) -> Text {
  sheet = Sheet.new(plan, seconds)
  (field, canvas) = (plan.field, sheet.canvas)
  (paddock, total) = (svg.points(canvas, plan.paddock.outline), report.plan_total(plan))
  map = """
    <polygon points="{paddock}" fill="#9ccb84"/>
    {sheet.ground()}{sheet.rims()}
    {page.beds(canvas, field.beds)}{page.obstacles(canvas, field.yard)}
    <polygon id="paddock" points="{paddock}" fill="none" stroke="#3b3226" stroke-width="2" stroke-dasharray="8 5"/>
    {ScaleBar.new(canvas).svg("#3b3226")}{sheet.labels_and_stakes()}
    """
  Page {
    canvas,
    height: sheet.row_middle(sheet.row_count()),
    paper_colour: "#fff",
    map_colour: "#f6f6f0",
    title: total,
    heading: "Where to Move the Stake",
    summary: total,
    style: "{print_style}\n",
    map,
    overlay: sheet.key() + sheet.list(),
  }.svg()
}
