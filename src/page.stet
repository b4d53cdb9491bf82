// What the two pictures share: a page with a heading and a map, and the field's shapes on that map.
import vectors { vec2 }
import ./art
import ./canvas { Canvas, margin, width }
import ./field { Bed }
import ./svg { escaped, text_at }
import ./yard { Yard }

pub data Page {
  canvas: Canvas,
  height: F64,
  paper_colour: Str,
  map_colour: Str,

  // These are plain words. A browser shows `title` on its tab.
  title: Text,
  heading: Text,
  summary: Text,

  // These are SVG. `map` is cut off at the map's edge, and `overlay` is drawn last, anywhere.
  style: Text = "",
  badge: Text = "",
  map: Text,
  overlay: Text,
}

pub fn Page.svg(self) -> Text {
  place = svg.map_place(@canvas)
  words = text_at(vec2(margin, 43.0), "title", @heading)
    + text_at(vec2(margin, 72.0), "summary", @summary)
  """
    <svg xmlns="http://www.w3.org/2000/svg" width="{width}" height="{@height}" viewBox="0 0 {width} {@height}">
    <title>{escaped(@title)}</title>
    {art.definitions}{@style}<rect width="{width}" height="{@height}" fill="{@paper_colour}"/>
    {words}{@badge}<clipPath id="map"><rect {place} rx="12"/></clipPath>
    <g clip-path="url(#map)">
    <rect {place} fill="{@map_colour}"/>
    {@map}</g>
    {@overlay}</svg>

    """
}

pub fn bed_polygon(canvas: Canvas, bed: Bed) -> Text {
  "<polygon points=\"{svg.points(canvas, bed.outline)}\"/>\n"
}

pub fn beds(canvas: Canvas, all: [Bed]) -> Text {
  """
    <g id="beds" fill="url(#flowers)" stroke="#3e2c20" stroke-width="1.5">
    {all.map(bed => bed_polygon(canvas, bed)).join("")}</g>

    """
}

pub fn obstacles(canvas: Canvas, yard: Yard) -> Text {
  yard.obstacles
    .map(obstacle => {
      "<polygon class=\"{obstacle.kind}\" points=\"{svg.points(canvas, obstacle.outline)}\"/>\n"
    })
    .join("")
}
