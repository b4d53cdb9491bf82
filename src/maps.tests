// The map in either kind of picture, as it's read back from the SVG. All of this is in pixels.
import vectors { vec2 }
import ./field { Field }
import ./model { Spot }
import ./picture
import ./plan { Plan }
import ./plan_picture
import ./survey { Survey }
import ./viewer { Svg }

pub type Kind = walk | plan

// `shapes` has the corners of each bed, and then of each obstacle.
pub data Drawn { field: Field, svg: Svg, shapes: List<List<Spot>> }

// A plan has to have at least one stake.
pub fn Drawn.new(field: Field, kind: Kind) -> Drawn {
  svg = Svg.read(match kind {
    :walk => picture.draw(Survey.new(field))
    :plan => plan_picture.draw(Plan.new(field, 3))
  })

  polygons = svg.children("beds")
    + svg.elements.filter(element => element.get("class") is "building" | "post")
  Drawn { field, shapes: polygons.map(polygon => polygon.value("points").points()), svg }
}

// Whether the pixel is at least `inset` inside the map's edge.
pub fn Drawn.has(self, pixel: Spot, inset: F64 = 0.0) -> Bool {
  map = @svg.children("map")[0]
  from_middle = pixel - map.place() - vec2(map.number("width"), map.number("height")) / 2.0
  from_middle.x.abs() + inset <= map.number("width") / 2.0
    and from_middle.y.abs() + inset <= map.number("height") / 2.0
}

pub fn Drawn.end_of_way(self) -> Spot? {
  way = try @svg.all("class", "way").first_where(element => element.name == "polyline")
  try way.value("points").points().last()
}

// The ticket's first case, with a paddock.
pub const strip_beyond_reach = """
  stake: 0,0
  rope: 5
  paddock: -1,-1 1,-1 1,1 -1,1
  bed Beans: -15,6 15,6 15,8 -15,8
  bed Roses: 11,-1 12,-1 12,1 11,1
  """
