// The page's measures, and where the ground goes on it.
import vectors { vec2 }
import ./geometry { Spot }
import ./plane { Box }
import ./region { Region }

// In pixels.
pub const width = 900.0
pub const margin = 24.0
pub const map_top = 88.0
pub const map_width = width - 2.0 * margin
const max_map_height = 640.0
const min_map_height = 280.0

// The least room between the region and the map's edge.
const padding = 44.0

// This much of the map's edge is enough to keep clear of its round corners.
const edge_width = 4.0

// `centre` is the ground at the middle of the map, and `scale` is pixels to the millimetre.
pub data Canvas { centre: Spot, scale: F64, map_height: F64 }

pub fn Canvas.new(region: Region) -> Canvas {
  extent = region.extent
  scale = min((map_width - 2.0 * padding) / extent.x, (max_map_height - 2.0 * padding) / extent.y)
  map_height = max((extent.y * scale + 2.0 * padding).round(), min_map_height)
  Canvas { centre: region.centre, scale, map_height }
}

pub fn Canvas.map_bottom(self) -> F64 { map_top + @map_height }

// The part of the map that labels may use.
pub fn Canvas.inner_map(self) -> Box {
  whole = Box { low: vec2(margin, map_top), high: vec2(width - margin, @map_bottom()) }
  whole.grown(-vec2(edge_width, edge_width))
}

// North is at the top.
pub fn Canvas.pixel(self, spot: Spot) -> Spot {
  offset = (spot - @centre) * @scale
  vec2(width / 2.0 + offset.x, map_top + @map_height / 2.0 - offset.y)
}
