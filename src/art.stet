// The styles, patterns and drawings in art.svg. The sizes here are measured from those drawings, in
// pixels, and have to change if they do.
import vectors { vec2 }
import ./geometry { Spot }
import ./plane { Box }

pub const definitions: Str = embed "art.svg"

// How far #goat reaches each way from its collar, whichever way it faces, apart from its shadow.
const goat_half_size = vec2(31.0, 22.0)

// #flag has its pennant to the right of its pole.
const flag_width = 14.0
const flag_height = 20.0

pub fn goat_box(collar: Spot) -> Box { Box.around([collar]).grown(goat_half_size) }

// A square that's as tall as the flag.
pub fn flag_box(foot: Spot) -> Box {
  Box.about(foot + vec2(flag_width, -flag_height) / 2.0, flag_height / 2.0)
}
