// All that's worked out about a field, for the report and the picture to show.
import ./area
import ./field { Field }
import ./garden { Way }
import ./walk { Lap }

pub data Survey {
  field: Field,
  laps: [Lap; 2],
  square_metres: F64,
  ways: List<Way?>,  // One for each bed.
}

pub fn Survey.new(take field: Field) -> Survey {
  laps = walk.laps(field)
  square_metres = area.swept_by(walk.grazing_moves(laps))
  ways = garden.ways(field)
  Survey { field, laps, square_metres, ways }
}

pub fn Survey.is_safe(self) -> Bool { garden.is_safe(@ways, @field.rope) }
