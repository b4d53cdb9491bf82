// All that's worked out about a field, for the report and the picture to show.
import ./area
import ./field { Field }
import ./garden { Advice, Way, is_shortest }
import ./metres { Length, Step, centimetre }
import ./safety { has_5_mm_to_spare, spares_the_beds }
import ./walk { Lap }

pub type Survey {
  pub readonly field: Field,
  pub readonly step: Step,  // Only the advice depends on this.
  pub readonly laps: [Lap; 2],
  pub readonly square_metres: F64,
  pub readonly ways: List<Way?>,  // One for each bed.
}
  claim @ways.size == @field.beds.size
  claim every i, bed in @field.beds { is_shortest(@ways[i], bed.outline, @field) }
  claim every lap in @laps { lap.is_for(@field) }

pub fn Survey.new(take field: Field, step: Step = centimetre) -> Survey {
  claim identical(result.field, old field) and result.step == step

  laps = walk.laps(field)
  square_metres = area.swept_by(walk.grazing_moves(laps))
  ways = garden.ways(field)
  Survey { field, step, laps, square_metres, ways }
}

pub fn Survey.is_safe(self) -> Bool {
  claim result == spares_the_beds(@field.rope, @field)

  garden.is_safe(@ways, @field.rope)
}

pub fn Survey.advice(self) -> Advice {
  claim match result {
    :rope(millimetres) => millimetres > 0
      and millimetres % @step == 0
      and has_5_mm_to_spare(millimetres, @field)
      and not spares_the_beds(millimetres + @step + 5, @field)
    :any_rope => every millimetres: Length { spares_the_beds(millimetres, @field) }
    :move_the_stake => not spares_the_beds(@step + 5, @field)
  }

  garden.advice(@ways, @step)
}
