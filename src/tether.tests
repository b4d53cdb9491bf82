import vectors { vec2 }
import ./field { Field }

const shed = "stake: 0,0\nrope: 10\nbuilding: 0,0 4,0 4,3 0,3"

test "winding uses up rope, and unwinding gives it back in reverse order" {
  field = Field.read(shed)
  var tether = Tether.new(field.stake, field.rope, vec2(0.0, 0.0))
  tether.catch_on(field.yard.corners[1], field.yard)
  tether.catch_on(field.yard.corners[2], field.yard)
  expect tether.radius() == 3000.0

  tether.move_to(vec2(-3000.0, 0.0), :wall, is_grazing: false)
  expect tether.goat == vec2(1000.0, 3000.0)

  tether.release()
  expect tether.radius() == 6000.0
  tether.release()
  expect tether.radius() == 10_000.0

  [:caught(first), :caught(second), :moved(_), :released(third), :released(fourth)] =
    tether.log[..] else panic("the log has other events")
  expect first != second and third == second and fourth == first
}
