// The findings, in words.
import ./field { Field }
import ./metres

pub fn write(field: Field) -> Text {
  "The goat is on {metres.show(field.rope)} m of rope, staked at {metres.show_point(field.stake.at)}.\n"
}
