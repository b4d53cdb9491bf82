// The findings, in words.
import ./field { Field }
import ./garden { Way }
import ./metres
import ./plan { Place, Plan }
import ./survey { Survey }
import ./tether { Catch }
import ./walk { Lap }

// The area is only worked out to about five figures, so no more are shown.
pub fn area(square_metres: F64) -> Text {
  if square_metres <= 0.0 { return "0 m²" }
  places = 4 - (square_metres.log10().floor().to_int() else panic("an area is finite"))
  unit = (10.0).powi(-places)
  "{((square_metres / unit).round() * unit).to_fixed(max(places, 0))} m²"
}

pub fn verdict(survey: Survey) -> Text {
  if survey.field.beds.is_empty() { return "There are no beds to spare." }
  if survey.is_safe() { "The garden is safe." } else { "The garden is not safe." }
}

pub fn suggestion(survey: Survey) -> Text {
  match survey.advice() {
    :rope(millimetres) => "A rope of {metres.show(millimetres)} m spares every bed."
    :any_rope => "Any length of rope will do."
    :move_the_stake => "Move the stake: there's no room for a rope between it and a bed."
  }
}

fn obstacle_name(field: Field, hold: Catch) -> Text {
  field.yard.obstacles[hold.corner.obstacle].name
}

// Catches in a row on one obstacle, as in "Barn (6,0 6,4)".
fn run_of_catches(field: Field, run: [Catch]) -> Text {
  corners = if run.size > 4 {
    "{run.size.with_commas()} corners"
  } else {
    run.map(hold => metres.show_point(hold.corner.anchor.at)).join(" ")
  }

  "{obstacle_name(field, run[0])} ({corners})"
}

const runs_to_name = 6

fn limit_lines(field: Field, lap: Lap) -> Text {
  (limit, going) = (lap.limit, "Going {lap.sense}")
  if limit.held.is_empty() and field.stake.open.is_whole_turn() {
    return "{going}, it walks right round the stake, and the rope catches on nothing.\n"
  }

  runs = limit.held.chunks_by(hold => hold.corner.obstacle).map(run => run_of_catches(field, run))
  var caught = if runs.is_empty() {
    "nothing"
  } else {
    runs.first_items(runs_to_name).join(", then ")
  }

  if runs.size > runs_to_name {
    caught.add(", and so on: {limit.held.size.with_commas()} corners in all")
  }

  ending = if limit.gave_up { "tires of winding, with rope left," } else { "reaches its limit" }
  "{going}, it {ending} at {metres.show_spot(limit.goat)}.\n  The rope is caught on {caught}.\n"
}

fn corner_lines(field: Field, lap: Lap) -> Text {
  var lines = "", free = lap.tether.length
  for event in lap.tether.log {
    (verb, hold, change) = match event {
      :caught(hold) => ("catch  ", hold, -hold.span)
      :released(hold) => ("release", hold, hold.span)
      :moved(_) => continue
    }

    free += change
    corner = "{obstacle_name(field, hold)} at {metres.show_point(hold.corner.anchor.at)}"
    lines.add("    {verb} {corner}, with {metres.show_micrometres(free)} m free\n")
  }

  lines
}

fn bed_status(field: Field, way: Way?) -> Text {
  found = way else return "walled off"
  reach = if garden.is_in_reach(way, field.rope) { "IN REACH" } else { "out of reach" }
  "{reach}, {metres.show_micrometres(found.length)} m from the stake by the shortest way"
}

pub fn write(survey: Survey, lists_corners: Bool) -> Text {
  field = survey.field
  (rope, stake) = (metres.show(field.rope), metres.show_point(field.stake.at))
  var text = "The goat is on {rope} m of rope, staked at {stake}. "
  text.add("It grazes about {area(survey.square_metres)}.\n\n")
  for lap in survey.laps {
    text.add(limit_lines(field, lap))
    if lists_corners { text.add(corner_lines(field, lap)) }
  }

  text.add("\n")
  for i, bed in field.beds {
    text.add("{bed.name}: {bed_status(field, survey.ways[i])}.\n")
  }

  text + "{verdict(survey)} {suggestion(survey)}\n"
}

pub fn stake_and_rope(place: Place) -> Text {
  "{metres.show_point(place.stake.at)} on {metres.show(place.rope)} m of rope"
}

pub fn plan_total(plan: Plan) -> Text {
  "The plan grazes {plan.square_metres()} of the paddock's {plan.paddock.centres.size} m²."
}

pub fn write_plan(plan: Plan) -> Text {
  var text = ""
  for i, place in plan.places {
    text.add("Stake {i + 1}: {stake_and_rope(place)} ")
    text.add("grazes {place.fresh.size} m² of fresh grass.\n")
  }

  if plan.places.size < plan.wanted { text.add("No fresh grass is left in safe reach.\n") }
  text + "{plan_total(plan)}\n"
}
