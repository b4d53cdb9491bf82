import ./field { Field }
import ./model
import ./walk

fn drawn(text: Str) -> Text { draw(Survey.new(Field.read(text))) }

test "the picture gives the verdict, and stains only a bed that's in reach" {
  field = "stake: 0,0\nbed: 5,-1 6,-1 6,1 5,1\n"
  safe = drawn(field + "rope: 4.99")
  expect safe.contains(">The garden is safe.<") and safe.contains(`<clipPath id="in-reach"></`)
  eaten = drawn(field + "rope: 5.5")
  expect eaten.contains(">The garden is not safe.<") and eaten.contains(`"in-reach"><polygon`)
  expect eaten.contains("A rope of 4.99 m spares every bed.")
}

test "a name can't add markup" {
  svg = drawn("stake: 0,0\nrope: 5\nbed <script>&: 5,-1 6,-1 6,1\npost <b>: 2,2 radius 1")
  expect svg.contains("&lt;script&gt;&amp;")
  expect not svg.contains("<script") and not svg.contains("<b>")
}

test "all the grazed ground is on the map" (seed: u32) {
  survey = Survey.new(Field { ..model.World.random(seed).field, beds: [] })
  canvas = Canvas.new(survey)
  for move in walk.grazing_moves(survey.laps) {
    pixel = canvas.pixel(move.pivot.spot() + move.to)
    expect margin < pixel.x < width - margin and map_top < pixel.y < canvas.map_bottom()
  }
}
