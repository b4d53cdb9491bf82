import random
import ./field { Field }
import ./maps { Drawn }
import ./model { World }
import ./viewer { Element, Svg, Value, depth_in, is_near, rounding }

test "each stake shades just the ground that it reaches" (seed: u32) {
  (world, _) = World.with_paddock(seed)
  plan = Plan.new(world.field, 3)
  drawn = Drawn.of_plan(plan) else return
  var rng = random.new(seed)
  for i, place in plan.places {
    alone = World { ..world, field: Field { ..world.field, stake: place.stake } }
    (stops, rope) = (alone.stops(), F64(place.rope))
    slices = drawn.svg.children("ground-{i + 1}").map(path => path.value("d").polygon())
    for _ in 0..60 {
      spot = place.stake.at.spot() + (vec2(rng.float(), rng.float()) - 0.5) * (2.1 * rope)
      pixel = drawn.pixel(spot)
      if alone.distance_by(stops, spot) < rope {
        expect drawn.is_on_map(pixel) and slices.any(slice => depth_in(slice, pixel) > -rounding)
      } else {
        expect slices.all(slice => depth_in(slice, pixel) < rounding)
      }
    }
  }
}

test "each stake's line runs along the edge of its ground" (seed: u32) {
  field = World.with_paddock(seed).0.field
  plan = Plan.new(field, 3)
  drawn = Drawn.of_plan(plan) else return
  for i, place in plan.places {
    edge = Reach.new(place, field.yard).edge(1.0 / drawn.canvas.scale, field.yard)
    arcs =
      edge.flat_map(part => copy Value.read(svg.swept(drawn.canvas, part, part.to)).numbers[2..])
    expect drawn.svg.all("class", "rim")[i].value("d").numbers == arcs
  }
}

test "the paddock, beds, obstacles and stakes are drawn where they are" (seed: u32) {
  field = World.with_paddock(seed).0.field
  plan = Plan.new(field, 3)
  drawn = Drawn.of_plan(plan) else return
  paddock = drawn.svg.only("id", "paddock")
  expect paddock.value("points").points().all(pixel => drawn.is_on_map(pixel))

  polygons = [paddock] + drawn.svg.children("beds") + maps.obstacles_in(drawn.svg)
  outlines = [plan.paddock.outline]
    + field.beds.map(bed => bed.outline)
    + field.yard.obstacles.map(obstacle => obstacle.outline)
  expect polygons.map(polygon => polygon.get("points"))
    == outlines.map(outline => svg.points(drawn.canvas, outline))
  for i, place in plan.places {
    expect is_near(drawn.stakes()[i], drawn.pixel(place.stake.at.spot()))
  }
}

const roses = "stake: 9,5\nrope: 20\npaddock: 0,0 10,0 10,6 0,6\nbed Roses: 4,2 6,2 6,4 4,4"

fn texts(elements: [Element]) -> List<Text> { elements.map(element => element.text) }

test "the still picture has the total, and each stake's number, place and rope" {
  svg = Svg.read(draw(Plan.new(Field.read(roses), 3)))
  expect svg.only("class", "summary").text == "The plan grazes 50 of the paddock's 56 m²."
  expect texts(svg.all("class", "badge")) == ["1", "2", "3", "1", "2", "3"]
  expect texts(svg.visible("label", none)) == ["2 m", "Roses", "2.99 m", "2.99 m", "1.99 m"]
  entries = svg.visible("entry", none)
  expect texts(entries) == [
    "9,3 on 2.99 m of rope: 22 m² fresh",
    "1,3 on 2.99 m of rope: 22 m² fresh",
    "5,0 on 1.99 m of rope: 6 m² fresh",
  ]

  expect entries.all(entry => entry.number("y") < svg.elements[0].number("height"))
  expect not entries.any(entry => entries.any(other => entry.overprints(other)))
}

test "the stakes appear in order and stay, each in a new colour under the earlier grazing" {
  svg = Svg.read(draw(Plan.new(Field.read(roses), 3)))
  moments: List<(F64?, Int)> = [(0.0, 0), (0.3, 1), (0.6, 2), (0.9, 3), (0.999, 3), (none, 3)]
  for (time, count) in moments {
    grounds = svg.visible("ground", time)
    expect grounds.map(ground => ground.get("id"))
      == List.filled_by(count, i => "ground-{count - i}")
    expect Set.of(grounds.map(ground => ground.get("fill"))).size == count
    expect svg.visible("rim", time).size == count and svg.visible("stake", time).size == 2 * count
    expect texts(svg.visible("entry", time)) == texts(svg.all("class", "entry")[..count])
  }
}

test "printing shows every stake, whenever it's done" {
  svg = Svg.read(draw(Plan.new(Field.read(roses), 3)))
  expect texts(svg.elements).has(`@media print { g { visibility: visible !important } }`)
  expect svg.elements.all(element => element.animations.is_empty() or element.name == "g")
}

test "the animation lasts as long as it's asked to, and a long plan is sped up" {
  field = Field.read("stake: 0,0\nrope: 1\npaddock: 0,0 14,0 14,14 0,14")
  expect draw(Plan.new(field, 9)).contains(`dur="20.00s"`)
  expect draw(Plan.new(field, 49)).contains(`dur="75.00s"`)
  expect draw(Plan.new(field, 49), 200.0).contains(`dur="200.00s"`)
}

test "a plan of no stakes still shows the paddock and its total" {
  svg = draw(Plan.new(Field.read("stake: 0,0\nrope: 0.7\npaddock: 0,0 4,0 0,4"), 2))
  expect svg.contains(`id="paddock"`) and svg.contains("The plan grazes 0 of")
  expect not svg.contains("<animate") and not svg.contains("NaN")
}

test "when the colours run out, stakes that are side by side still differ" {
  field = Field.read("stake: 0,0\nrope: 1\npaddock: 0,0 {each(6, 8, 9, 10)},0 10,8 0,8")
  places = Plan.new(field, 99).places
  colours = colours_for(places)
  for i, place in places {
    for j, earlier in places[..i] {
      expect colours[i] != colours[j]
        or not place.stake.at.to(earlier.stake.at).is_within(2_000_000)
    }
  }
}
