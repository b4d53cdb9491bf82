import ./field { Field }
import ./geometry { Sense }
import ./model { Convex, World }

fn rims(text: Str) -> Text {
  field = Field.read(text)
  view = View.new(field.yard, field.stake.at, field.stake.open, F64(field.rope))
  view.slices
    .map(slice => "{slice.rim} to {slice.to.x.round() + 0.0},{slice.to.y.round() + 0.0}")
    .join("; ")
}

test "a wall cuts into the circle, and what's hidden behind it changes nothing" {
  wall = "stake: 0,0\nrope: 5\nbuilding: 3,-9 4,-9 4,9 3,9\n"
  expect rims(wall + each("", "post: 4.5,1 radius 0.2"))
    == "wall to 3000,4000; arc to 0,5000; arc to -5000,0; arc to 0,-5000; arc to 3000,-4000; wall to 3000,0"
}

fn check_view(world: World, sense: Sense, spots: [Spot]) {
  (stake, rope) = (world.field.stake, F64(world.field.rope))
  view = View.new(world.field.yard, stake.at, stake.open.swept(sense), rope)
  for spot in spots {
    offset = spot - stake.at.spot()
    is_reached =
      offset.length() < rope and world.is_clear(stake.at.spot().mix(spot, 1e-4), spot, 0.0)
    slices = view.slices.count(slice => {
      model.is_in_slice(offset, slice.from, slice.to, slice.rim is :arc)
    })

    expect slices == if is_reached { 1 } else { 0 }
  }
}

test "a view holds just the spots that a straight rope reaches" (seed: u32, sense: Sense) {
  check_view(World.random(seed), sense, model.scattered_spots(seed, 100))
}

test "a view of an orchard is right from one batch of bearings to the next" {
  var text = "stake: 4.3,4.6\nrope: 9\n"
  for tree in 0..100 { text.add("post: {tree / 10},{tree % 10} radius 0.05\n") }
  field = Field.read(text)
  solids = field.yard.obstacles.map(post => Convex {
    points: post.outline.edges.map(edge => edge.from.spot()),
  })

  check_view(World { field, solids, beds: [] }, each(Sense.all), model.scattered_spots(1, 5000))
}
