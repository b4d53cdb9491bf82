import ./geometry { Sense }
import ./metres
import ./model { World, slack }

fn first_catch(text: Str, sense: Sense) -> Text? {
  field = Field.read(text)
  sector = field.stake.open.swept(sense)
  swing = Swing { pivot: field.stake, sector, free: field.rope * 1000, is_at_stake: true }
  metres.show_point((try swing.first_catch(field.yard)).corner.anchor.at)
}

test "the rope catches on the near side of an obstacle, if it's long enough to bend there" {
  shed = "stake: 0,0\nbuilding: -3,4 3,4 3,6 -3,6\n"
  expect first_catch(shed + "rope: 5.001", :anticlockwise) == "3,4"
  expect first_catch(shed + "rope: 5.001", :clockwise) == "-3,4"
  expect first_catch(shed + "rope: 5", each(Sense.all)) is none
}

test "of corners in a row, the rope bends at the farthest that it reaches" {
  row = "stake: 0,0\nbuilding: 1,1 1,2 0,2\nbuilding: 3,3 3,4 2,4\n"
  expect first_catch(row + "rope: 9", :anticlockwise) == "3,3"
  expect first_catch(row + "rope: 4", :anticlockwise) == "1,1"
}

test "each corner of a barn is caught from its nearer side" {
  catches = shortest_catches(Field.read("stake: 2,0\nrope: 99\nbuilding: 0,0 6,0 6,4 0,4"))
  pairs = catches.map((from, turns) => {
    corners = turns.map(turn => metres.show_point(turn.corner.anchor.at))
    "{metres.show_point(from)} to {corners.join(" and ")}"
  })

  expect pairs == ["2,0 to 0,0 and 6,0", "0,0 to 0,4", "6,0 to 6,4"]
}

fn can_touch(text: Str, point: Point) -> Bool {
  field = Field.read(text)
  swings(field.yard, field.stake, field.rope).any(swing => swing.touches(point, field.yard))
}

test "the goat touches a point round a corner with the very end of its rope" {
  shed = "stake: 0,0\nbuilding: 0,0 1.5,0 1.5,1 0,2\n"
  point = Point { x: 1500, y: 1500 }
  expect can_touch(shed + "rope: 3", point) and not can_touch(shed + "rope: 2.999", point)
}

test "the goat doesn't touch a point that's under a micrometre too far" {
  expect not can_touch("stake: 0,0\nrope: 5", Point { x: 5000, y: 1 })
}

test "the swings touch just the squares' centres that the model reaches" (seed: u32) {
  world = World.random(seed)
  (field, stops) = (world.field, world.stops())
  found = swings(field.yard, field.stake, field.rope)
  for x in -1500..13_000 by 1000 {
    for y in -1500..13_000 by 1000 {
      point = Point { x, y }
      if not world.is_clear(point.spot(), point.spot()) { continue }
      to_spare = F64(field.rope) - world.distance_by(stops, point.spot())
      expect to_spare.abs() < slack
        or found.any(swing => swing.touches(point, field.yard)) == (to_spare > 0.0)
    }
  }
}
