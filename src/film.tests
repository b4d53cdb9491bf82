import ./field { Field }
import ./model { World, hair }

test "the film lasts as long as it's asked to, and a long walk is sped up" {
  laps = walk.laps(Field.read("stake: 0,0\nrope: 10"))
  expect Film.new(laps, 0.03, 7.0).seconds == 7.0
  expect 10.0 < Film.new(laps, 0.03, none).seconds < 20.0
  expect Film.new(laps, 3.0, none).seconds == 75.0
}

test "between frames too, the rope is in one piece, clear and not stretched" (
  seed: u32,
  is_rushed: Bool,
) {
  world = World.random(seed)
  film = Film.new(walk.laps(world.field), 0.03, if is_rushed { 1.0 } else { 600.0 })
  for i in 1..film.frames.size {
    (before, after) = (film.frames[i - 1], film.frames[i])
    expect before.time <= after.time
    if after.time - before.time < 1e-12 { continue }
    expect before.pivot == after.pivot

    time = (before.time + after.time) / 2.0
    var end = world.field.stake.at, length = 0.0
    showing = film.wraps.filter(wrap => wrap.caught_at < time < wrap.released_at)
    for wrap in showing.sorted_by(wrap => wrap.wound_before) {
      expect wrap.from == end
      end = wrap.hold.corner.anchor.at
      length += (end.spot() - wrap.from.spot()).length()
    }

    goat = before.goat.mix(after.goat, 0.5)
    expect end == after.pivot and world.is_clear(end.spot(), goat, -hair)
    expect length + (goat - end.spot()).length() <= F64(world.field.rope) + 0.002
  }
}
