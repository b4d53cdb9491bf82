import ./field { Field }
import ./metres
import ./model { World, slack }

test "the way to a far corner goes round the nearer side" {
  field = Field.read("stake: 2,0\nrope: 1\nbuilding: 0,0 6,0 6,4 3,8 0,4")
  routes = Routes.new(field.yard, field.stake)
  expect routes.distances[4] == 11_000_000
  expect routes.route_to(4, field.yard).map(anchor => metres.show_point(anchor.at))
    == ["2,0", "0,0", "0,4", "3,8"]
}

test "the distance to each corner matches the model's" (seed: u32) {
  world = World.random(seed)
  (routes, stops) = (Routes.new(world.field.yard, world.field.stake), world.stops())
  for i, anchor in routes.anchors {
    if i == 0 { continue }

    // A corner may also border a narrow notch, so look at the middle of its wide side.
    inward =
      anchor.open.from.vector().normalize_or_zero() + anchor.open.to.vector().normalize_or_zero()
    expected = world.distance_by(stops, anchor.at.spot() - inward.normalize_or_zero() * 0.5)
    if routes.distances[i] is some(found) {
      expect (F64(found) / 1000.0 - expected).abs() < 0.5 + slack
    } else {
      expect expected == F64.infinity()
    }
  }
}
