import ./model { World }

// In millimetres.
const precision = 40.0

fn check_edge(world: World) {
  (field, stops) = (world.field, world.stops())
  reach = Reach.new(Place { stake: field.stake, rope: field.rope, fresh: [] }, field.yard)
  edge = reach.edge(precision, field.yard)
  for part in edge {
    spot = part.pivot.spot() + part.spot_at(0.3)
    expect world.distance_by(stops, spot) > F64(field.rope) - precision
  }

  for arc in reach.slices.filter(
    slice => slice.rim is :arc and slice.distance() > 4.0 * precision
  ) {
    spots = List.filled_by(9, i => arc.spot_at(0.5 + F64(i - 4) / 4.0 * precision / arc.distance()))
    if spots.any(
      spot => world.distance_by(stops, arc.pivot.spot() + spot) < F64(field.rope) - 0.1
    ) {
      continue
    }

    expect edge.any(
      part => part.pivot == arc.pivot
        and model.is_in_slice(spots[4] * 0.99, part.from, part.to, true)
    )
  }
}

test "the edge is just where the shortest way uses up the rope" (seed: u32) {
  check_edge(World.random(seed))
}

test "an inner arc that brushes a wall isn't part of the edge" {
  check_edge(World.random(544_306_531))
}
