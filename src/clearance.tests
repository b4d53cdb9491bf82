import ./circles { Grove }
import ./geometry { Point }
import ./metres { centimetre }
import ./model { World }

fn check_advice(field: Field, stakes: [Anchor]) {
  clearance = Clearance.new(field)
  for stake in stakes {
    ways = garden.ways(Field { ..field, stake })
    for step in [centimetre, 30, 500] {
      expect clearance.advice(stake, field, step) == garden.advice(ways, step)
    }
  }
}

type Row = Int where 0 <= it <= 10

test "the advice at each place is what a search from there gives" (seed: u32, row: Row) {
  field = World.random(seed).field
  points = List.filled_by(11, east => Point { x: east * 1000, y: row * 1000 })
  check_advice(field, points.filter_map(point => field.stake_at(point)))
}

test "so is the advice for a way that goes round many corners" (seed: u32) {
  field = Grove.random(seed).field
  check_advice(field, [field.stake])
}

test "any rope will do in a pen, and not outside it" {
  field = Field.read("""
    stake: 2,2
    rope: 1
    bed: 7,0 8,0 8,1
    building: 0,0 5,0 5,1 1,1 1,4 0,4
    building: 5,1 6,1 6,5 1,5 1,4 5,4
    """)
  clearance = Clearance.new(field)
  expect clearance.advice(field.stake, field, centimetre) == :any_rope

  // The way over the top is √2 + 5 + √20 metres.
  expect field.stake_at(Point { x: 0, y: 4000 }) is some(outside)
    and clearance.advice(outside, field, centimetre) == :rope(10_880)
}
