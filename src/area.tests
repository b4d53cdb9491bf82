import math { pi }
import ./field { Field }
import ./walk

fn is_about(text: Str, expected: F64, error: F64 = 1e-5) -> Bool {
  (swept_by(walk.grazing_moves(walk.laps(Field.read(text)))) / expected - 1.0).abs() < error
}

test "an open field gives a circle, and a long wall half of one" {
  expect is_about("stake: 3,4\nrope: 5", 25.0 * pi)
  expect is_about("stake: 0,0\nrope: 5\nbuilding: -9,-3 9,3 0,9", 12.5 * pi)
  expect is_about("stake: 1000000,-1000000\nrope: 0.001", 1e-6 * pi)
}

test "the barn puzzle: three quarters of a circle, and two smaller quarters" {
  expect is_about("stake: 0,0\nrope: 10\nbuilding: 0,0 8,0 8,4 0,4", (75.0 + 1.0 + 9.0) * pi)
}

test "grass that's reached from both sides counts once" {
  // Behind a 2 m square, two quarter circles of radius 2 overlap. Together they make two sectors
  // of 30 degrees, and an equilateral triangle.
  behind = 2.0 * pi / 3.0 + (3.0).sqrt()
  expect is_about("stake: 1,0\nrope: 5\nbuilding: 0,0 2,0 2,2 0,2", (12.5 + 8.0) * pi + behind)
}

test "the silo puzzle: half a circle, and two involutes" {
  expected = pi * 15.0 * 15.0 / 2.0 + (15.0).powi(3) / (3.0 * 5.0)
  expect is_about("stake: 5,0\nrope: 15\npost: 0,0 radius 5", expected, error: 1e-3)
}

test "a goat that's walled in grazes just its pen" {
  pen = "building: 0,0 5,0 5,1 1,1 1,4 0,4\nbuilding: 5,1 6,1 6,5 1,5 1,4 5,4"
  expect is_about("stake: 2,2\nrope: 50\n" + pen, 12.0)
}
