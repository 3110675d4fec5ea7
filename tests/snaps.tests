// Snapping a number, in each direction.
import step_bands { Direction, Rules, Scale }
import ./helpers { band, least, mixed_scale, most, stretch }

test "snapping crosses boundaries and forbidden stretches" {
  expect mixed_scale().snap(124, :down) == 99
  expect mixed_scale().snap(46, :up) == 50
  expect mixed_scale().snap(23, :up) == 40
  expect mixed_scale().snap(39, :down) == 22
  expect mixed_scale().snap(30, :nearest_or_up) == 22
  expect mixed_scale().snap(32, :nearest_or_down) == 40
}

test "halfway between two values, the direction settles the tie" {
  expect mixed_scale().snap(31, :nearest_or_down) == 22
  expect mixed_scale().snap(31, :nearest_or_up) == 40
}

test "past an end, snapping can only come back" {
  expect mixed_scale().snap(-1, :down) is none
  expect mixed_scale().snap(501, :up) is none
  expect mixed_scale().snap(least, each(:up, :nearest_or_down, :nearest_or_up)) == 0
  expect mixed_scale().snap(most, each(:down, :nearest_or_down, :nearest_or_up)) == 500
}

test "the nearest value can be further away than an Int can count" {
  scale = Scale(Rules { bands: [], extras: [least, most] })
  expect scale.snap(-1, :nearest_or_up) == least
  expect scale.snap(0, :nearest_or_down) == most
}

test "a scale that allows nothing has nowhere to snap to" {
  scale = Scale(Rules { bands: [band(0, 1)], forbidden: [stretch(least, most)] })
  expect scale.snap(5, each(Direction.all)) is none
  expect scale.count(least, most) == 0
}
