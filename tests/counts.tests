// Counting the values between two numbers.
import step_bands { Rules, Scale }
import ./helpers { band, every_int, least, mixed_scale, mixed_values, most, stretch }

test "a count crosses boundaries, and includes both of its ends" {
  expect mixed_scale().count(45, 125) == 6
  expect mixed_scale().count(46, 124) == 4
  expect mixed_scale().count(22, 22) == 1
  expect mixed_scale().count(23, 39) == 0
  expect mixed_scale().count(least, most) == mixed_values.size
}

test "a count from a higher number to a lower one is 0" { expect mixed_scale().count(125, 45) == 0 }

test "a count is exact even if it doesn't fit in an Int" {
  expect every_int().count(least, most) == 18_446_744_073_709_551_616
  evens = Scale(Rules { bands: [band(least, 2)], extras: [1], forbidden: [stretch(2, 6)] })
  expect evens.count(least, most) == 9_223_372_036_854_775_806
}
