// Snapping a number, in each direction.
import step_bands { Direction, Rules, Scale }
import ./helpers { band, least, mixed_scale, most, only_extras, patterned_band, stretch }

test "snapping crosses boundaries and forbidden stretches" {
  expect mixed_scale().snap(124, :down) == 99
  expect mixed_scale().snap(46, :up) == 50
  expect mixed_scale().snap(23, :up) == 40
  expect mixed_scale().snap(39, :down) == 22
  expect mixed_scale().snap(30, :nearest_or_up) == 22
  expect mixed_scale().snap(32, :nearest_or_down) == 40
}

test "halfway between two values, the direction settles the tie" {
  expect mixed_scale().snap(31, :nearest_or_down) == 22
  expect mixed_scale().snap(31, :nearest_or_up) == 40
}

test "past an end, snapping can only come back" {
  expect mixed_scale().snap(-1, :down) is none
  expect mixed_scale().snap(501, :up) is none
  expect mixed_scale().snap(least, each(:up, :nearest_or_down, :nearest_or_up)) == 0
  expect mixed_scale().snap(most, each(:down, :nearest_or_down, :nearest_or_up)) == 500
}

test "the nearest value can be further away than an Int can count" {
  scale = Scale(only_extras([least, most]))
  expect scale.snap(-1, :nearest_or_up) == least
  expect scale.snap(0, :nearest_or_down) == most
}

test "a scale that allows nothing has nowhere to snap to" {
  scale = Scale(Rules { bands: [band(0, 1)], forbidden: [stretch(least, most)] })
  expect scale.snap(5, each(Direction.all)) is none
  expect scale.count(least, most) == 0
}

fn toward_zero(rules: Rules, number: Int) -> Int? { Scale(rules).snap(number, :toward_zero) }

const trim_dial = Rules { bands: [band(-100, 10), band(-20, 5), band(20, 10)], through: 100 }
const purchases = Rules { bands: [band(10, 5)], through: 50 }
const sales = Rules { bands: [band(-50, 5)], through: -10 }

test "toward zero, a number above zero snaps down, and one below zero snaps up" {
  (number, value) = each((27, 20), (19, 15), (4, 0))
  expect toward_zero(trim_dial, number) == value
  expect toward_zero(trim_dial, -number) == -value
}

test "toward zero, an allowed value stays as it is" {
  value = each(-30, 0, 15)
  expect toward_zero(trim_dial, value) == value
}

test "toward zero, a number past an end snaps back to it" {
  expect toward_zero(trim_dial, each(250, most)) == 100
  expect toward_zero(trim_dial, each(-250, least)) == -100
}

test "a snap toward zero follows extras and forbidden stretches" {
  rules = Rules { ..trim_dial, extras: [-33], forbidden: [stretch(30, 50)] }
  expect toward_zero(rules, 59) == 20
  expect toward_zero(rules, -59) == -50
  expect toward_zero(rules, -39) == -33
  expect toward_zero(rules, -32) == -30
}

test "a snap toward zero follows a pattern, which isn't mirrored" {
  rules = Rules { bands: [patterned_band(-1000, 100, [0, 10, 30])], through: 1000 }
  expect toward_zero(rules, 275) == 230
  expect toward_zero(rules, -275) == -270
  expect toward_zero(rules, -265) == -200
}

const fives = Rules { bands: [band(-20, 5)], through: 20 }

test "toward zero, a snap stops at zero if that's allowed" {
  expect toward_zero(fives, each(4, -4)) == 0
}

const dial_without_zero = Rules { ..trim_dial, forbidden: [stretch(0, 0)] }
const fives_with_a_gap = Rules { ..fives, forbidden: [stretch(0, 7)] }

test "toward zero, a value short of zero is found even if zero isn't allowed" {
  expect toward_zero(purchases, 23) == 20
  expect toward_zero(purchases, most) == 50
  expect toward_zero(sales, -23) == -20
  expect toward_zero(dial_without_zero, each(5, 6)) == 5
  expect toward_zero(dial_without_zero, each(-5, -6)) == -5
  expect toward_zero(fives_with_a_gap, 12) == 10
  expect toward_zero(fives_with_a_gap, -7) == -5
  expect toward_zero(only_extras([-1, 500]), 501) == 500
  expect toward_zero(only_extras([-1, 500]), -9) == -1
  expect toward_zero(only_extras([-5, 1]), 3) == 1
  expect toward_zero(only_extras([-5, 1]), -6) == -5
}

test "toward zero, the answer is none if no value lies from zero through the number" {
  // Every value is further out.
  for number in [0, 7] { expect toward_zero(purchases, number) is none }
  for number in [0, -7] { expect toward_zero(sales, number) is none }

  // Every value is across zero, where only another direction may go.
  for number in [-7, -60, least] { expect toward_zero(purchases, number) is none }
  for number in [7, most] { expect toward_zero(sales, number) is none }
  expect Scale(purchases).snap(-7, :up) == 10

  // The number is in a gap around zero, however close the value on the far side is.
  for number in -4..=4 { expect toward_zero(dial_without_zero, number) is none }
  for number in [9, 0, -4] { expect toward_zero(fives_with_a_gap, number) is none }
  for number in -1..=8 { expect toward_zero(only_extras([-2, 9]), number) is none }
  for number in [1, 499] { expect toward_zero(only_extras([-1, 500]), number) is none }
  expect toward_zero(only_extras([-1, 1]), 0) is none
  expect toward_zero(only_extras([-1, 5]), 3) is none
  expect toward_zero(only_extras([-5, 1]), -3) is none
  for number in [least + 1, -1, 1, most - 1] {
    expect toward_zero(only_extras([least, most]), number) is none
  }
}

type Magnitude = Int where it >= 0

test "toward zero, mirrored values give mirrored snaps" (
  magnitudes: List<Magnitude>,
  number: Magnitude,
) {
  rules = only_extras(magnitudes.map(value => Int(value)) + magnitudes.map(value => -value))
  expect toward_zero(rules, -number) == toward_zero(rules, number).map(value => -value)
}
