// Which band governs a number, and which values a scale's rules give.
import step_bands { End, Rules, Scale }
import ./helpers {
  band, bid_rules, least, mixed_scale, mixed_values, most, only_extras, patterned_band, stretch,
  values_in,
}

test "a boundary belongs to the band that starts there" {
  expect mixed_scale().band_at(10) == band(10, 5)
  expect mixed_scale().band_at(49) == band(10, 5)
  expect mixed_scale().band_at(50) == band(50, 20, origin: 50)
  expect mixed_scale().band_at(250) == band(100, 50, origin: 25)
}

test "no band governs a number outside the bands, even an extra" {
  expect mixed_scale().band_at(each(least, 0, 9, 251, 500, most)) is none
}

test "a band still governs its forbidden numbers" {
  expect mixed_scale().band_at(30) == band(10, 5)
}

test "the governing band has the offsets that it was given, or else just 0" {
  bids = Scale(bid_rules)
  expect bids.band_at(235) == patterned_band(200, 100, [0, 20, 50, 80])
  expect bids.band_at(199) == patterned_band(100, 10, [0])
}

test "the last band has no end unless it's given one" {
  expect Scale(Rules { bands: [band(0, 5)] }).band_at(most) == band(0, 5)
}

test "a scale allows its steps and extras, less what's forbidden" {
  expect values_in(mixed_scale(), -100, 599) == mixed_values
}

// This wouldn't compile if a scale held a Frozen.
const constant_scale = mixed_scale() catch problem { panic("{problem}") }

test "a scale can be a constant" { expect constant_scale.step(22, 1) == :arrived(40) }

test "a scale can be made of extras alone" {
  scale = Scale(only_extras([most, least]))
  expect scale.allows(least) and scale.allows(most) and not scale.allows(0)
}

test "a band may allow nothing, and still governs its numbers" {
  scale = Scale(Rules { bands: [band(0, 5), band(11, 100), band(20, 10)], through: 40 })
  expect scale.band_at(15) == band(11, 100)
  expect scale.count(11, 19) == 0
  expect scale.count(0, 40) == 6
  expect scale.step(10, 1) == :arrived(20)
  expect scale.step(20, -1) == :arrived(10)
  expect scale.snap(15, :nearest_or_down) == 10
  expect scale.snap(15, :nearest_or_up) == 20
}

test "the last band may start at the upper end" {
  scale = Scale(Rules { bands: [band(0, 10), band(25, 5)], through: 25 })
  expect scale.count(least, most) == 4
  expect scale.band_at(25) == band(25, 5)
  expect scale.band_at(26) is none
  expect scale.step(0, 9) == :stopped_at_end(End { value: 25, steps_taken: 3 })
}

test "a band that starts at the upper end needn't allow it" {
  scale = Scale(Rules { bands: [band(0, 10), band(25, 5, origin: 1)], through: 25 })
  expect scale.band_at(25) == band(25, 5, origin: 1)
  expect not scale.allows(25)
  expect scale.count(least, most) == 3
  expect scale.step(0, 9) == :stopped_at_end(End { value: 20, steps_taken: 2 })
}

test "stretches may touch, or leave one value between them" {
  scale = Scale(Rules {
    bands: [band(0, 5)],
    through: 40,
    forbidden: [stretch(21, 30), stretch(10, 14), stretch(15, 19)],
  })

  expect scale.count(least, most) == 5
  expect scale.step(5, 1) == :arrived(20)
  expect scale.step(5, 2) == :arrived(35)
  expect scale.snap(34, :toward_zero) == 20
  expect scale.snap(19, :toward_zero) == 5
}
