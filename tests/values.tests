// Which band governs a number, and which values a scale's rules give.
import step_bands { Rules, Scale }
import ./helpers {
  band, bid_rules, least, mixed_scale, mixed_values, most, only_extras, patterned_band, values_in,
}

test "a boundary belongs to the band that starts there" {
  expect mixed_scale().band_at(10) == band(10, 5)
  expect mixed_scale().band_at(49) == band(10, 5)
  expect mixed_scale().band_at(50) == band(50, 20, origin: 50)
  expect mixed_scale().band_at(250) == band(100, 50, origin: 25)
}

test "no band governs a number outside the bands, even an extra" {
  expect mixed_scale().band_at(each(least, 0, 9, 251, 500, most)) is none
}

test "a band still governs its forbidden numbers" {
  expect mixed_scale().band_at(30) == band(10, 5)
}

test "the governing band has the offsets that it was given, or else just 0" {
  bids = Scale(bid_rules)
  expect bids.band_at(235) == patterned_band(200, 100, [0, 20, 50, 80])
  expect bids.band_at(199) == patterned_band(100, 10, [0])
}

test "the last band has no end unless it's given one" {
  expect Scale(Rules { bands: [band(0, 5)] }).band_at(most) == band(0, 5)
}

test "a scale allows its steps and extras, less what's forbidden" {
  expect values_in(mixed_scale(), -100, 599) == mixed_values
}

// This wouldn't compile if a scale held a Frozen.
const constant_scale = mixed_scale() catch problem { panic("{problem}") }

test "a scale can be a constant" { expect constant_scale.step(22, 1) == :arrived(40) }

test "a scale can be made of extras alone" {
  scale = Scale(only_extras([most, least]))
  expect scale.allows(least) and scale.allows(most) and not scale.allows(0)
}
