// How the calls together follow a band that repeats a pattern of offsets.
import step_bands { End, Rules, Scale }
import ./helpers { bid_rules, least, most, patterned_band, stretch, values_in }

test "moves, snaps and counts follow a pattern, into and out of its band" {
  bids = Scale(bid_rules)
  expect bids.step(190, 6) == :arrived(320)
  expect bids.step(320, -6) == :arrived(190)
  expect bids.step(450, 3) == :arrived(550)
  expect bids.snap(235, :nearest_or_down) == 220
  expect bids.snap(235, :nearest_or_up) == 250
  expect bids.snap(481, :up) == 500
  expect bids.count(100, 1000) == 33
}

test "extras and forbidden stretches don't shift a pattern, and an extra on it counts once" {
  bids = Scale(Rules { ..bid_rules, extras: [235, 250, 300], forbidden: [stretch(270, 330)] })

  expect values_in(bids, 200, 400) == [200, 220, 235, 250, 350, 380, 400]
  expect bids.count(200, 400) == 7
  expect bids.step(250, 1) == :arrived(350)
  expect bids.snap(300, :nearest_or_down) == 250
  expect bids.snap(300, :nearest_or_up) == 350
}

test "a band's ends cut a repeat partway, below the origin too" {
  scale = Scale(Rules { bands: [patterned_band(-15, 10, [1, 4, 8], origin: 103)], through: 12 })
  expect values_in(scale, -120, 120) == [-13, -9, -6, -3, 1, 4, 7, 11]
  expect scale.snap(-14, :down) is none
  expect scale.snap(12, :up) is none
  expect scale.step(-3, 9) == :stopped_at_end(End { value: 11, steps_taken: 4 })
}

test "a pattern may have one offset that isn't 0" {
  scale = Scale(Rules { bands: [patterned_band(0, 100, [99])], through: 1000 })
  expect scale.count(least, most) == 10
  expect scale.snap(250, :down) == 199
  expect scale.snap(250, :up) == 299
  expect scale.snap(98, :toward_zero) is none
  expect scale.snap(1000, :up) is none
  expect scale.band_at(250) == patterned_band(0, 100, [99], origin: 0)
}

test "a pattern with no upper end is counted and crossed without listing it" {
  packs = Scale(Rules { bands: [patterned_band(1, 12, [0, 4, 6, 8])] })
  repeats = 100_000_000_000_000_000
  expect values_in(packs, -20, 18) == [4, 6, 8, 12, 16, 18]
  expect packs.count(1, 12 * repeats) == 4 * repeats
  expect packs.step(4, 4 * repeats) == :arrived(12 * repeats + 4)
}

test "the longest repeat doesn't overflow" {
  scale = Scale(Rules { bands: [patterned_band(least, most, [1, most - 1], origin: most)] })
  expect scale.count(least, most) == 5
  for i, value in [least, least + 2, -1, 1, most - 1] {
    expect scale.step(least, i) == :arrived(value)
  }
}

test "a pattern can allow every Int" {
  scale = Scale(Rules { bands: [patterned_band(least, 3, [0, 1, 2])] })
  expect scale.count(least, most) == 18_446_744_073_709_551_616
  expect scale.step(most, least) == :arrived(-1)
}
