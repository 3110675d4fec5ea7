// Bands that repeat an uneven pattern.
import step_bands { Band, End, Problem, Rules, Scale, Stretch }

const least = Int.min_value()
const most = Int.max_value()

fn band(from: Int, step: Int, offsets: [Int], origin: Int = 0) -> Band {
  Band { from, step, origin, offsets }
}

fn values_in(scale: Scale, from: Int, through: Int) -> List<Int> {
  List.filled_by(through - from + 1, i => from + i).filter(number => scale.allows(number))
}

fn bid_table() -> Rules {
  Rules {
    bands: [
      Band { from: 100, step: 10, origin: 0 },
      band(200, 100, [0, 20, 50, 80]),
      Band { from: 500, step: 50, origin: 0 },
    ],
    through: 1000,
  }
}

test "moves, snaps and counts follow a pattern, into and out of its band" {
  bids = Scale(bid_table())
  expect bids.step(190, 6) == :arrived(320)
  expect bids.step(320, -6) == :arrived(190)
  expect bids.step(450, 3) == :arrived(550)
  expect bids.snap(235, :nearest_or_down) == 220
  expect bids.snap(235, :nearest_or_up) == 250
  expect bids.snap(481, :up) == 500
  expect bids.count(100, 1000) == 33
}

test "the governing band has the offsets that it was given, or else just 0" {
  bids = Scale(bid_table())
  expect bids.band_at(235) == band(200, 100, [0, 20, 50, 80])
  expect bids.band_at(199) == band(100, 10, [0])
}

test "extras and forbidden stretches don't shift a pattern, and an extra on it counts once" {
  bids = Scale(Rules {
    ..bid_table(),
    extras: [235, 250, 300],
    forbidden: [Stretch { from: 270, through: 330 }],
  })

  expect values_in(bids, 200, 400) == [200, 220, 235, 250, 350, 380, 400]
  expect bids.count(200, 400) == 7
  expect bids.step(250, 1) == :arrived(350)
  expect bids.snap(300, :nearest_or_down) == 250
  expect bids.snap(300, :nearest_or_up) == 350
}

test "a band's ends cut a repeat partway, below the origin too" {
  scale = Scale(Rules { bands: [band(-15, 10, [1, 4, 8], origin: 103)], through: 12 })
  expect values_in(scale, -120, 120) == [-13, -9, -6, -3, 1, 4, 7, 11]
  expect scale.snap(-14, :down) is none
  expect scale.snap(12, :up) is none
  expect scale.step(-3, 9) == :stopped_at_end(End { value: 11, steps_taken: 4 })
}

test "a pattern with no upper end is counted and crossed without listing it" {
  packs = Scale(Rules { bands: [band(1, 12, [0, 4, 6, 8])] })
  repeats = 100_000_000_000_000_000
  expect values_in(packs, -20, 18) == [4, 6, 8, 12, 16, 18]
  expect packs.count(1, 12 * repeats) == 4 * repeats
  expect packs.step(4, 4 * repeats) == :arrived(12 * repeats + 4)
}

test "the longest repeat doesn't overflow" {
  scale = Scale(Rules { bands: [band(least, most, [1, most - 1], origin: most)] })
  expect scale.count(least, most) == 5
  for i, value in [least, least + 2, -1, 1, most - 1] {
    expect scale.step(least, i) == :arrived(value)
  }
}

test "a pattern can allow every Int" {
  scale = Scale(Rules { bands: [band(least, 3, [0, 1, 2])] })
  expect scale.count(least, most) == 18_446_744_073_709_551_616
  expect scale.step(most, least) == :arrived(-1)
}

fn with_offsets(offsets: [Int]) -> Rules { Rules { bands: [band(0, 100, offsets)] } }

test "mistyped offsets are refused, with the place of the first mistake" {
  expect Scale(with_offsets([])) fails :offsets_empty(0)
  expect Scale(with_offsets([0, 100])) fails :offset_out_of_range(0, 1)
  expect Scale(with_offsets([50, -1])) fails :offset_out_of_range(0, 1)
  expect Scale(with_offsets([20, 20])) fails :offset_out_of_order(0, 1)
  expect Scale(with_offsets([50, 20, 100])) fails :offset_out_of_order(0, 1)
}

test "a band's step and start are reported before its offsets" {
  offsets: List<Int> = each([], [-1], [0, 0])
  first = band(0, 1, [0])
  expect Scale(Rules { bands: [band(0, 0, offsets)] }) fails :step_not_positive(0)
  expect Scale(Rules { bands: [first, band(0, 5, offsets)] }) fails :band_out_of_order(1)
  expect Scale(Rules { bands: [first, band(9, 5, offsets)], through: 8 }) fails :band_past_end(1)
}

test "a faulty offset is reported before a later band or any stretch" {
  expect Scale(Rules {
    bands: [band(0, 100, [100]), band(500, 0, [0])],
    forbidden: [Stretch { from: 3, through: 2 }],
  }) fails :offset_out_of_range(0, 0)
}

test "a problem with offsets says what to mend" {
  expect "{Problem.offsets_empty(1)}" == "bands[1] needs at least one offset"
  expect "{Problem.offset_out_of_range(2, 3)}"
    == "bands[2].offsets[3] has to be at least 0 and below the step"
  expect "{Problem.offset_out_of_order(4, 5)}"
    == "bands[4].offsets[5] has to be above the offset before it"
}
