// Which rules are refused, which of several mistakes is reported, and in what words.
import step_bands { Band, Problem, Rules, Scale }
import ./helpers { band, patterned_band, stretch }

test "mistaken rules are refused, with the place of the mistake" {
  expect Scale(Rules { bands: [band(0, 1), band(9, each(0, -1))] }) fails :step_not_positive(1)
  expect Scale(Rules { bands: [band(5, 1), band(each(4, 5), 2)] }) fails :band_out_of_order(1)
  expect Scale(Rules { bands: [band(0, 1), band(9, 2)], through: 8 }) fails :band_past_end(1)
  expect Scale(Rules {
    bands: [],
    forbidden: [stretch(1, 1), stretch(3, 2)],
  }) fails :stretch_reversed(1)
}

fn with_offsets(offsets: [Int]) -> Rules { Rules { bands: [patterned_band(0, 100, offsets)] } }

test "mistyped offsets are refused, with the place of the first mistake" {
  expect Scale(with_offsets([])) fails :offsets_empty(0)
  expect Scale(with_offsets([0, 100])) fails :offset_out_of_range(0, 1)
  expect Scale(with_offsets([50, -1])) fails :offset_out_of_range(0, 1)
  expect Scale(with_offsets([20, 20])) fails :offset_out_of_order(0, 1)
  expect Scale(with_offsets([50, 20, 100])) fails :offset_out_of_order(0, 1)
}

test "of several faulty bands, the first is reported, whatever its mistake" {
  faults: List<(Band, Problem)> = [
    (band(5, 0), :step_not_positive(1)),
    (band(0, 1), :band_out_of_order(1)),
    (band(99, 1), :band_past_end(1)),
  ]

  (first, problem) = each(faults)
  (second, _) = each(faults)
  expect Scale(Rules { bands: [band(0, 1), first, second], through: 9 }) fails problem
}

test "a band whose step and start are both wrong is reported for its step" {
  bands: List<Band> = [band(0, 1), band(each(0, 99), 0)]
  expect Scale(Rules { bands, through: 9 }) fails :step_not_positive(1)
}

test "a band's step and start are reported before its offsets" {
  offsets: List<Int> = each([], [-1], [0, 0])
  first = band(0, 1)
  expect Scale(Rules { bands: [patterned_band(0, 0, offsets)] }) fails :step_not_positive(0)
  expect Scale(Rules { bands: [first, patterned_band(0, 5, offsets)] }) fails :band_out_of_order(1)
  expect Scale(Rules {
    bands: [first, patterned_band(9, 5, offsets)],
    through: 8,
  }) fails :band_past_end(1)
}

test "a faulty offset is reported before a later band or any stretch" {
  expect Scale(Rules {
    bands: [patterned_band(0, 100, [100]), band(500, 0)],
    forbidden: [stretch(3, 2)],
  }) fails :offset_out_of_range(0, 0)
}

test "a faulty band is reported before a faulty stretch, even one with a lower index" {
  expect Scale(Rules {
    bands: [band(0, 1), band(9, 0)],
    forbidden: [stretch(3, 2)],
  }) fails :step_not_positive(1)
}

test "of several faulty stretches, the first in the list is reported, and not the lowest" {
  expect Scale(Rules {
    bands: [band(0, 1)],
    forbidden: [stretch(7, 7), stretch(6, 5), stretch(2, 1), stretch(9, 8)],
  }) fails :stretch_reversed(1)
}

test "a problem says what to mend" {
  expect "{Problem.step_not_positive(0)}" == "bands[0] needs a step of at least 1"
  expect "{Problem.band_out_of_order(1)}" == "bands[1] has to start above the band before it"
  expect "{Problem.band_past_end(2)}" == "bands[2] starts above `through`, where the bands end"
  expect "{Problem.stretch_reversed(3)}" == "forbidden[3] ends before it starts"
  expect "{Problem.offsets_empty(1)}" == "bands[1] needs at least one offset"
  expect "{Problem.offset_out_of_range(2, 3)}"
    == "bands[2].offsets[3] has to be at least 0 and below the step"
  expect "{Problem.offset_out_of_order(4, 5)}"
    == "bands[4].offsets[5] has to be above the offset before it"
}
