// The example in README.md, which users copy. Keep the two the same.
import step_bands { Band, End, Rules, Scale, Stretch }

test "order quantities" {
  // Allows 1 to 9, 10, 12, 15, 20, 45, 50, 75 and 100.
  quantities = Scale(Rules {
    bands: [
      Band { from: 1, step: 1, origin: 0 },
      Band { from: 10, step: 5, origin: 0 },
      Band { from: 50, step: 25, origin: 0 },
    ],
    through: 100,
    extras: [12],
    forbidden: [Stretch { from: 25, through: 40 }],
  })

  expect quantities.band_at(17)?.step == 5
  expect quantities.snap(23, :up) == 45
  expect quantities.snap(101, :up) is none
  expect quantities.step(9, 3) == :arrived(15)
  expect quantities.step(50, 9) == :stopped_at_end(End { value: 100, steps_taken: 2 })
  expect quantities.count(10, 50) == 6
}
