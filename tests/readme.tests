// The examples in README.md, which users copy. Keep the two files the same.
import step_bands { Band, End, Rules, Scale, Stretch }

test "order quantities" {
  // Allows 1 to 9, 10, 12, 15, 20, 45, 50, 75 and 100.
  quantities = Scale(Rules {
    bands: [
      Band { from: 1, step: 1, origin: 0 },
      Band { from: 10, step: 5, origin: 0 },
      Band { from: 50, step: 25, origin: 0 },
    ],
    through: 100,
    extras: [12],
    forbidden: [Stretch { from: 25, through: 40 }],
  })

  expect quantities.band_at(17)?.step == 5
  expect quantities.snap(23, :up) == 45
  expect quantities.snap(101, :up) is none
  expect quantities.step(9, 3) == :arrived(15)
  expect quantities.step(50, 9) == :stopped_at_end(End { value: 100, steps_taken: 2 })
  expect quantities.count(10, 50) == 6
}

test "a saleroom's bids" {
  // Goes by 10 up to 200, then 220, 250, 280, 300, 320 and so on up to 500, and then by 50.
  bids = Scale(Rules {
    bands: [
      Band { from: 100, step: 10, origin: 0 },
      Band { from: 200, step: 100, origin: 0, offsets: [0, 20, 50, 80] },
      Band { from: 500, step: 50, origin: 0 },
    ],
    through: 1000,
  })

  expect bids.step(220, 1) == :arrived(250)
  expect bids.step(190, 6) == :arrived(320)
  expect bids.snap(235, :nearest_or_down) == 220
  expect bids.snap(481, :up) == 500
  expect bids.count(100, 1000) == 33
  expect bids.band_at(235)?.offsets == [0, 20, 50, 80]
}

test "a trim dial" {
  // Goes by 5 from -20 to 20, and by 10 from there out to -100 and 100.
  dial = Scale(Rules {
    bands: [
      Band { from: -100, step: 10, origin: 0 },
      Band { from: -20, step: 5, origin: 0 },
      Band { from: 20, step: 10, origin: 0 },
    ],
    through: 100,
  })

  expect dial.snap(27, :toward_zero) == 20
  expect dial.snap(-27, :toward_zero) == -20
  expect dial.snap(-4, :toward_zero) == 0
  expect dial.snap(-250, :toward_zero) == -100
}
