// Snapping toward zero.
import step_bands { Band, Rules, Scale, Stretch }

const least = Int.min_value()
const most = Int.max_value()

fn band(from: Int, step: Int) -> Band { Band { from, step, origin: 0 } }

fn cut_back(rules: Rules, number: Int) -> Int? { Scale(rules).snap(number, :toward_zero) }

fn just(values: [Int]) -> Rules { Rules { bands: [], extras: values } }

const dial = Rules { bands: [band(-100, 10), band(-20, 5), band(20, 10)], through: 100 }
const purchases = Rules { bands: [band(10, 5)], through: 50 }
const sales = Rules { bands: [band(-50, 5)], through: -10 }

test "a number above zero snaps down, and one below zero snaps up" {
  (number, value) = each((27, 20), (19, 15), (4, 0))
  expect cut_back(dial, number) == value
  expect cut_back(dial, -number) == -value
}

test "an allowed value stays as it is" {
  value = each(-30, 0, 15)
  expect cut_back(dial, value) == value
}

test "a number past an end snaps back to it" {
  expect cut_back(dial, each(250, most)) == 100
  expect cut_back(dial, each(-250, least)) == -100
}

test "a snap toward zero follows extras and forbidden stretches" {
  rules = Rules { ..dial, extras: [-33], forbidden: [Stretch { from: 30, through: 50 }] }
  expect cut_back(rules, 59) == 20
  expect cut_back(rules, -59) == -50
  expect cut_back(rules, -39) == -33
  expect cut_back(rules, -32) == -30
}

test "a snap toward zero follows a pattern, which isn't mirrored" {
  rules = Rules { bands: [Band { ..band(-1000, 100), offsets: [0, 10, 30] }], through: 1000 }
  expect cut_back(rules, 275) == 230
  expect cut_back(rules, -275) == -270
  expect cut_back(rules, -265) == -200
}

test "with no value that way, the answer is none" {
  expect cut_back(purchases, 23) == 20
  expect cut_back(purchases, 7) is none
  expect cut_back(sales, -23) == -20
  expect cut_back(sales, -7) is none
}

test "zero gives none if it isn't allowed" {
  expect cut_back(each(purchases, sales, just([-1, 1])), 0) is none
}

test "numbers in a gap around zero give none" {
  rules = Rules { ..dial, forbidden: [Stretch { from: 0, through: 0 }] }
  expect cut_back(rules, each(-4..5)) is none
  expect cut_back(rules, each(5, 6)) == 5
  expect cut_back(rules, each(-5, -6)) == -5
  expect cut_back(just([-2, 9]), each(-1..9)) is none
  expect cut_back(just([least, most]), each(least + 1, -1, 1, most - 1)) is none
}

test "a sale doesn't snap to a purchase, nor a purchase to a sale" {
  expect cut_back(purchases, each(-7, -60, least)) is none
  expect cut_back(sales, each(7, most)) is none
  expect cut_back(purchases, most) == 50
  expect Scale(purchases).snap(-7, :up) == 10
}

test "a value that's just across zero is no answer" {
  expect cut_back(just([-1, 500]), each(1, 499)) is none
  expect cut_back(just([-1, 500]), 501) == 500
  expect cut_back(just([-1, 500]), -9) == -1
  expect cut_back(just([-5, 1]), -3) is none
  expect cut_back(just([-5, 1]), -6) == -5
  expect cut_back(just([-5, 1]), 3) == 1
  expect cut_back(just([-1, 5]), 3) is none
}

test "a snap stops at zero, or gives none if zero is forbidden" {
  rules = Rules { bands: [band(-20, 5)], through: 20 }
  expect cut_back(rules, each(4, -4)) == 0

  without_zero = Rules { ..rules, forbidden: [Stretch { from: 0, through: 7 }] }
  expect cut_back(without_zero, each(9, 0, -4)) is none
  expect cut_back(without_zero, 12) == 10
  expect cut_back(without_zero, -7) == -5
}

type Magnitude = Int where it >= 0

test "mirrored values give mirrored snaps" (magnitudes: List<Magnitude>, number: Magnitude) {
  rules = just(magnitudes.map(value => Int(value)) + magnitudes.map(value => -value))
  expect cut_back(rules, -number) == cut_back(rules, number).map(value => -value)
}
