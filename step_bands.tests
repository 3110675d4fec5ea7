const least = Int.min_value()
const most = Int.max_value()

fn band(from: Int, step: Int, origin: Int = 0) -> Band { Band { from, step, origin } }

fn stretch(from: Int, through: Int) -> Stretch { Stretch { from, through } }

// Allows 0, 10, 15, 22, 40, 45, 50, 70, 90, 99, 125, 175, 225 and 500.
fn dial() -> Scale {
  Scale(Rules {
    bands: [band(10, 5), band(50, 20, origin: 50), band(100, 50, origin: 25)],
    through: 250,
    extras: [500, 99, 22, 0, 30, 45, 22],
    forbidden: [stretch(25, 35), stretch(20, 21), stretch(28, 31)],
  })
}

test "a boundary belongs to the band that starts there" {
  expect dial().band_at(10) == band(10, 5)
  expect dial().band_at(49) == band(10, 5)
  expect dial().band_at(50) == band(50, 20, origin: 50)
  expect dial().band_at(250) == band(100, 50, origin: 25)
}

test "no band governs a number outside the bands, even an extra" {
  expect dial().band_at(each(least, 0, 9, 251, 500, most)) is none
}

test "a band still governs its forbidden numbers" { expect dial().band_at(30) == band(10, 5) }

test "the last band has no end unless it's given one" {
  expect Scale(Rules { bands: [band(0, 5)] }).band_at(most) == band(0, 5)
}

const dial_values: List<Int> = [0, 10, 15, 22, 40, 45, 50, 70, 90, 99, 125, 175, 225, 500]

test "a scale allows its steps and extras, less what's forbidden" {
  scale = dial()
  expect List.filled_by(700, i => i - 100).filter(n => scale.allows(n)) == dial_values
}

// This wouldn't compile if a scale held a Frozen.
const constant_dial = dial() catch problem { panic("{problem}") }

test "a scale can be a constant" { expect constant_dial.step(22, 1) == :arrived(40) }

test "a scale can be made of extras alone" {
  scale = Scale(Rules { bands: [], extras: [most, least] })
  expect scale.allows(least) and scale.allows(most) and not scale.allows(0)
}

fn every_int() -> Scale { Scale(Rules { bands: [band(least, 1)] }) }

test "a count crosses boundaries, and includes both of its ends" {
  expect dial().count(45, 125) == 6
  expect dial().count(46, 124) == 4
  expect dial().count(22, 22) == 1
  expect dial().count(23, 39) == 0
  expect dial().count(least, most) == dial_values.size
}

test "a count from a higher number to a lower one is 0" { expect dial().count(125, 45) == 0 }

test "a count is exact even if it doesn't fit in an Int" {
  expect every_int().count(least, most) == 18_446_744_073_709_551_616
  evens = Scale(Rules { bands: [band(least, 2)], extras: [1], forbidden: [stretch(2, 6)] })
  expect evens.count(least, most) == 9_223_372_036_854_775_806
}

test "snapping crosses boundaries and forbidden stretches" {
  expect dial().snap(124, :down) == 99
  expect dial().snap(46, :up) == 50
  expect dial().snap(23, :up) == 40
  expect dial().snap(39, :down) == 22
  expect dial().snap(30, :nearest_or_up) == 22
  expect dial().snap(32, :nearest_or_down) == 40
}

test "halfway between two values, the direction settles the tie" {
  expect dial().snap(31, :nearest_or_down) == 22
  expect dial().snap(31, :nearest_or_up) == 40
}

test "past an end, snapping can only come back" {
  expect dial().snap(-1, :down) is none
  expect dial().snap(501, :up) is none
  expect dial().snap(least, each(:up, :nearest_or_down, :nearest_or_up)) == 0
  expect dial().snap(most, each(:down, :nearest_or_down, :nearest_or_up)) == 500
}

test "the nearest value can be further away than an Int can count" {
  scale = Scale(Rules { bands: [], extras: [least, most] })
  expect scale.snap(-1, :nearest_or_up) == least
  expect scale.snap(0, :nearest_or_down) == most
}

test "a scale that allows nothing has nowhere to snap to" {
  scale = Scale(Rules { bands: [band(0, 1)], forbidden: [stretch(least, most)] })
  expect scale.snap(5, each(Direction.all)) is none
  expect scale.count(least, most) == 0
}

test "a step goes to the next allowed value, across boundaries and forbidden stretches" {
  expect dial().step(22, 1) == :arrived(40)
  expect dial().step(45, 5) == :arrived(125)
  expect dial().step(125, -5) == :arrived(45)
  expect dial().step(70, 0) == :arrived(70)
}

test "a move that lands exactly on an end has arrived" {
  expect dial().step(175, 2) == :arrived(500)
  expect dial().step(15, -2) == :arrived(0)
}

test "a move that an end cuts short says where it stopped, and how far it got" {
  expect dial().step(175, each(3, most)) == :stopped_at_end(End { value: 500, steps_taken: 2 })
  expect dial().step(15, each(-3, least)) == :stopped_at_end(End { value: 0, steps_taken: -2 })
  expect dial().step(500, 1) == :stopped_at_end(End { value: 500, steps_taken: 0 })
}

test "a move to an end can be undone, even if it asked for the most steps there can be" {
  :stopped_at_end(end) = dial().step(70, each(least, most)) else panic("it should have stopped")
  expect dial().step(end.value, -end.steps_taken) == :arrived(70)
}

test "a move can't start from a number that isn't allowed" {
  expect dial().step(30, each(-1, 0, 1)) fails NotAllowed { number: 30 }
  expect "{NotAllowed { number: 30 }}" == "can't step from 30, which isn't an allowed value"
}

test "the longest moves don't overflow" {
  expect every_int().step(least, most) == :arrived(-1)
  expect every_int().step(most, least) == :arrived(-1)
  expect every_int().step(1, most) == :stopped_at_end(End { value: most, steps_taken: most - 1 })
  expect every_int().step(-1, least)
    == :stopped_at_end(End { value: least, steps_taken: least + 1 })
}
