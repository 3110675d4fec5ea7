test "an even run starts and ends on a step, on either side of the origin" {
  expect Run.even(1, 30, 7, origin: 100) == Run { first: 2, last: 30, spacing: :even(7) }
  expect Run.even(-20, -1, 7, origin: 0) == Run { first: -14, last: -7, spacing: :even(7) }
  expect Run.even(7, 7, 7, origin: 0) == Run { first: 7, last: 7, spacing: :even(7) }
}

test "there's no even run between one step and the next" {
  expect Run.even(8, 13, 7, origin: 0) is none
}

test "a run can span every Int" {
  least = Int.min_value()
  most = Int.max_value()
  expect Run.even(least, most, most, origin: least)
    == Run { first: least, last: most - 1, spacing: :even(most) }
  expect Run.even(most, most, 2, origin: least) is none
}

test "a set has the numbers of its runs, and no others" {
  var runs = Runs([])
  runs.push(Run { first: -4, last: 2, spacing: :even(3) })
  runs.push(Run { first: 3, last: 3, spacing: :even(1) })
  runs.push(Run { first: 10, last: 20, spacing: :even(10) })
  expect List.filled_by(50, i => i - 15).filter(n => runs.has(n)) == [-4, -1, 2, 3, 10, 20]
}

fn patterns() -> List<Pattern> {
  [
    Pattern(step: 12, origin: 0, offsets: [0, 4, 6, 8]),
    Pattern(step: 10, origin: 0, offsets: [2, 5]),
  ]
}

test "a run starts and ends on its pattern, partway through a repeat" {
  expect Run.patterned(-7, 24, patterns(), 1) == Run { first: -5, last: 22, spacing: :patterned(1) }
  expect Run.patterned(6, 6, patterns(), 0) == Run { first: 6, last: 6, spacing: :patterned(0) }
  expect Run.patterned(6, 11, patterns(), 1) is none
}

test "a set numbers its values in order, across even runs and those that share a pattern" {
  var runs = Runs(patterns())
  runs.push(Run { first: -6, last: 4, spacing: :patterned(0) })
  runs.push(Run { first: 5, last: 7, spacing: :even(2) })
  runs.push(Run { first: 8, last: 12, spacing: :patterned(0) })
  runs.push(Run { first: 15, last: 25, spacing: :patterned(1) })
  values: List<Int> = [-6, -4, 0, 4, 5, 7, 8, 12, 15, 22, 25]
  expect List.filled_by(50, i => i - 15).filter(n => runs.has(n)) == values
  for i, value in values { expect runs.at(i) == value and runs.count_below(value) == i }
}
