test "a run starts and ends on its grid, on either side of the origin" {
  expect Run.within(1, 30, 7, origin: 100) == Run { first: 2, last: 30, step: 7 }
  expect Run.within(-20, -1, 7, origin: 0) == Run { first: -14, last: -7, step: 7 }
  expect Run.within(7, 7, 7, origin: 0) == Run { first: 7, last: 7, step: 7 }
}

test "there's no run between two neighbors on the grid" {
  expect Run.within(8, 13, 7, origin: 0) is none
}

test "a run can span every Int" {
  least = Int.min_value()
  most = Int.max_value()
  expect Run.within(least, most, most, origin: least)
    == Run { first: least, last: most - 1, step: most }
  expect Run.within(most, most, 2, origin: least) is none
}

test "a set has the numbers of its runs, and no others" {
  var runs = Runs()
  runs.push(Run { first: -4, last: 2, step: 3 })
  runs.push(Run { first: 3, last: 3, step: 1 })
  runs.push(Run { first: 10, last: 20, step: 10 })
  expect List.filled_by(50, i => i - 15).filter(n => runs.has(n)) == [-4, -1, 2, 3, 10, 20]
}
