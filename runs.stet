// A set of numbers that's stored as evenly spaced runs, so that its size doesn't affect its cost.

// The numbers first, first + step, and so on up to last.
internal data Run { first: Int, last: Int, step: Int }
  where step >= 1 and first <= last and (i128(last) - first) % step == 0

// Returns the numbers in from..=through that are a whole number of steps from the origin, or none
// if there aren't any.
internal fn Run.within(from: Int, through: Int, step: Int, origin: Int) -> Run? {
  proved require step >= 1
  claim if result is some(run) { from <= run.first and run.last <= through }
  claim every number: Int {
    (result is some(run) and run.has(number))
      == (from <= number <= through and (number - origin) % step == 0)
  }

  first = from + (i128(origin) - from).floor_mod(step)
  prove (first - origin) % step == 0
  prove every number: Int {
    if from <= number and (number - origin) % step == 0 { first <= number }
  } by {
    grid_points(first, number, origin, step)
  }

  if first > through { return none }
  last = through - (through - first) % step
  prove (last - first) % step == 0
  prove every number: Int {
    ((number - first) % step == 0) == ((number - origin) % step == 0)
  } by {
    grid_points(first, number, origin, step)
  }

  prove every number: Int {
    if number <= through and (number - first) % step == 0 { number <= last }
  } by {
    grid_points(last, number, first, step)
  }

  Run { first: Int(first), last: Int(last), step }
}

internal fn Run.has(self, number: Int) -> Bool {
  @first <= number <= @last and (i128(number) - @first) % @step == 0
}

internal type Runs { runs: List<Run> }
  claim every j in 0..@runs.size {
    every i in 0..j { @runs[i].last < @runs[j].first }
  }

internal fn Runs.new() -> Runs {
  claim every number: Int { not result.holds(number) }

  Runs { runs: [] }
}

// Adds a run that's above all the others.
internal fn Runs.push(edit self, run: Run) {
  proved require every number: Int {
    if @holds(number) { number < run.first }
  }

  claim every number: Int {
    @holds(number) == ((old self).holds(number) or run.has(number))
  }

  prove every earlier in @runs { @holds(earlier.last) }
  @runs.push(run)
}

internal fn Runs.has(self, number: Int) -> Bool {
  claim result == @holds(number)

  started = @runs.partition_point(run => run.first <= number)
  started > 0 and @runs[started - 1].has(number)
}

internal spec fn Runs.holds(self, number: Int) -> Bool {
  any run in @runs { run.has(number) }
}

// Any point of a grid can serve as its origin, and no other point is less than a step away.
proof fn grid_points(point: Int, number: Int, origin: Int, step: Int) {
  require step >= 1, (point - origin) % step == 0
  claim ((number - point) % step == 0) == ((number - origin) % step == 0)
  claim if (number - origin) % step == 0 { number == point or (number - point).abs() >= step }
}
