part of runs

// Any of some evenly spaced values can serve as their origin, and no other is less than a step
// away.
proof fn any_value_is_an_origin(value: Int, number: Int, origin: Int, step: Step) {
  require (value - origin) % step == 0
  claim ((number - value) % step == 0) == ((number - origin) % step == 0)
  claim if (number - origin) % step == 0 { number == value or (number - value).abs() >= step }
}

// The runs that have started, all but the last of them, count in full. The others add nothing.
proof fn rank_at(runs: [Run], patterns: [Pattern], started: Int, number: Int) {
  require are_apart(runs), 0 <= started <= runs.size
  require every i, run in runs { (run.first <= number) == (i < started) }
  claim runs.sum(run => run.rank(patterns, number))
    == if started == 0 {
      0
    } else {
      size_of(runs[..started - 1], patterns) + runs[started - 1].rank(patterns, number)
    }
}

proof fn run_rank_grows(run: Run, patterns: [Pattern], number: Int) {
  claim run.rank(patterns, number)
    == run.rank(patterns, number - 1) + Int(run.holds(patterns, number))

  if run.spacing is :patterned(i) and i < patterns.size { patterns[i].rank_grows(number) }
}

proof fn run_ranks_are_ordered(run: Run, patterns: [Pattern], low: Int, high: Int) {
  claim if low <= high {
    0 <= run.rank(patterns, high) - run.rank(patterns, low) <= high - low
  }

  decreases high - low

  if low < high {
    run_ranks_are_ordered(run, patterns, low, high - 1)
    run_rank_grows(run, patterns, high)
  }
}

proof fn sum_of_ranks_grows(runs: [Run], patterns: [Pattern], number: Int) {
  require are_apart(runs)
  claim runs.sum(run => run.rank(patterns, number))
    == runs.sum(run => run.rank(patterns, number - 1))
      + Int(any run in runs { run.holds(patterns, number) })

  if runs.last() is some(top) {
    sum_of_ranks_grows(runs[..runs.size - 1], patterns, number)
    run_rank_grows(top, patterns, number)
  }
}

internal proof fn Runs.rank_grows(self, number: Int) {
  claim @rank(number) == @rank(number - 1) + Int(@holds(number))

  sum_of_ranks_grows(@runs, @patterns, number)
}

// The difference between two ranks is what you'd get by trying each number in between.
internal proof fn Runs.ranks_count(self, low: Int, high: Int) {
  require low <= high
  claim @rank(high) - @rank(low) == range_list(low + 1, high + 1).count(number => @holds(number))
  decreases high - low

  if low < high {
    @ranks_count(low, high - 1)
    @rank_grows(high)
  }
}

proof fn Runs.rank_is_within_size(self, number: Int) {
  claim 0 <= @rank(number) <= @size

  prove every run in @runs {
    0 <= run.rank(@patterns, number) <= run.rank(@patterns, run.last)
  }
}

proof fn Runs.totals_are_ordered(self) {
  claim every j, total in @totals {
    every i in 0..j { @totals[i] <= total }
  }

  prove every run in @runs { run.rank(@patterns, run.last) >= 0 }
}

// Ranks rise with the numbers, and rise strictly at each number that the set has.
internal proof fn Runs.ranks_are_ordered(self, number: Int) {
  claim 0 <= @rank(number) <= @size
  claim every other: Int {
    if other <= number { @rank(other) <= @rank(number) }
  } by {
    if other <= number { @ranks_count(other, number) }
  }

  claim every other: Int {
    if @holds(other) { 1 <= @rank(other) <= @size }
  } by {
    @rank_grows(other)
    @rank_is_within_size(other - 1)
  }

  claim every other: Int {
    if other > number and @holds(other) { @rank(other) > @rank(number) }
  } by {
    if other > number { @ranks_count(number, other - 1) }
  }
}
