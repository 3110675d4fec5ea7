// A set of numbers that's stored as runs, so that its size doesn't affect its cost.

part proofs/runs

import ./pattern { Pattern }

// A set can have all 2^64 Ints, so its size may not fit in one.
pub type Count = i128 where 0 <= it <= 0x1_0000_0000_0000_0000

// The numbers from first up to last, at some spacing.
internal data Run { first: Int, last: Int, spacing: Spacing } where first <= last

// Even numbers are one step apart, as a band's are if it has just the offset 0. Patterned ones
// follow any other offsets.
//
// Many runs may be cut from one long pattern, so they only hold its index in their set's patterns.
// Sharing it in a Frozen would stop a scale from being a constant.
internal type Spacing = even(step: Step) | patterned(pattern: Size)
internal type Step = Int where it >= 1

// Returns the numbers in from..=through that are a whole number of steps from the origin, or none
// if there aren't any.
internal fn Run.even(from: Int, through: Int, step: Step, origin: Int) -> Run? {
  claim if result is some(run) {
    from <= run.first
      and run.last <= through
      and run.spacing == :even(step)
      and (run.last - run.first) % step == 0
  }

  claim every number: Int {
    (result is some(run) and run.holds([], number))
      == (from <= number <= through and (number - origin) % step == 0)
  }

  first = from + (i128(origin) - from).floor_mod(step)
  prove (first - origin) % step == 0
  prove every number: Int {
    if from <= number and (number - origin) % step == 0 { first <= number }
  } by {
    any_value_is_an_origin(first, number, origin, step)
  }

  if first > through { return none }
  last = through - (through - first) % step
  Run { first: Int(first), last: Int(last), spacing: :even(step) }
}

// Returns the numbers in from..=through that are on patterns[index], or none if there aren't any.
internal fn Run.patterned(from: Int, through: Int, patterns: [Pattern], index: Size) -> Run? {
  proved require index < patterns.size
  claim if result is some(run) { run.holds_its_ends(patterns) }
  claim every number: Int {
    (result is some(run) and run.holds(patterns, number))
      == (from <= number <= through and patterns[index].holds(number))
  }

  pattern = patterns[index]
  start = pattern.index_from(from)
  end = pattern.index_above(through)
  proof pattern.ranks_in_range(from, through)
  if start >= end { return none }
  first = pattern.at(start)
  last = pattern.at(end - 1)
  proof pattern.ranks_in_range(first, last)
  Run { first, last, spacing: :patterned(index) }
}

fn Run.has(self, patterns: [Pattern], number: Int) -> Bool {
  proved require @holds_its_ends(patterns)
  claim result == @holds(patterns, number)

  @first <= number <= @last and match @spacing {
    :even(step) => (i128(number) - @first) % step == 0
    :patterned(i) => patterns[i].has(number)
  }
}

fn Run.count_through(self, patterns: [Pattern], number: Int) -> Count {
  proved require @holds_its_ends(patterns)
  claim result == @rank(patterns, number)

  proof run_ranks_are_ordered(self, patterns, @first - 1, number)
  if number < @first { return 0 }
  through = min(number, @last)
  match @spacing {
    :even(step) => (i128(through) - @first) / step + 1
    :patterned(i) => patterns[i].index_above(through) - patterns[i].index_from(@first)
  }
}

fn Run.at(self, patterns: [Pattern], index: i128) -> Int {
  proved require @holds_its_ends(patterns), 0 <= index < @rank(patterns, @last)
  claim @holds(patterns, result) and @rank(patterns, result) == index + 1

  match @spacing {
    :even(step) => Int(@first + index * step)
    :patterned(i) => {
      pattern = patterns[i]
      proof pattern.ranks_in_range(@first, @last)
      pattern.at(pattern.index_from(@first) + index)
    }
  }
}

// totals[i] is how many numbers there are in the runs before runs[i].
internal type Runs {
  internal readonly patterns: List<Pattern>,
  runs: List<Run>,
  totals: List<Count>,
  internal readonly size: Count,
}
  claim @totals.size == @runs.size
    and every i, total in @totals { total == size_of(@runs[..i], @patterns) }
  claim @size == size_of(@runs, @patterns)
  claim if @runs.last() is some(top) { @size <= top.last - Int.min_value() + 1 }
  claim are_apart(@runs)
  claim every run in @runs { run.holds_its_ends(@patterns) }

// Returns an empty set, whose runs may follow these patterns.
internal fn Runs.new(take patterns: List<Pattern>) -> Runs {
  claim result.patterns == old patterns
  claim every number: Int { not result.holds(number) }

  Runs { patterns, runs: [], totals: [], size: 0 }
}

// Adds a run that's above all the others.
internal fn Runs.push(edit self, run: Run) {
  proved require run.holds_its_ends(@patterns)
  proved require every number: Int {
    if @holds(number) { number < run.first }
  }

  claim every number: Int {
    @holds(number) == ((old self).holds(number) or run.holds(@patterns, number))
  }

  proof run_ranks_are_ordered(run, @patterns, run.first - 1, run.last)
  @runs.push(run)
  @totals.push(@size)
  @size += run.count_through(@patterns, run.last)
}

internal fn Runs.has(self, number: Int) -> Bool {
  claim result == @holds(number)

  started = @runs.partition_point(run => run.first <= number)
  started > 0 and @runs[started - 1].has(@patterns, number)
}

// Returns how many of the set's numbers are at or below this one.
internal fn Runs.count_through(self, number: Int) -> Count {
  claim result == @rank(number)

  started = @runs.partition_point(run => run.first <= number)
  proof rank_at(@runs, @patterns, started, number)
  proof @rank_is_within_size(number)
  if started == 0 {
    0
  } else {
    @totals[started - 1] + @runs[started - 1].count_through(@patterns, number)
  }
}

internal fn Runs.count_below(self, number: Int) -> Count {
  claim result == @rank(number - 1)

  if number == Int.min_value() { 0 } else { @count_through(number - 1) }
}

// Returns how many of the set's numbers are in from..=through.
internal fn Runs.count(self, from: Int, through: Int) -> Count {
  claim result == range_list(from, through + 1).count(number => @holds(number))

  if from > through { return 0 }
  proof @ranks_count(from - 1, through)
  @count_through(through) - @count_below(from)
}

// Returns the highest of the set's numbers that's at or below this one.
internal fn Runs.floor(self, number: Int) -> Int? {
  claim if result is some(found) { @holds(found) and found <= number }
  claim every other: Int {
    if @holds(other) and other <= number { result is some(found) and other <= found }
  }

  proof @ranks_are_ordered(number)
  count = @count_through(number)
  if count == 0 { return none }
  found = @at(count - 1)
  proof @ranks_are_ordered(found)
  found
}

// Returns the lowest of the set's numbers that's at or above this one.
internal fn Runs.ceiling(self, number: Int) -> Int? {
  claim if result is some(found) { @holds(found) and found >= number }
  claim every other: Int {
    if @holds(other) and other >= number { result is some(found) and other >= found }
  }

  proof @ranks_are_ordered(number - 1)
  count = @count_below(number)
  if count == @size { return none }
  found = @at(count)
  proof @ranks_are_ordered(found - 1)
  found
}

// Returns the number that would be at this index if the set were a sorted list.
internal fn Runs.at(self, index: i128) -> Int {
  proved require 0 <= index < @size
  claim @holds(result) and @rank(result) == index + 1

  proof @totals_are_ordered()
  i = @totals.partition_point(total => total <= index) - 1
  run = @runs[i]
  prove index < size_of(@runs[..i + 1], @patterns)
  number = run.at(@patterns, index - @totals[i])
  proof rank_at(@runs, @patterns, i + 1, number)
  number
}

internal spec fn Runs.run_count(self) -> Int { @runs.size }

// A number's rank is how many of the set's numbers are at or below it.
internal spec fn Runs.rank(self, number: Int) -> Int {
  @runs.sum(run => run.rank(@patterns, number))
}

spec fn Run.rank(self, patterns: [Pattern], number: Int) -> Int {
  if number < @first { return 0 }
  through = min(number, @last)
  match @spacing {
    :even(step) => (through - @first) / step + 1
    :patterned(i) if i < patterns.size => patterns[i].rank(through) - patterns[i].rank(@first - 1)
    :patterned(_) => 0
  }
}

spec fn size_of(runs: [Run], patterns: [Pattern]) -> Int {
  runs.sum(run => run.rank(patterns, run.last))
}

internal spec fn Runs.holds(self, number: Int) -> Bool {
  any run in @runs { run.holds(@patterns, number) }
}

internal spec fn Run.holds(self, patterns: [Pattern], number: Int) -> Bool {
  @first <= number <= @last and match @spacing {
    :even(step) => (number - @first) % step == 0
    :patterned(i) => i < patterns.size and patterns[i].holds(number)
  }
}

internal spec fn Run.holds_its_ends(self, patterns: [Pattern]) -> Bool {
  @holds(patterns, @first) and @holds(patterns, @last)
}

spec fn are_apart(runs: [Run]) -> Bool {
  every j in 0..runs.size {
    every i in 0..j { runs[i].last < runs[j].first }
  }
}
