part of step_bands

// Ranks number the allowed values from 1 up, in order, so a difference in rank is a count of steps.
internal proof fn Scale.ranks_count_steps(self, value: Int) {
  require Int.min_value() <= value <= Int.max_value(), @rules.allow(value)
  claim @values.rank(value - 1) == @values.rank(value) - 1
  claim every other: Int {
    if @rules.allow(other) { 1 <= @values.rank(other) <= @values.size }
  }

  claim every other: Int {
    if @rules.allow(other) {
      (other < value) == (@values.rank(other) < @values.rank(value))
        and (other > value) == (@values.rank(other) > @values.rank(value))
    }
  }

  claim every other: Int {
    @rules.steps_between(value, other) == @values.rank(other) - @values.rank(value)
  }

  @values.rank_grows(value)
  prove every other: Int {
    @values.rank(other) <= @values.size
      and if other < value { @values.rank(other) < @values.rank(value) }
  } by {
    @values.ranks_are_ordered(other)
  }

  prove every other: Int {
    @rules.steps_between(value, other) == @values.rank(other) - @values.rank(value)
  } by {
    @values.ranks_count(min(value, other), max(value, other))
  }
}
