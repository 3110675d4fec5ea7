part of pattern

// A number's rank, given which repeat it's in and how far into that it lies.
proof fn Pattern.rank_in_repeat(self, repeats: Int, into_repeat: Int) {
  require 0 <= into_repeat < @step

  spec number = @origin + repeats * @step + into_repeat

  claim @holds(number) == @offsets.has(into_repeat)
  claim @rank(number) == repeats * @offsets.size + @offsets.count(offset => offset <= into_repeat)
}

internal proof fn Pattern.rank_grows(self, number: Int) {
  claim @rank(number) == @rank(number - 1) + Int(@holds(number))

  repeats = (number - @origin).floor_div(@step)
  into_repeat = (number - @origin).floor_mod(@step)

  // The number before is the last of the previous repeat, or else in the same one.
  if into_repeat == 0 {
    @rank_in_repeat(repeats - 1, @step - 1)
    prove @offsets.count(offset => offset <= into_repeat - 1) == 0
  } else {
    @rank_in_repeat(repeats, into_repeat - 1)
  }
}

internal proof fn Pattern.ranks_are_ordered(self, low: Int, high: Int) {
  claim if low <= high { 0 <= @rank(high) - @rank(low) <= high - low }
  decreases high - low

  if low < high {
    @ranks_are_ordered(low, high - 1)
    @rank_grows(high)
  }
}

// The values in a range of Ints are those in a range of ranks.
internal proof fn Pattern.ranks_in_range(self, from: Int, through: Int) {
  require Int.min_value() <= from, through <= Int.max_value()
  claim @rank(Int.min_value() - 1) <= @rank(from - 1) and @rank(through) <= @rank(Int.max_value())
  claim every value: Int {
    if @holds(value) {
      (from <= value <= through) == (@rank(from - 1) < @rank(value) <= @rank(through))
    }
  } by {
    @rank_grows(value)
    @ranks_are_ordered(value, from - 1)
    @ranks_are_ordered(from - 1, value - 1)

    // These two do for `through` what the two above do for `from`.
    @ranks_are_ordered(value, through)
    @ranks_are_ordered(through, value - 1)
  }
}
