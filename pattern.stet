// Some offsets that repeat without end, both ways from an origin. The values are numbered in order,
// and index 0 is the first at or above the origin, so those below it have negative indexes.

part proofs/pattern

// These keep calls out of a `proved require`, where an importer's proofs don't assume that they
// return.
const least = Int.min_value()
const most = Int.max_value()

internal type Pattern { step: Int, origin: Int, offsets: List<Int> }
  claim @step >= 1 and @offsets.size >= 1
  claim every j, offset in @offsets {
    0 <= offset < @step and every i in 0..j { @offsets[i] < offset }
  }

internal fn Pattern.new(step: Int, origin: Int, take offsets: List<Int>) -> Pattern {
  proved require step >= 1 and offsets.size >= 1
  proved require every j, offset in offsets {
    0 <= offset < step and every i in 0..j { offsets[i] < offset }
  }

  claim every number: Int {
    result.holds(number) == any offset in old offsets { (number - origin - offset) % step == 0 }
  }

  Pattern { step, origin, offsets }
}

internal fn Pattern.has(self, number: Int) -> Bool {
  claim result == @holds(number)

  @index_from(number) < @index_above(number)
}

// Returns the index of the first value that's at or above a number.
internal fn Pattern.index_from(self, number: Int) -> i128 {
  claim result == @rank(number - 1)

  @index_past(i128(number) - 1 - @origin)
}

// Returns the index of the first value that's above a number.
internal fn Pattern.index_above(self, number: Int) -> i128 {
  claim result == @rank(number)

  @index_past(i128(number) - @origin)
}

fn Pattern.index_past(self, distance: i128) -> i128 {
  proved require -(1 << 64) <= distance <= 1 << 64
  claim result == @rank(@origin + distance)

  into_repeat = distance.floor_mod(@step)
  passed = @offsets.partition_point(offset => offset <= into_repeat)
  distance.floor_div(@step) * @offsets.size + passed
}

// Returns the value at an index. It has to be one of those that fit in an Int.
internal fn Pattern.at(self, index: i128) -> Int {
  proved require @rank(least - 1) <= index < @rank(most)
  claim @holds(result) and @rank(result) == index + 1

  repeats = index.floor_div(@offsets.size)
  position = Int(index.floor_mod(@offsets.size))
  offset = @offsets[position]
  spec value = @origin + repeats * @step + offset
  prove @offsets.count(other => other <= offset) == position + 1
  prove @holds(value) and @rank(value) == index + 1 by { @rank_in_repeat(repeats, offset) }
  prove least <= value <= most by {
    @rank_grows(value)
    @ranks_are_ordered(value, least - 1)
    @ranks_are_ordered(most, value - 1)
  }

  Int(@origin + repeats * @step + offset)
}

internal spec fn Pattern.holds(self, number: Int) -> Bool {
  @offsets.has((number - @origin).floor_mod(@step))
}

// A number's rank is the index of the first value above it, so it rises by one at each value.
internal spec fn Pattern.rank(self, number: Int) -> Int {
  opaque
  distance = number - @origin
  distance.floor_div(@step) * @offsets.size
    + @offsets.count(offset => offset <= distance.floor_mod(@step))
}
