// Its values are those that end in 1, 4 or 7, above 0.
fn uneven() -> Pattern { Pattern(step: 10, origin: 103, offsets: [1, 4, 8]) }

test "a pattern runs both ways from its origin, which needn't be on it" {
  pattern = uneven()
  expect List.filled_by(21, i => 93 + i).filter(n => pattern.has(n)) == [94, 97, 101, 104, 107, 111]
  expect List.filled_by(8, i => pattern.at(i - 4)) == [91, 94, 97, 101, 104, 107, 111, 114]
}

test "a number's two indexes differ only if it's on the pattern" {
  expect uneven().index_from(103) == 0 and uneven().index_above(103) == 0
  expect uneven().index_from(111) == 2 and uneven().index_above(111) == 3
  expect uneven().index_from(91) == -4 and uneven().index_above(91) == -3
}

test "a value can be as far from the origin as Ints go" {
  origin = each(Int.min_value(), Int.max_value())
  number = each(Int.min_value(), Int.max_value())
  every_int = Pattern(step: 3, origin, offsets: [0, 1, 2])
  expect every_int.index_from(number) == i128(number) - origin
  expect every_int.at(i128(number) - origin) == number
}
