// Moving by a number of steps.
import step_bands { End, NotAllowed }
import ./helpers { every_int, least, mixed_scale, most }

test "a step goes to the next allowed value, across boundaries and forbidden stretches" {
  expect mixed_scale().step(22, 1) == :arrived(40)
  expect mixed_scale().step(45, 5) == :arrived(125)
  expect mixed_scale().step(125, -5) == :arrived(45)
  expect mixed_scale().step(70, 0) == :arrived(70)
}

test "a move that lands exactly on an end has arrived" {
  expect mixed_scale().step(175, 2) == :arrived(500)
  expect mixed_scale().step(15, -2) == :arrived(0)
}

test "a move that an end cuts short says where it stopped, and how far it got" {
  expect mixed_scale().step(175, each(3, most))
    == :stopped_at_end(End { value: 500, steps_taken: 2 })
  expect mixed_scale().step(15, each(-3, least))
    == :stopped_at_end(End { value: 0, steps_taken: -2 })
  expect mixed_scale().step(500, 1) == :stopped_at_end(End { value: 500, steps_taken: 0 })
}

test "a move to an end can be undone, even if it asked for the most steps there can be" {
  :stopped_at_end(end) =
    mixed_scale().step(70, each(least, most)) else panic("it should have stopped")
  expect mixed_scale().step(end.value, -end.steps_taken) == :arrived(70)
}

test "a move can't start from a number that isn't allowed" {
  expect mixed_scale().step(30, each(-1, 0, 1)) fails NotAllowed { number: 30 }
  expect "{NotAllowed { number: 30 }}" == "can't step from 30, which isn't an allowed value"
}

test "the longest moves don't overflow" {
  expect every_int().step(least, most) == :arrived(-1)
  expect every_int().step(most, least) == :arrived(-1)
  expect every_int().step(1, most) == :stopped_at_end(End { value: most, steps_taken: most - 1 })
  expect every_int().step(-1, least)
    == :stopped_at_end(End { value: least, steps_taken: least + 1 })
}

test "the longest move down takes two moves to undo" {
  expect every_int().step(most, least) == :arrived(-1)
  expect every_int().step(-1, most) == :arrived(most - 1)
  expect every_int().step(most - 1, 1) == :arrived(most)
}
