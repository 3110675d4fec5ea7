// What the large programs share. Each part prints its time, and panics if that's over its limit.
import step_bands { Rules, Scale }

// Each limit is many times what its part takes, so that a slow machine passes.
const build_limit = 30s
const answer_limit = 60s

pub fn build(name: Str, take rules: Rules, limit: Duration = build_limit) -> Scale {
  began = Clock.monotonic()
  scale = Scale(rules)
  took = Clock.monotonic() - began
  Console.print("{name}: built in {took}")
  if took > limit { panic("{name}: building took {took}") }
  scale
}

// Checks the answer for each index in 0..count.
pub fn ask<E>(
  name: Str,
  count: Int,
  is_right: fn(Int) -> Bool fails E,
  limit: Duration = answer_limit,
) fails E {
  began = Clock.monotonic()
  for i in 0..count {
    if not is_right(i) { panic("{name}: answer {i} is wrong") }
    if Clock.monotonic() - began > limit { panic("{name}: out of time after {i} answers") }
  }

  Console.print("{name}: answered in {Clock.monotonic() - began}")
}

// A prime, so it shares no factor with a count that it doesn't divide.
const stride = 7919

// Visits each index in 0..count once, out of order.
pub fn scattered(i: Int, count: Int) -> Int {
  require count % stride != 0

  i * stride % count
}
