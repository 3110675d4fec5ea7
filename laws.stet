// Laws that compare several calls. They're promises to users, whereas proofs/ only has the steps
// that the prover needs.
//
// A rule about one call belongs on that call, where importers can assume it.
//
// allow(not-assumed): Importers prove these laws for themselves, as README.md says.

import ./step_bands { Direction, Scale }

pub proof fn snapping_keeps_order(scale: Scale, low: Int, high: Int, direction: Direction) {
  require low <= high

  claim if scale.snap(low, direction) is some(a) and scale.snap(high, direction) is some(b) {
    a <= b
  }
}

// The lowest Int is left out, since its negative isn't an Int.
pub proof fn toward_zero_is_mirrored_if_the_values_are(scale: Scale, number: Int) {
  require number != Int.min_value()
  require every value: Int { scale.rules.allow(value) == scale.rules.allow(-value) }

  claim match scale.snap(number, :toward_zero) {
    some(value) => scale.snap(-number, :toward_zero) is some(mirrored) and mirrored == -value
    none => scale.snap(-number, :toward_zero) is none
  }
}

// With a negative count, this also covers stepping down and then up. Only a move that takes all of
// 2^63 steps down is left out, since the count for the way back isn't an Int.
pub proof fn stepping_back_returns(scale: Scale, start: Int, steps: Int) {
  require scale.allows(start)

  claim match scale.step(start, steps) {
    :arrived(value) => steps == Int.min_value() or scale.step(value, -steps) == :arrived(start)
    :stopped_at_end(end) => scale.step(end.value, -end.steps_taken) == :arrived(start)
  }

  scale.ranks_count_steps(start)
  match scale.step(start, steps) {
    :arrived(value) => scale.ranks_count_steps(value)
    :stopped_at_end(end) => scale.ranks_count_steps(end.value)
  }
}

// The harm that mustn't happen: a pattern answers differently from a list of all of its values.
pub proof fn listing_the_values_changes_no_snap(
  scale: Scale,
  listed: Scale,
  number: Int,
  direction: Direction,
) {
  require lists_the_values(listed, scale)

  claim scale.allows(number) == listed.allows(number)
  claim scale.snap(number, direction) == listed.snap(number, direction)
}

pub proof fn listing_the_values_changes_no_count(
  scale: Scale,
  listed: Scale,
  from: Int,
  through: Int,
) {
  require lists_the_values(listed, scale)

  claim scale.count(from, through) == listed.count(from, through)
}

pub proof fn listing_the_values_changes_no_move(
  scale: Scale,
  listed: Scale,
  start: Int,
  steps: Int,
) {
  require lists_the_values(listed, scale), scale.allows(start)

  claim scale.step(start, steps) == listed.step(start, steps)

  prove every number: Int { scale.rules.allow(number) == listed.rules.allow(number) }
  prove every end: Int {
    scale.rules.steps_between(start, end) == listed.rules.steps_between(start, end)
  }

  scale.ranks_count_steps(start)
  match scale.step(start, steps) {
    :arrived(value) => scale.ranks_count_steps(value)
    :stopped_at_end(end) => scale.ranks_count_steps(end.value)
  }
}

// Whether one scale has nothing but extras, which are just the values that another allows.
pub spec fn lists_the_values(listed: Scale, scale: Scale) -> Bool {
  listed.rules.bands.size == 0
    and listed.rules.forbidden.size == 0
    and every number: Int { listed.rules.extras.has(number) == scale.rules.allow(number) }
}
