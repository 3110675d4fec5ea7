// Laws that compare several calls. This file is only here for its proofs.

// This covers all of the package, including a call that's added without `claim terminates`.
must terminate

import ./step_bands { Band, Direction, Scale }

pub proof fn snapping_leaves_an_allowed_value(scale: Scale, value: Int, direction: Direction) {
  require scale.allows(value)

  claim scale.snap(value, direction) == value
}

pub proof fn snapping_keeps_order(scale: Scale, low: Int, high: Int, direction: Direction) {
  require low <= high

  claim if scale.snap(low, direction) is some(a) and scale.snap(high, direction) is some(b) {
    a <= b
  }
}

// The harm that mustn't happen: whatever else the rules say, nobody is handed a forbidden value.
pub proof fn snapping_avoids_what_is_forbidden(scale: Scale, number: Int, direction: Direction) {
  claim if scale.snap(number, direction) is some(value) {
    every stretch in scale.rules.forbidden { value < stretch.from or value > stretch.through }
  }
}

// The lowest Int is left out, since its negative isn't an Int.
pub proof fn toward_zero_is_mirrored_if_the_values_are(scale: Scale, number: Int) {
  require number != Int.min_value()
  require every value: Int { scale.rules.allow(value) == scale.rules.allow(-value) }

  claim match scale.snap(number, :toward_zero) {
    some(value) => scale.snap(-number, :toward_zero) is some(mirrored) and mirrored == -value
    none => scale.snap(-number, :toward_zero) is none
  }
}

// The harm that mustn't happen: a request that's cut back grows, or a sale becomes a purchase.
pub proof fn toward_zero_only_cuts_back(scale: Scale, number: Int) {
  claim if scale.snap(number, :toward_zero) is some(value) {
    value.abs() <= number.abs() and (value == 0 or (value < 0) == (number < 0))
  }
}

// The harm that mustn't happen: a request gets nothing, though it could have been cut back.
pub proof fn toward_zero_cuts_back_if_it_can(scale: Scale, number: Int, other: Int) {
  require scale.allows(other), min(number, 0) <= other <= max(number, 0)

  claim scale.snap(number, :toward_zero) is some(value)
    and min(number, 0) <= value <= max(number, 0)
}

// With a negative count, this also covers stepping down and then up. Only a move that takes all of
// 2^63 steps down is left out, since the count for the way back isn't an Int.
pub proof fn stepping_back_returns(scale: Scale, start: Int, steps: Int) {
  require scale.allows(start)

  claim match scale.step(start, steps) {
    :arrived(value) => steps == Int.min_value() or scale.step(value, -steps) == :arrived(start)
    :stopped_at_end(end) => scale.step(end.value, -end.steps_taken) == :arrived(start)
  }

  scale.ranks_count_steps(start)
  match scale.step(start, steps) {
    :arrived(value) => scale.ranks_count_steps(value)
    :stopped_at_end(end) => scale.ranks_count_steps(end.value)
  }
}

// The harm that mustn't happen: a bid that was raised is no higher, or one that was lowered no
// lower.
pub proof fn stepping_goes_the_way_that_was_asked(scale: Scale, start: Int, steps: Int) {
  require scale.allows(start)

  claim if scale.step(start, steps) is :arrived(value) {
    (value > start) == (steps > 0) and (value < start) == (steps < 0)
  }
}

// The harm that mustn't happen: a move hands out a forbidden value, even as the end where it stops.
pub proof fn stepping_avoids_what_is_forbidden(scale: Scale, start: Int, steps: Int) {
  require scale.allows(start)

  spec value = match scale.step(start, steps) {
    :arrived(value) => value
    :stopped_at_end(end) => end.value
  }

  claim every stretch in scale.rules.forbidden { value < stretch.from or value > stretch.through }
}

// The harm that mustn't happen: one step passes over a value that the user could have had.
pub proof fn a_step_skips_no_value(scale: Scale, start: Int, other: Int) {
  require scale.allows(start), scale.allows(other)

  claim if other > start { scale.step(start, 1) is :arrived(next) and next <= other }
  claim if other < start { scale.step(start, -1) is :arrived(next) and next >= other }

  scale.ranks_count_steps(start)
  scale.ranks_count_steps(other)
}

// The harm that mustn't happen: a pattern answers differently from a list of all of its values.
pub proof fn listing_the_values_changes_no_snap(
  scale: Scale,
  listed: Scale,
  number: Int,
  direction: Direction,
) {
  require lists_the_values(listed, scale)

  claim scale.allows(number) == listed.allows(number)
  claim scale.snap(number, direction) == listed.snap(number, direction)
}

pub proof fn listing_the_values_changes_no_count(
  scale: Scale,
  listed: Scale,
  from: Int,
  through: Int,
) {
  require lists_the_values(listed, scale)

  claim scale.count(from, through) == listed.count(from, through)
}

pub proof fn listing_the_values_changes_no_move(
  scale: Scale,
  listed: Scale,
  start: Int,
  steps: Int,
) {
  require lists_the_values(listed, scale), scale.allows(start)

  claim scale.step(start, steps) == listed.step(start, steps)

  prove every number: Int { scale.rules.allow(number) == listed.rules.allow(number) }
  prove every end: Int {
    scale.rules.steps_between(start, end) == listed.rules.steps_between(start, end)
  }

  scale.ranks_count_steps(start)
  match scale.step(start, steps) {
    :arrived(value) => scale.ranks_count_steps(value)
    :stopped_at_end(end) => scale.ranks_count_steps(end.value)
  }
}

// Whether one scale has nothing but extras, which are just the values that another allows.
pub spec fn lists_the_values(listed: Scale, scale: Scale) -> Bool {
  listed.rules.bands.size == 0
    and listed.rules.forbidden.size == 0
    and every number: Int { listed.rules.extras.has(number) == scale.rules.allow(number) }
}

// The harm that mustn't happen: rules that were written without offsets change their meaning.
pub proof fn a_band_without_offsets_is_even(from: Int, step: Int, origin: Int, number: Int) {
  require step >= 1

  claim Band { from, step, origin }.has_step_at(number) == ((number - origin) % step == 0)
}
