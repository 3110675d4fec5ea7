// Laws that compare several calls. This file is only here for its proofs.

// This covers all of the package, including a call that's added without a claim on its cost.
must terminate

import ./step_bands { Direction, Scale }

pub proof fn snapping_leaves_an_allowed_value(scale: Scale, value: Int, direction: Direction) {
  require scale.allows(value)

  claim scale.snap(value, direction) == value
}

pub proof fn snapping_keeps_order(scale: Scale, low: Int, high: Int, direction: Direction) {
  require low <= high

  claim if scale.snap(low, direction) is some(a) and scale.snap(high, direction) is some(b) {
    a <= b
  }
}

// The harm that mustn't happen: whatever else the rules say, nobody is handed a forbidden value.
pub proof fn snapping_avoids_what_is_forbidden(scale: Scale, number: Int, direction: Direction) {
  claim if scale.snap(number, direction) is some(value) {
    every stretch in scale.rules.forbidden { value < stretch.from or value > stretch.through }
  }
}

// With a negative count, this also covers stepping down and then up.
pub proof fn stepping_back_returns(scale: Scale, start: Int, steps: Int) {
  require scale.allows(start), steps > Int.min_value()

  claim match scale.step(start, steps) {
    :arrived(value) => scale.step(value, -steps) == :arrived(start)
    :stopped_at_end(end) => scale.step(end.value, -end.steps_taken) == :arrived(start)
  }

  scale.ranks_count_steps(start)
  match scale.step(start, steps) {
    :arrived(value) => scale.ranks_count_steps(value)
    :stopped_at_end(end) => scale.ranks_count_steps(end.value)
  }
}

// The harm that mustn't happen: a bid that was raised is no higher, or one that was lowered no
// lower.
pub proof fn stepping_goes_the_way_that_was_asked(scale: Scale, start: Int, steps: Int) {
  require scale.allows(start)

  claim if scale.step(start, steps) is :arrived(value) {
    (value > start) == (steps > 0) and (value < start) == (steps < 0)
  }
}
