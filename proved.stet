// Laws that compare several calls. This file is only here for its proofs.
import ./step_bands { Direction, Scale }

pub proof fn snapping_leaves_an_allowed_value(scale: Scale, value: Int, direction: Direction) {
  require scale.allows(value)

  claim scale.snap(value, direction) == value
}

pub proof fn snapping_keeps_order(scale: Scale, low: Int, high: Int, direction: Direction) {
  require low <= high

  claim if scale.snap(low, direction) is some(a) and scale.snap(high, direction) is some(b) {
    a <= b
  }
}

// The harm that mustn't happen: whatever else the rules say, nobody is handed a forbidden value.
pub proof fn snapping_avoids_what_is_forbidden(scale: Scale, number: Int, direction: Direction) {
  claim if scale.snap(number, direction) is some(value) {
    every stretch in scale.rules.forbidden { value < stretch.from or value > stretch.through }
  }
}
