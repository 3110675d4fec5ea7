// The allowed values on a scale whose step size changes from band to band, such as bid increments,
// dial settings or order quantities.
//
// Numbers are Ints, so count in the smallest unit that you need, such as a Decimal's `units`.

pub module

must not panic

import ./layout { lay_out }
import ./rules
import ./runs { Runs }

pub type Band = rules.Band
pub type Stretch = rules.Stretch
pub type Rules = rules.Rules
pub type Problem = rules.Problem
pub type Count = runs.Count

// Which way to snap. The last two go to the nearest value, and differ only halfway between two.
pub type Direction = down | up | nearest_or_down | nearest_or_up

pub type Scale { pub readonly rules: Rules, values: Runs }
  claim @rules.are_valid()
  claim every number: Int { @values.holds(number) == @rules.allow(number) }

pub fn Scale.new(take rules: Rules) -> Scale fails Problem {
  claim succeeds == (old rules).are_valid()
  claim if succeeds { result.rules == old rules }

  rules.validate()
  values = lay_out(rules)
  Scale { rules, values }
}

// Returns the band that governs a number, whether or not the number is allowed. Returns none below
// the first band and above the last.
pub fn Scale.band_at(self, number: Int) -> Band? {
  claim every i, band in @rules.bands {
    if @rules.governs(i, number) { result == band }
  }

  claim if result is not none {
    any i in 0..@rules.bands.size { @rules.governs(i, number) }
  }

  @rules.bands[try @rules.band_index(number)]
}

pub fn Scale.allows(self, number: Int) -> Bool {
  claim result == @rules.allow(number)

  @values.has(number)
}

// Returns the closest allowed value in a direction, which is the number itself if that's allowed.
// Returns none if there's no allowed value that way.
pub fn Scale.snap(self, number: Int, direction: Direction) -> Int? {
  claim if result is some(value) { @rules.allow(value) and direction.leads(number, value) }
  claim every other: Int {
    if @rules.allow(other) and direction.leads(number, other) {
      result is some(value) and (value == other or direction.prefers(number, value, other))
    }
  }

  match direction {
    :down => @values.floor(number)
    :up => @values.ceiling(number)
    :nearest_or_down => @nearest(number, tie_goes_up: false)
    :nearest_or_up => @nearest(number, tie_goes_up: true)
  }
}

fn Scale.nearest(self, number: Int, tie_goes_up: Bool) -> Int? {
  below = @values.floor(number) else return @values.ceiling(number)
  above = @values.ceiling(number) else return below
  fall = i128(number) - below
  rise = i128(above) - number
  if rise < fall or (rise == fall and tie_goes_up) { above } else { below }
}

// Returns how many allowed values there are from one number through another, including both.
// That's 0 if `from` is above `through`.
pub fn Scale.count(self, from: Int, through: Int) -> Count {
  claim result == range_list(from, through + 1).count(number => @rules.allow(number))

  @values.count(from, through)
}

// The claims above are written in terms of these definitions, and those in rules.stet.

// Whether a value lies in this direction from a number.
pub spec fn Direction.leads(self, number: Int, value: Int) -> Bool {
  match self {
    :down => value <= number
    :up => value >= number
    :nearest_or_down | :nearest_or_up => true
  }
}

// Whether a value is closer to a number than another is, or wins the tie.
pub spec fn Direction.prefers(self, number: Int, value: Int, other: Int) -> Bool {
  distance = (value - number).abs()
  other_distance = (other - number).abs()
  if distance != other_distance { return distance < other_distance }
  if self is :nearest_or_up { value > other } else { value < other }
}
