// The allowed values on a scale whose step size changes from band to band, such as bid increments,
// dial settings or order quantities.
//
// Numbers are Ints, so count in the smallest unit that you need, such as a Decimal's `units`.

pub module

must not panic

import ./layout { lay_out }
import ./rules
import ./runs { Runs }

pub type Band = rules.Band
pub type Stretch = rules.Stretch
pub type Rules = rules.Rules
pub type Problem = rules.Problem
pub type Count = runs.Count

pub type Scale { pub readonly rules: Rules, values: Runs }
  claim @rules.are_valid()
  claim every number: Int { @values.holds(number) == @rules.allow(number) }

pub fn Scale.new(take rules: Rules) -> Scale fails Problem {
  claim succeeds == (old rules).are_valid()
  claim if succeeds { result.rules == old rules }

  rules.validate()
  values = lay_out(rules)
  Scale { rules, values }
}

// Returns the band that governs a number, whether or not the number is allowed. Returns none below
// the first band and above the last.
pub fn Scale.band_at(self, number: Int) -> Band? {
  claim every i, band in @rules.bands {
    if @rules.governs(i, number) { result == band }
  }

  claim if result is not none {
    any i in 0..@rules.bands.size { @rules.governs(i, number) }
  }

  @rules.bands[try @rules.band_index(number)]
}

pub fn Scale.allows(self, number: Int) -> Bool {
  claim result == @rules.allow(number)

  @values.has(number)
}

// Returns how many allowed values there are from one number through another, including both.
// That's 0 if `from` is above `through`.
pub fn Scale.count(self, from: Int, through: Int) -> Count {
  claim result == range_list(from, through + 1).count(number => @rules.allow(number))

  @values.count(from, through)
}
