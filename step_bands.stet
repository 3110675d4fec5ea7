// The allowed values on a scale whose step size changes from band to band, such as bid increments,
// dial settings or order quantities.
//
// Numbers are Ints, so count in the smallest unit that you need, such as a Decimal's `units`.

pub module

// `must terminate` is in proved.stet, which says why.
must not panic

part proofs/step_bands

import ./layout { lay_out }
import ./rules
import ./runs { Runs }

pub type Band = rules.Band
pub type Stretch = rules.Stretch
pub type Rules = rules.Rules
pub type Problem = rules.Problem
pub type Count = runs.Count

// Which way to snap. The two that go to the nearest value differ only halfway between two values.
// Toward zero goes as far as zero, and never past it.
pub type Direction = down | up | nearest_or_down | nearest_or_up | toward_zero

// How a move ended. One that lands exactly on the highest or lowest value has arrived.
pub type Move = arrived(Int) | stopped_at_end(End)

// The highest or lowest value, and the steps that led to it, which are negative on the way down.
pub data End { value: Int, steps_taken: Int }

pub data NotAllowed { number: Int }

pub NotAllowed is Shown {
  fn text(self) -> Text { "can't step from {@number}, which isn't an allowed value" }
}

pub type Scale { pub readonly rules: Rules, values: Runs }
  claim @rules.are_valid()
  claim every number: Int { @values.holds(number) == @rules.allow(number) }
  // Calls search the runs, so this keeps them quick however many values there are.
  claim @values.run_count() <= 2 * @rules.size() + 2

pub fn Scale.new(take rules: Rules) -> Scale fails Problem {
  claim succeeds == (old rules).are_valid()
  claim if succeeds { result.rules == old rules }
  claim if fails Problem(problem) { rules.have(problem) and rules.are_valid_before(problem) }
  claim terminates
  claim never panics

  rules.validate()
  values = lay_out(rules)
  Scale { rules, values }
}

// Returns the band that governs a number, whether or not the number is allowed. Returns none below
// the first band and above the last. The band is a copy, with all of its offsets.
pub fn Scale.band_at(self, number: Int) -> Band? {
  claim every i, band in @rules.bands {
    if @rules.governs(i, number) { result == band }
  }

  claim if result is not none {
    any i in 0..@rules.bands.size { @rules.governs(i, number) }
  }

  claim terminates
  claim never panics

  @rules.bands[try @rules.band_index(number)]
}

pub fn Scale.allows(self, number: Int) -> Bool {
  claim result == @rules.allow(number)
  claim terminates
  claim never panics

  @values.has(number)
}

// Returns the closest allowed value in a direction, which is the number itself if that's allowed.
// Returns none if there's no allowed value that way.
pub fn Scale.snap(self, number: Int, direction: Direction) -> Int? {
  // The rule. These two claims define the answer.
  //
  // It's an allowed value that lies in that direction.
  claim if result is some(value) { @rules.allow(value) and direction.leads(number, value) }

  // If there are any such values, it's the closest of them, or the one that wins a tie.
  claim every other: Int {
    if @rules.allow(other) and direction.leads(number, other) {
      result is some(value) and (value == other or direction.prefers(number, value, other))
    }
  }

  // Independent checks. The rule implies these, but they don't use `leads` or `prefers`, so that a
  // slip in a definition can't go unnoticed.
  //
  // An allowed value stays as it is.
  claim if @rules.allow(number) { result == number }

  // Whatever else the rules say, nobody is handed a forbidden value.
  claim if result is some(value) {
    every stretch in @rules.forbidden { value < stretch.from or value > stretch.through }
  }

  // Toward zero, a request never grows, and a sale never becomes a purchase.
  claim if direction is :toward_zero and result is some(value) {
    value.abs() <= number.abs() and (value == 0 or (value < 0) == (number < 0))
  }

  // Toward zero, a request never gets nothing if it could have been cut back.
  claim every other in min(number, 0)..=max(number, 0) {
    if direction is :toward_zero and @rules.allow(other) { result is not none }
  }

  claim terminates
  claim never panics

  match direction {
    :down => @values.floor(number)
    :up => @values.ceiling(number)
    :nearest_or_down => @nearest(number, tie_goes_up: false)
    :nearest_or_up => @nearest(number, tie_goes_up: true)
    :toward_zero => @toward_zero(number)
  }
}

fn Scale.nearest(self, number: Int, tie_goes_up: Bool) -> Int? {
  below = @values.floor(number) else return @values.ceiling(number)
  above = @values.ceiling(number) else return below
  fall = i128(number) - below
  rise = i128(above) - number
  if rise < fall or (rise == fall and tie_goes_up) { above } else { below }
}

fn Scale.toward_zero(self, number: Int) -> Int? {
  value = try if number >= 0 { @values.floor(number) } else { @values.ceiling(number) }
  if min(number, 0) <= value <= max(number, 0) { value } else { none }
}

// Moves up from an allowed value by some number of steps, or down if that's negative. A step goes
// to the next allowed value, wherever that is. Any other start is refused, since no move could lead
// back to it, so snap it first.
pub fn Scale.step(self, start: Int, steps: Int) -> Move fails NotAllowed {
  // The rule. These five claims define the answer.
  //
  // A move is refused exactly when its start isn't allowed, and the refusal names that start.
  claim succeeds == @rules.allow(start)
  claim if fails NotAllowed(refusal) { refusal.number == start }

  // If it arrives, it's at the allowed value that's just that many steps away.
  claim if succeeds and result is :arrived(value) {
    @rules.allow(value) and @rules.steps_between(start, value) == steps
  }

  // If it stops, it's at an allowed value, and reports the steps that led there.
  claim if succeeds and result is :stopped_at_end(end) {
    @rules.allow(end.value) and @rules.steps_between(start, end.value) == end.steps_taken
  }

  // It only stops with steps still to take, and nothing further to step to.
  claim if succeeds and result is :stopped_at_end(end) {
    if steps > 0 {
      0 <= end.steps_taken < steps and every other: Int {
        if @rules.allow(other) { other <= end.value }
      }
    } else {
      steps < end.steps_taken <= 0 and every other: Int {
        if @rules.allow(other) { other >= end.value }
      }
    }
  }

  // Independent checks. The rule implies these, but they don't use `steps_between`, so that a slip
  // in a definition can't go unnoticed.
  //
  // A move up arrives higher, and a move down arrives lower.
  claim if succeeds and result is :arrived(value) {
    (value > start) == (steps > 0) and (value < start) == (steps < 0)
  }

  // Nobody is handed a forbidden value, even as the end where a move stops.
  claim if succeeds and result is :arrived(value) | :stopped_at_end(End { value, .. }) {
    every stretch in @rules.forbidden { value < stretch.from or value > stretch.through }
  }

  // One step never passes over a value that the user could have had.
  claim every other: Int {
    if succeeds and @rules.allow(other) {
      (if steps == 1 and other > start { result is :arrived(next) and next <= other })
        and (if steps == -1 and other < start { result is :arrived(next) and next >= other })
    }
  }

  claim terminates
  claim never panics

  if not @allows(start) { fail NotAllowed { number: start } }
  proof @ranks_count_steps(start)
  index = i128(@values.count_below(start))

  // The clamp is the stop at an end, which is reported below.
  reached = (index + steps).clamp(0, @values.size - 1)
  value = @values.at(reached)
  proof @ranks_count_steps(value)
  steps_taken = Int(reached - index)
  if steps_taken == steps { :arrived(value) } else { :stopped_at_end(End { value, steps_taken }) }
}

// Returns how many allowed values there are from one number through another, including both.
// That's 0 if `from` is above `through`.
pub fn Scale.count(self, from: Int, through: Int) -> Count {
  claim result == range_list(from, through + 1).count(number => @rules.allow(number))
  claim terminates
  claim never panics

  @values.count(from, through)
}

// The claims above are written in terms of these definitions, and those in rules.stet and
// validation.stet.

// Whether a value lies in this direction from a number.
pub spec fn Direction.leads(self, number: Int, value: Int) -> Bool {
  match self {
    :down => value <= number
    :up => value >= number
    :nearest_or_down | :nearest_or_up => true
    :toward_zero => 0 <= value <= number or number <= value <= 0
  }
}

// Whether a value is closer to a number than another is, or wins the tie.
pub spec fn Direction.prefers(self, number: Int, value: Int, other: Int) -> Bool {
  distance = (value - number).abs()
  other_distance = (other - number).abs()
  if distance != other_distance { return distance < other_distance }
  if self is :nearest_or_up { value > other } else { value < other }
}
