// The description of a scale that a user writes, and what it means.

part validation

import json { Json }

// A band governs the numbers from `from` up to the start of the next band. Among those, it allows
// the ones that are `origin`, plus a whole number of steps, plus one of `offsets`. The origin may
// lie outside the band.
//
// It has no line for Csv, since one that skipped `offsets` would lose patterns without a word.
pub data Band {
  from: Int,
  step: Int,
  origin: Int,
  // The pattern that each step repeats. They go from lowest to highest, and are in 0..step.
  offsets: List<Int> = [0],
}

// Both ends are part of the stretch.
pub data Stretch { from: Int, through: Int }

pub data Rules {
  // These go from lowest to highest.
  bands: List<Band>,
  // The last number that the last band governs.
  through: Int = Int.max_value(),
  // These are allowed too, even outside the bands. They may come in any order, and repeat.
  extras: List<Int> = [],
  // Nothing in these is allowed, not even an extra. They may come in any order, and overlap.
  forbidden: List<Stretch> = [],
}

// This keeps the default `through` out of JSON, since a browser would round it past the highest
// Int.
pub Rules is Json { omits_defaults = true }

// These definitions say what a scale means. The package's claims are written in terms of them, and
// the code never calls them. Importers' own claims may use them too, so their names have to stay.

// Whether a number is an allowed value: the bands or the extras give it, and it isn't forbidden.
pub spec fn Rules.allow(self, number: Int) -> Bool {
  (@bands_give(number) or @extras.has(number)) and not @forbid(number)
}

// Whether a number is on the pattern of the band that governs it.
pub spec fn Rules.bands_give(self, number: Int) -> Bool {
  any i, band in @bands { @governs(i, number) and band.pattern_has(number) }
}

// Whether bands[index] governs a number, allowed or not. A band reaches to just below the next one,
// and the last to `through`.
pub spec fn Rules.governs(self, index: Int, number: Int) -> Bool {
  0 <= index < @bands.size
    and @bands[index].from <= number <= @through
    and (index == @bands.size - 1 or number < @bands[index + 1].from)
}

// Whether a number is in any of the forbidden stretches.
pub spec fn Rules.forbid(self, number: Int) -> Bool {
  any stretch in @forbidden { stretch.from <= number <= stretch.through }
}

// Whether a number is the origin, plus a whole number of steps, plus one of the offsets.
pub spec fn Band.pattern_has(self, number: Int) -> Bool {
  @step >= 1 and any offset in @offsets { (number - @origin - offset) % @step == 0 }
}

// The harm that mustn't happen: rules that were written without offsets change their meaning.
//
// A band has the default offsets if it equals a copy that leaves them out, so this checks that
// default too. It takes a Band, since a proof's own Ints have no bounds, and building one from
// those would stop importers from assuming a release's claims.
pub proof fn a_band_without_offsets_is_even(band: Band, number: Int) {
  require band.step >= 1, band == Band { from: band.from, step: band.step, origin: band.origin }

  claim band.pattern_has(number) == ((number - band.origin) % band.step == 0)
}

// How many steps lead from one allowed value to another, which is negative on the way down.
pub spec fn Rules.steps_between(self, start: Int, end: Int) -> Int {
  passed = range_list(min(start, end) + 1, max(start, end) + 1).count(number => @allow(number))
  if start <= end { passed } else { -passed }
}

// How many bands, extras and stretches there are. This leaves out the offsets, since they never add
// a run.
pub spec fn Rules.size(self) -> Int { @bands.size + @extras.size + @forbidden.size }

// These are the earlier names of two definitions, which are only kept for importers' claims.
pub spec fn Rules.has_step_at(self, number: Int) -> Bool { @bands_give(number) }
pub spec fn Band.has_step_at(self, number: Int) -> Bool { @pattern_has(number) }

// Returns the index of the band that governs a number, or none outside the bands.
internal fn Rules.band_index(self, number: Int) -> Int? {
  proved require @are_valid()
  claim if result is some(i) { @governs(i, number) }
  claim every i in 0..@bands.size {
    if @governs(i, number) { result == i }
  }

  started = @bands.partition_point(band => band.from <= number)
  if started == 0 or number > @through { none } else { started - 1 }
}
