#!/bin/sh
# An importer may write its own claims with the package's public definitions, so each has to keep
# its name and its meaning. This proves a program whose claims use them all.
set -eu

. test/support/importer.sh

cat > src/main.stet <<'END'
import local/step_bands { Band, Direction, Problem, Rules, Scale }

fn build(rules: Rules) -> Scale fails Problem {
  claim succeeds == rules.are_valid()
  claim if succeeds {
    rules.first_bands_are_valid(1) and rules.first_stretches_are_valid(1)
      and result.rules.size() == rules.bands.size + rules.extras.size + rules.forbidden.size
  }

  claim if fails Problem(problem) { rules.have(problem) and rules.are_valid_before(problem) }
  claim if fails Problem(:offset_out_of_range(i, j)) {
    rules.are_valid_before_offset(i, j)
      and rules.step_and_start_are_valid(i)
      and rules.bands[i].first_offsets_are_valid(j)
  }

  Scale(rules)
}

fn highest_bid(bids: Scale, limit: Int) -> Int? {
  claim if result is some(bid) {
    Direction.down.leads(limit, bid)
      and Direction.down.prefers(limit, bid, bid - 1)
      and not bids.rules.forbid(bid)
      and (bids.rules.has_step_at(bid) or bids.rules.extras.has(bid))
  }

  bids.snap(limit, :down)
}

fn next_bid(bids: Scale, bid: Int) -> Int? {
  claim if result is some(next) {
    bids.rules.allow(next) and bids.rules.steps_between(bid, next) == 1
  }

  move = bids.step(bid, 1) catch _ { return none }
  if move is :arrived(next) { next } else { none }
}

pub proof fn a_step_is_in_the_governing_band(rules: Rules, number: Int) {
  claim rules.has_step_at(number)
    == any i, band in rules.bands { rules.governs(i, number) and band.has_step_at(number) }
  claim rules.bands_give(number) == rules.has_step_at(number)
}

pub proof fn a_step_is_at_any_offset(band: Band, number: Int) {
  require band.step >= 1

  claim band.has_step_at(number)
    == any offset in band.offsets { (number - band.origin - offset) % band.step == 0 }
  claim band.pattern_has(number) == band.has_step_at(number)
}

fn main() {
  bids = build(Rules { bands: [Band { from: 10, step: 5, origin: 0 }] })
  Console.print("{highest_bid(bids, 23) == 20} {next_bid(bids, 20) == 25}")
}
END

stet prove --thorough
