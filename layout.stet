// Turns a user's rules into runs, in one sweep from the lowest Int to the highest. After this,
// nothing has to treat boundaries, extras or forbidden stretches as special cases.

part proofs/layout

import ./pattern { Pattern }
import ./rules { Band, Rules, Stretch }
import ./runs { Run, Runs, Step }

// Which of a piece's numbers are allowed. The last two give a run with the Spacing of that name.
type Fill = nothing | everything | even(step: Step, origin: Int) | patterned(pattern: Size)

// The numbers from the sweep's position up to `through`, which are all filled in one way.
data Piece { through: Int, fill: Fill }

internal fn lay_out(rules: Rules) -> Runs {
  proved require rules.are_valid()
  claim every number: Int { result.holds(number) == rules.allow(number) }
  claim result.run_count() <= 2 * rules.size() + 2

  extras = rules.extras.sorted()
  forbidden = rules.forbidden.sorted_by(stretch => stretch.from)
  (fills, patterns) = band_fills(rules.bands)
  var runs = Runs(patterns), from = Int.min_value(), passed: Size = 0
  spec var pieces = 0
  spec var skips = 0
  loop {
    invariant every number: Int {
      runs.holds(number) == (number < from and rules.allow(number))
    }

    // The sweep is linear, as each piece ends at an edge that no earlier piece did.
    invariant runs.run_count() <= pieces <= edges_below(rules, from)

    // Nor is any stretch skipped twice, however they overlap.
    invariant skips == passed <= forbidden.size
    decreases Int.max_value() - from

    // Skip the stretches that the sweep has left behind.
    while passed < forbidden.size and forbidden[passed].through < from {
      invariant every i in 0..passed { forbidden[i].through < from }
      decreases forbidden.size - passed

      passed += 1
      spec skips += 1
    }

    // Extras override the bands, and forbidden stretches override both.
    piece = without_forbidden(
      with_extras(band_piece(rules, fills, from), from, extras),
      from,
      forbidden.get(passed),
    )
    if piece.run(from, runs.patterns) is some(run) { runs.push(run) }
    if piece.through == Int.max_value() { return runs }
    proof passing_an_edge(rules, from, piece.through)
    spec pieces += 1
    from = piece.through + 1
  }
}

// Returns a fill for each band, and the patterns that those refer to. This is the only place that
// copies offsets, so it doesn't matter how many pieces a band is cut into.
fn band_fills(bands: [Band]) -> (List<Fill>, List<Pattern>) {
  proved require every band in bands {
    band.step >= 1 and band.offsets.size >= 1 and band.first_offsets_are_valid(band.offsets.size)
  }

  claim result.0.size == bands.size
  claim every i, fill in result.0 { fill.stands_for(bands[i], result.1) }

  var fills = List<Fill>(), patterns = List<Pattern>()
  for band in bands {
    // A Pattern could hold [0] too, and would give the same answers. But this is the usual band,
    // and as an even one it needs no list of its own, and no search of that list in each call.
    if band.offsets == [0] {
      fills.push(:even(band.step, band.origin))
    } else {
      fills.push(:patterned(patterns.size))
      patterns.push(Pattern(band.step, band.origin, band.offsets))
    }
  }

  (fills, patterns)
}

// The piece that would start at `from` if there were only bands.
fn band_piece(rules: Rules, fills: [Fill], from: Int) -> Piece {
  proved require rules.are_valid(), fills.size == rules.bands.size
  claim result.through >= from
  claim result.through == Int.max_value() or is_edge(rules, result.through)
  claim every number: Int {
    if from <= number <= result.through {
      (every i, fill in fills {
        if rules.governs(i, number) { result.fill == fill }
      }) and (result.fill is :nothing or any i in 0..fills.size { rules.governs(i, number) })
    }
  }

  if from > rules.through { return Piece { through: Int.max_value(), fill: :nothing } }
  started = rules.bands.partition_point(band => band.from <= from)
  through = if rules.bands.get(started) is some(next) { next.from - 1 } else { rules.through }
  Piece { through, fill: if started == 0 { :nothing } else { fills[started - 1] } }
}

fn with_extras(piece: Piece, from: Int, extras: [Int]) -> Piece {
  require from <= piece.through

  // This is `is_sorted` written out, since an importer's proofs don't assume that a call returns.
  proved require every j in 0..extras.size {
    every i in 0..j { extras[i] <= extras[j] }
  }

  claim from <= result.through <= piece.through
  claim result.through == piece.through
    or extras.has(result.through)
    or extras.has(result.through + 1)
  claim every number: Int {
    if from <= number <= result.through {
      result.fill == if extras.has(number) { :everything } else { piece.fill }
    }
  }

  next = extras.get(extras.partition_point(extra => extra < from)) else return piece
  if next == from { Piece { through: from, fill: :everything } } else { piece.before(next) }
}

// Of the stretches that don't end below `from`, `next` is the one that starts first.
fn without_forbidden(piece: Piece, from: Int, next: Stretch?) -> Piece {
  stretch = next else return piece
  if stretch.from > from { return piece.before(stretch.from) }
  Piece { through: stretch.through, fill: :nothing }
}

fn Piece.before(self, number: Int) -> Piece {
  require number > Int.min_value()

  Piece { ..self, through: min(@through, number - 1) }
}

fn Piece.run(self, from: Int, patterns: [Pattern]) -> Run? {
  proved require if @fill is :patterned(i) { i < patterns.size }
  claim if result is some(run) { run.holds_its_ends(patterns) }
  claim every number: Int {
    (result is some(run) and run.holds(patterns, number))
      == (from <= number <= @through and @fill.has(patterns, number))
  }

  match @fill {
    :nothing => none
    :everything => Run.even(from, @through, step: 1, origin: from)
    :even(step, origin) => Run.even(from, @through, step, origin)
    :patterned(i) => Run.patterned(from, @through, patterns, i)
  }
}

spec fn Fill.has(self, patterns: [Pattern], number: Int) -> Bool {
  match self {
    :nothing => false
    :everything => true
    :even(step, origin) => (number - origin) % step == 0
    :patterned(i) => i < patterns.size and patterns[i].holds(number)
  }
}

spec fn Fill.stands_for(self, band: Band, patterns: [Pattern]) -> Bool {
  (if self is :patterned(i) { i < patterns.size })
    and every number: Int { @has(patterns, number) == band.pattern_has(number) }
}
