// Turns a user's rules into runs, in one sweep from the lowest Int to the highest. After this,
// nothing has to treat boundaries, extras or forbidden stretches as special cases.

part proofs/layout

import ./rules { Rules, Stretch }
import ./runs { Run, Runs }

type Pattern = nothing | everything | grid(Grid)
data Grid { step: Int, origin: Int } where step >= 1

// The numbers from the sweep's position up to `through`, which all follow one pattern.
data Piece { through: Int, pattern: Pattern }

internal fn lay_out(rules: Rules) -> Runs {
  proved require rules.are_valid()
  claim every number: Int { result.holds(number) == rules.allow(number) }
  claim result.run_count() <= 2 * rules.size() + 2

  extras = rules.extras.sorted()
  forbidden = rules.forbidden.sorted_by(stretch => stretch.from)
  var runs = Runs([]), from = Int.min_value(), passed: Size = 0
  spec var pieces = 0
  spec var skips = 0
  loop {
    invariant every number: Int {
      runs.holds(number) == (number < from and rules.allow(number))
    }

    // The sweep is linear, as each piece ends at an edge that no earlier piece did.
    invariant runs.run_count() <= pieces <= edges_below(rules, from)

    // Nor is any stretch skipped twice, however they overlap.
    invariant skips == passed <= forbidden.size
    decreases Int.max_value() - from

    // Skip the stretches that the sweep has left behind.
    while passed < forbidden.size and forbidden[passed].through < from {
      invariant every i in 0..passed { forbidden[i].through < from }
      decreases forbidden.size - passed

      passed += 1
      spec skips += 1
    }

    // Extras override the bands, and forbidden stretches override both.
    piece = without_forbidden(
      with_extras(band_piece(rules, from), from, extras),
      from,
      forbidden.get(passed),
    )
    if piece.run(from) is some(run) { runs.push(run) }
    if piece.through == Int.max_value() { return runs }
    proof passing_an_edge(rules, from, piece.through)
    spec pieces += 1
    from = piece.through + 1
  }
}

// The piece that would start at `from` if there were only bands.
fn band_piece(rules: Rules, from: Int) -> Piece {
  proved require rules.are_valid()
  claim result.through >= from
  claim result.through == Int.max_value() or is_edge(rules, result.through)
  claim every number: Int {
    if from <= number <= result.through { result.pattern.has(number) == rules.has_step_at(number) }
  }

  if from > rules.through { return Piece { through: Int.max_value(), pattern: :nothing } }
  started = rules.bands.partition_point(band => band.from <= from)
  through = if rules.bands.get(started) is some(next) { next.from - 1 } else { rules.through }
  band = rules.bands.get(started - 1) else return Piece { through, pattern: :nothing }
  Piece { through, pattern: :grid(Grid { step: band.step, origin: band.origin }) }
}

fn with_extras(piece: Piece, from: Int, extras: [Int]) -> Piece {
  require from <= piece.through

  // This is `is_sorted` written out, since an importer's proofs don't assume that a call returns.
  proved require every j in 0..extras.size {
    every i in 0..j { extras[i] <= extras[j] }
  }

  claim from <= result.through <= piece.through
  claim result.through == piece.through
    or extras.has(result.through)
    or extras.has(result.through + 1)
  claim every number: Int {
    if from <= number <= result.through {
      result.pattern.has(number) == (piece.pattern.has(number) or extras.has(number))
    }
  }

  next = extras.get(extras.partition_point(extra => extra < from)) else return piece
  if next == from { Piece { through: from, pattern: :everything } } else { piece.before(next) }
}

// Of the stretches that don't end below `from`, `next` is the one that starts first.
fn without_forbidden(piece: Piece, from: Int, next: Stretch?) -> Piece {
  stretch = next else return piece
  if stretch.from > from { return piece.before(stretch.from) }
  Piece { through: stretch.through, pattern: :nothing }
}

fn Piece.before(self, number: Int) -> Piece {
  require number > Int.min_value()

  Piece { ..self, through: min(@through, number - 1) }
}

fn Piece.run(self, from: Int) -> Run? {
  claim every number: Int {
    (result is some(run) and run.holds([], number))
      == (from <= number <= @through and @pattern.has(number))
  }

  match @pattern {
    :nothing => none
    :everything => Run.within(from, @through, step: 1, origin: from)
    :grid(grid) => Run.within(from, @through, grid.step, grid.origin)
  }
}

spec fn Pattern.has(self, number: Int) -> Bool {
  match self {
    :nothing => false
    :everything => true
    :grid(grid) => (number - grid.origin) % grid.step == 0
  }
}
