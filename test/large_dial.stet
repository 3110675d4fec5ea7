// Snaps toward zero in each of a million bands, on both sides of zero. Half of them lie in a gap
// around zero, each under a stretch of its own. If a snap walked that gap, this would time out.
import step_bands { Band, Rules, Scale, Stretch }

const band_count = 1_000_000
const width = 1_000_000_000_000

// The allowed values that are closest to zero are this and its negative.
const innermost = band_count / 4 * width + 5

// This is over a hundred times what the snaps take, so that a slow machine passes.
const answer_limit = 30s

fn main() {
  scale = Scale(Rules {
    bands: List.filled_by(band_count, i => {
      Band { from: (i - band_count / 2) * width, step: 10, origin: 5 }
    }),
    forbidden: List.filled_by(band_count / 2, i => {
      from = (i - band_count / 4) * width
      Stretch { from, through: from + width - 1 }
    }),
  })

  began = Clock.monotonic()
  for i in 0..band_count / 2 {
    number = i * width + 7
    for sign in [1, -1] {
      expected: Int? = if number < innermost { none } else { sign * (number - 2) }
      if scale.snap(sign * number, :toward_zero) != expected {
        panic("a wrong answer for {sign * number}")
      }
    }

    if Clock.monotonic() - began > answer_limit { panic("ran out of time after {2 * i} bands") }
  }

  Console.print("answered in {Clock.monotonic() - began}")
}
