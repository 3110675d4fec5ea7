// Snaps toward zero in each of a million bands, on both sides of zero. Half of them lie in a gap
// around zero, each under a stretch of its own. If a snap walked that gap, this would time out.
import step_bands { Band, Rules, Stretch }
import ./support/workload { ask, build }

const band_count = 1_000_000
const width = 1_000_000_000_000

// The allowed values that are closest to zero are this and its negative.
const innermost = band_count / 4 * width + 5

fn main() {
  name = "a gap around zero"
  rules = Rules {
    bands: List.filled_by(band_count, i => {
      Band { from: (i - band_count / 2) * width, step: 10, origin: 5 }
    }),
    forbidden: List.filled_by(band_count / 2, i => {
      from = (i - band_count / 4) * width
      Stretch { from, through: from + width - 1 }
    }),
  }

  scale = build(name, rules)
  ask(name, band_count / 2, limit: 30s, is_right: i => {
    number = i * width + 7
    [1, -1].all(sign => {
      expected: Int? = if number < innermost { none } else { sign * (number - 2) }
      scale.snap(sign * number, :toward_zero) == expected
    })
  })
}
