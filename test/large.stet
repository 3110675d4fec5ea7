// Builds a scale with a million each of bands, extras and forbidden stretches, and asks it about
// every band. If building were quadratic, or a call walked the bands, this would take hours.
import step_bands { Band, Rules, Stretch }
import ./support/workload { ask, build, scattered }

const band_count = 1_000_000
const width = 1_000_000_000_000

// Each band has its multiples of 10, less 10 and 20, and with 5 as an extra.
const values_per_band = width / 10 - 1

fn main() {
  name = "a million of each"
  rules = Rules {
    bands: List.filled_by(band_count, i => Band { from: i * width, step: 10, origin: 0 }),
    through: band_count * width - 1,
    extras: List.filled_by(band_count, i => scattered(i, band_count) * width + 5),
    forbidden: List.filled_by(band_count, i => {
      from = scattered(i, band_count) * width
      Stretch { from: from + 10, through: from + 20 }
    }),
  }

  scale = build(name, rules)
  ask(name, band_count, limit: 150s, is_right: i => {
    index = scattered(i, band_count)
    from = index * width
    scale.band_at(from + 7)?.from == from
      and scale.snap(from + 17, :nearest_or_up) == from + 5
      and scale.count(0, from) == index * values_per_band + 1
      and scale.step(0, index * values_per_band + 2) == :arrived(from + 30)
  })
}
