// Builds a scale with a million each of bands, extras and forbidden stretches, and asks it about
// every band. If building were quadratic, or a call walked the bands, this would take hours.
import step_bands { Band, Rules, Scale, Stretch }

const band_count = 1_000_000
const width = 1_000_000_000_000

// Each band has its multiples of 10, less 10 and 20, and with 5 as an extra.
const values_per_band = width / 10 - 1

// These are some fifty times what each part takes, so that a slow machine passes.
const build_limit = 30s
const answer_limit = 150s

// Visits each band once, out of order, since 7919 shares no factor with the count.
fn scattered(i: Int) -> Int { i * 7919 % band_count }

fn main() {
  began = Clock.monotonic()
  scale = Scale(Rules {
    bands: List.filled_by(band_count, i => Band { from: i * width, step: 10, origin: 0 }),
    through: band_count * width - 1,
    extras: List.filled_by(band_count, i => scattered(i) * width + 5),
    forbidden: List.filled_by(band_count, i => {
      Stretch { from: scattered(i) * width + 10, through: scattered(i) * width + 20 }
    }),
  })

  built = Clock.monotonic()
  if built - began > build_limit { panic("building took {built - began}") }
  for i in 0..band_count {
    index = scattered(i)
    from = index * width
    is_right = scale.band_at(from + 7)?.from == from
      and scale.snap(from + 17, :nearest_or_up) == from + 5
      and scale.count(0, from) == index * values_per_band + 1
      and scale.step(0, index * values_per_band + 2) == :arrived(from + 30)
    if not is_right { panic("a wrong answer in band {index}") }
    if Clock.monotonic() - built > answer_limit { panic("ran out of time after {i} bands") }
  }

  Console.print("built in {built - began}, and answered in {Clock.monotonic() - built}")
}
