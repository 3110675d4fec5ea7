// Builds scales whose patterns are long and often cut, or short and many. If building copied a
// pattern for each cut, or a call went through its offsets, this would run out of time or memory.
import step_bands { Band, Rules, Stretch }
import ./support/workload { ask, build }

fn even_offsets(count: Int, step: Int) -> Band {
  Band { from: 0, step, origin: 0, offsets: List.filled_by(count, i => 2 * i) }
}

fn cut_in_each_repeat() {
  name = "a cut in each repeat"
  count = 100_000
  step = 1_000_000
  rules = Rules {
    bands: [even_offsets(count, step)],
    forbidden: List.filled_by(count, k => Stretch { from: k * step + 10, through: k * step + 19 }),
  }

  scale = build(name, rules, limit: 10s)
  ask(name, count, k => {
    scale.snap(k * step + 10, :up) == k * step + 20
      and scale.count(0, 100_000_000_000 - 1) == 9_999_500_000
      and scale.step(0, k * (count - 5) + 5) == :arrived(k * step + 20)
  })
}

// In the first repeat, each eight numbers have 0, 1, 4 and 6 in place of 0, 2, 4 and 6.
fn cuts_in_one_repeat() {
  name = "many cuts in one repeat"
  count = 1_000_000
  step = 1_000_000_000
  rules = Rules {
    bands: [even_offsets(4 * count, step)],
    extras: List.filled_by(count, k => 8 * k + 1) + List.filled_by(count, k => 8 * k + 4),
    forbidden: List.filled_by(count, k => Stretch { from: 8 * k + 2, through: 8 * k + 3 }),
  }

  scale = build(name, rules)
  ask(name, count, k => {
    scale.snap(8 * k + 3, :down) == 8 * k + 1
      and scale.allows(step + 8 * k + 2)
      and scale.count(0, 8 * k + 4) == 4 * k + 3
      and scale.step(8 * k + 1, 4 * count) == :arrived(step + 8 * k + 2)
  })
}

fn pattern_in_each_band() {
  name = "a pattern in each band"
  count = 1_000_000
  width = 1_000_000_000_000
  values_per_band = width / 100 * 3
  bands = List.filled_by(count, i => {
    Band { from: i * width, step: 100, origin: 0, offsets: [0, 1 + i % 49, 50] }
  })

  scale = build(name, Rules { bands })
  ask(name, count, i => {
    second = i * width + 1 + i % 49
    scale.band_at(second) == bands[i]
      and scale.snap(i * width + 49, :down) == second
      and scale.step(0, i * values_per_band + 1) == :arrived(second)
  })
}

fn main() {
  cut_in_each_repeat()
  cuts_in_one_repeat()
  pattern_in_each_band()
}
