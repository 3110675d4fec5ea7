// Builds scales whose million stretches overlap, in each of several shapes. Half of the bands lie
// inside those stretches, and a million of the extras are repeats. If building went over a stretch
// again for each band, extra or stretch that it covers, this would take many minutes.
import step_bands { Band, Rules, Scale, Stretch }
import ./support/workload { ask, build, scattered }

const count = 1_000_000
const width = 1_000_000_000_000

// Outside the gap, each band has its multiples of 10, and 5 as an extra.
const values_per_band = width / 10 + 1

// In every shape, the stretches together forbid just the middle half of the bands.
const bands_before_gap = count / 4
const bands_in_gap = count / 2

const gap = Stretch {
  from: bands_before_gap * width,
  through: (bands_before_gap + bands_in_gap) * width - 1,
}

type Shape = identical | nested | staggered | short_inside_long

fn Shape.stretch(self, i: Int) -> Stretch {
  inset = width / 4
  match self {
    :identical => gap
    :nested => Stretch { from: gap.from + i * inset, through: gap.through - i * inset }
    :staggered => Stretch {
      from: gap.from + i * inset,
      through: gap.through - (count - 1 - i) * inset,
    }
    :short_inside_long if i == 0 => gap
    :short_inside_long => Stretch { from: gap.from + i * inset, through: gap.from + i * inset + 9 }
  }
}

fn rules_with(shape: Shape) -> Rules {
  // One of these is between steps, one is on a step, and one is forbidden.
  repeated = [5, 10, gap.from + 5]
  Rules {
    bands: List.filled_by(count, i => Band { from: i * width, step: 10, origin: 0 }),
    through: count * width - 1,
    extras: List.filled_by(count, i => scattered(i, count) * width + 5)
      + List.filled_by(count, i => repeated[i % repeated.size]),
    forbidden: List.filled_by(count, i => shape.stretch(scattered(i, count))),
  }
}

fn is_right_in_band(scale: Scale, index: Int) -> Bool {
  from = index * width
  if gap.from <= from <= gap.through {
    return scale.snap(from + 5, :down) == gap.from - 10
      and scale.snap(from + 5, :up) == gap.through + 1
  }

  open_bands_below = if from < gap.from { index } else { index - bands_in_gap }
  values_below = open_bands_below * values_per_band
  scale.count(0, from + 5) == values_below + 2
    and scale.step(0, values_below + 1) == :arrived(from + 5)
}

fn main() {
  for shape in Shape.all {
    scale = build(shape.name, rules_with(shape))
    ask(shape.name, count, index => is_right_in_band(scale, index))
  }
}
