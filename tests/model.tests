// Compares the package with a model that tries every number in a small window. The window lies
// around 0 or at either end of the Ints, where arithmetic would overflow.
import step_bands { Band, Direction, End, Move, NotAllowed, Problem, Rules, Scale, Stretch }

const width = 40

// How far a number is from the start of the window.
type Position = Int where 0 <= it < width

type Distance = Int where 0 <= it < width
type ShortStep = Int where 1 <= it <= 12
type LongStep = Int where it >= 1
type StretchLength = Int where 1 <= it <= 12

table Window | start: Int {
  bottom     | Int.min_value()
  middle     | -20
  top        | Int.max_value() - (width - 1)
}

data BandSketch { from: Position, step: ShortStep, origin: Int, pattern: PatternSketch? }

// A pattern that goes through some positions in the window, however long its repeat is.
data PatternSketch { long_step: LongStep?, position: Position, other_positions: List<Position> }

fn BandSketch.band(self, start: Int) -> Band {
  from = start + @from
  pattern = @pattern else return Band { from, step: @step, origin: @origin }
  step: Int = pattern.long_step else @step
  positions = pattern.other_positions + [pattern.position]
  var offsets = positions.map(position => Int((i128(start) + position - @origin).floor_mod(step)))
  offsets.sort()
  offsets.dedup()
  Band { from, step, origin: @origin, offsets }
}

// Valid rules that allow nothing outside the window.
data Sketch {
  window: Window,
  bands: List<BandSketch>,
  past_last_band: Distance,
  extras: List<Position>,
  forbidden: List<(Position, StretchLength)>,
}

fn Sketch.numbers(self) -> List<Int> { List.filled_by(width, position => @window.start + position) }

fn Sketch.rules(self) -> Rules {
  start = @window.start
  var bands = @bands.sorted_by(band => band.from)
  bands.dedup_by(band => band.from)
  last_from = bands.last()?.from else 0
  Rules {
    bands: bands.map(band => band.band(start)),
    through: start + min(last_from + @past_last_band, width - 1),
    extras: @extras.map(position => start + position),
    forbidden: @forbidden.map(((from, length)) => {
      Stretch { from: start + from, through: start + min(from + length - 1, width - 1) }
    }),
  }
}

fn governing_band(rules: Rules, number: Int) -> Band? {
  if number > rules.through { none } else { rules.bands.last_where(band => band.from <= number) }
}

fn is_allowed(rules: Rules, number: Int) -> Bool {
  if rules.forbidden.any(stretch => stretch.from <= number <= stretch.through) { return false }
  if rules.extras.has(number) { return true }
  band = governing_band(rules, number) else return false
  band.offsets.any(offset => (i128(number) - band.origin - offset) % band.step == 0)
}

test "bands and allowed values match the model" (sketch: Sketch, anywhere: Int) {
  rules = sketch.rules()
  scale = Scale(rules)
  for number in sketch.numbers() + [anywhere] {
    expect scale.band_at(number) == governing_band(rules, number)
    expect scale.allows(number) == is_allowed(rules, number)
  }
}

fn Sketch.values(self) -> List<Int> {
  rules = @rules()
  @numbers().filter(number => is_allowed(rules, number))
}

test "counts match the model" (sketch: Sketch, anywhere: Int) {
  scale = Scale(sketch.rules())
  values = sketch.values()
  numbers = sketch.numbers() + [anywhere]
  for from in numbers {
    for through in numbers {
      expect scale.count(from, through) == values.count(value => from <= value <= through)
    }
  }
}

fn snapped(values: [Int], number: Int, direction: Direction) -> Int? {
  match direction {
    :down => values.last_where(value => value <= number)
    :up => values.first_where(value => value >= number)
    :nearest_or_down => values.min_by(value => ((i128(value) - number).abs(), i128(value)))
    :nearest_or_up => values.min_by(value => ((i128(value) - number).abs(), -i128(value)))
    :toward_zero => {
      within = values.filter(value => min(number, 0) <= value <= max(number, 0))
      within.min_by(value => (i128(value) - number).abs())
    }
  }
}

test "snapping matches the model" (sketch: Sketch, anywhere: Int) {
  scale = Scale(sketch.rules())
  values = sketch.values()
  for number in sketch.numbers() + [anywhere] {
    for direction in Direction.all {
      expect scale.snap(number, direction) == snapped(values, number, direction)
    }
  }
}

test "snapping toward zero matches the model, whichever of -3 to 3 are allowed" {
  var values = List<Int>()
  for value in -3..=3 {
    if each(false, true) { values.push(value) }
  }

  scale = Scale(Rules { bands: [], extras: values })
  for number in -4..=4 {
    expect scale.snap(number, :toward_zero) == snapped(values, number, :toward_zero)
  }
}

// Takes one step at a time.
fn walked(values: [Int], start: Int, steps: Int) -> Move {
  var value = start, steps_taken = 0
  while steps_taken != steps {
    next = if steps > 0 {
      values.first_where(v => v > value)
    } else {
      values.last_where(v => v < value)
    }

    value = next else return :stopped_at_end(End { value, steps_taken })
    steps_taken += steps.sign()
  }

  :arrived(value)
}

test "moves match the model" (sketch: Sketch, any_steps: Int) {
  scale = Scale(sketch.rules())
  values = sketch.values()
  for start in sketch.numbers() {
    for steps in [-9, -2, -1, 0, 1, 2, 9, any_steps] {
      if values.has(start) {
        expect scale.step(start, steps) == walked(values, start, steps)
      } else {
        expect scale.step(start, steps) fails NotAllowed { number: start }
      }
    }
  }
}

test "rules give the same answers as listing their values" (sketch: Sketch, any_steps: Int) {
  scale = Scale(sketch.rules())
  listed = Scale(Rules { bands: [], extras: sketch.values() })
  for number in sketch.numbers() {
    expect scale.allows(number) == listed.allows(number)
    expect scale.count(Int.min_value(), number) == listed.count(Int.min_value(), number)
    for direction in Direction.all {
      expect scale.snap(number, direction) == listed.snap(number, direction)
    }
  }

  for value in sketch.values() {
    for steps in [-1, 1, any_steps] { expect scale.step(value, steps) == listed.step(value, steps) }
  }
}

// With a step of 8, most of these are in range.
type TypedOffset = Int where -1 <= it <= 8

// Lists all of a band's mistakes with offsets, in the order that they should be reported.
fn offset_mistakes(i: Int, band: Band) -> List<Problem> {
  var mistakes = List<Problem>()
  if band.offsets.size == 0 { mistakes.push(:offsets_empty(i)) }
  for j, offset in band.offsets {
    if not (0 <= offset < band.step) { mistakes.push(:offset_out_of_range(i, j)) }
    if band.offsets[..j].last() is some(before) and before >= offset {
      mistakes.push(:offset_out_of_order(i, j))
    }
  }

  mistakes
}

test "refusals of offsets match the model" (lists: List<List<TypedOffset>>) {
  var bands = List<Band>(), mistakes = List<Problem>()
  for i, typed in lists {
    bands.push(Band { from: i, step: 8, origin: 0, offsets: typed.map(offset => Int(offset)) })
    mistakes.append(offset_mistakes(i, bands[i]))
  }

  match mistakes.first() {
    some(mistake) => expect Scale(Rules { bands }) fails mistake
    none => expect Scale(Rules { bands }).rules.bands == bands
  }
}
