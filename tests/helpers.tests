// Shorthand and sample scales that several files of tests share.
import step_bands { Band, Rules, Scale, Stretch }

pub const least = Int.min_value()
pub const most = Int.max_value()

pub fn band(from: Int, step: Int, origin: Int = 0) -> Band { Band { from, step, origin } }

pub fn patterned_band(from: Int, step: Int, offsets: [Int], origin: Int = 0) -> Band {
  Band { from, step, origin, offsets }
}

pub fn stretch(from: Int, through: Int) -> Stretch { Stretch { from, through } }

pub fn only_extras(values: [Int]) -> Rules { Rules { bands: [], extras: values } }

// Lists the allowed values in a range, by trying each number.
pub fn values_in(scale: Scale, from: Int, through: Int) -> List<Int> {
  List.filled_by(through - from + 1, i => from + i).filter(number => scale.allows(number))
}

// Its extras and stretches are out of order, and repeat and overlap.
pub fn mixed_scale() -> Scale {
  Scale(Rules {
    bands: [band(10, 5), band(50, 20, origin: 50), band(100, 50, origin: 25)],
    through: 250,
    extras: [500, 99, 22, 0, 30, 45, 22],
    forbidden: [stretch(25, 35), stretch(20, 21), stretch(28, 31)],
  })
}

// These are all that mixed_scale allows.
pub const mixed_values: List<Int> = [0, 10, 15, 22, 40, 45, 50, 70, 90, 99, 125, 175, 225, 500]

// Goes by 10 up to 200, then 220, 250, 280, 300, 320 and so on up to 500, and then by 50.
pub const bid_rules = Rules {
  bands: [band(100, 10), patterned_band(200, 100, [0, 20, 50, 80]), band(500, 50)],
  through: 1000,
}

pub fn every_int() -> Scale { Scale(Rules { bands: [band(least, 1)] }) }
