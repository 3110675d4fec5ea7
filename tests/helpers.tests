// Shorthand and sample scales that several files of tests share.
import step_bands { Band, Stretch }

pub const least = Int.min_value()
pub const most = Int.max_value()

pub fn band(from: Int, step: Int, origin: Int = 0) -> Band { Band { from, step, origin } }

pub fn patterned_band(from: Int, step: Int, offsets: [Int], origin: Int = 0) -> Band {
  Band { from, step, origin, offsets }
}

pub fn stretch(from: Int, through: Int) -> Stretch { Stretch { from, through } }
