// Multiplies by a fraction exactly, without leaving a lane. Vectors can't divide integers, so this
// looks for two factors whose product is near enough to the fraction, times a power of two.
import ./lanes { Lane, Row, Word }

// Each number is repeated in every lane, so that the hourly loop only has to load it.
pub type Ratio<N: Word> { pub readonly most: Row<N>, first: Row<N>, second: Row<N> }
  where every lane in 0..lanes.count {
    Int(most[lane].widen()) * Int(first[lane].widen()) < 1 << N.bits
  }

pub type Rounding = down | up

// Returns a ratio that's exact for amounts up to `most`, if there's one that fits in N.
pub fn find<N: Word>(numerator: Int, denominator: Int, most: Int, rounding: Rounding) -> Ratio<N>? {
  require 1 <= numerator <= 100, 1 <= denominator <= 100, most >= 0

  common = numerator.gcd(denominator)
  (top, bottom) = (numerator / common, denominator / common)
  one = 1 << (N.bits + lanes.fraction_bits)
  for first in (top << lanes.fraction_bits) / bottom + 1..=lanes.largest<N>() / max(most, 1) {
    // An exact answer is a multiple of 1 / bottom, so an error that's less than that is harmless if
    // it's on the right side. To round up, the product falls just short, and then 1 is added.
    second = match rounding {
      :down => (top * one).ceil_div(bottom * first)
      :up => (top * one - 1) / (bottom * first)
    }

    error = (first * second * bottom - top * one).abs()
    if error * most < one and second <= lanes.largest<N>() {
      return Ratio {
        most: lanes.row_of(most),
        first: lanes.row_of(first),
        second: lanes.row_of(second),
      }
    }
  }

  none
}

// These two take at most `most` of the amount.
pub inline fn Ratio.round_down<N: Word>(self, lane: Lane, amount: N) -> N {
  min(amount, @most[lane]).times(@first[lane]).times_fraction(@second[lane])
}

pub inline fn Ratio.round_up<N: Word>(self, lane: Lane, amount: N) -> N {
  scaled = min(amount, @most[lane]).times(@first[lane])
  min(scaled, scaled.times_fraction(@second[lane]) + N.of_int(1))
}
