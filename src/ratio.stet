// Multiplies by a fraction exactly, without leaving a lane. Vectors can't divide integers, so this
// looks for two factors whose product is near enough to the fraction, times a power of two.
import ./lanes { Lane, Row, Word }

// Each number is repeated in every lane, so that the hourly loop only has to load it.
pub type Ratio<N: Word> { pub readonly most: Row<N>, first: Row<N>, second: Row<N> }
  where every lane in 0..lanes.count {
    Int(most[lane].widen()) * Int(first[lane].widen()) < 1 << N.bits
  }

pub type Rounding = down | up

// Returns a ratio that's exact for amounts up to `most`, if there's one that fits in N.
pub fn find<N: Word>(numerator: Int, denominator: Int, most: Int, rounding: Rounding) -> Ratio<N>? {
  require 1 <= numerator <= 100, 1 <= denominator <= 100, most >= 0
  claim if result is some(found) {
    every lane in 0..lanes.count {
      found.most[lane].widen() == most and every amount: N {
        found.is_exact(lane, amount, numerator, denominator, rounding)
      }
    }
  }

  common = numerator.gcd(denominator)
  (top, bottom) = (numerator / common, denominator / common)
  one = 1 << (N.bits + lanes.fraction_bits)
  for first in (top << lanes.fraction_bits) / bottom + 1..=lanes.largest<N>() / max(most, 1) {
    // An exact answer is a multiple of 1 / bottom, so an error that's less than that is harmless if
    // it's on the right side. To round up, the product falls just short, and then 1 is added.
    second = match rounding {
      :down => (top * one).ceil_div(bottom * first)
      :up => (top * one - 1) / (bottom * first)
    }

    error = (first * second * bottom - top * one).abs()
    if error * most < one and second <= lanes.largest<N>() {
      found = Ratio<N> {
        most: lanes.row_of(most),
        first: lanes.row_of(first),
        second: lanes.row_of(second),
      }

      prove numerator == top * common and denominator == bottom * common
      prove every amount in 0..=most {
        match rounding {
          :down => amount * first * second / one == amount * numerator / denominator
          :up => min(amount * first, amount * first * second / one + 1)
            == (amount * numerator + denominator - 1) / denominator
        }
      } by {
        same_fraction(amount, top, bottom, common)
        if rounding is :down {
          near_from_above(amount, most, first * second, one, top, bottom)
        } else {
          near_from_below(amount, most, first * second, one, top, bottom)
        }
      }

      return found
    }
  }

  none
}

pub spec fn Ratio.is_exact<N: Word>(
  self,
  lane: Lane,
  amount: N,
  numerator: Int,
  denominator: Int,
  rounding: Rounding,
) -> Bool {
  product = min(amount, @most[lane]).widen() * numerator
  denominator > 0 and match rounding {
    :down => @round_down(lane, amount).widen() == product / denominator
    :up => @round_up(lane, amount).widen() == (product + denominator - 1) / denominator
  }
}

proof fn same_fraction(amount: Int, top: Int, bottom: Int, common: Int) {
  require amount >= 0, top > 0, bottom > 0, common > 0
  claim amount * top * common / (bottom * common) == amount * top / bottom
  claim (amount * top * common + bottom * common - 1) / (bottom * common)
    == (amount * top + bottom - 1) / bottom
}

// The true product is at least 1 / bottom below the next whole number, and the error is less.
proof fn near_from_above(amount: Int, most: Int, factor: Int, one: Int, top: Int, bottom: Int) {
  require 0 <= amount <= most, top > 0, bottom > 0, one > 0
  require factor * bottom >= top * one, (factor * bottom - top * one) * most < one
  claim amount * factor / one == amount * top / bottom

  whole = amount * top / bottom
  prove whole * bottom * one <= amount * top * one <= (whole * bottom + bottom - 1) * one
}

// The true product is at least 1 / bottom above the whole number before it, and the error is less.
proof fn near_from_below(amount: Int, most: Int, factor: Int, one: Int, top: Int, bottom: Int) {
  require 0 <= amount <= most, top > 0, bottom > 0, one > 0, factor >= 0
  require factor * bottom < top * one, (top * one - factor * bottom) * most < one
  claim amount == 0 or amount * factor / one + 1 == (amount * top + bottom - 1) / bottom

  if amount > 0 {
    whole = (amount * top + bottom - 1) / bottom - 1
    prove (whole * bottom + 1) * one <= amount * top * one <= (whole + 1) * bottom * one
  }
}

spec fn Ratio.scaled<N: Word>(self, lane: Lane, amount: N) -> Int {
  min(amount, @most[lane]).widen() * @first[lane].widen()
}

// These two take at most `most` of the amount.
pub inline fn Ratio.round_down<N: Word>(self, lane: Lane, amount: N) -> N {
  claim result.widen()
    == @scaled(lane, amount) * @second[lane].widen() / (1 << (N.bits + lanes.fraction_bits))

  min(amount, @most[lane]).times(@first[lane]).times_fraction(@second[lane])
}

pub inline fn Ratio.round_up<N: Word>(self, lane: Lane, amount: N) -> N {
  claim result.widen() == min(
    @scaled(lane, amount),
    @scaled(lane, amount) * @second[lane].widen() / (1 << (N.bits + lanes.fraction_bits)) + 1,
  )

  scaled = min(amount, @most[lane]).times(@first[lane])
  min(scaled, scaled.times_fraction(@second[lane]) + N.of_int(1))
}
