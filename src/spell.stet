// A generator's spells of running and of repair, and how a random draw gives one its length.
import ./grid { Generator, Rate, hours_per_week }

// Both count from 0. `round` is how many spells the generator has already had that week.
pub data Spell { generator: Size, round: Size }

// A spell lasts for at least an hour.
pub const most_spells = hours_per_week

// An estimate is in ticks, and an hour has 2^15 of them.
pub const tick_bits = 15
pub const ticks_per_hour = 1 << tick_bits

// An estimate is never off by this many ticks. spell.tests works that out from every draw.
const tolerance = 16

pub type Hours = Int where 1 <= it <= hours_per_week + 1
pub type Estimate = u32 where it < (hours_per_week + 2) * ticks_per_hour

// Returns the chance that a generator's spell in this round ends, in any one hour.
pub fn rate_in(generator: Generator, round: Size) -> Rate {
  if is_broken_in(generator, round) { generator.repair_rate } else { generator.failure_rate }
}

pub fn is_broken_in(generator: Generator, round: Size) -> Bool {
  generator.broken == (round % 2 == 0)
}

// A spell outlasts n hours with a chance of (1 - rate)^n. So for a uniform u, it lasts for
// 1 + floor(ln(u) / ln(1 - rate)) hours. This returns the factor of ln(u).
pub fn scale(rate: Rate) -> F32 {
  if rate == 0.0 { -F32.infinity() } else { F32(1.0 / (-rate).log1p()) }
}

// Returns a spell's length, or for one that outlasts any week, just more than a week.
pub inline fn hours(draw: u32, scale: F32) -> Hours {
  // With 23 bits and a half, this is exact, and never 0 or 1.
  uniform = (F32(i32(draw >> 9)) + 0.5) * (1.0 / 8_388_608.0)
  1 + (uniform.ln() * scale).to_int_clamped(0, hours_per_week)
}

// Returns a draw below which a spell surely lasts all week. Its low 17 bits are 0.
pub fn least_short_draw(scale: F32) -> u32 {
  // A spell lasts all week if it outlasts 167 hours, so this has an hour to spare for rounding.
  chance = (F64(hours_per_week) / F64(scale)).exp()
  u32((chance * 32_768.0).to_int_clamped(0, 32_767)) << 17
}

// Converts a scale to the one that `estimate` takes.
pub fn tick_scale(scale: F32) -> F32 { F32(F64(scale) * F64(2.0).ln() * F64(ticks_per_hour)) }

// Returns a spell's length in ticks, with a third of the work of `hours`. Its whole hours are the
// same as that gives, unless it's doubtful.
pub inline fn estimate(draw: u32, tick_scale: F32) -> Estimate {
  ticks = rough_log2(draw).mul_add(tick_scale, F32(ticks_per_hour + tolerance))

  // The shortest and the longest spells are put in the middle of their hour, where there's no
  // doubt.
  u32(ticks.to_int_clamped(ticks_per_hour * 3 / 2, ticks_per_hour * (2 * hours_per_week + 3) / 2))
}

// The tolerance was added to the estimate, so this is true on both sides of a whole hour.
pub inline fn is_doubtful(ticks: Estimate) -> Bool {
  (ticks & u32(ticks_per_hour - 2 * tolerance)) == 0
}

// Returns the logarithm of the same uniform number as in `hours`, to under two parts in a million.
inline fn rough_log2(draw: u32) -> F32 {
  // This is 2^24 times the uniform number. It's split into 2^exponent * (1 + x), where 1 + x is
  // from the square root of a half to the square root of 2.
  bits = F32(i32((draw >> 8) | 1)).bits()
  root_half: u32 = 0x3f35_04f3
  above = i32.wrap(bits -% (root_half + (24 << 23)))
  exponent = F32(above >> 23)
  x = F32.from_bits(u32(above & 0x7f_ffff) + root_half) - 1.0

  // These are the coefficients with the least relative error in log2(1 + x) / x.
  var ratio = x.mul_add(0.171624363, -0.269320144)
  ratio = ratio.mul_add(x, 0.295699547)
  ratio = ratio.mul_add(x, -0.359371652)
  ratio = ratio.mul_add(x, 0.480626767)
  ratio = ratio.mul_add(x, -0.721363576)
  ratio = ratio.mul_add(x, 1.44269645)
  ratio.mul_add(x, exponent)
}
