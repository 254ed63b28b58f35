// The plain run: one week, one hour and one machine at a time, in ordinary Ints. It's what the
// lanes are checked against, so it must call nothing of theirs.
import random
import ./grid { Generator }

fn scramble(bits: u32) -> u32 {
  var x = bits
  x ^= x >> 16
  x = x *% 0x21f0_aaad
  x ^= x >> 15
  x = x *% 0x735a_2d97
  x ^ (x >> 15)
}

// To get the same weeks, the plain run has to roll the same dice. breakdowns.tests checks their
// odds against the rates.
fn roll_spell(edit keys: random.Rng, week: Int, rate: F64) -> Int {
  draw = scramble(scramble(u32(week)) ^ u32.wrap(keys.next()))
  if rate == 0.0 { return 1000 }
  uniform = F32((F64(draw / 512) + 0.5) / 8_388_608.0)
  1 + (uniform.ln() * F32(1.0 / (-rate).log1p())).to_int_clamped(0, 1000)
}

pub fn available(generators: [Generator], seed: u64, week: Int) -> List<Int> {
  var total = List.filled(168, 0)
  for index, generator in generators {
    var keys = random.stream(seed, index), is_broken = generator.broken, hours_left = 0
    for hour in 0..168 {
      if hours_left == 0 {
        if hour > 0 { is_broken = not is_broken }
        rate = if is_broken { generator.repair_rate } else { generator.failure_rate }
        hours_left = roll_spell(edit keys, week, rate)
      }

      if not is_broken { total[hour] += generator.mw }
      hours_left -= 1
    }
  }

  total
}
