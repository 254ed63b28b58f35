// The random draws that time the generators' spells.
//
// The seed gives each spell of each generator a key, and its usual draw scrambles that with the
// week's. Keys have only 32 bits, so two generators' can clash, which would tie their luck. So in a
// week that has both spells, the generator that's listed later takes a spare draw. Every other draw
// has to stay as it is, since schedulers rerun old plans.
import random
import ./grid { Generator, hours_per_week }
import ./lanes
import ./spell { Spell, most_spells }

// Keys clash if they agree in this many low bits. The mix does too little with the rest to keep
// their draws apart.
const clash_bits = 29
const number_bits = 64 - clash_bits

// A spell that's less likely than this isn't expected in any week of any seed, so its key is
// ignored.
const negligible_chance = 1e-30

// The key of a generator's spell in this round clashes with that of `rival`, an earlier one's
// spell.
pub data Clash { round: Size, rival: Spell }

// The keys of one generator's spells, from some round on.
pub type Keys { stream: random.Rng }

// All that times one generator's spells. Its `keys` start at round 0, and its `scales` are for the
// even rounds and the odd ones.
pub type Die {
  pub readonly keys: Keys,
  pub readonly scales: [F32; 2],
  pub readonly clashes: List<Clash> = [],
}

pub type Dice { seed: u64, pub readonly by_generator: List<Die> }

pub fn Dice.new(generators: [Generator], seed: u64) -> Dice {
  var by_generator = List.filled_by(generators.size, at => Die(generators[at], at, seed))
  add_clashes(edit by_generator, generators)
  Dice { seed, by_generator }
}

// A generator's keys come from the seed's stream for its position.
fn Die.new(generator: Generator, position: Size, seed: u64) -> Die {
  Die {
    keys: Keys { stream: random.stream(seed, position) },
    scales: [spell.scale(spell.rate_in(generator, 0)), spell.scale(spell.rate_in(generator, 1))],
  }
}

pub inline fn Keys.next(edit self) -> u32 { begin_mix(u32.wrap(@stream.next())) }

pub inline fn week_key(week: Size) -> u32 { begin_mix(end_mix(begin_mix(u32(week)))) }

pub inline fn usual_draw(week_key: u32, key: u32) -> u32 { end_mix(week_key ^ key) }

// This is quicker than the usual draw, and agrees with it on all but the low 17 bits.
pub inline fn rough_draw(week_key: u32, key: u32) -> u32 { mix_high_bits(week_key ^ key) }

// Returns the draw that a spell takes in place of its usual one, if this week has a rival of it.
pub fn Dice.spare_draw(self, own: Spell, week: Size) -> u32? {
  clashes = @by_generator[own.generator].clashes
  is_taken = clashes.any(clash => clash.round == own.round and @starts_in(clash.rival, week))
  if not is_taken { return none }

  // No other draw has this stream, and the keys come from those that are numbered from 0 up.
  var stream = random.stream(@seed, -1 - (number_of(own) * lanes.max_weeks + week))
  u32.wrap(stream.next())
}

// Whether the generator's earlier spells all end within this week.
fn Dice.starts_in(self, target: Spell, week: Size) -> Bool {
  die = @by_generator[target.generator]
  var keys = die.keys, hour = 0
  for round in 0..target.round {
    usual = usual_draw(week_key(week), keys.next())
    draw = @spare_draw(Spell { ..target, round }, week) else usual
    hour += spell.hours(draw, die.scales[round % 2])
    if hour >= hours_per_week { return false }
  }

  true
}

fn add_clashes(edit dice: [Die], generators: [Generator]) {
  entries = sorted_keys(dice, generators)
  var first_alike = 0
  for at, entry in entries {
    if entry >> number_bits != entries[first_alike] >> number_bits { first_alike = at }
    for earlier in entries[first_alike..at] {
      (own, rival) = (spell_in(entry), spell_in(earlier))
      if rival.generator != own.generator {
        dice[own.generator].clashes.push(Clash { round: own.round, rival })
      }
    }
  }
}

// Each entry has a key's low bits above its spell's number, so those that clash come together.
fn sorted_keys(dice: [Die], generators: [Generator]) -> List<u64> {
  var entries = List<u64>()
  for at, generator in generators {
    var keys = dice[at].keys, chance_at_most = 1.0
    for round in 0..most_spells {
      key = keys.next()
      rate = spell.rate_in(generator, round)

      // With a rate of 0 or 1, the draw makes no difference.
      if 0.0 < rate < 1.0 {
        entries.push((u64(key) <<% number_bits) + u64(number_of(Spell { generator: at, round })))
      }

      // For the next spell to come, each one so far has to end. This is the number of ways to pick
      // hours for that, times the chance of each.
      chance_at_most *= rate * F64(hours_per_week - 1 - round) / F64(round + 1)
      if chance_at_most < negligible_chance { break }
    }
  }

  entries.sort()
  entries
}

fn number_of(own: Spell) -> Size { own.generator * most_spells + own.round }

fn spell_in(entry: u64) -> Spell {
  number = Int(entry % (1 << number_bits))
  Spell { generator: number / most_spells, round: number % most_spells }
}

// These two scramble 32 bits, and never give two inputs the same output. The factors are Hash
// Prospector's. Since begin_mix(a ^ b) is begin_mix(a) ^ begin_mix(b), keys are kept with it done.
inline fn begin_mix(bits: u32) -> u32 { bits ^ (bits >> 16) }

inline fn end_mix(bits: u32) -> u32 {
  twice = mix_high_bits(bits)
  twice ^ (twice >> 15)
}

// This agrees with end_mix on all but the low 17 bits.
inline fn mix_high_bits(bits: u32) -> u32 {
  once = bits *% 0x21f0_aaad
  (once ^ (once >> 15)) *% 0x735a_2d97
}
