// The random draws that time the generators' spells.
//
// The seed gives each spell of each generator a key, and its usual draw scrambles that with the
// week's. Keys have only 32 bits, so two generators' can clash, which would tie their luck. So in a
// week that has both spells, the generator that's listed later takes a spare draw. Every other draw
// has to stay as it is, since schedulers rerun old plans.
import random
import ./grid { Generator, hours_per_week }
import ./lanes
import ./spell { Spell, most_spells }

// Keys clash if they agree in this many low bits. The mix does too little with the rest to keep
// their draws apart.
const clash_bits = 29
const number_bits = 64 - clash_bits

// A spell that's less likely than this isn't expected in any week of any seed, so its key is
// ignored.
const negligible_chance = 1e-30

// The key of a generator's spell in this round clashes with that of `rival`, an earlier one's
// spell.
pub data Clash { round: Size, rival: Spell }

// Both lists have an entry for each generator. `scales` are for its even rounds and its odd ones.
pub type Dice {
  pub readonly seed: u64,
  scales: List<[F32; 2]>,
  pub readonly clashes: List<List<Clash>>,
}

pub fn Dice.new(generators: [Generator], seed: u64) -> Dice {
  scales = generators.map(each => [
    spell.scale(spell.rate_in(each, 0)),
    spell.scale(spell.rate_in(each, 1)),
  ])
  Dice { seed, scales, clashes: find_clashes(generators, seed) }
}

// Returns the draw that a spell takes in place of its usual one, if this week has a rival of it.
pub fn Dice.spare_draw(self, own: Spell, week: Size) -> u32? {
  is_taken =
    @clashes[own.generator].any(clash => clash.round == own.round and @starts_in(clash.rival, week))
  if not is_taken { return none }

  // No other draw has this stream, and the keys come from those that are numbered from 0 up.
  var stream = random.stream(@seed, -1 - (number_of(own) * lanes.max_weeks + week))
  u32.wrap(stream.next())
}

// Whether the generator's earlier spells all end within this week.
fn Dice.starts_in(self, target: Spell, week: Size) -> Bool {
  var keys = random.stream(@seed, target.generator), hour = 0
  for round in 0..target.round {
    usual = end_mix(week_key(week) ^ next_key(edit keys))
    draw = @spare_draw(Spell { ..target, round }, week) else usual
    hour += spell.hours(draw, @scales[target.generator][round % 2])
    if hour >= hours_per_week { return false }
  }

  true
}

fn find_clashes(generators: [Generator], seed: u64) -> List<List<Clash>> {
  var clashes = List.filled(generators.size, List<Clash>())
  entries = sorted_keys(generators, seed)
  var first_alike = 0
  for at, entry in entries {
    if entry >> number_bits != entries[first_alike] >> number_bits { first_alike = at }
    for earlier in entries[first_alike..at] {
      (own, rival) = (spell_in(entry), spell_in(earlier))
      if rival.generator != own.generator {
        clashes[own.generator].push(Clash { round: own.round, rival })
      }
    }
  }

  clashes
}

// Each entry has a key's low bits above its spell's number, so those that clash come together.
fn sorted_keys(generators: [Generator], seed: u64) -> List<u64> {
  var entries = List<u64>()
  for at, generator in generators {
    var keys = random.stream(seed, at), chance_at_most = 1.0
    for round in 0..most_spells {
      key = next_key(edit keys)
      rate = spell.rate_in(generator, round)

      // With a rate of 0 or 1, the draw makes no difference.
      if 0.0 < rate < 1.0 {
        entries.push((u64(key) <<% number_bits) + u64(number_of(Spell { generator: at, round })))
      }

      // For the next spell to come, each one so far has to end. This is the number of ways to pick
      // hours for that, times the chance of each.
      chance_at_most *= rate * F64(hours_per_week - 1 - round) / F64(round + 1)
      if chance_at_most < negligible_chance { break }
    }
  }

  entries.sort()
  entries
}

fn number_of(own: Spell) -> Size { own.generator * most_spells + own.round }

fn spell_in(entry: u64) -> Spell {
  number = Int(entry % (1 << number_bits))
  Spell { generator: number / most_spells, round: number % most_spells }
}

pub inline fn week_key(week: Size) -> u32 { begin_mix(end_mix(begin_mix(u32(week)))) }

// A generator's keys come from the seed's stream for its position.
pub inline fn next_key(edit stream: random.Rng) -> u32 { begin_mix(u32.wrap(stream.next())) }

// These two scramble 32 bits, and never give two inputs the same output. The factors are Hash
// Prospector's. Since begin_mix(a ^ b) is begin_mix(a) ^ begin_mix(b), keys are kept with it done.
inline fn begin_mix(bits: u32) -> u32 { bits ^ (bits >> 16) }

pub inline fn end_mix(bits: u32) -> u32 {
  twice = mix_high_bits(bits)
  twice ^ (twice >> 15)
}

// This agrees with end_mix on all but the low 17 bits.
pub inline fn mix_high_bits(bits: u32) -> u32 {
  once = bits *% 0x21f0_aaad
  (once ^ (once >> 15)) *% 0x735a_2d97
}
