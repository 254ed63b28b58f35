// Works out how much generation is available in each hour of a batch of weeks.
//
// Each hour, a running machine breaks with its failure rate, and a broken one is mended with its
// repair rate. That seldom happens, so a lane doesn't draw every hour. It draws the length of each
// spell of running or of repair, which has the same odds and takes a few draws a week.
//
// A draw depends only on the seed, the week, the machine and how many spells it has had. So a week
// is the same in any lane, on any core and under any rule.
import masks
import random
import ./grid { Generators, Mw, Rate, hours_per_week }
import ./lanes { Batch, Row }

type Machine {
  mw: Mw,
  starts_broken: Bool,
  running_scale: F32,
  repair_scale: F32,
  spell_keys: random.Rng,
}

pub type Fleet { machines: List<Machine>, starting_mw: Mw }

pub fn Fleet.new(generators: Generators, seed: u64) -> Fleet {
  var machines = List<Machine>(), starting_mw: Mw = 0
  for index, generator in generators {
    if not generator.broken { starting_mw += generator.mw }
    machines.push(Machine {
      mw: generator.mw,
      starts_broken: generator.broken,
      running_scale: spell_scale(generator.failure_rate),
      repair_scale: spell_scale(generator.repair_rate),
      spell_keys: random.stream(seed, index),
    })
  }

  Fleet { machines, starting_mw }
}

pub simd fn Fleet.available(self, batch: Batch) -> [Row; hours_per_week] {
  var week_keys = [u32(0); lanes.count]
  for lane in 0..lanes.count { week_keys[lane] = mix(u32(batch * lanes.count + lane)) }

  var changes = [[i32(0); lanes.count]; hours_per_week]
  for machine in @machines { machine.add_changes(week_keys, edit changes) }

  var available: [Row; hours_per_week] = [[0; lanes.count]; hours_per_week]
  var running: Row = [@starting_mw; lanes.count]
  for hour in 0..hours_per_week {
    for lane in 0..lanes.count { running[lane] += changes[hour][lane] }
    available[hour] = running
  }

  available
}

// Adds the power that's lost at each breakdown, and regained at each repair, to that hour's change.
inline fn Machine.add_changes(
  self,
  week_keys: [u32; lanes.count],
  edit changes: [[i32; lanes.count]; hours_per_week],
) {
  // All lanes take their nth spell together, so they agree on whether the machine is broken.
  var is_broken = @starts_broken, spell_keys = copy @spell_keys, ends = [i32(0); lanes.count]
  loop {
    key = u32.wrap(spell_keys.next())
    scale = if is_broken { @repair_scale } else { @running_scale }
    for lane in 0..lanes.count {
      hours = spell_hours(mix(week_keys[lane] ^ key), scale)
      ends[lane] = min(ends[lane] + hours, hours_per_week)
    }

    var changing = masks.bitmask_x64(lane => ends[lane] < hours_per_week)
    if changing == 0 { return }
    change: i32 = if is_broken { @mw } else { -@mw }
    while changing != 0 {
      lane = masks.first_set_bit(changing)
      changes[Int(ends[lane])][lane] += change
      changing = masks.clear_first_set_bit(changing)
    }

    is_broken = not is_broken
  }
}

// A spell outlasts n hours with a chance of (1 - rate)^n. So for a uniform u, it lasts for
// 1 + floor(ln(u) / ln(1 - rate)) hours. This returns the factor of ln(u).
fn spell_scale(rate: Rate) -> F32 {
  if rate == 0.0 { -F32.infinity() } else { F32(1.0 / (-rate).log1p()) }
}

// Returns a spell's length, or for one that outlasts any week, just more than a week.
inline fn spell_hours(draw: u32, scale: F32) -> i32 {
  // With 23 bits and a half, this is exact, and never 0 or 1.
  uniform = (F32(i32(draw >> 9)) + 0.5) * (1.0 / 8_388_608.0)
  1 + i32((uniform.ln() * scale).to_int_clamped(0, hours_per_week))
}

// Scrambles 32 bits, and never gives two inputs the same output. The factors are Hash Prospector's.
inline fn mix(bits: u32) -> u32 {
  once = (bits ^ (bits >> 16)) *% 0x21f0_aaad
  twice = (once ^ (once >> 15)) *% 0x735a_2d97
  twice ^ (twice >> 15)
}
