// Meets demand through a batch of weeks: first from generators, then from water, and last by cuts.
import ./grid { Efficiency, Hour, Mw, Mwh, PumpMw, Reservoir, Rule }
import ./lanes { Lane, Row }

// Unlike a Row, this has no range to test, so one that a caller doesn't read costs nothing.
pub type Amounts = [i32; lanes.count]

// What happens in one hour. The supply is what's generated plus what's released from reservoirs.
pub data Flows { generated: Amounts, released: Amounts, pumped: Amounts, cut: Row }

// One reservoir under one rule, with its water in each week of the batch.
pub type Basin {
  capacity: Mwh,
  reserve: Mwh,
  turbine: Mw,
  pump: PumpMw,
  efficiency: Efficiency,
  reciprocal: u32,
  pub readonly water: [Mwh; lanes.count],
}
  // It's never below empty or above full.
  claim every lane in 0..lanes.count { 0 <= @water[lane] <= @capacity }
  claim 1 << 31 <= Int(@reciprocal) * Int(@efficiency) < (1 << 31) + Int(@efficiency)

// Call this from a simd fn.
pub inline fn run_hour(edit basins: [Basin], available: Row, demand: Mw, is_peak: Bool) -> Flows {
  // So the other claims hold by the arithmetic, and not because a guard would stop the program.
  claim never panics

  // Supply plus cuts equals demand plus pumping.
  claim every lane in 0..lanes.count {
    result.generated[lane] + result.released[lane] + result.cut[lane]
      == demand + result.pumped[lane]
  }

  // No flow runs backward, and no generator gives more than it has.
  claim every lane in 0..lanes.count {
    0 <= result.generated[lane] <= available[lane]
      and result.released[lane] >= 0
      and result.pumped[lane] >= 0
  }

  // Nobody is cut while a generator is idle or a pump is running.
  claim every lane in 0..lanes.count {
    if result.cut[lane] > 0 {
      result.generated[lane] == available[lane] and result.pumped[lane] == 0
    }
  }

  // What counts as full never changes.
  claim every at, basin in basins { basin.capacity == (old basins)[at].capacity }

  // Water is never made from nothing.
  claim every lane in 0..lanes.count {
    stored(basins, lane) + result.released[lane] <= stored(old basins, lane) + result.pumped[lane]
  }

  var short: Row = [0; lanes.count], spare: Row = [0; lanes.count]
  for lane in 0..lanes.count {
    short[lane] = max(demand - available[lane], 0)
    spare[lane] = max(available[lane] - demand, 0)
  }

  for at in 0..basins.size {
    invariant every lane in 0..lanes.count {
      stored(basins, lane) + max(demand - available[lane], 0) - short[lane]
        == stored(old basins, lane)
    }

    invariant every lane in 0..lanes.count { short[lane] <= max(demand - available[lane], 0) }

    if lanes.is_zero(short) { break }
    basins[at].release(edit short, is_peak)
  }

  spec drained = basins
  for at in 0..basins.size {
    invariant every lane in 0..lanes.count {
      stored(basins, lane) <= stored(drained, lane) + max(available[lane] - demand, 0) - spare[lane]
    }

    invariant every lane in 0..lanes.count { spare[lane] <= max(available[lane] - demand, 0) }

    if basins[at].can_refill(spare) { basins[at].refill(edit spare) }
  }

  var generated = [i32(0); lanes.count], released = generated, pumped = generated
  for lane in 0..lanes.count {
    generated[lane] = available[lane] - spare[lane]
    released[lane] = max(demand - available[lane], 0) - short[lane]
    pumped[lane] = max(available[lane] - demand, 0) - spare[lane]
  }

  Flows { generated, released, pumped, cut: short }
}

spec fn stored(basins: [Basin], lane: Lane) -> Int { basins.sum(basin => basin.water[lane]) }

pub fn Basin.new(reservoir: Reservoir, rule: Rule) -> Basin {
  claim result.capacity == reservoir.capacity_mwh
  claim every water in result.water { water == reservoir.stored_mwh }

  Basin {
    capacity: reservoir.capacity_mwh,
    reserve: i32((Int(reservoir.capacity_mwh) * rule.reserve_percent).ceil_div(100)),
    turbine: reservoir.turbine_mw,
    pump: reservoir.pump_mw,
    efficiency: reservoir.efficiency_percent,
    reciprocal: u32((1 << 31).ceil_div(Int(reservoir.efficiency_percent))),
    water: [reservoir.stored_mwh; lanes.count],
  }
}

// Whether an off-peak hour would release the same from each of `basins` under the larger reserves
// of `stricter`.
pub inline fn release_alike(
  basins: [Basin],
  stricter: [Basin],
  available: Row,
  demand: Mw,
) -> Bool {
  require basins.size == stricter.size

  var short: Row = [0; lanes.count], held_back: Row = [0; lanes.count]
  for lane in 0..lanes.count { short[lane] = max(demand - available[lane], 0) }
  for at, basin in basins {
    for lane in 0..lanes.count {
      released = basin.most_released(lane, short[lane], basin.reserve)
      if released != basin.most_released(lane, short[lane], stricter[at].reserve) {
        held_back[lane] = 1
      }

      short[lane] -= released
    }
  }

  lanes.is_zero(held_back)
}

pub inline fn have_same_water(basins: [Basin], others: [Basin]) -> Bool {
  require basins.size == others.size

  var differences: i32 = 0
  for at, basin in basins {
    for lane in 0..lanes.count { differences |= basin.water[lane] ^ others[at].water[lane] }
  }

  differences == 0
}

pub inline fn copy_water(from: [Basin], edit to: [Basin]) {
  require from.size == to.size, every at, basin in to { basin.capacity == from[at].capacity }

  for at, edit basin in to { basin.water = from[at].water }
}

// Gives the water that this many hours would, if there were power enough for the pump's rating.
pub inline fn Basin.pump_flat_out(edit self, hours: Hour) {
  gain = i32(hours) * (@pump * @efficiency / 100)
  for lane in 0..lanes.count { @water[lane] = min(@water[lane] + gain, @capacity) }
}

inline fn Basin.most_released(self, lane: Lane, short: Mw, kept: Mwh) -> Mw {
  min(min(short, @turbine), max(@water[lane] - kept, 0))
}

// Covers what it can of each lane's shortage.
inline fn Basin.release(edit self, edit short: Row, is_peak: Bool) {
  claim every lane in 0..lanes.count {
    short[lane] <= (old short)[lane]
      and (old @water)[lane] - @water[lane] == (old short)[lane] - short[lane]
  }

  kept: Mwh = if is_peak { 0 } else { @reserve }
  for lane in 0..lanes.count {
    released = @most_released(lane, short[lane], kept)
    @water[lane] -= released
    short[lane] -= released
  }
}

inline fn Basin.can_refill(self, spare: Row) -> Bool {
  var most: i32 = 0
  for lane in 0..lanes.count { most = max(most, min(spare[lane], @capacity - @water[lane])) }
  most > 0
}

// Pumps with what it can of each lane's spare power.
inline fn Basin.refill(edit self, edit spare: Row) {
  claim every lane in 0..lanes.count {
    0 <= @water[lane] - (old @water)[lane] <= (old spare)[lane] - spare[lane]
  }

  // These are separate loops over local rows so that they stay in registers.
  var water = @water, pumped: [PumpMw; lanes.count] = [0; lanes.count]
  for lane in 0..lanes.count {
    // No hour stores more than the pump's rating, so any room beyond that makes no difference.
    room = min(@capacity - water[lane], @pump)
    pumped[lane] = min(min(spare[lane], @pump), @power_to_store(room))
    spare[lane] -= pumped[lane]
  }

  // An unsigned division takes fewer instructions.
  for lane in 0..lanes.count { water[lane] += i32(u32(pumped[lane] * @efficiency) / 100) }
  @water = water
}

// Returns 100 * energy / efficiency, rounded up. Vectors can't divide integers, and multiplying by
// the reciprocal is five times as fast. It's exact because a pump's rating is limited.
inline fn Basin.power_to_store(self, energy: PumpMw) -> i32 {
  claim 100 * energy <= result * @efficiency < 100 * energy + @efficiency

  i32((u64(u32(100 * energy + @efficiency - 1)) * u64(@reciprocal)) >> 31)
}
