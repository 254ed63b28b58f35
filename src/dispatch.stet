// Meets demand through a batch of weeks: first from generators, then from water, and last by cuts.
import masks
import ./grid { Grid, Hour, Percent, Reservoir, Rule }
import ./lanes { Lane, Row, Word }
import ./model { Step }
import ./ratio { Ratio }
import ./shortcuts

// What happens in one hour. The supply is what's generated plus what's released from reservoirs.
pub data Flows<N> { generated: Row<N>, released: Row<N>, pumped: Row<N>, cut: Row<N> }

// One reservoir's machinery, which is the same under every rule. `to_water` takes up to the pump's
// rating, and `to_power` up to the least room that an hour's pumping can't fill.
pub type Dam<N: Word> {
  reservoir: ProofOnly<Reservoir>,
  turbine: Row<N>,
  hourly_water: Row<N>,
  to_water: Ratio<N>,
  to_power: Ratio<N>,
}
  // The ratings are its reservoir's. A turbine can't give more in an hour than a full reservoir
  // has.
  claim every lane in 0..lanes.count {
    @turbine[lane].widen() == min(@reservoir.turbine_mw, @reservoir.capacity_mwh)
      and @to_water.most[lane].widen() == @reservoir.pump_mw
      and @hourly_water[lane].widen() == model.water_from(@reservoir, @reservoir.pump_mw)
  }
  // Both ratios are exact for its reservoir's own efficiency.
  claim every lane in 0..lanes.count {
    every amount: N {
      @to_water.round_down(lane, amount).widen()
          == model.water_from(@reservoir, min(amount.widen(), @reservoir.pump_mw))
        and @to_power.round_up(lane, amount).widen()
          == model.power_for(@reservoir, min(amount.widen(), @hourly_water[lane].widen() + 1))
    }
  }
  // Pumping never stores more than it takes.
  claim every lane in 0..lanes.count {
    every amount: N {
      @to_water.round_down(lane, amount) <= min(amount, @hourly_water[lane])
        and @to_power.round_up(lane, amount) >= min(amount, @hourly_water[lane])
    }
  }

// One reservoir under one rule. `room` is how far below full it is in each week of the batch, and
// `off_peak` how far below full it may be taken outside the peak.
pub type Basin<N: Word> { capacity: Row<N>, off_peak: Row<N>, pub readonly room: Row<N> }
  // It's never below empty. It can't be above full, since `room` is never negative.
  claim every lane in 0..lanes.count {
    @room[lane] <= @capacity[lane] and @off_peak[lane] <= @capacity[lane]
  }

// Returns none if any of the grid's numbers doesn't fit in N.
pub fn dams_of<N: Word>(power_grid: Grid) -> List<Dam<N>>? {
  claim if result is some(found) { reservoirs_of(found) == power_grid.reservoirs }
  claim if result is not none { has_room_for_demand<N>(power_grid) }

  if max(power_grid.generator_mw(), power_grid.highest_demand()) > lanes.largest<N>() {
    return none
  }

  var dams = List<Dam<N>>()
  for reservoir in power_grid.reservoirs { dams.push(try Dam.of<N>(reservoir)) }
  dams
}

pub fn wide_dams_of(power_grid: Grid) -> List<Dam<u32>> {
  claim reservoirs_of(result) == power_grid.reservoirs

  dams_of<u32>(power_grid) else panic("a grid's limits keep it within 32 bits")
}

pub spec fn has_room_for_demand<N: Word>(power_grid: Grid) -> Bool {
  every hour in 0..grid.hours_per_week { model.demand(power_grid, hour) < 1 << N.bits }
}

pub spec fn reservoirs_of<N: Word>(dams: [Dam<N>]) -> [Reservoir] { dams.map(dam => dam.reservoir) }

fn Dam.of<N: Word>(reservoir: Reservoir) -> Dam<N>? {
  claim if result is some(dam) { dam.reservoir == reservoir }

  if reservoir.capacity_mwh > lanes.largest<N>() { return none }
  efficiency = reservoir.efficiency_percent
  hourly_water = reservoir.pump_mw * efficiency / 100
  to_water = try ratio.find<N>(efficiency, 100, reservoir.pump_mw, :down)
  Dam {
    reservoir: proof_only(reservoir),
    hourly_water: lanes.row_of(hourly_water),
    turbine: lanes.row_of(min(reservoir.turbine_mw, reservoir.capacity_mwh)),
    to_water,
    to_power: try ratio.find<N>(100, efficiency, hourly_water + 1, :up),
  }
}

pub fn Basin.new<N: Word>(reservoir: Reservoir, rule: Rule) -> Basin<N> {
  require reservoir.capacity_mwh <= lanes.largest<N>()
  claim result.is_for(reservoir, rule.reserve_percent)
  claim every lane in 0..lanes.count { result.water(lane) == reservoir.stored_mwh }

  capacity = reservoir.capacity_mwh
  Basin {
    capacity: lanes.row_of(capacity),
    off_peak: lanes.row_of(capacity - (capacity * rule.reserve_percent).ceil_div(100)),
    room: lanes.row_of(capacity - reservoir.stored_mwh),
  }
}

// It has this reservoir's capacity, and keeps this share of that for the peak.
pub spec fn Basin.is_for<N: Word>(self, reservoir: Reservoir, percent: Int) -> Bool {
  every lane in 0..lanes.count {
    @capacity[lane].widen() == reservoir.capacity_mwh
      and @off_peak[lane].widen() == reservoir.capacity_mwh - model.reserve(reservoir, percent)
  }
}

pub spec fn are_for<N: Word>(basins: [Basin<N>], reservoirs: [Reservoir], percent: Int) -> Bool {
  basins.size == reservoirs.size
    and every at, basin in basins { basin.is_for(reservoirs[at], percent) }
}

pub spec fn water_in<N: Word>(basins: [Basin<N>], lane: Lane) -> [Int] {
  basins.map(basin => basin.water(lane))
}

// One lane's hour, as the model has it.
pub spec fn step_in<N: Word>(
  dams: [Dam<N>],
  basins: [Basin<N>],
  available: Row<N>,
  demand: Row<N>,
  held_percent: Int,
  lane: Lane,
) -> Step {
  require dams.size == basins.size

  Step {
    reservoirs: reservoirs_of(dams),
    water: water_in(basins, lane),
    held_percent,
    surplus: available[lane].widen() - demand[lane].widen(),
  }
}

pub fn Basin.water<N: Word>(self, lane: Lane) -> Int {
  Int(@capacity[lane].widen()) - Int(@room[lane].widen())
}

// Call this from a simd fn.
pub inline fn run_hour<N: Word>(
  dams: [Dam<N>],
  edit basins: [Basin<N>],
  available: Row<N>,
  demand: Row<N>,
  is_peak: Bool,
  percent: ProofOnly<Percent>,
) -> Flows<N> {
  require dams.size == basins.size
  proved require are_for(basins, reservoirs_of(dams), percent)
  spec held = if is_peak { 0 } else { percent }
  spec steps =
    range_list(0, lanes.count).map(lane => step_in(dams, old basins, available, demand, held, lane))

  // Every lane does just what the model does, to each reservoir.
  claim are_for(basins, reservoirs_of(dams), percent)
  claim every lane in 0..lanes.count {
    water_in(basins, lane) == steps[lane].water_left()
      and result.cut[lane].widen() == steps[lane].cut()
      and result.released[lane].widen() == steps[lane].released()
      and result.pumped[lane].widen() == steps[lane].pumped()
  }

  // So the other claims hold by the arithmetic, and not because a guard would stop the program.
  claim never panics

  // Supply plus cuts equals demand plus pumping.
  claim every lane in 0..lanes.count {
    result.generated[lane].widen() + result.released[lane].widen() + result.cut[lane].widen()
      == demand[lane].widen() + result.pumped[lane].widen()
  }

  // No generator gives more than it has. No flow runs backward, since a word is never negative.
  claim every lane in 0..lanes.count { result.generated[lane] <= available[lane] }

  // Nobody is cut while a generator is idle or a pump is running.
  claim every lane in 0..lanes.count {
    if result.cut[lane] > 0 {
      result.generated[lane] == available[lane] and result.pumped[lane] == 0
    }
  }

  var short: Row<N> = [0; lanes.count], spare: Row<N> = [0; lanes.count]
  for lane in 0..lanes.count {
    short[lane] = demand[lane].above(available[lane])
    spare[lane] = available[lane].above(demand[lane])
  }

  // Each loop is compiled for its own kind of hour, and has no branch.
  if not lanes.is_zero(short) {
    if is_peak {
      release_in_turn(dams, edit basins, edit short, true, percent, proof_only(steps))
    } else {
      release_in_turn(dams, edit basins, edit short, false, percent, proof_only(steps))
    }
  }

  if not lanes.is_zero(spare) {
    refill_in_turn(dams, edit basins, edit spare, percent, proof_only(steps))
  }

  var generated: Row<N> = [0; lanes.count], released = generated, pumped = generated
  for lane in 0..lanes.count {
    generated[lane] = available[lane].above(spare[lane])
    released[lane] = demand[lane].above(available[lane]).above(short[lane])
    pumped[lane] = available[lane].above(demand[lane]).above(spare[lane])
  }

  Flows { generated, released, pumped, cut: short }
}

// These are the lanes' hours, for these dams.
spec fn are_steps_of<N: Word>(steps: [Step], dams: [Dam<N>]) -> Bool {
  steps.size == lanes.count and every step in steps { step.reservoirs == reservoirs_of(dams) }
}

// Draws on each reservoir in the order that they're listed.
inline fn release_in_turn<N: Word>(
  dams: [Dam<N>],
  edit basins: [Basin<N>],
  edit short: Row<N>,
  is_peak: Bool,
  percent: ProofOnly<Percent>,
  steps: ProofOnly<[Step]>,
) {
  require dams.size == basins.size
  proved require are_for(basins, reservoirs_of(dams), percent), are_steps_of(steps, dams)
  proved require every lane in 0..lanes.count {
    steps[lane].water == water_in(basins, lane)
      and short[lane].widen() == steps[lane].short_after(0)
      and steps[lane].held_percent == if is_peak { 0 } else { percent }
  }

  claim are_for(basins, reservoirs_of(dams), percent)
  claim every lane in 0..lanes.count { short[lane].widen() == steps[lane].cut() }
  claim every lane in 0..lanes.count {
    every at, basin in basins {
      basin.water(lane) == steps[lane].water[at] - steps[lane].released_by(at)
    }
  }

  for at in 0..basins.size {
    invariant every lane in 0..lanes.count { short[lane].widen() == steps[lane].short_after(at) }

    basins[at].release(dams[at], edit short, is_peak, percent)
  }
}

// Offers what's spare to each pump in the order that they're listed.
inline fn refill_in_turn<N: Word>(
  dams: [Dam<N>],
  edit basins: [Basin<N>],
  edit spare: Row<N>,
  percent: ProofOnly<Percent>,
  steps: ProofOnly<[Step]>,
) {
  require dams.size == basins.size
  proved require are_for(basins, reservoirs_of(dams), percent), are_steps_of(steps, dams)
  proved require every lane in 0..lanes.count {
    spare[lane].widen() == steps[lane].spare_after(0)
      and (spare[lane] == 0 or steps[lane].water == water_in(basins, lane))
  }

  claim are_for(basins, reservoirs_of(dams), percent)
  claim every lane in 0..lanes.count { spare[lane].widen() == steps[lane].spare_after(dams.size) }
  claim every lane in 0..lanes.count {
    every at, basin in basins {
      basin.water(lane)
        == (old basins)[at].water(lane)
          + model.water_from(dams[at].reservoir, steps[lane].pumped_by(at))
    }
  }

  for at in 0..basins.size {
    invariant every lane in 0..lanes.count { spare[lane].widen() == steps[lane].spare_after(at) }
    invariant every lane in 0..lanes.count {
      every other, basin in basins {
        basin.water(lane)
          == (old basins)[other].water(lane)
            + if other < at {
              model.water_from(dams[other].reservoir, steps[lane].pumped_by(other))
            } else {
              0
            }
      }
    }

    if basins[at].can_refill(spare) { basins[at].refill(dams[at], edit spare, percent) }
  }
}

// Whether an off-peak hour would release the same from each of `basins` under the larger reserves
// of `stricter`.
pub inline fn release_alike<N: Word>(
  dams: [Dam<N>],
  basins: [Basin<N>],
  stricter: [Basin<N>],
  available: Row<N>,
  demand: Row<N>,
  percent: ProofOnly<Percent>,
  stricter_percent: ProofOnly<Percent>,
) -> Bool {
  require dams.size == basins.size, dams.size == stricter.size
  proved require are_for(basins, reservoirs_of(dams), percent)
  proved require are_for(stricter, reservoirs_of(dams), stricter_percent)
  spec steps =
    range_list(0, lanes.count).map(lane => step_in(dams, basins, available, demand, percent, lane))
  claim result == every step in steps { shortcuts.is_unmoved_by(step, stricter_percent) }

  var short: Row<N> = [0; lanes.count], held_back: Row<N> = [0; lanes.count]
  for lane in 0..lanes.count { short[lane] = demand[lane].above(available[lane]) }
  for at, basin in basins {
    invariant every lane in 0..lanes.count { short[lane].widen() == steps[lane].short_after(at) }
    invariant every lane in 0..lanes.count {
      (held_back[lane] == 0) == every earlier in 0..at {
        steps[lane].released_by(earlier) <= max(
          steps[lane].water[earlier] - model.reserve(dams[earlier].reservoir, stricter_percent),
          0,
        )
      }
    }

    for lane in 0..lanes.count {
      room = basin.room[lane]
      released = dams[at].most_released(lane, short[lane], basin.off_peak[lane].above(room))
      held_back[lane] =
        max(held_back[lane], released.above(stricter[at].off_peak[lane].above(room)))
      short[lane] -= released
    }
  }

  lanes.is_zero(held_back)
}

pub inline fn have_same_water<N: Word>(basins: [Basin<N>], others: [Basin<N>]) -> Bool {
  require basins.size == others.size
  claim result == every at, basin in basins { basin.room == others[at].room }

  var differences: u32 = 0
  for at, basin in basins {
    differences |= masks.bitmask_x32(lane => basin.room[lane] != others[at].room[lane])
  }

  differences == 0
}

pub inline fn copy_water<N: Word>(from: [Basin<N>], edit to: [Basin<N>]) {
  require from.size == to.size, every at, basin in to { basin.capacity == from[at].capacity }
  claim every at, basin in to { basin == Basin { ..(old to)[at], room: from[at].room } }

  for at, edit basin in to { basin.room = from[at].room }
}

// Gives the water that this many hours would, if there were power enough for the pump's rating.
pub inline fn pump_flat_out<N: Word>(
  dams: [Dam<N>],
  edit basins: [Basin<N>],
  hours: Hour,
  percent: ProofOnly<Percent>,
) {
  proved require are_for(basins, reservoirs_of(dams), percent)
  claim are_for(basins, reservoirs_of(dams), percent)
  claim every at, basin in basins {
    every lane in 0..lanes.count {
      basin.water(lane)
        == shortcuts.topped_up(reservoirs_of(dams)[at], (old basins)[at].water(lane), hours)
    }
  }

  for at, edit basin in basins { basin.pump_flat_out(dams[at], hours) }
}

inline fn Basin.pump_flat_out<N: Word>(edit self, dam: Dam<N>, hours: Hour) {
  proved require every capacity in @capacity { capacity.widen() == dam.reservoir.capacity_mwh }
  claim @capacity == old @capacity and @off_peak == old @off_peak
  claim every lane in 0..lanes.count {
    @water(lane) == shortcuts.topped_up(dam.reservoir, (old self).water(lane), hours)
  }

  var room = @room
  for hour in 0..hours {
    invariant every lane in 0..lanes.count {
      room[lane].widen() == max(@room[lane].widen() - hour * dam.hourly_water[lane].widen(), 0)
    }

    for lane in 0..lanes.count { room[lane] = room[lane].above(dam.hourly_water[lane]) }
  }

  @room = room
}

inline fn Dam.most_released<N: Word>(self, lane: Lane, short: N, usable: N) -> N {
  min(short, min(@turbine[lane], usable))
}

// Covers what it can of each lane's shortage.
inline fn Basin.release<N: Word>(
  edit self,
  dam: Dam<N>,
  edit short: Row<N>,
  is_peak: Bool,
  percent: ProofOnly<Percent>,
) {
  proved require @is_for(dam.reservoir, percent)
  claim @is_for(dam.reservoir, percent)
  claim every lane in 0..lanes.count {
    (old self).water(lane) - @water(lane) == model.power_released(
      dam.reservoir,
      (old self).water(lane),
      if is_peak { 0 } else { percent },
      (old short)[lane].widen(),
    )
  }

  claim every lane in 0..lanes.count {
    short[lane] <= (old short)[lane]
      and (old self).water(lane) - @water(lane) == (old short)[lane].widen() - short[lane].widen()
  }

  limit = if is_peak { @capacity } else { @off_peak }
  var room = @room
  for lane in 0..lanes.count {
    released = dam.most_released(lane, short[lane], limit[lane].above(room[lane]))
    room[lane] += released
    short[lane] -= released
  }

  @room = room
}

inline fn Basin.can_refill<N: Word>(self, spare: Row<N>) -> Bool {
  masks.bitmask_x32(lane => (spare[lane] != 0) & (@room[lane] != 0)) != 0
}

// Pumps with what it can of each lane's spare power.
inline fn Basin.refill<N: Word>(
  edit self,
  dam: Dam<N>,
  edit spare: Row<N>,
  percent: ProofOnly<Percent>,
) {
  proved require @is_for(dam.reservoir, percent)
  claim @is_for(dam.reservoir, percent)
  claim every lane in 0..lanes.count {
    pumped = model.power_pumped(dam.reservoir, (old self).water(lane), (old spare)[lane].widen())
    spare[lane].widen() == (old spare)[lane].widen() - pumped
      and @water(lane) == (old self).water(lane) + model.water_from(dam.reservoir, pumped)
  }

  prove every lane in 0..lanes.count {
    shortcut_is_exact(dam.reservoir, @room[lane].widen(), spare[lane].widen())
  }

  var room = @room
  for lane in 0..lanes.count {
    offered = min(spare[lane], dam.to_water.most[lane])
    spare[lane] -= min(offered, dam.to_power.round_up(lane, room[lane]))
    room[lane] = room[lane].above(dam.to_water.round_down(lane, offered))
  }

  @room = room
}

// `refill` looks at no more room than an hour can't fill, and stores all that's offered, up to
// full.
spec fn shortcut_is_exact(reservoir: Reservoir, room: Int, spare: Int) -> Bool {
  offered = min(spare, reservoir.pump_mw)
  seen = min(room, model.water_from(reservoir, reservoir.pump_mw) + 1)
  pumped = model.power_pumped(reservoir, reservoir.capacity_mwh - room, spare)
  pumped == min(offered, model.power_for(reservoir, seen))
    and model.water_from(reservoir, pumped) == min(room, model.water_from(reservoir, offered))
    and 0 <= model.water_from(reservoir, pumped) <= pumped
    and (room > 0 or pumped == 0)
}
