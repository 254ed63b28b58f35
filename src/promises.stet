// What a scheduler relies on, proved for every hour of any week that the model runs. They're worded
// without the model's formulas, so that a slip in one of those would be caught here.
import ./grid { Grid, Reservoir }
import ./model { Run, Step }

// Each reservoir stays between empty and full.
pub proof fn water_is_in_bounds(run: Run, hours: Int) {
  claim every at, reservoir in run.power_grid.reservoirs {
    0 <= run.water_after(hours)[at] <= reservoir.capacity_mwh
  }

  if hours > 0 { water_is_in_bounds(run, hours - 1) }
}

// An hour's totals are just what the reservoirs release and pump.
pub proof fn flows_add_up(step: Step) {
  spec turns = range_list(0, step.reservoirs.size)
  claim step.released() == turns.sum(at => step.released_by(at))
  claim step.pumped() == turns.sum(at => step.pumped_by(at))

  prove every n in 0..=step.reservoirs.size {
    range_list(0, n).sum(at => step.released_by(at)) == max(-step.surplus, 0) - step.short_after(n)
  }

  prove every n in 0..=step.reservoirs.size {
    range_list(0, n).sum(at => step.pumped_by(at)) == max(step.surplus, 0) - step.spare_after(n)
  }
}

// Supply plus cuts equals demand plus pumping, with no more generated than is available.
pub proof fn every_hour_balances(run: Run, hour: Int) {
  require 0 <= hour < run.available.size

  spec step = run.step(hour)
  spec demand = model.demand(run.power_grid, hour)
  spec generated = min(run.available[hour], demand) + step.pumped()
  claim generated + step.released() + step.cut() == demand + step.pumped()
  claim generated <= run.available[hour]
  claim if step.cut() > 0 { generated == run.available[hour] and step.pumped() == 0 }
}

// No turbine or pump runs backward or above its rating. Water is released only when generation is
// short, and pumped only when some is spare.
pub proof fn ratings_are_kept(step: Step, at: Int) {
  require 0 <= at < step.reservoirs.size
  claim 0 <= step.released_by(at) <= min(step.reservoirs[at].turbine_mw, max(-step.surplus, 0))
  claim 0 <= step.pumped_by(at) <= min(step.reservoirs[at].pump_mw, max(step.surplus, 0))
}

// An hour is in the peak just if the clock has struck `from` since it last struck `until`. So
// midnight doesn't end a peak, and Monday can begin in one.
pub proof fn peak_lasts_until_its_end(power_grid: Grid, hour: Int) {
  require hour >= 0

  spec since_from = (hour + 24 - power_grid.peak.from) % 24
  spec since_until = (hour + 24 - power_grid.peak.until) % 24
  claim model.is_peak(power_grid, hour) == (since_from <= since_until)
}

// Outside the peak, no release leaves a reservoir with less than the rule's share of its capacity.
pub proof fn reserve_is_held(run: Run, hour: Int, at: Int) {
  require hour >= 0, 0 <= at < run.power_grid.reservoirs.size
  require not model.is_peak(run.power_grid, hour)

  spec left = run.water_after(hour + 1)[at]
  claim left >= run.water_after(hour)[at]
    or 100 * left >= run.power_grid.reservoirs[at].capacity_mwh * run.rule.reserve_percent
}

// Nobody is cut while a turbine could give another MW. In the peak, that takes the last drop.
pub proof fn water_is_used_before_a_cut(run: Run, hour: Int, at: Int) {
  require hour >= 0, 0 <= at < run.power_grid.reservoirs.size, run.step(hour).cut() > 0

  spec reservoir = run.power_grid.reservoirs[at]
  spec left = run.water_after(hour + 1)[at]
  claim run.step(hour).released_by(at) == reservoir.turbine_mw
    or left == 0
    or not model.is_peak(run.power_grid, hour)
      and 100 * (left - 1) < reservoir.capacity_mwh * run.rule.reserve_percent

  water_is_in_bounds(run, hour + 1)
  shortage_only_falls(run.step(hour), at + 1, run.power_grid.reservoirs.size)
}

// No power is left spare while a pump could take more and its reservoir has room.
pub proof fn spare_power_is_stored(run: Run, hour: Int, at: Int) {
  require hour >= 0, 0 <= at < run.power_grid.reservoirs.size
  require run.step(hour).pumped() < run.surplus(hour)

  spec reservoir = run.power_grid.reservoirs[at]
  claim run.step(hour).pumped_by(at) == reservoir.pump_mw
    or run.water_after(hour + 1)[at] == reservoir.capacity_mwh

  water_is_in_bounds(run, hour)
  spare_only_falls(run.step(hour), at + 1, run.power_grid.reservoirs.size)
}

// Pumping stores its reservoir's own share of the power, to within a whole MWh and never more. One
// MW less wouldn't have filled the reservoir.
pub proof fn pumping_has_its_losses(run: Run, hour: Int, at: Int) {
  require hour >= 0, 0 <= at < run.power_grid.reservoirs.size, run.step(hour).pumped_by(at) > 0

  spec reservoir = run.power_grid.reservoirs[at]
  spec power = run.step(hour).pumped_by(at)
  spec before = run.water_after(hour)[at]
  spec gain = run.water_after(hour + 1)[at] - before
  claim 100 * gain <= power * reservoir.efficiency_percent < 100 * (gain + 1)
  claim (power - 1) * reservoir.efficiency_percent < 100 * (reservoir.capacity_mwh - before)

  pumping_fits(reservoir, before, run.step(hour).spare_after(at))
}

// Each reservoir gives back no more than it began with, plus what its own pump took, less losses.
pub proof fn no_water_comes_from_nothing(run: Run, hours: Int, at: Int) {
  require hours >= 0, 0 <= at < run.power_grid.reservoirs.size

  spec reservoir = run.power_grid.reservoirs[at]
  spec released = range_list(0, hours).sum(hour => run.step(hour).released_by(at))
  spec pumped = range_list(0, hours).sum(hour => run.step(hour).pumped_by(at))
  claim 100 * (released + run.water_after(hours)[at] - reservoir.stored_mwh)
    <= pumped * reservoir.efficiency_percent

  if hours > 0 {
    no_water_comes_from_nothing(run, hours - 1, at)
    last = run.step(hours - 1)
    prove released
      == range_list(0, hours - 1).sum(hour => run.step(hour).released_by(at)) + last.released_by(at)
    prove pumped
      == range_list(0, hours - 1).sum(hour => run.step(hour).pumped_by(at)) + last.pumped_by(at)
    prove 100 * (last.released_by(at) + run.water_after(hours)[at] - run.water_after(hours - 1)[at])
      <= last.pumped_by(at) * reservoir.efficiency_percent
  }
}

// Nor can one hour make water that an earlier one's losses would hide.
pub proof fn no_hour_makes_water(step: Step, at: Int) {
  require 0 <= at < step.reservoirs.size
  claim 100 * (step.released_by(at) + step.water_left()[at] - step.water[at])
    <= step.pumped_by(at) * step.reservoirs[at].efficiency_percent
}

proof fn pumping_fits(reservoir: Reservoir, water: Int, spare: Int) {
  require water <= reservoir.capacity_mwh, spare >= 0

  spec room = reservoir.capacity_mwh - water
  spec power = model.power_pumped(reservoir, water, spare)
  claim 0 <= model.water_from(reservoir, power) <= room
  claim model.water_from(reservoir, model.power_for(reservoir, room)) == room
  claim (power - 1) * reservoir.efficiency_percent < 100 * room
}

proof fn shortage_only_falls(step: Step, turns: Int, later: Int) {
  require 0 <= turns <= later <= step.reservoirs.size
  claim step.short_after(later) <= step.short_after(turns)
}

proof fn spare_only_falls(step: Step, turns: Int, later: Int) {
  require 0 <= turns <= later <= step.reservoirs.size
  claim step.spare_after(later) <= step.spare_after(turns)
}
