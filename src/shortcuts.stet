// Why the forecast's shortcuts are right, proved of the model.
import ./grid { Grid, Reservoir, Rule, hours_per_week }
import ./model { Measure, Run, Step }
import ./promises

pub spec fn pump_mw(reservoirs: [Reservoir]) -> Int {
  reservoirs.sum(reservoir => reservoir.pump_mw)
}

// In an hour of plenty, there's power enough for the demand and for every pump's rating.
pub spec fn is_plenty(run: Run, hour: Int) -> Bool {
  run.surplus(hour) >= pump_mw(run.power_grid.reservoirs)
}

// The water that's left after a pump has run flat out for this many hours, or until it's full.
pub spec fn topped_up(reservoir: Reservoir, water: Int, hours: Int) -> Int {
  min(water + hours * model.water_from(reservoir, reservoir.pump_mw), reservoir.capacity_mwh)
}

pub proof fn plenty_runs_every_pump(run: Run, hour: Int) {
  require hour >= 0, is_plenty(run, hour)
  claim run.step(hour).cut() == 0
  claim every at, reservoir in run.power_grid.reservoirs {
    run.water_after(hour + 1)[at] == topped_up(reservoir, run.water_after(hour)[at], 1)
  }

  step = run.step(hour)
  promises.water_is_in_bounds(run, hour)
  prove every turns in 0..step.reservoirs.size + 1 {
    step.spare_after(turns) >= pump_mw(step.reservoirs[turns..])
  }

  prove every at, reservoir in step.reservoirs {
    step.left_in(at) == topped_up(reservoir, step.water[at], 1)
  } by {
    prove step.spare_after(at) >= reservoir.pump_mw
  }
}

pub proof fn stretch_is_one_step(run: Run, from: Int, until: Int) {
  require 0 <= from <= until, every hour in from..until { is_plenty(run, hour) }
  decreases until
  claim every at, reservoir in run.power_grid.reservoirs {
    run.water_after(until)[at] == topped_up(reservoir, run.water_after(from)[at], until - from)
  }

  if until > from {
    stretch_is_one_step(run, from, until - 1)
    plenty_runs_every_pump(run, until - 1)
  }
}

// Holding this larger share would leave every reservoir's release as it is.
pub spec fn is_unmoved_by(step: Step, percent: Int) -> Bool {
  every at, reservoir in step.reservoirs {
    step.released_by(at) <= max(step.water[at] - model.reserve(reservoir, percent), 0)
  }
}

// A larger reserve never releases more, so if a group's first and last rules agree, all of them do.
pub proof fn rules_between_agree(first: Step, other: Step, last_percent: Int) {
  require other == Step { ..first, held_percent: other.held_percent }
  require first.held_percent <= other.held_percent <= last_percent
  require first.surplus >= 0 or is_unmoved_by(first, last_percent)
  claim other.cut() == first.cut() and other.water_left() == first.water_left()

  // Each reservoir meets the same shortage under both rules, since those before it released alike.
  prove every turns in 0..first.reservoirs.size + 1 {
    other.short_after(turns) == first.short_after(turns)
  }
}

// They differ in nothing that a week's totals depend on.
pub spec fn run_alike(power_grid: Grid, other: Grid) -> Bool {
  power_grid.reservoirs == other.reservoirs
    and power_grid.demand_mw == other.demand_mw
    and power_grid.peak == other.peak
    and power_grid.levels_mw == other.levels_mw
}

// It makes no difference how much power there is in an hour of plenty.
pub proof fn alike_runs_agree(run: Run, other: Run, hours: Int, measure: Measure) {
  require run_alike(run.power_grid, other.power_grid), run.rule == other.rule, hours >= 0
  require every hour in 0..hours {
    run.surplus(hour) == other.surplus(hour) or is_plenty(run, hour) and is_plenty(other, hour)
  }

  claim run.water_after(hours) == other.water_after(hours)
  claim run.deepest_after(hours) == other.deepest_after(hours)
  claim run.total_after(hours, measure) == other.total_after(hours, measure)

  if hours > 0 {
    last = hours - 1
    alike_runs_agree(run, other, last, measure)
    if run.surplus(last) != other.surplus(last) {
      plenty_runs_every_pump(run, last)
      plenty_runs_every_pump(other, last)
    }
  }
}

pub proof fn alike_grids_agree(
  power_grid: Grid,
  other: Grid,
  rule: Rule,
  weeks: [List<Int>],
  measure: Measure,
) {
  require run_alike(power_grid, other)
  claim model.total(power_grid, rule, weeks, measure) == model.total(other, rule, weeks, measure)
}

pub proof fn week_with_no_shortage_adds_nothing(run: Run, hours: Int, measure: Measure) {
  require every hour in 0..hours { run.surplus(hour) >= 0 }
  claim run.total_after(hours, measure) == 0
  claim run.deepest_after(hours) == 0 and model.from_deepest(run.power_grid, measure, 0) == 0

  if hours > 0 { week_with_no_shortage_adds_nothing(run, hours - 1, measure) }
}
