// Why the forecast's shortcuts are right, proved of the model.
import ./grid { Grid, Reservoir }
import ./model { Run, Step }
import ./promises

pub spec fn pump_mw(reservoirs: [Reservoir]) -> Int {
  reservoirs.sum(reservoir => reservoir.pump_mw)
}

// In an hour of plenty, there's power enough for the demand and for every pump's rating.
pub spec fn is_plenty(run: Run, hour: Int) -> Bool {
  run.surplus(hour) >= pump_mw(run.power_grid.reservoirs)
}

// The water that's left after a pump has run flat out for this many hours, or until it's full.
pub spec fn topped_up(reservoir: Reservoir, water: Int, hours: Int) -> Int {
  min(water + hours * model.water_from(reservoir, reservoir.pump_mw), reservoir.capacity_mwh)
}

pub proof fn plenty_runs_every_pump(run: Run, hour: Int) {
  require hour >= 0, is_plenty(run, hour)
  claim run.step(hour).cut() == 0
  claim every at, reservoir in run.power_grid.reservoirs {
    run.water_after(hour + 1)[at] == topped_up(reservoir, run.water_after(hour)[at], 1)
  }

  step = run.step(hour)
  promises.water_is_in_bounds(run, hour)
  prove every turns in 0..step.reservoirs.size + 1 {
    step.spare_after(turns) >= pump_mw(step.reservoirs[turns..])
  }

  prove every at, reservoir in step.reservoirs {
    step.left_in(at) == topped_up(reservoir, step.water[at], 1)
  } by {
    prove step.spare_after(at) >= reservoir.pump_mw
    one_pump_flat_out(reservoir, step.water[at], step.spare_after(at))
  }
}

proof fn one_pump_flat_out(reservoir: Reservoir, water: Int, spare: Int) {
  require water <= reservoir.capacity_mwh, spare >= reservoir.pump_mw
  claim water + model.water_from(reservoir, model.power_pumped(reservoir, water, spare))
    == topped_up(reservoir, water, 1)
}

pub proof fn stretch_is_one_step(run: Run, from: Int, until: Int) {
  require 0 <= from <= until, every hour in from..until { is_plenty(run, hour) }
  decreases until
  claim every at, reservoir in run.power_grid.reservoirs {
    run.water_after(until)[at] == topped_up(reservoir, run.water_after(from)[at], until - from)
  }

  promises.water_is_in_bounds(run, from)
  if until > from {
    stretch_is_one_step(run, from, until - 1)
    plenty_runs_every_pump(run, until - 1)
  }
}

// Holding this larger share would leave every reservoir's release as it is.
pub spec fn is_unmoved_by(step: Step, percent: Int) -> Bool {
  every at, reservoir in step.reservoirs {
    step.released_by(at) <= max(step.water[at] - model.reserve(reservoir, percent), 0)
  }
}

// A larger reserve never releases more, so if a group's first and last rules agree, all of them do.
pub proof fn rules_between_agree(first: Step, other: Step, last_percent: Int) {
  require other == Step { ..first, held_percent: other.held_percent }
  require first.held_percent <= other.held_percent <= last_percent
  require first.surplus >= 0 or is_unmoved_by(first, last_percent)
  claim other.cut() == first.cut() and other.water_left() == first.water_left()

  prove every reservoir in first.reservoirs {
    model.reserve(reservoir, first.held_percent)
      <= model.reserve(reservoir, other.held_percent)
      <= model.reserve(reservoir, last_percent)
  }

  prove every turns in 0..first.reservoirs.size + 1 {
    other.short_after(turns) == first.short_after(turns)
  }

  prove every turns in 0..first.reservoirs.size + 1 {
    other.spare_after(turns) == first.spare_after(turns)
  }
}
