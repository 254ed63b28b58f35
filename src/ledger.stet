// Follows one simulated week hour by hour, so that a scheduler can check the simulation by hand.
import ./breakdowns { Fleet }
import ./dispatch { Basin, Dam }
import ./grid { Grid, Rule, hours_per_week }
import ./lanes { Word }
import ./model { Run }

pub type Week = Int where 0 <= it < lanes.max_weeks

// Power is in MW. `water` is each reservoir's MWh at the end of the hour.
pub data Entry {
  available: Int,
  generated: Int,
  released: Int,
  cut: Int,
  demand: Int,
  pumped: Int,
  water: List<Int>,
}

pub fn follow(power_grid: Grid, rule: Rule, seed: u64, week: Week) -> List<Entry> {
  spec drawn = Fleet(power_grid.generators, seed).available<u32>(week / lanes.count)
  claim is_ledger_of(result, Run {
    power_grid,
    rule,
    available: lanes.week_in(drawn, week % lanes.count),
  })

  follow_in(dispatch.wide_dams_of(power_grid), power_grid, rule, seed, week)
}

// It has all of the week's hours, and each is the model's.
spec fn is_ledger_of(entries: [Entry], run: Run) -> Bool {
  entries.size == hours_per_week and every hour, entry in entries { is_entry_of(entry, run, hour) }
}

spec fn is_entry_of(entry: Entry, run: Run, hour: Int) -> Bool {
  step = run.step(hour)
  entry.available == run.available.get(hour)
    and entry.demand == model.demand(run.power_grid, hour)
    and entry.released == step.released()
    and entry.pumped == step.pumped()
    and entry.cut == step.cut()
    and entry.generated + entry.released + entry.cut == entry.demand + entry.pumped
    and entry.water == run.water_after(hour + 1)
}

// Runs the week's whole batch, and keeps the week's lane. A forecast skips hours that have to be
// listed, so this takes none of its shortcuts. They agree because each is proved to follow the
// model.
simd fn follow_in<N: Word>(
  dams: [Dam<N>],
  power_grid: Grid,
  rule: Rule,
  seed: u64,
  week: Week,
) -> List<Entry> {
  proved require dispatch.reservoirs_of(dams) == power_grid.reservoirs
  spec drawn = Fleet(power_grid.generators, seed).available<N>(week / lanes.count)
  spec run = Run { power_grid, rule, available: lanes.week_in(drawn, week % lanes.count) }
  claim is_ledger_of(result, run)

  available = Fleet(power_grid.generators, seed).available<N>(week / lanes.count)
  lane = week % lanes.count
  var entries = List<Entry>()
  var basins = power_grid.reservoirs.map(reservoir => Basin.new<N>(reservoir, rule))
  for hour, generation in available {
    invariant dispatch.are_for(basins, power_grid.reservoirs, rule.reserve_percent)
    invariant dispatch.water_in(basins, lane) == run.water_after(hour)
    invariant entries.size == hour and every at, entry in entries { is_entry_of(entry, run, at) }

    demand = power_grid.demand_at(hour)
    is_peak = power_grid.peak.has(hour)
    flows = dispatch.run_hour(
      dams,
      edit basins,
      generation,
      lanes.row_of<N>(demand),
      is_peak,
      proof_only(rule.reserve_percent),
    )
    entries.push(Entry {
      available: generation[lane].widen(),
      generated: flows.generated[lane].widen(),
      released: flows.released[lane].widen(),
      cut: flows.cut[lane].widen(),
      demand,
      pumped: flows.pumped[lane].widen(),
      water: basins.map(basin => basin.water(lane)),
    })
  }

  entries
}
