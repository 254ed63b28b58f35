// Follows one simulated week hour by hour, so that a scheduler can check the simulation by hand.
import ./breakdowns { Fleet }
import ./dispatch { Basin, Dam }
import ./grid { Grid, Rule }
import ./lanes { Word }

pub type Week = Int where 0 <= it < lanes.max_weeks

// Power is in MW. `water` is each reservoir's MWh at the end of the hour.
pub data Entry {
  available: Int,
  generated: Int,
  released: Int,
  cut: Int,
  demand: Int,
  pumped: Int,
  water: List<Int>,
}

pub fn follow(power_grid: Grid, rule: Rule, seed: u64, week: Week) -> List<Entry> {
  follow_in(dispatch.wide_dams_of(power_grid), power_grid, rule, seed, week)
}

// Runs the week's whole batch, by the same steps as a forecast, and keeps the week's lane.
simd fn follow_in<N: Word>(
  dams: [Dam<N>],
  power_grid: Grid,
  rule: Rule,
  seed: u64,
  week: Week,
) -> List<Entry> {
  available = Fleet(power_grid.generators, seed).available<N>(week / lanes.count)
  lane = week % lanes.count
  var entries = List<Entry>()
  var basins = power_grid.reservoirs.map(reservoir => Basin.new<N>(reservoir, rule))
  for hour, generation in available {
    demand = power_grid.demand_at(hour)
    is_peak = power_grid.peak.has(hour)
    flows = dispatch.run_hour(
      dams,
      edit basins,
      generation,
      lanes.row_of<N>(demand),
      is_peak,
      proof_only(rule.reserve_percent),
    )
    entries.push(Entry {
      available: generation[lane].widen(),
      generated: flows.generated[lane].widen(),
      released: flows.released[lane].widen(),
      cut: flows.cut[lane].widen(),
      demand,
      pumped: flows.pumped[lane].widen(),
      water: basins.map(basin => basin.water(lane)),
    })
  }

  entries
}
