// Follows one simulated week hour by hour, so that a scheduler can check the simulation by hand.
import ./breakdowns { Fleet }
import ./dispatch { Basin }
import ./grid { Grid, Rule }
import ./lanes

pub type Week = Int where 0 <= it < lanes.max_weeks

// Power is in MW. `water` is each reservoir's MWh at the end of the hour.
pub data Entry {
  available: Int,
  generated: Int,
  released: Int,
  cut: Int,
  demand: Int,
  pumped: Int,
  water: List<Int>,
}

// Runs the week's whole batch, by the same steps as a forecast, and keeps the week's lane.
pub simd fn follow(power_grid: Grid, rule: Rule, seed: u64, week: Week) -> List<Entry> {
  available = Fleet(power_grid.generators, seed).available(week / lanes.count)
  lane = week % lanes.count
  var entries = List<Entry>()
  var basins = power_grid.reservoirs.map(reservoir => Basin(reservoir, rule))
  for hour, generation in available {
    demand = power_grid.demand_at(hour)
    flows = dispatch.run_hour(edit basins, generation, demand, power_grid.peak.has(hour))
    entries.push(Entry {
      available: generation[lane],
      generated: flows.generated[lane],
      released: flows.released[lane],
      cut: flows.cut[lane],
      demand,
      pumped: flows.pumped[lane],
      water: basins.map(basin => Int(basin.water[lane])),
    })
  }

  entries
}
