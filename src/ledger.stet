// Follows one simulated week hour by hour, so that a scheduler can check the simulation by hand.
import ./breakdowns { Fleet }
import ./dispatch
import ./grid { Grid, Rule }
import ./lanes

pub type Week = Int where 0 <= it < lanes.max_weeks

// Power is in MW. `water` is each reservoir's MWh at the end of the hour.
pub data Entry {
  available: Int,
  generated: Int,
  released: Int,
  cut: Int,
  demand: Int,
  pumped: Int,
  water: List<Int>,
}

// Runs the week's whole batch, as a forecast does, and keeps the week's lane.
pub simd fn follow(power_grid: Grid, rule: Rule, seed: u64, week: Week) -> List<Entry> {
  available = Fleet(power_grid.generators, seed).available(week / lanes.count)
  lane = week % lanes.count
  var entries = List<Entry>()
  dispatch.run_weeks(power_grid, rule, available, (hour, flows, basins) => {
    entries.push(Entry {
      available: available[hour][lane],
      generated: flows.generated[lane],
      released: flows.released[lane],
      cut: flows.cut[lane],
      demand: power_grid.demand_at(hour),
      pumped: flows.pumped[lane],
      water: basins.map(basin => Int(basin.water[lane])),
    })
  })

  entries
}
