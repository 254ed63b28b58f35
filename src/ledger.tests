import sim
import ./forecast
import ./plain
import ./samples

test "a week in a lane matches a plain run, hour for hour" (seed: u64, week: Week) {
  power_grid = samples.any_grid(seed)
  for rule in power_grid.rules {
    expect follow(power_grid, rule, seed, week) == plain.run_week(power_grid, rule, seed, week)
  }
}

test "a week in a 16-bit lane matches a plain run, hour for hour" (seed: u64, week: Week) {
  for power_grid in [samples.any_grid(seed), samples.daily_grid(seed)] {
    dams = dispatch.dams_of<u16>(power_grid) else continue
    rule = power_grid.rules[0]
    expect follow_in(dams, power_grid, rule, seed, week)
      == plain.run_week(power_grid, rule, seed, week)
  }
}

// The weeks are at the ends of batches and blocks, where a forecast's lanes are unused or sorted.
test "the listed week is just what that week adds to a forecast, under every rule" (seed: u64) {
  power_grid = samples.daily_grid(seed)
  week = sim.one_of([1, 31, 32, 255, 256, 300])
  before = forecast.simulate(power_grid, week, seed)
  for at, tally in forecast.simulate(power_grid, week + 1, seed) {
    added =
      List.filled_by(hours_per_week, hour => tally.cut_by_hour[hour] - before[at].cut_by_hour[hour])
    expect follow(power_grid, power_grid.rules[at], seed, week).map(entry => entry.cut) == added
  }
}

test "every hour balances, and neither power nor water comes from nowhere" (seed: u64, week: Week) {
  power_grid = samples.any_grid(seed)
  var before = power_grid.reservoirs.map(reservoir => Int(reservoir.stored_mwh))
  for entry in follow(power_grid, power_grid.rules[0], seed, week) {
    expect entry.generated + entry.released + entry.cut == entry.demand + entry.pumped
    expect entry.generated <= entry.available
    if entry.cut > 0 {
      expect entry.generated == entry.available and entry.pumped == 0
    }

    expect entry.water.sum() + entry.released <= before.sum() + entry.pumped
    for at, reservoir in power_grid.reservoirs {
      expect 0 <= entry.water[at] <= reservoir.capacity_mwh
    }

    before = entry.water
  }
}

// Returns what's released, cut, pumped and left in the lake.
fn steady_hour(rule: Int, hour: Int) -> (Int, Int, Int, Int) {
  power_grid = samples.steady_grid()
  entry = follow(power_grid, power_grid.rules[rule], 1, 0)[hour]
  (entry.released, entry.cut, entry.pumped, entry.water[0])
}

test "a reserve is held until the peak, and then used" {
  expect steady_hour(0, 12) == (30, 0, 0, 30)
  expect steady_hour(0, 18) == (30, 20, 0, 0)
  expect steady_hour(1, 12) == (15, 15, 0, 45)
  expect steady_hour(1, 18) == (45, 5, 0, 0)
  expect steady_hour(1, 24 + 12) == (0, 30, 0, 7)
}

test "pumping has losses, and stops when the reservoir is full" {
  expect steady_hour(0, 0) == (0, 0, 6, 60)
  expect steady_hour(0, 24) == (0, 0, 10, 7)
}
