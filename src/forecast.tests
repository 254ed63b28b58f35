import ./grid { Generator, Reservoir }
import ./plain
import ./reader
import ./samples { FewWeeks, winter }

fn plain_tallies(power_grid: Grid, weeks: Int, seed: u64) -> List<Tally> {
  power_grid.rules.map(rule => plain.tally(power_grid, rule, seed, weeks))
}

test "the totals match those of plain runs" (seed: u64, weeks: FewWeeks) {
  power_grid = samples.any_grid(seed)
  expect simulate(power_grid, weeks, seed) == plain_tallies(power_grid, weeks, seed)
}

test "the totals match those of plain runs as rules part and meet" (seed: u64, weeks: FewWeeks) {
  power_grid = samples.daily_grid(seed)
  expect simulate(power_grid, weeks, seed) == plain_tallies(power_grid, weeks, seed)
}

test "the totals match those of plain runs when the weeks are sorted" {
  seed = each(u64(1), 2, 3, 4, 5, 6)
  power_grid = samples.daily_grid(seed)
  weeks = each(block.weeks - 1, block.weeks, 2 * block.weeks + 1)
  expect simulate(power_grid, weeks, seed) == plain_tallies(power_grid, weeks, seed)
}

test "a long run's totals match those of plain runs, over several jobs" {
  power_grid = samples.daily_grid(1)
  weeks = 2 * blocks_per_job * block.weeks + 1
  expect simulate(power_grid, weeks, 1) == plain_tallies(power_grid, weeks, 1)
}

test "the example's totals match those of plain runs, around the end of a batch" {
  power_grid = reader.parse(winter)
  weeks = each(63, 64, 65)
  expect simulate(power_grid, weeks, 1) == plain_tallies(power_grid, weeks, 1)
}

test "a grid runs in 16 bits up to their limit, and matches plain runs on both sides of it" {
  var power_grid = samples.steady_grid()
  top = each(65_535, 65_536)
  coal = Generator { name: "Coal", mw: 60_000, failure_rate: 0.1, repair_rate: 0.2 }
  lake = Reservoir { ..power_grid.reservoirs[0], turbine_mw: 70_000, pump_mw: 2000 }
  power_grid.generators = [coal]
  power_grid.reservoirs = [lake]
  power_grid.levels_mw = [65_534, 65_535, 65_536]
  match each(0..3) {
    0 => power_grid.generators = [Generator { ..coal, mw: top }]
    1 => power_grid.reservoirs = [Reservoir { ..lake, capacity_mwh: top }]
    else => power_grid.demand_mw[3] = [top; 24]
  }

  expect (dispatch.dams_of<u16>(power_grid) is not none) == (top == 65_535)
  expect simulate(power_grid, 40, 1) == plain_tallies(power_grid, 40, 1)
}

test "a cut at a level's limit belongs to that level" {
  // The first day's cuts are 15 and 5 MW. After that they're 30 MW, and 43 MW in the peak.
  tally = simulate(samples.steady_grid(), 1, 1)[1]
  expect tally.hours_above == [14, 6, 0] and tally.weeks_above == [1, 1, 0]
}

test "of rules that leave as much unserved, the one that spares the peak wins, and then the first" {
  power_grid = samples.steady_grid()
  [free, save] = simulate(power_grid, 1, 1) else panic("there are two rules")
  expect free.unserved_mwh == save.unserved_mwh
  expect best_rule([free, save, save]) == 1
  expect best_rule([save, Tally { ..free, unserved_mwh: free.unserved_mwh - 1 }]) == 1
}

test "a reserve wins outright when it keeps a second turbine in water" {
  var power_grid = samples.steady_grid()
  lake = Reservoir { ..power_grid.reservoirs[0], capacity_mwh: 30, stored_mwh: 30, turbine_mw: 30 }
  sea = Reservoir { ..lake, name: "Sea", capacity_mwh: 9000, stored_mwh: 9000 }
  power_grid.reservoirs = [lake, sea]
  tallies = simulate(power_grid, 1, 1)
  expect tallies[1].unserved_mwh < tallies[0].unserved_mwh and best_rule(tallies) == 1
}
