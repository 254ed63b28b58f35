part of groups

proof fn next_group_follows(firsts: [Int], ends: [Size], first: Int) {
  require are_groups(firsts, ends), 0 <= first < ends.size, firsts[first] == first
  claim ends[first] == ends.size or firsts[ends[first]] == ends[first]
}

proof fn same_water<N: Word>(
  basins: [Basin<N>],
  others: [Basin<N>],
  reservoirs: [Reservoir],
  percent: Int,
  other_percent: Int,
) {
  require dispatch.are_for(basins, reservoirs, percent),
    dispatch.are_for(others, reservoirs, other_percent)
  require every at, basin in basins { basin.room == others[at].room }
  claim every lane in 0..lanes.count {
    dispatch.water_in(basins, lane) == dispatch.water_in(others, lane)
  }
}

proof fn hour_adds_up<N: Word>(
  power_grid: Grid,
  available: [Row<N>],
  cuts: [Int],
  rule: Int,
  hour: Int,
  measure: Measure,
) {
  require 0 <= rule < power_grid.rules.size, hour >= 0, cuts.size == lanes.count
  require every lane, cut in cuts { cut == run_of(power_grid, available, rule, lane).cut(hour) }
  claim batch_total(power_grid, available, rule, hour + 1, measure)
    == batch_total(power_grid, available, rule, hour, measure)
      + counting.from_hours(power_grid, measure, hour, cuts)
}

proof fn weeks_add_up<N: Word>(
  power_grid: Grid,
  available: [Row<N>],
  deepest: Row<N>,
  rule: Int,
  measure: Measure,
) {
  require 0 <= rule < power_grid.rules.size
  require every lane, cut in deepest {
    cut.widen() == run_of(power_grid, available, rule, lane).deepest_after(hours_per_week)
  }

  claim model.total(power_grid, power_grid.rules[rule], lanes.weeks_in(available), measure)
    == batch_total(power_grid, available, rule, hours_per_week, measure)
      + counting.from_weeks(power_grid, measure, lanes.amounts(deepest))
}

proof fn plenty_adds_nothing<N: Word>(
  counter: Counter<N>,
  start: Counter<N>,
  power_grid: Grid,
  available: [Row<N>],
  rule: Int,
  hour: Int,
) {
  require counter.is_for(power_grid), start.is_for(power_grid), 0 <= rule < power_grid.rules.size
  require is_plenty(power_grid, available, hour),
    has_counted(counter, start, power_grid, available, rule, hour)
  claim has_counted(counter, start, power_grid, available, rule, hour + 1)

  prove every lane in 0..lanes.count {
    run_of(power_grid, available, rule, lane).cut(hour) == 0
  } by {
    shortcuts.plenty_runs_every_pump(run_of(power_grid, available, rule, lane), hour)
  }

  prove every measure: Measure {
    batch_total(power_grid, available, rule, hour + 1, measure)
      == batch_total(power_grid, available, rule, hour, measure)
  }
}

proof fn stretch_is_run<N: Word>(
  before: Groups<N>,
  after: Groups<N>,
  available: [Row<N>],
  rule: Int,
  from: Int,
  until: Int,
) {
  require 0 <= rule < after.ends.size,
    identical(before.power_grid, after.power_grid),
    0 <= from <= until
  require every hour in from..until { is_plenty(after.power_grid, available, hour) }
  require before.has_run(available, rule, from), after.is_topped_up(before, rule, until - from)
  claim after.has_run(available, rule, until)

  prove every lane in 0..lanes.count {
    after.water(rule, lane) == run_of(after.power_grid, available, rule, lane).water_after(until)
  } by {
    shortcuts.stretch_is_one_step(run_of(after.power_grid, available, rule, lane), from, until)
  }
}
