// Runs the forecast's weeks again under one rule, for the figures that only the rota needs. Keeping
// them in the forecast would slow every plan, since the rule isn't chosen until that has ended.
part proofs/survey

import parallel
import cpu/simd512
import ./breakdowns { Fleet, Scratch }
import ./counting { Weeks, item }
import ./dispatch { Basin, Dam }
import ./grid { Grid, Mw, Rule, hours_per_week }
import ./lanes { Row, Word }
import ./model { Run }

// The cores take the weeks in this many shares. The answer doesn't depend on it.
const share_count = 64

// One hour's cuts. Item n of `weeks_above` counts the weeks that were worse than blackout level n
// then. It leaves out the levels that no week was above.
pub data Depths { deepest: Mw, weeks_above: List<Int> }

// A cut lies beyond as far as it's above the MW that its hour has covered. `drawn` has the hourly
// generation of each week that was run.
pub data Survey {
  hours: List<Depths>,
  beyond_mwh: Int,
  weeks_beyond: Int,
  drawn: ProofOnly<List<List<Int>>> = proof_only([]),
}

// Each of its weeks' hourly cuts, as the model has them.
spec fn Survey.cuts(self, power_grid: Grid, rule: Rule) -> [List<Int>] {
  @drawn.map(available => Run { power_grid, rule, available }.cuts())
}

pub spec fn Survey.is_of(self, power_grid: Grid, rule: Rule, covered_mw: [Int]) -> Bool {
  @has_counted(power_grid, covered_mw, @cuts(power_grid, rule))
}

// Each of these weeks is given by its hourly cuts.
spec fn Survey.has_counted(self, power_grid: Grid, covered_mw: [Int], weeks: [List<Int>]) -> Bool {
  @hours.size == hours_per_week
    and @beyond_mwh == weeks.sum(week => beyond(week, covered_mw))
    and @weeks_beyond == weeks.count(week => beyond(week, covered_mw) > 0)
    and every hour, depths in @hours { depths.are_of(power_grid, cuts_in(weeks, hour)) }
}

spec fn Depths.are_of(self, power_grid: Grid, cuts: [Int]) -> Bool {
  (@deepest == 0 or cuts.has(@deepest))
    and (every cut in cuts { cut <= @deepest })
    and every level: Int {
      item(@weeks_above, level) == count_above(power_grid, level, cuts)
    }
}

spec fn count_above(power_grid: Grid, level: Int, cuts: [Int]) -> Int {
  cuts.count(cut => model.is_above(power_grid, level, cut))
}

spec fn beyond(cuts: [Int], covered_mw: [Int]) -> Int {
  beyond_after(cuts, covered_mw, hours_per_week)
}

spec fn beyond_after(cuts: [Int], covered_mw: [Int], hours: Int) -> Int {
  range_list(0, hours).sum(hour => max(item(cuts, hour) - item(covered_mw, hour), 0))
}

spec fn cuts_in(weeks: [List<Int>], hour: Int) -> [Int] { weeks.map(week => item(week, hour)) }

pub fn run(power_grid: Grid, rule: Rule, covered_mw: [Size], weeks: Weeks, seed: u64) -> Survey {
  claim result.drawn.size == weeks and result.is_of(power_grid, rule, covered_mw)

  if dispatch.dams_of<u16>(power_grid) is some(dams) {
    run_in(dams, power_grid, rule, covered_mw, weeks, seed)
  } else {
    run_in(dispatch.wide_dams_of(power_grid), power_grid, rule, covered_mw, weeks, seed)
  }
}

fn run_in<N: Word>(
  dams: [Dam<N>],
  power_grid: Grid,
  rule: Rule,
  covered_mw: [Size],
  weeks: Weeks,
  seed: u64,
) -> Survey {
  proved require dispatch.reservoirs_of(dams) == power_grid.reservoirs
  claim result.drawn.size == weeks and result.is_of(power_grid, rule, covered_mw)

  fleet = Fleet(power_grid.generators, seed)
  size = weeks.ceil_div(share_count * lanes.count) * lanes.count
  shares = parallel.filled_by(weeks.ceil_div(size), at => {
    run_share(dams, power_grid, rule, covered_mw, fleet, at * size, min(size, weeks - at * size))
  })

  var survey = Survey()
  for at, share in shares {
    invariant survey.drawn.size == min(at * size, weeks)
      and survey.is_of(power_grid, rule, covered_mw)

    survey.add(share, proof_only(power_grid), proof_only(rule), proof_only(covered_mw))
  }

  survey
}

// Runs this many weeks, from the first of some batch.
fn run_share<N: Word>(
  dams: [Dam<N>],
  power_grid: Grid,
  rule: Rule,
  covered_mw: [Size],
  fleet: Fleet,
  first: Size,
  weeks: Size,
) -> Survey {
  proved require dispatch.reservoirs_of(dams) == power_grid.reservoirs
  claim result.drawn.size == weeks and result.is_of(power_grid, rule, covered_mw)

  var survey = Survey(), scratch = Scratch()
  var rows = List.filled(hours_per_week, lanes.row_of<N>(0))
  for batch in 0..weeks.ceil_div(lanes.count) {
    invariant survey.drawn.size == min(batch * lanes.count, weeks)
      and survey.is_of(power_grid, rule, covered_mw)

    fleet.roll(first / lanes.count + batch, edit scratch, edit rows)
    used = min(weeks - batch * lanes.count, lanes.count)
    survey.run_batch(dams, power_grid, rule, covered_mw, edit rows, used)
  }

  survey
}

// Adds the weeks in the first `used` lanes. `rows` has their available generation, and is used up.
fn Survey.run_batch<N: Word>(
  edit self,
  dams: [Dam<N>],
  power_grid: Grid,
  rule: Rule,
  covered_mw: [Size],
  edit rows: [Row<N>],
  used: Size,
) {
  require rows.size == hours_per_week, used <= lanes.count
  proved require dispatch.reservoirs_of(dams) == power_grid.reservoirs
  proved require @is_of(power_grid, rule, covered_mw)
  spec drawn = lanes.weeks_in(old rows)[..used]
  claim @drawn == old @drawn + drawn and @is_of(power_grid, rule, covered_mw)

  spec counted = @cuts(power_grid, rule)
  turn_into_cuts(edit rows, dams, power_grid, rule)
  spec cuts = lanes.weeks_in(rows)[..used]
  prove cuts == drawn.map(available => Run { power_grid, rule, available }.cuts())
  clear_lanes(edit rows, used)
  spec uncut = lanes.weeks_in(rows)[used..]
  @add_batch(power_grid, covered_mw, rows, proof_only(counted))
  @drawn = proof_only(@drawn + drawn)
  proof uncut_weeks_add_nothing(self, power_grid, covered_mw, counted + cuts, uncut)
}

// Replaces each hour's available generation with its cut.
simd fn turn_into_cuts<N: Word>(edit rows: [Row<N>], dams: [Dam<N>], power_grid: Grid, rule: Rule) {
  proved require dispatch.reservoirs_of(dams) == power_grid.reservoirs
  proved require rows.size == hours_per_week
  spec runs = lanes.weeks_in(old rows).map(available => Run { power_grid, rule, available })
  claim every lane in 0..lanes.count { lanes.week_in(rows, lane) == runs[lane].cuts() }

  simd512.enable()
  var basins = power_grid.reservoirs.map(reservoir => Basin.new<N>(reservoir, rule))
  for hour, edit row in rows {
    invariant dispatch.are_for(basins, power_grid.reservoirs, rule.reserve_percent)
    invariant every lane in 0..lanes.count {
      dispatch.water_in(basins, lane) == runs[lane].water_after(hour)
    }

    invariant every done in 0..hour {
      every lane in 0..lanes.count { rows[done][lane].widen() == runs[lane].cut(done) }
    }

    demand = lanes.row_of<N>(power_grid.demand_at(hour))
    is_peak = power_grid.peak.has(hour)
    row = dispatch.run_hour(
      dams,
      edit basins,
      row,
      demand,
      is_peak,
      proof_only(rule.reserve_percent),
    ).cut
  }
}

// The last batch may have more lanes than weeks. Those are given no cuts.
fn clear_lanes<N: Word>(edit cuts: [Row<N>], first_unused: Size) {
  require first_unused <= lanes.count
  claim every lane in 0..first_unused { lanes.week_in(cuts, lane) == lanes.week_in(old cuts, lane) }
  claim every lane in first_unused..lanes.count {
    every cut in lanes.week_in(cuts, lane) { cut == 0 }
  }

  for lane in first_unused..lanes.count {
    for edit row in cuts { row[lane] = 0 }
  }
}

fn Survey.new() -> Survey {
  Survey {
    hours: List.filled(hours_per_week, Depths { deepest: 0, weeks_above: [] }),
    beyond_mwh: 0,
    weeks_beyond: 0,
  }
}

fn Survey.add(
  edit self,
  other: Survey,
  power_grid: ProofOnly<Grid>,
  rule: ProofOnly<Rule>,
  covered_mw: ProofOnly<[Size]>,
) {
  proved require @is_of(power_grid, rule, covered_mw), other.is_of(power_grid, rule, covered_mw)
  claim @drawn == old @drawn + other.drawn and @is_of(power_grid, rule, covered_mw)

  for hour, edit depths in @hours { depths.add(other.hours[hour]) }
  @beyond_mwh += other.beyond_mwh
  @weeks_beyond += other.weeks_beyond
  @drawn = proof_only(@drawn + other.drawn)
  spec own = (old self).cuts(power_grid, rule)
  spec added = other.cuts(power_grid, rule)
  prove @cuts(power_grid, rule) == own + added
  prove every hour, depths in @hours { depths.are_of(power_grid, cuts_in(own + added, hour)) } by {
    prove cuts_in(own + added, hour) == cuts_in(own, hour) + cuts_in(added, hour)
  }
}

simd fn Survey.add_batch<N: Word>(
  edit self,
  power_grid: Grid,
  covered_mw: [Size],
  cuts: [Row<N>],
  counted: ProofOnly<[List<Int>]>,
) {
  proved require cuts.size == hours_per_week, @has_counted(power_grid, covered_mw, counted)
  spec weeks = lanes.weeks_in(cuts)
  claim @has_counted(power_grid, covered_mw, counted + weeks) and @drawn == old @drawn

  simd512.enable()
  var excess = lanes.row_of<u32>(0)
  for hour, cut in cuts {
    invariant every lane, mwh in excess { mwh == beyond_after(weeks[lane], covered_mw, hour) }
    invariant every at, depths in @hours {
      depths.are_of(power_grid, cuts_in(if at < hour { counted + weeks } else { counted }, at))
    }

    prove cuts_in(counted + weeks, hour) == cuts_in(counted, hour) + lanes.amounts(cut)
    if lanes.is_zero(cut) { continue }
    @hours[hour].add_cut(power_grid, cut)
    covered = lanes.row_of<N>(min(covered_mw[hour], lanes.largest<N>()))
    for lane in 0..lanes.count { excess[lane] += cut[lane].above(covered[lane]).widen() }
  }

  @beyond_mwh += excess.sum(mwh => Int(mwh))
  @weeks_beyond += lanes.count_nonzero(excess)
}

fn Depths.add(edit self, other: Depths) {
  claim @deepest == max(old @deepest, other.deepest)
  claim every level: Int {
    item(@weeks_above, level) == item(old @weeks_above, level) + item(other.weeks_above, level)
  }

  @deepest = max(@deepest, other.deepest)
  for level, weeks in other.weeks_above { @count(level, weeks) }
}

inline fn Depths.add_cut<N: Word>(edit self, power_grid: Grid, cut: Row<N>) {
  spec cuts = lanes.amounts(cut)
  claim @deepest >= old @deepest and (@deepest == old @deepest or cuts.has(@deepest))
  claim every mw in cuts { mw <= @deepest }
  claim every level: Int {
    item(@weeks_above, level)
      == item(old @weeks_above, level) + count_above(power_grid, level, cuts)
  }

  deepest = lanes.highest(cut)
  @deepest = max(@deepest, deepest)
  @count(0, lanes.count_nonzero(cut))
  for at, limit in power_grid.levels_mw {
    invariant every level: Int {
      added = if level <= at { count_above(power_grid, level, cuts) } else { 0 }
      item(@weeks_above, level) == item(old @weeks_above, level) + added
    }

    if deepest <= limit { return }
    @count(at + 1, lanes.count_above(cut, lanes.row_of<N>(limit)))
  }
}

inline fn Depths.count(edit self, level: Size, weeks: Int) {
  claim every other: Int {
    item(@weeks_above, other)
      == item(old @weeks_above, other) + if other == level { weeks } else { 0 }
  }

  @weeks_above.grow_to(level + 1, 0)
  @weeks_above[level] += weeks
}
