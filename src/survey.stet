// Runs the forecast's weeks again under one rule, for the figures that only the rota needs. Keeping
// them in the forecast would slow every plan, since the rule isn't chosen until that has ended.
import parallel
import cpu/simd512
import ./breakdowns { Fleet, Scratch }
import ./counting { Weeks }
import ./dispatch { Basin, Dam }
import ./grid { Grid, Mw, Rule, hours_per_week }
import ./lanes { Row, Word }

// The cores take the weeks in this many shares. The answer doesn't depend on it.
const share_count = 64

// One hour's cuts. Item n of `weeks_above` counts the weeks that were worse than blackout level n
// then. It leaves out the levels that no week was above.
pub data Depths { deepest: Mw, weeks_above: List<Int> }

// A cut lies beyond as far as it's above the MW that its hour has covered.
pub data Survey { hours: List<Depths>, beyond_mwh: Int, weeks_beyond: Int }

pub fn run(power_grid: Grid, rule: Rule, covered_mw: [Size], weeks: Weeks, seed: u64) -> Survey {
  if dispatch.dams_of<u16>(power_grid) is some(dams) {
    run_in(dams, power_grid, rule, covered_mw, weeks, seed)
  } else {
    run_in(dispatch.wide_dams_of(power_grid), power_grid, rule, covered_mw, weeks, seed)
  }
}

fn run_in<N: Word>(
  dams: [Dam<N>],
  power_grid: Grid,
  rule: Rule,
  covered_mw: [Size],
  weeks: Weeks,
  seed: u64,
) -> Survey {
  fleet = Fleet(power_grid.generators, seed)
  size = weeks.ceil_div(share_count * lanes.count) * lanes.count
  shares = parallel.filled_by(weeks.ceil_div(size), at => {
    run_share(dams, power_grid, rule, covered_mw, fleet, at * size, min(size, weeks - at * size))
  })

  var survey = Survey()
  for share in shares { survey.add(share) }
  survey
}

// Runs this many weeks, from the first of some batch.
fn run_share<N: Word>(
  dams: [Dam<N>],
  power_grid: Grid,
  rule: Rule,
  covered_mw: [Size],
  fleet: Fleet,
  first: Size,
  weeks: Size,
) -> Survey {
  var survey = Survey(), scratch = Scratch()
  var rows = List.filled(hours_per_week, lanes.row_of<N>(0))
  for batch in 0..weeks.ceil_div(lanes.count) {
    fleet.roll(first / lanes.count + batch, edit scratch, edit rows)
    turn_into_cuts(edit rows, dams, power_grid, rule)
    clear_lanes(edit rows, min(weeks - batch * lanes.count, lanes.count))
    survey.add_batch(power_grid, covered_mw, rows)
  }

  survey
}

// Replaces each hour's available generation with its cut.
simd fn turn_into_cuts<N: Word>(edit rows: [Row<N>], dams: [Dam<N>], power_grid: Grid, rule: Rule) {
  simd512.enable()
  var basins = power_grid.reservoirs.map(reservoir => Basin.new<N>(reservoir, rule))
  for hour, edit row in rows {
    demand = lanes.row_of<N>(power_grid.demand_at(hour))
    is_peak = power_grid.peak.has(hour)
    row = dispatch.run_hour(
      dams,
      edit basins,
      row,
      demand,
      is_peak,
      proof_only(rule.reserve_percent),
    ).cut
  }
}

// The last batch may have more lanes than weeks. Those are given no cuts.
fn clear_lanes<N: Word>(edit cuts: [Row<N>], first_unused: Size) {
  for lane in first_unused..lanes.count {
    for edit row in cuts { row[lane] = 0 }
  }
}

fn Survey.new() -> Survey {
  Survey {
    hours: List.filled(hours_per_week, Depths { deepest: 0, weeks_above: [] }),
    beyond_mwh: 0,
    weeks_beyond: 0,
  }
}

fn Survey.add(edit self, other: Survey) {
  for hour, edit depths in @hours { depths.add(other.hours[hour]) }
  @beyond_mwh += other.beyond_mwh
  @weeks_beyond += other.weeks_beyond
}

simd fn Survey.add_batch<N: Word>(edit self, power_grid: Grid, covered_mw: [Size], cuts: [Row<N>]) {
  simd512.enable()
  var beyond = lanes.row_of<u32>(0)
  for hour, cut in cuts {
    if lanes.is_zero(cut) { continue }
    @hours[hour].add_cut(power_grid, cut)
    covered = lanes.row_of<N>(min(covered_mw[hour], lanes.largest<N>()))
    for lane in 0..lanes.count { beyond[lane] += cut[lane].above(covered[lane]).widen() }
  }

  @beyond_mwh += beyond.sum(mwh => Int(mwh))
  @weeks_beyond += lanes.count_nonzero(beyond)
}

fn Depths.add(edit self, other: Depths) {
  @deepest = max(@deepest, other.deepest)
  for level, weeks in other.weeks_above { @count(level, weeks) }
}

inline fn Depths.add_cut<N: Word>(edit self, power_grid: Grid, cut: Row<N>) {
  deepest = lanes.highest(cut)
  @deepest = max(@deepest, deepest)
  @count(0, lanes.count_nonzero(cut))
  for at, limit in power_grid.levels_mw {
    if deepest <= limit { return }
    @count(at + 1, lanes.count_above(cut, lanes.row_of<N>(limit)))
  }
}

inline fn Depths.count(edit self, level: Size, weeks: Int) {
  @weeks_above.grow_to(level + 1, 0)
  @weeks_above[level] += weeks
}
