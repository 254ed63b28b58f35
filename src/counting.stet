// Adds up the cuts of many weeks, under every rule at once.
import ./grid { Grid, Hour, Levels, Mw, Percent, hours_per_week }
import ./lanes { Row, Word }

pub type Weeks = Int where 1 <= it <= lanes.max_weeks

// One rule's totals over all of the weeks. Item n of `hours_above` and of `weeks_above` counts the
// hours, or the weeks, that were worse than blackout level n.
pub data Tally {
  unserved_mwh: Int,
  unserved_in_peak_mwh: Int,
  cut_by_hour: [Int; hours_per_week],
  weeks_cut_by_hour: [Int; hours_per_week],
  hours_above: List<Int>,
  weeks_above: List<Int>,
}

// Each of `steps` is how much its rule's tally is above that of the rule before. That way a group's
// cut is counted once for all of its rules. `deepest` is each rule's worst cut so far in this
// batch.
pub type Counter<N: Word> {
  levels: List<Row<N>>,
  pub readonly steps: List<Tally>,
  deepest: List<Row<N>>,
}

pub fn Tally.new(levels: Levels) -> Tally {
  Tally {
    unserved_mwh: 0,
    unserved_in_peak_mwh: 0,
    cut_by_hour: [0; hours_per_week],
    weeks_cut_by_hour: [0; hours_per_week],
    hours_above: List.filled(levels.size + 1, 0),
    weeks_above: List.filled(levels.size + 1, 0),
  }
}

pub fn Tally.add(edit self, other: Tally) {
  @unserved_mwh += other.unserved_mwh
  @unserved_in_peak_mwh += other.unserved_in_peak_mwh
  add_each(edit @cut_by_hour, other.cut_by_hour)
  add_each(edit @weeks_cut_by_hour, other.weeks_cut_by_hour)
  add_each(edit @hours_above, other.hours_above)
  add_each(edit @weeks_above, other.weeks_above)
}

fn add_each(edit totals: [Int], more: [Int]) {
  require totals.size == more.size

  for at, amount in more { totals[at] += amount }
}

// Returns each hour's mean cut, rounded up to a whole MW, or 0 if a cut then is less likely than
// `min_chance`. Nearly every hour has some remote risk, which would use up an area's whole turn.
pub fn Tally.expected_cuts(self, weeks: Weeks, min_chance: Percent) -> List<Mw> {
  List.filled_by(hours_per_week, hour => {
    is_likely = 100 * @weeks_cut_by_hour[hour] >= min_chance * weeks
    if is_likely { i32(@cut_by_hour[hour].ceil_div(weeks)) } else { 0 }
  })
}

pub fn Counter.new<N: Word>(power_grid: Grid) -> Counter<N> {
  Counter {
    levels: power_grid.levels_mw.map(level => lanes.row_of<N>(min(Int(level), lanes.largest<N>()))),
    steps: List.filled(power_grid.rules.size + 1, Tally(power_grid.levels_mw)),
    deepest: List.filled(power_grid.rules.size, lanes.row_of<N>(0)),
  }
}

// Counts one hour's cut under the rules from one position up to another. Call this from a simd fn.
pub inline fn Counter.add_cut<N: Word>(
  edit self,
  power_grid: Grid,
  hour: Hour,
  first: Size,
  end: Size,
  cut: Row<N>,
) {
  if lanes.is_zero(cut) { return }
  levels = @levels
  @steps.edit_two(
    first,
    end,
    (rise, fall) => add_hour(edit rise, edit fall, power_grid, levels, hour, cut),
  )
  for edit row in @deepest[first..end] {
    for lane in 0..lanes.count { row[lane] = max(row[lane], cut[lane]) }
  }
}

// Counts each week at the level of its worst cut. Call this from a simd fn.
pub inline fn Counter.end_batch<N: Word>(edit self) {
  levels = @levels
  for at, edit row in @deepest {
    @steps.edit_two(at, at + 1, (rise, fall) => {
      count_levels(edit rise.weeks_above, edit fall.weeks_above, levels, row)
    })

    row = lanes.row_of<N>(0)
  }
}

inline fn add_hour<N: Word>(
  edit rise: Tally,
  edit fall: Tally,
  power_grid: Grid,
  levels: [Row<N>],
  hour: Hour,
  cut: Row<N>,
) {
  total = lanes.sum(cut)
  count(edit rise.unserved_mwh, edit fall.unserved_mwh, total)
  if power_grid.peak.has(hour) {
    count(edit rise.unserved_in_peak_mwh, edit fall.unserved_in_peak_mwh, total)
  }

  count(edit rise.cut_by_hour[hour], edit fall.cut_by_hour[hour], total)
  count(
    edit rise.weeks_cut_by_hour[hour],
    edit fall.weeks_cut_by_hour[hour],
    lanes.count_nonzero(cut),
  )
  count_levels(edit rise.hours_above, edit fall.hours_above, levels, cut)
}

inline fn count_levels<N: Word>(edit rise: [Int], edit fall: [Int], levels: [Row<N>], cut: Row<N>) {
  count(edit rise[0], edit fall[0], lanes.count_nonzero(cut))
  for at, deepest_of_level in levels {
    deeper = lanes.count_above(cut, deepest_of_level)
    if deeper == 0 { return }
    count(edit rise[at + 1], edit fall[at + 1], deeper)
  }
}

inline fn count(edit rise: Int, edit fall: Int, amount: Int) {
  rise += amount
  fall -= amount
}
