// Adds up the cuts of many weeks, under every rule at once.
import ./grid { Depth, Grid, Hour, Levels, Mw, Percent, hours_per_week }
import ./lanes { Row, Word }
import ./model { Measure }

pub type Weeks = Int where 1 <= it <= lanes.max_weeks

// One rule's totals over all of the weeks. Item n of `hours_above` and of `weeks_above` counts the
// hours, or the weeks, that were worse than blackout level n.
pub data Tally {
  unserved_mwh: Int,
  unserved_in_peak_mwh: Int,
  cut_by_hour: [Int; hours_per_week],
  weeks_cut_by_hour: [Int; hours_per_week],
  hours_above: List<Int>,
  weeks_above: List<Int>,
}

// Each of `steps` is how much its rule's tally is above that of the rule before. That way a group's
// cut is counted once for all of its rules. `deepest` is each rule's worst cut so far in this
// batch.
pub type Counter<N: Word> {
  levels: List<Row<N>>,
  pub readonly steps: List<Tally>,
  pub readonly deepest: List<Row<N>>,
}

pub spec fn Tally.get(self, measure: Measure) -> Int {
  match measure {
    :unserved => @unserved_mwh
    :unserved_in_peak => @unserved_in_peak_mwh
    :cut_in(hour) => item(@cut_by_hour, hour)
    :weeks_cut_in(hour) => item(@weeks_cut_by_hour, hour)
    :hours_above(level) => item(@hours_above, level)
    :weeks_above(level) => item(@weeks_above, level)
  }
}

pub spec fn item(totals: [Int], at: Int) -> Int { totals.get(at) else 0 }

pub spec fn Tally.is_for(self, levels: [Depth]) -> Bool {
  @hours_above.size == levels.size + 1 and @weeks_above.size == levels.size + 1
}

pub fn Tally.new(levels: Levels) -> Tally {
  claim result.is_for(levels) and every measure: Measure { result.get(measure) == 0 }

  Tally {
    unserved_mwh: 0,
    unserved_in_peak_mwh: 0,
    cut_by_hour: [0; hours_per_week],
    weeks_cut_by_hour: [0; hours_per_week],
    hours_above: List.filled(levels.size + 1, 0),
    weeks_above: List.filled(levels.size + 1, 0),
  }
}

pub fn Tally.add(edit self, other: Tally) {
  claim every measure: Measure {
    @get(measure) == (old self).get(measure) + other.get(measure)
  }

  @unserved_mwh += other.unserved_mwh
  @unserved_in_peak_mwh += other.unserved_in_peak_mwh
  add_each(edit @cut_by_hour, other.cut_by_hour)
  add_each(edit @weeks_cut_by_hour, other.weeks_cut_by_hour)
  add_each(edit @hours_above, other.hours_above)
  add_each(edit @weeks_above, other.weeks_above)
}

fn add_each(edit totals: [Int], more: [Int]) {
  require totals.size == more.size
  claim every at, total in totals { total == (old totals)[at] + more[at] }

  for at, amount in more { totals[at] += amount }
}

// Returns each hour's mean cut, rounded up to a whole MW, or 0 if a cut then is less likely than
// `min_chance`. Nearly every hour has some remote risk, which would use up an area's whole turn.
pub fn Tally.expected_cuts(self, weeks: Weeks, min_chance: Percent) -> List<Mw> {
  claim result.size == hours_per_week
  claim every hour, cut in result {
    if 100 * @weeks_cut_by_hour[hour] >= min_chance * weeks {
      (cut - 1) * weeks < @cut_by_hour[hour] <= cut * weeks
    } else {
      cut == 0
    }
  }

  List.filled_by(hours_per_week, hour => {
    is_likely = 100 * @weeks_cut_by_hour[hour] >= min_chance * weeks
    if is_likely { @cut_by_hour[hour].ceil_div(weeks) } else { 0 }
  })
}

pub spec fn Counter.is_for<N: Word>(self, power_grid: Grid) -> Bool {
  are_limits_of(@levels, power_grid)
    and @deepest.size == power_grid.rules.size
    and @steps.size == power_grid.rules.size + 1
    and every step in @steps { step.is_for(power_grid.levels_mw) }
}

// No cut is above the largest number in a lane, so that stands for any limit that doesn't fit.
spec fn are_limits_of<N: Word>(levels: [Row<N>], power_grid: Grid) -> Bool {
  levels.size == power_grid.levels_mw.size and every at, row in levels {
    every limit in row {
      limit.widen() == min(power_grid.levels_mw[at], (1 << N.bits) - 1)
    }
  }
}

// What has been counted for the rule at this position.
pub spec fn Counter.total<N: Word>(self, rule: Int, measure: Measure) -> Int {
  require 0 <= rule < @steps.size

  @steps[..rule + 1].sum(step => step.get(measure))
}

pub spec fn Counter.is_between_batches<N: Word>(self) -> Bool {
  every row in @deepest {
    every cut in row { cut == 0 }
  }
}

// What one hour of a batch adds to a total.
pub spec fn from_hours(power_grid: Grid, measure: Measure, hour: Int, cuts: [Int]) -> Int {
  cuts.sum(cut => model.from_hour(power_grid, measure, hour, cut))
}

// What a batch's deepest cuts add to a total.
pub spec fn from_weeks(power_grid: Grid, measure: Measure, deepest: [Int]) -> Int {
  deepest.sum(cut => model.from_deepest(power_grid, measure, cut))
}

pub fn Counter.new<N: Word>(power_grid: Grid) -> Counter<N> {
  claim result.is_for(power_grid) and result.is_between_batches()
  claim every rule in 0..power_grid.rules.size {
    every measure: Measure { result.total(rule, measure) == 0 }
  }

  Counter {
    levels: power_grid.levels_mw.map(level => lanes.row_of<N>(min(level, lanes.largest<N>()))),
    steps: List.filled(power_grid.rules.size + 1, Tally(power_grid.levels_mw)),
    deepest: List.filled(power_grid.rules.size, lanes.row_of<N>(0)),
  }
}

// Counts one hour's cut under the rules from one position up to another. Call this from a simd fn.
pub inline fn Counter.add_cut<N: Word>(
  edit self,
  power_grid: Grid,
  hour: Hour,
  first: Size,
  end: Size,
  cut: Row<N>,
) {
  proved require @is_for(power_grid), first <= end <= power_grid.rules.size
  claim @is_for(power_grid)
  claim every rule in 0..power_grid.rules.size {
    every measure: Measure {
      added = if first <= rule < end {
        from_hours(power_grid, measure, hour, lanes.amounts(cut))
      } else {
        0
      }

      @total(rule, measure) == (old self).total(rule, measure) + added
    }
  }

  claim every rule, row in @deepest {
    every lane, deepest in row {
      before = (old @deepest)[rule][lane]
      deepest == if first <= rule < end { max(before, cut[lane]) } else { before }
    }
  }

  if lanes.is_zero(cut) { return }
  levels = @levels
  @steps.edit_two(
    first,
    end,
    (rise, fall) => add_hour(edit rise, edit fall, power_grid, levels, hour, cut),
  )

  for edit row in @deepest[first..end] {
    for lane in 0..lanes.count { row[lane] = max(row[lane], cut[lane]) }
  }
}

// Counts each week at the level of its worst cut. Call this from a simd fn.
pub inline fn Counter.end_batch<N: Word>(edit self, power_grid: ProofOnly<Grid>) {
  proved require @is_for(power_grid)
  claim @is_for(power_grid) and @is_between_batches()
  claim every rule, row in old @deepest {
    every measure: Measure {
      @total(rule, measure)
        == (old self).total(rule, measure) + from_weeks(power_grid, measure, lanes.amounts(row))
    }
  }

  levels = @levels
  for at in 0..@deepest.size {
    invariant every rule, row in old @deepest {
      every measure: Measure {
        added = if rule < at { from_weeks(power_grid, measure, lanes.amounts(row)) } else { 0 }
        @total(rule, measure) == (old self).total(rule, measure) + added
      }
    }

    deepest = replace(edit @deepest[at], lanes.row_of<N>(0))
    @steps.edit_two(
      at,
      at + 1,
      (rise, fall) => add_weeks(edit rise, edit fall, power_grid, levels, deepest),
    )
  }
}

inline fn add_weeks<N: Word>(
  edit rise: Tally,
  edit fall: Tally,
  power_grid: ProofOnly<Grid>,
  levels: [Row<N>],
  deepest: Row<N>,
) {
  proved require are_limits_of(levels, power_grid),
    rise.is_for(power_grid.levels_mw),
    fall.is_for(power_grid.levels_mw)
  claim rise.is_for(power_grid.levels_mw) and fall.is_for(power_grid.levels_mw)
  claim every measure: Measure {
    amount = from_weeks(power_grid, measure, lanes.amounts(deepest))
    rise.get(measure) == (old rise).get(measure) + amount
      and fall.get(measure) == (old fall).get(measure) - amount
  }

  count_levels(edit rise.weeks_above, edit fall.weeks_above, power_grid, levels, deepest)
}

inline fn add_hour<N: Word>(
  edit rise: Tally,
  edit fall: Tally,
  power_grid: Grid,
  levels: [Row<N>],
  hour: Hour,
  cut: Row<N>,
) {
  proved require are_limits_of(levels, power_grid),
    rise.is_for(power_grid.levels_mw),
    fall.is_for(power_grid.levels_mw)
  claim rise.is_for(power_grid.levels_mw) and fall.is_for(power_grid.levels_mw)
  claim every measure: Measure {
    amount = from_hours(power_grid, measure, hour, lanes.amounts(cut))
    rise.get(measure) == (old rise).get(measure) + amount
      and fall.get(measure) == (old fall).get(measure) - amount
  }

  total = lanes.sum(cut)
  count(edit rise.unserved_mwh, edit fall.unserved_mwh, total)
  if power_grid.peak.has(hour) {
    count(edit rise.unserved_in_peak_mwh, edit fall.unserved_in_peak_mwh, total)
  }

  count(edit rise.cut_by_hour[hour], edit fall.cut_by_hour[hour], total)
  count(
    edit rise.weeks_cut_by_hour[hour],
    edit fall.weeks_cut_by_hour[hour],
    lanes.count_nonzero(cut),
  )
  count_levels(edit rise.hours_above, edit fall.hours_above, proof_only(power_grid), levels, cut)
}

inline fn count_levels<N: Word>(
  edit rise: [Int],
  edit fall: [Int],
  power_grid: ProofOnly<Grid>,
  levels: [Row<N>],
  cut: Row<N>,
) {
  proved require are_limits_of(levels, power_grid),
    rise.size == levels.size + 1,
    fall.size == rise.size
  claim every level: Int {
    amount = lanes.amounts(cut).count(mw => model.is_above(power_grid, level, mw))
    item(rise, level) == item(old rise, level) + amount
      and item(fall, level) == item(old fall, level) - amount
  }

  count(edit rise[0], edit fall[0], lanes.count_nonzero(cut))
  for at, deepest_of_level in levels {
    invariant every level in 0..rise.size {
      amount = if level <= at {
        lanes.amounts(cut).count(mw => model.is_above(power_grid, level, mw))
      } else {
        0
      }

      rise[level] == (old rise)[level] + amount and fall[level] == (old fall)[level] - amount
    }

    deeper = lanes.count_above(cut, deepest_of_level)
    prove deeper == lanes.amounts(cut).count(mw => model.is_above(power_grid, at + 1, mw))
    if deeper == 0 { return }
    count(edit rise[at + 1], edit fall[at + 1], deeper)
  }
}

inline fn count(edit rise: Int, edit fall: Int, amount: Int) {
  rise += amount
  fall -= amount
}
