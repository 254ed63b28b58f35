// Runs many weeks under every rule, adds up their cuts, and picks the best rule.
import parallel
import ./breakdowns { Fleet, Scratch }
import ./dispatch
import ./grid { Grid, Hour, Levels, Mw, Percent, Rule, hours_per_week }
import ./lanes { Batch, Row }

// The batches are shared among cores in this many parts. The answer doesn't depend on it.
const parts = 128

pub type Weeks = Int where 1 <= it <= lanes.max_weeks

// One rule's totals over all of the weeks. Item n of `hours_above` and of `weeks_above` counts the
// hours, or the weeks, that were worse than blackout level n.
pub data Tally {
  unserved_mwh: Int,
  unserved_in_peak_mwh: Int,
  cut_by_hour: [Int; hours_per_week],
  weeks_cut_by_hour: [Int; hours_per_week],
  hours_above: List<Int>,
  weeks_above: List<Int>,
}

// Returns a tally for each rule, in order. Every rule meets the same breakdowns, so luck can't
// favor one.
pub fn simulate(power_grid: Grid, weeks: Weeks, seed: u64) -> List<Tally> {
  fleet = Fleet(power_grid.generators, seed)
  batches = weeks.ceil_div(lanes.count)
  part_count = min(parts, batches)
  parallel.fold(
    part_count,
    part_count,
    List.filled(power_grid.rules.size, Tally(power_grid.levels_mw)),
    (edit tallies, part) => {
      var scratch = Scratch(), available: List<Row> = List.filled(hours_per_week, [0; lanes.count])
      for batch in batches * part / part_count..batches * (part + 1) / part_count {
        fleet.roll(batch, edit scratch, edit available)
        for at, rule in power_grid.rules {
          tallies[at].add_batch(power_grid, rule, available, weeks - batch * lanes.count)
        }
      }
    },
    (edit tallies, take later) => {
      for at, tally in later { tallies[at].add(tally) }
    },
  )
}

// Returns the position of the rule with the least unserved demand.
pub fn best_rule(tallies: [Tally]) -> Size {
  require tallies.size > 0
  claim result < tallies.size
  claim every tally in tallies { tallies[result].unserved_mwh <= tally.unserved_mwh }

  tallies.find_min_by(tally => (tally.unserved_mwh, tally.unserved_in_peak_mwh)) else never
}

// Returns each hour's mean cut, rounded up to a whole MW, or 0 if a cut then is less likely than
// `min_chance`. Nearly every hour has some remote risk, which would use up an area's whole turn.
pub fn Tally.expected_cuts(self, weeks: Weeks, min_chance: Percent) -> List<Mw> {
  List.filled_by(hours_per_week, hour => {
    is_likely = 100 * @weeks_cut_by_hour[hour] >= min_chance * weeks
    if is_likely { i32(@cut_by_hour[hour].ceil_div(weeks)) } else { 0 }
  })
}

fn Tally.new(levels: Levels) -> Tally {
  Tally {
    unserved_mwh: 0,
    unserved_in_peak_mwh: 0,
    cut_by_hour: [0; hours_per_week],
    weeks_cut_by_hour: [0; hours_per_week],
    hours_above: List.filled(levels.size + 1, 0),
    weeks_above: List.filled(levels.size + 1, 0),
  }
}

fn Tally.add(edit self, other: Tally) {
  @unserved_mwh += other.unserved_mwh
  @unserved_in_peak_mwh += other.unserved_in_peak_mwh
  add_each(edit @cut_by_hour, other.cut_by_hour)
  add_each(edit @weeks_cut_by_hour, other.weeks_cut_by_hour)
  add_each(edit @hours_above, other.hours_above)
  add_each(edit @weeks_above, other.weeks_above)
}

fn add_each(edit totals: [Int], more: [Int]) {
  require totals.size == more.size

  for at, amount in more { totals[at] += amount }
}

// The last batch may have more lanes than there are weeks left, and those lanes aren't counted.
simd fn Tally.add_batch(
  edit self,
  power_grid: Grid,
  rule: Rule,
  available: [Row],
  weeks_left: Weeks,
) {
  var deepest: Row = [0; lanes.count]
  dispatch.run_weeks(power_grid, rule, available, (hour, flows, _) => {
    var cut: Row = [0; lanes.count]
    for lane in 0..lanes.count {
      cut[lane] = if i32(lane) < i32(weeks_left) { flows.cut[lane] } else { 0 }
      deepest[lane] = max(deepest[lane], cut[lane])
    }

    if not lanes.is_zero(cut) { @add_hour(power_grid, hour, cut) }
  })

  count_levels(edit @weeks_above, power_grid.levels_mw, deepest)
}

inline fn Tally.add_hour(edit self, power_grid: Grid, hour: Hour, cut: Row) {
  total = lanes.sum(cut)
  @unserved_mwh += total
  if power_grid.peak.has(hour) { @unserved_in_peak_mwh += total }
  @cut_by_hour[hour] += total
  @weeks_cut_by_hour[hour] += lanes.count_above(cut, 0)
  count_levels(edit @hours_above, power_grid.levels_mw, cut)
}

inline fn count_levels(edit above: [Int], levels: [Mw], cut: Row) {
  above[0] += lanes.count_above(cut, 0)
  for at, deepest_of_level in levels {
    deeper = lanes.count_above(cut, deepest_of_level)
    if deeper == 0 { return }
    above[at + 1] += deeper
  }
}
