// Runs a batch of weeks under every rule at once.
//
// Rules differ only when a reserve holds water back, which in most hours none does. So they're put
// in order of their reserves, and neighbors whose reservoirs hold the same water in every lane form
// a group, which is run only once. A group splits before an hour that its rules would run
// differently, and groups join again when pumping has made them the same.
part proofs/groups

import ./counting { Counter }
import ./dispatch { Basin, Dam }
import ./grid { Grid, Hour, Percent, Reservoir, Rule, hours_per_week }
import ./lanes { Lane, Row, Word }
import ./model { Measure, Run, Step }
import ./shortcuts

// Groups are compared at least this often, and after every stretch of plenty.
const hours_between_joins = 24

// `basins` has each rule's reservoirs, but only a group's first rule has its water kept up to date.
// For such a rule, `ends` has the position after its group's last. `firsts` has the first rule of
// each rule's group.
pub type Groups<N: Word> {
  pub readonly power_grid: ProofOnly<Grid>,
  dams: List<Dam<N>>,
  basins: List<List<Basin<N>>>,
  ends: List<Size>,
  firsts: ProofOnly<List<Int>>,
  starting_basins: List<Basin<N>>,
  pump_mw: Int,
}
  claim dispatch.reservoirs_of(@dams) == @power_grid.reservoirs
  claim @pump_mw == shortcuts.pump_mw(@power_grid.reservoirs)
  claim are_in_order(@power_grid.rules)
  claim @basins.size == @power_grid.rules.size and @ends.size == @basins.size
  claim every at, rule in @power_grid.rules {
    dispatch.are_for(@basins[at], @power_grid.reservoirs, rule.reserve_percent)
  }
  claim @starting_basins.size == @dams.size and every at, basin in @starting_basins {
    every lane in 0..lanes.count {
      basin.room[lane].widen()
        == @power_grid.reservoirs[at].capacity_mwh - @power_grid.reservoirs[at].stored_mwh
    }
  }
  // Each rule is in just one group.
  claim are_groups(@firsts, @ends)

pub spec fn are_in_order(rules: [Rule]) -> Bool {
  every later in 0..rules.size {
    every earlier in 0..later {
      rules[earlier].reserve_percent <= rules[later].reserve_percent
    }
  }
}

spec fn are_groups(firsts: [Int], ends: [Size]) -> Bool {
  firsts.size == ends.size
    and (every rule, first in firsts { 0 <= first <= rule < ends[first] <= ends.size })
    and every first in firsts {
      every other in first..ends[first] { firsts[other] == first }
    }
}

spec fn Groups.is_first<N: Word>(self, rule: Int) -> Bool {
  0 <= rule < @ends.size and @firsts[rule] == rule
}

spec fn Groups.percent<N: Word>(self, rule: Int) -> Percent {
  require 0 <= rule < @ends.size

  @power_grid.rules[rule].reserve_percent
}

// The water that a rule has in one lane, which is that of its group.
spec fn Groups.water<N: Word>(self, rule: Int, lane: Lane) -> [Int] {
  require 0 <= rule < @ends.size

  dispatch.water_in(@basins[@firsts[rule]], lane)
}

spec fn Groups.has_water_of<N: Word>(self, other: Groups<N>, rule: Int) -> Bool {
  require 0 <= rule < @ends.size, rule < other.ends.size

  every lane in 0..lanes.count { @water(rule, lane) == other.water(rule, lane) }
}

// One lane's week under one rule, as the model has it.
spec fn run_of<N: Word>(power_grid: Grid, available: [Row<N>], rule: Int, lane: Lane) -> Run {
  require 0 <= rule < power_grid.rules.size

  Run { power_grid, rule: power_grid.rules[rule], available: lanes.week_in(available, lane) }
}

// The rule has the model's water for this many hours, in every lane.
spec fn Groups.has_run<N: Word>(self, available: [Row<N>], rule: Int, hours: Int) -> Bool {
  require 0 <= rule < @ends.size

  every lane in 0..lanes.count {
    @water(rule, lane) == run_of(@power_grid, available, rule, lane).water_after(hours)
  }
}

spec fn is_cut_of<N: Word>(
  cut: Row<N>,
  power_grid: Grid,
  available: [Row<N>],
  rule: Int,
  hour: Int,
) -> Bool {
  require 0 <= rule < power_grid.rules.size

  every lane in 0..lanes.count {
    cut[lane].widen() == run_of(power_grid, available, rule, lane).cut(hour)
  }
}

spec fn is_plenty<N: Word>(power_grid: Grid, available: [Row<N>], hour: Int) -> Bool {
  0 <= hour < available.size and every mw in available[hour] {
    mw.widen() >= model.demand(power_grid, hour) + shortcuts.pump_mw(power_grid.reservoirs)
  }
}

spec fn batch_total<N: Word>(
  power_grid: Grid,
  available: [Row<N>],
  rule: Int,
  hours: Int,
  measure: Measure,
) -> Int {
  require 0 <= rule < power_grid.rules.size

  range_list(0, lanes.count)
    .sum(lane => run_of(power_grid, available, rule, lane).total_after(hours, measure))
}

// Since `start`, the counter has had just the model's cuts for this rule and this many hours.
spec fn has_counted<N: Word>(
  counter: Counter<N>,
  start: Counter<N>,
  power_grid: Grid,
  available: [Row<N>],
  rule: Int,
  hours: Int,
) -> Bool {
  require counter.is_for(power_grid), start.is_for(power_grid), 0 <= rule < power_grid.rules.size

  (every measure: Measure {
    counter.total(rule, measure)
      == start.total(rule, measure) + batch_total(power_grid, available, rule, hours, measure)
  })
    and every lane, deepest in counter.deepest[rule] {
      deepest.widen() == run_of(power_grid, available, rule, lane).deepest_after(hours)
    }
}

pub fn Groups.new<N: Word>(power_grid: Grid, dams: [Dam<N>]) -> Groups<N> {
  require power_grid.rules.map(rule => rule.reserve_percent).is_sorted()
  proved require dispatch.reservoirs_of(dams) == power_grid.reservoirs
  claim identical(result.power_grid, power_grid)

  rules = power_grid.rules
  basins = rules.map(rule => power_grid.reservoirs.map(reservoir => Basin.new<N>(reservoir, rule)))
  Groups {
    power_grid: proof_only(power_grid),
    dams: copy dams,
    starting_basins: basins[0],
    basins,
    ends: List.filled(rules.size, rules.size),
    firsts: proof_only(rules.map(_ => 0)),
    pump_mw: power_grid.pump_mw(),
  }
}

// Adds a batch of weeks to every rule's totals. Call this from a simd fn.
pub inline fn Groups.run_weeks<N: Word>(
  edit self,
  power_grid: Grid,
  available: [Row<N>],
  edit counter: Counter<N>,
) {
  proved require identical(@power_grid, power_grid), available.size == hours_per_week
  proved require counter.is_for(power_grid), counter.is_between_batches()
  claim identical(@power_grid, power_grid)
  claim counter.is_for(power_grid) and counter.is_between_batches()

  // Each rule gets what it would if every week ran alone under it, one hour at a time.
  claim every at, rule in power_grid.rules {
    every measure: Measure {
      counter.total(at, measure)
        == (old counter).total(at, measure)
          + model.total(power_grid, rule, lanes.weeks_in(available), measure)
    }
  }

  @restart(proof_only(available))
  var hours_of_plenty = 0
  for hour, generation in available {
    invariant 0 <= hours_of_plenty <= hour

    // The water lags behind the counter, by the stretch of plenty that hasn't been pumped yet.
    invariant every skipped in hour - hours_of_plenty..hour {
      is_plenty(power_grid, available, skipped)
    }

    invariant every rule in 0..@ends.size { @has_run(available, rule, hour - hours_of_plenty) }
    invariant every rule in 0..@ends.size {
      has_counted(counter, old counter, power_grid, available, rule, hour)
    }

    // When every pump can run flat out in every lane, a stretch of hours is a single step.
    if lanes.all_reach(generation, power_grid.demand_at(hour) + @pump_mw) {
      prove every rule in 0..@ends.size {
        has_counted(counter, old counter, power_grid, available, rule, hour + 1)
      } by {
        plenty_adds_nothing(counter, old counter, power_grid, available, rule, hour)
      }

      hours_of_plenty += 1
      continue
    }

    if hours_of_plenty > 0 {
      spec before = self
      @pump_flat_out(hours_of_plenty)
      prove every rule in 0..@ends.size { @has_run(available, rule, hour) } by {
        stretch_is_run(before, self, available, rule, hour - hours_of_plenty, hour)
      }
    }

    if hours_of_plenty > 0 or hour % hours_between_joins == 0 { @join() }
    hours_of_plenty = 0
    @run_hour(power_grid, available, hour, edit counter, proof_only(old counter))
  }

  spec counted = counter
  counter.end_batch(proof_only(power_grid))
  prove every at, rule in power_grid.rules {
    every measure: Measure {
      counter.total(at, measure)
        == (old counter).total(at, measure)
          + model.total(power_grid, rule, lanes.weeks_in(available), measure)
    }
  } by {
    weeks_add_up(power_grid, available, counted.deepest[at], at, measure)
  }
}

// Puts all of the rules in one group, with the water that a week starts with.
inline fn Groups.restart<N: Word>(edit self, available: ProofOnly<[Row<N>]>) {
  claim identical(@power_grid, old @power_grid)
  claim every rule in 0..@ends.size { @has_run(available, rule, 0) }

  dispatch.copy_water(@starting_basins, edit @basins[0])
  @ends[0] = @ends.size
  @firsts = proof_only(@firsts.map(_ => 0))
}

inline fn Groups.run_hour<N: Word>(
  edit self,
  power_grid: Grid,
  available: [Row<N>],
  hour: Hour,
  edit counter: Counter<N>,
  start: ProofOnly<Counter<N>>,
) {
  require hour < available.size
  proved require identical(@power_grid, power_grid),
    counter.is_for(power_grid),
    start.is_for(power_grid)
  proved require every rule in 0..@ends.size { @has_run(available, rule, hour) }
  proved require every rule in 0..@ends.size {
    has_counted(counter, start, power_grid, available, rule, hour)
  }

  claim identical(@power_grid, power_grid) and counter.is_for(power_grid)
  claim every rule in 0..@ends.size { @has_run(available, rule, hour + 1) }
  claim every rule in 0..@ends.size {
    has_counted(counter, start, power_grid, available, rule, hour + 1)
  }

  generation = available[hour]
  demand = lanes.row_of<N>(power_grid.demand_at(hour))
  is_peak = power_grid.peak.has(hour)
  may_split = not is_peak and not lanes.all_reach(generation, power_grid.demand_at(hour))

  // Neighboring groups often have the same cut, which is then counted once.
  var first: Size = 0, cut_from: Size = 0, last_cut = lanes.row_of<N>(0)
  while first < @ends.size {
    invariant cut_from <= first and (first == @ends.size or @is_first(first))
    invariant every rule in 0..@ends.size {
      @has_run(available, rule, if rule < first { hour + 1 } else { hour })
    }

    invariant every rule in cut_from..first {
      is_cut_of(last_cut, power_grid, available, rule, hour)
    }

    // The rules from `cut_from` up to `first` have run this hour, but it isn't counted for them
    // yet.
    invariant every rule in 0..@ends.size {
      has_counted(
        counter,
        start,
        power_grid,
        available,
        rule,
        if rule < cut_from { hour + 1 } else { hour },
      )
    }

    if may_split { @split(first, generation, demand) }
    cut = @run_group(first, generation, demand, is_peak, proof_only(available), proof_only(hour))
    if not lanes.are_equal(cut, last_cut) {
      count(edit counter, power_grid, hour, cut_from, first, last_cut, start, proof_only(available))
      (cut_from, last_cut) = (first, cut)
    }

    proof next_group_follows(@firsts, @ends, first)
    first = @ends[first]
  }

  count(edit counter, power_grid, hour, cut_from, first, last_cut, start, proof_only(available))
}

// Runs an hour under a group's first rule, and returns the cut, which is that of all of its rules.
inline fn Groups.run_group<N: Word>(
  edit self,
  first: Size,
  generation: Row<N>,
  demand: Row<N>,
  is_peak: Bool,
  available: ProofOnly<[Row<N>]>,
  hour: ProofOnly<Hour>,
) -> Row<N> {
  proved require @is_first(first), hour < available.size, generation == available[hour]
  proved require is_peak == model.is_peak(@power_grid, hour)
  proved require every mw in demand { mw.widen() == model.demand(@power_grid, hour) }
  proved require every rule in first..@ends[first] { @has_run(available, rule, hour) }
  proved require is_peak or @is_alike(first, generation, demand)
  claim identical(@power_grid, old @power_grid) and @ends == old @ends and @firsts == old @firsts
  claim every rule in 0..@ends.size {
    first <= rule < @ends[first] or @has_water_of(old self, rule)
  }

  claim every rule in first..@ends[first] {
    @has_run(available, rule, hour + 1) and is_cut_of(result, @power_grid, available, rule, hour)
  }

  prove every lane in 0..lanes.count {
    run_of(@power_grid, available, first, lane).step(hour) == dispatch.step_in(
      @dams,
      @basins[first],
      generation,
      demand,
      if is_peak { 0 } else { @percent(first) },
      lane,
    )
  }

  prove every rule in first..@ends[first] {
    every lane in 0..lanes.count {
      own = run_of(@power_grid, available, rule, lane).step(hour)
      shared = run_of(@power_grid, available, first, lane).step(hour)
      own.cut() == shared.cut() and own.water_left() == shared.water_left()
    }
  } by {
    if not is_peak and first < @ends[first] - 1 {
      shortcuts.rules_between_agree(
        run_of(@power_grid, available, first, lane).step(hour),
        run_of(@power_grid, available, rule, lane).step(hour),
        @percent(@ends[first] - 1),
      )
    }
  }

  dispatch.run_hour(
    @dams,
    edit @basins[first],
    generation,
    demand,
    is_peak,
    proof_only(@percent(first)),
  ).cut
}

// The group's last rule would run this off-peak hour just as its first does.
spec fn Groups.is_alike<N: Word>(self, first: Int, available: Row<N>, demand: Row<N>) -> Bool {
  require @is_first(first)

  last = @ends[first] - 1
  last == first or every lane in 0..lanes.count {
    step = dispatch.step_in(@dams, @basins[first], available, demand, @percent(first), lane)
    step.surplus >= 0 or shortcuts.is_unmoved_by(step, @percent(last))
  }
}

// Counts a cut that the rules from `first` up to `end` have all had.
inline fn count<N: Word>(
  edit counter: Counter<N>,
  power_grid: Grid,
  hour: Hour,
  first: Size,
  end: Size,
  cut: Row<N>,
  start: ProofOnly<Counter<N>>,
  available: ProofOnly<[Row<N>]>,
) {
  proved require counter.is_for(power_grid),
    start.is_for(power_grid),
    first <= end <= power_grid.rules.size
  proved require every rule in first..end { is_cut_of(cut, power_grid, available, rule, hour) }
  proved require every rule in 0..power_grid.rules.size {
    has_counted(
      counter,
      start,
      power_grid,
      available,
      rule,
      if rule < first { hour + 1 } else { hour },
    )
  }

  claim counter.is_for(power_grid)
  claim every rule in 0..power_grid.rules.size {
    has_counted(
      counter,
      start,
      power_grid,
      available,
      rule,
      if rule < end { hour + 1 } else { hour },
    )
  }

  prove every rule in first..end {
    every measure: Measure {
      batch_total(power_grid, available, rule, hour + 1, measure)
        == batch_total(power_grid, available, rule, hour, measure)
          + counting.from_hours(power_grid, measure, hour, lanes.amounts(cut))
    }
  } by {
    hour_adds_up(power_grid, available, lanes.amounts(cut), rule, hour, measure)
  }

  counter.add_cut(power_grid, hour, first, end, cut)
}

inline fn Groups.pump_flat_out<N: Word>(edit self, hours: Hour) {
  claim identical(@power_grid, old @power_grid)
  claim every rule in 0..@ends.size { @is_topped_up(old self, rule, hours) }

  var first: Size = 0
  while first < @ends.size {
    invariant first == @ends.size or @is_first(first)
    invariant every rule in 0..@ends.size {
      if rule < first {
        @is_topped_up(old self, rule, hours)
      } else {
        @basins[rule] == (old @basins)[rule]
      }
    }

    dispatch.pump_flat_out(@dams, edit @basins[first], hours, proof_only(@percent(first)))
    proof next_group_follows(@firsts, @ends, first)
    first = @ends[first]
  }
}

spec fn Groups.is_topped_up<N: Word>(self, before: Groups<N>, rule: Int, hours: Int) -> Bool {
  require 0 <= rule < @ends.size, identical(before.power_grid, @power_grid)

  every lane in 0..lanes.count {
    every at, reservoir in @power_grid.reservoirs {
      @water(rule, lane)[at] == shortcuts.topped_up(reservoir, before.water(rule, lane)[at], hours)
    }
  }
}

// Takes rules off the end of a group until the rest would all run this off-peak hour alike. A
// larger reserve never releases more, so if the first and the last agree, then so do those between
// them.
inline fn Groups.split<N: Word>(edit self, first: Size, available: Row<N>, demand: Row<N>) {
  proved require @is_first(first)
  claim identical(@power_grid, old @power_grid) and @is_first(first)
  claim @is_alike(first, available, demand)
  claim every rule in 0..@ends.size { @has_water_of(old self, rule) }

  while @ends[first] > first + 1 {
    invariant identical(@power_grid, old @power_grid) and @is_first(first)

    last = @ends[first] - 1
    if dispatch.release_alike(
      @dams,
      @basins[first],
      @basins[last],
      available,
      demand,
      proof_only(@percent(first)),
      proof_only(@percent(last)),
    ) {
      return
    }

    @basins.edit_two(first, last, (from, to) => dispatch.copy_water(from, edit to))
    @ends[last] = last + 1
    @ends[first] = last
    @firsts = proof_only(@firsts.with_item_at(last, last))
    proof same_water(
      @basins[last],
      @basins[first],
      @power_grid.reservoirs,
      @percent(last),
      @percent(first),
    )
  }
}

inline fn Groups.join<N: Word>(edit self) {
  claim identical(@power_grid, old @power_grid)
  claim every rule in 0..@ends.size { @has_water_of(old self, rule) }

  var first: Size = 0
  while @ends[first] < @ends.size {
    next = @ends[first]
    proof next_group_follows(@firsts, @ends, first)
    if dispatch.have_same_water(@basins[first], @basins[next]) {
      proof same_water(
        @basins[first],
        @basins[next],
        @power_grid.reservoirs,
        @percent(first),
        @percent(next),
      )
      @ends[first] = @ends[next]
      @firsts = proof_only(@firsts.map(its => if its == next { first } else { its }))
    } else {
      first = next
    }
  }
}
