// What the simulation has to work out, said for one week and one reservoir at a time. None of this
// is built. The lanes are proved to agree with it, so it must call nothing of theirs.
import ./grid { Grid, Percent, Reservoir, Rule, hours_per_week }

// One hour. `water` is each reservoir's as it begins, `held_percent` the share that mustn't be
// used, and `surplus` the available generation less the demand.
pub spec data Step { reservoirs: [Reservoir], water: [Int], held_percent: Int, surplus: Int }
  where water.size == reservoirs.size

pub spec fn reserve(reservoir: Reservoir, percent: Int) -> Int {
  (reservoir.capacity_mwh * percent + 99) / 100
}

pub spec fn power_released(reservoir: Reservoir, water: Int, percent: Int, short: Int) -> Int {
  min(min(short, reservoir.turbine_mw), max(water - reserve(reservoir, percent), 0))
}

pub spec fn power_pumped(reservoir: Reservoir, water: Int, spare: Int) -> Int {
  min(min(spare, reservoir.pump_mw), power_for(reservoir, max(reservoir.capacity_mwh - water, 0)))
}

pub spec fn water_from(reservoir: Reservoir, power: Int) -> Int {
  power * reservoir.efficiency_percent / 100
}

pub spec fn power_for(reservoir: Reservoir, water: Int) -> Int {
  (water * 100 + reservoir.efficiency_percent - 1) / reservoir.efficiency_percent
}

// What's still short once this many reservoirs have had their turn.
pub spec fn Step.short_after(self, turns: Int) -> Int {
  require turns <= @reservoirs.size
  claim 0 <= result <= max(-@surplus, 0)

  if turns <= 0 { return max(-@surplus, 0) }
  short = @short_after(turns - 1)
  short - power_released(@reservoirs[turns - 1], @water[turns - 1], @held_percent, short)
}

// What's still spare once this many pumps have had their turn.
pub spec fn Step.spare_after(self, turns: Int) -> Int {
  require turns <= @reservoirs.size
  claim 0 <= result <= max(@surplus, 0)

  if turns <= 0 { return max(@surplus, 0) }
  spare = @spare_after(turns - 1)
  spare - power_pumped(@reservoirs[turns - 1], @water[turns - 1], spare)
}

pub spec fn Step.released_by(self, at: Int) -> Int {
  require 0 <= at < @reservoirs.size

  power_released(@reservoirs[at], @water[at], @held_percent, @short_after(at))
}

pub spec fn Step.pumped_by(self, at: Int) -> Int {
  require 0 <= at < @reservoirs.size

  power_pumped(@reservoirs[at], @water[at], @spare_after(at))
}

pub spec fn Step.left_in(self, at: Int) -> Int {
  require 0 <= at < @reservoirs.size

  @water[at] - @released_by(at) + water_from(@reservoirs[at], @pumped_by(at))
}

pub spec fn Step.water_left(self) -> [Int] {
  claim result.size == @reservoirs.size
  claim every at in 0..result.size { result[at] == @left_in(at) }

  range_list(0, @reservoirs.size).map(at => @left_in(at))
}

pub spec fn Step.cut(self) -> Int { @short_after(@reservoirs.size) }
pub spec fn Step.released(self) -> Int { max(-@surplus, 0) - @cut() }
pub spec fn Step.pumped(self) -> Int { max(@surplus, 0) - @spare_after(@reservoirs.size) }

// One week under one rule. `available` is each hour's generation.
pub spec data Run { power_grid: Grid, rule: Rule, available: [Int] }

pub spec fn is_peak(power_grid: Grid, hour: Int) -> Bool {
  peak = power_grid.peak
  if peak.until < peak.from {
    hour % 24 >= peak.from or hour % 24 < peak.until
  } else {
    peak.from <= hour % 24 < peak.until
  }
}

pub spec fn demand(power_grid: Grid, hour: Int) -> Int {
  if 0 <= hour < hours_per_week { power_grid.demand_mw[hour / 24][hour % 24] } else { 0 }
}

pub spec fn Run.surplus(self, hour: Int) -> Int {
  (@available.get(hour) else 0) - demand(@power_grid, hour)
}

pub spec fn Run.held_percent(self, hour: Int) -> Int {
  if is_peak(@power_grid, hour) { 0 } else { @rule.reserve_percent }
}

// Each reservoir's water once this many hours have passed.
pub spec fn Run.water_after(self, hours: Int) -> [Int] {
  claim result.size == @power_grid.reservoirs.size

  if hours <= 0 {
    return @power_grid.reservoirs.map(reservoir => Int(reservoir.stored_mwh))
  }

  Step {
    reservoirs: @power_grid.reservoirs,
    water: @water_after(hours - 1),
    held_percent: @held_percent(hours - 1),
    surplus: @surplus(hours - 1),
  }.water_left()
}

pub spec fn Run.step(self, hour: Int) -> Step {
  Step {
    reservoirs: @power_grid.reservoirs,
    water: @water_after(hour),
    held_percent: @held_percent(hour),
    surplus: @surplus(hour),
  }
}

// One of the totals that a plan is made from. Each hour or level has its own.
pub spec type Measure =
  | unserved
  | unserved_in_peak
  | cut_in(Int)
  | weeks_cut_in(Int)
  | hours_above(Int)
  | weeks_above(Int)

// A cut at a level's limit still belongs to that level.
pub spec fn is_above(power_grid: Grid, level: Int, cut: Int) -> Bool {
  limits = power_grid.levels_mw
  if level == 0 { cut > 0 } else { 0 < level <= limits.size and cut > limits[level - 1] }
}

// What one hour's cut adds to a total.
pub spec fn from_hour(power_grid: Grid, measure: Measure, hour: Int, cut: Int) -> Int {
  match measure {
    :unserved => cut
    :unserved_in_peak => if is_peak(power_grid, hour) { cut } else { 0 }
    :cut_in(wanted) => if hour == wanted { cut } else { 0 }
    :weeks_cut_in(wanted) => Int(hour == wanted and cut > 0)
    :hours_above(level) => Int(is_above(power_grid, level, cut))
    :weeks_above(_) => 0
  }
}

// What a week's deepest cut adds to a total.
pub spec fn from_deepest(power_grid: Grid, measure: Measure, cut: Int) -> Int {
  Int(measure is :weeks_above(level) and is_above(power_grid, level, cut))
}

pub spec fn Run.cut(self, hour: Int) -> Int {
  claim result >= 0

  @step(hour).cut()
}

pub spec fn Run.cuts(self) -> [Int] {
  claim result.size == hours_per_week and every hour, cut in result { cut == @cut(hour) }

  range_list(0, hours_per_week).map(hour => @cut(hour))
}

pub spec fn Run.deepest_after(self, hours: Int) -> Int {
  claim result >= 0

  if hours <= 0 { 0 } else { max(@deepest_after(hours - 1), @cut(hours - 1)) }
}

pub spec fn Run.total_after(self, hours: Int, measure: Measure) -> Int {
  if hours <= 0 { return 0 }
  @total_after(hours - 1, measure) + from_hour(@power_grid, measure, hours - 1, @cut(hours - 1))
}

pub spec fn Run.total(self, measure: Measure) -> Int {
  @total_after(hours_per_week, measure)
    + from_deepest(@power_grid, measure, @deepest_after(hours_per_week))
}

// A rule's total over some weeks, each of which is given by its hourly generation.
pub spec fn total(power_grid: Grid, rule: Rule, weeks: [List<Int>], measure: Measure) -> Int {
  weeks.sum(available => Run { power_grid, rule, available }.total(measure))
}
