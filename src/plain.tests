// The plain models: a run of one week, an hour and a generator at a time in ordinary Ints, and then
// the draft and the rota. The program is checked against them, so they must call none of its code.
import random
import ./counting { Tally }
import ./draft { Draft }
import ./grid { Area, Generator, Grid, Peak, Rule }
import ./ledger { Entry }
import ./rota { Rota, RotaRow }
import ./survey { Depths }
import ./turns { Slot }

fn scramble(bits: u32) -> u32 {
  var x = bits
  x ^= x >> 16
  x = x *% 0x21f0_aaad
  x ^= x >> 15
  x = x *% 0x735a_2d97
  x ^ (x >> 15)
}

fn spell_hours(draw: u32, rate: F64) -> Int {
  if rate == 0.0 { return 1000 }
  uniform = F32((F64(draw / 512) + 0.5) / 8_388_608.0)
  1 + (uniform.ln() * F32(1.0 / (-rate).log1p())).to_int_clamped(0, 1000)
}

// To get the same weeks, the plain run has to roll the same dice. breakdowns.tests checks their
// odds against the rates. A generator rolls a spare if an earlier one has rolled its die this week.
pub fn available(generators: [Generator], seed: u64, week: Int) -> List<Int> {
  var total = List.filled(168, 0), first_to_roll = Map<u32, Int>()
  for index, generator in generators {
    var keys = random.stream(seed, index), is_broken = generator.broken, hours_left = 0, spells = 0
    for hour in 0..168 {
      if hours_left == 0 {
        if hour > 0 { is_broken = not is_broken }
        rate = if is_broken { generator.repair_rate } else { generator.failure_rate }
        key = u32.wrap(keys.next())
        die = (key ^ (key >> 16)) & 0x1fff_ffff
        var draw = scramble(scramble(u32(week)) ^ key)
        if rate != 0.0 and rate != 1.0 and first_to_roll.get_or_insert(die, index) != index {
          var spare = random.stream(seed, -1 - (index * 168 + spells) * 1_000_000_000 - week)
          draw = u32.wrap(spare.next())
        }

        hours_left = spell_hours(draw, rate)
        spells += 1
      }

      if not is_broken { total[hour] += generator.mw }
      hours_left -= 1
    }
  }

  total
}

// Follows the clock from the peak's start to its end, and marks each hour of the day that it
// passes.
fn peak_hours(peak: Peak) -> [Bool; 24] {
  var marked = [false; 24], clock = peak.from
  loop {
    marked[clock] = true
    clock = (clock + 1) % 24
    if clock == peak.until % 24 { return marked }
  }
}

pub fn run_week(power_grid: Grid, rule: Rule, seed: u64, week: Int) -> List<Entry> {
  var water = power_grid.reservoirs.map(reservoir => Int(reservoir.stored_mwh))
  var entries = List<Entry>()
  in_peak = peak_hours(power_grid.peak)
  for hour, capacity in available(power_grid.generators, seed, week) {
    demand = power_grid.demand_mw[hour / 24][hour % 24]
    is_peak = in_peak[hour % 24]
    var generated = min(capacity, demand), released = 0, pumped = 0
    for at, reservoir in power_grid.reservoirs {
      if capacity < demand {
        reserve = (reservoir.capacity_mwh * rule.reserve_percent).ceil_div(100)
        usable = if is_peak { water[at] } else { max(water[at] - reserve, 0) }
        power = min(min(demand - generated - released, reservoir.turbine_mw), usable)
        released += power
        water[at] -= power
      } else {
        efficiency = reservoir.efficiency_percent
        to_fill = ((reservoir.capacity_mwh - water[at]) * 100).ceil_div(efficiency)
        power = min(min(capacity - generated, reservoir.pump_mw), to_fill)
        generated += power
        pumped += power
        water[at] += power * efficiency / 100
      }
    }

    cut = max(demand - capacity - released, 0)
    entries.push(Entry { available: capacity, generated, released, cut, demand, pumped, water })
  }

  entries
}

pub fn level_of(cut: Int, power_grid: Grid) -> Int {
  if cut == 0 { 0 } else { 1 + power_grid.levels_mw.count(deepest => cut > deepest) }
}

pub fn tally(power_grid: Grid, rule: Rule, seed: u64, weeks: Int) -> Tally {
  var totals = Tally {
    unserved_mwh: 0,
    unserved_in_peak_mwh: 0,
    cut_by_hour: [0; 168],
    weeks_cut_by_hour: [0; 168],
    hours_above: List.filled(power_grid.levels_mw.size + 1, 0),
    weeks_above: List.filled(power_grid.levels_mw.size + 1, 0),
  }

  in_peak = peak_hours(power_grid.peak)
  for week in 0..weeks {
    var worst = 0
    for hour, entry in run_week(power_grid, rule, seed, week) {
      totals.unserved_mwh += entry.cut
      if in_peak[hour % 24] { totals.unserved_in_peak_mwh += entry.cut }

      totals.cut_by_hour[hour] += entry.cut
      if entry.cut > 0 { totals.weeks_cut_by_hour[hour] += 1 }
      level = level_of(entry.cut, power_grid)
      for below in 0..level { totals.hours_above[below] += 1 }
      worst = max(worst, level)
    }

    for below in 0..worst { totals.weeks_above[below] += 1 }
  }

  totals
}

// Returns each week's hourly cuts.
pub fn cuts(power_grid: Grid, rule: Rule, seed: u64, weeks: Int) -> List<List<Int>> {
  List.filled_by(weeks, week => run_week(power_grid, rule, seed, week).map(entry => entry.cut))
}

// Returns each hour's depths, the MWh that lie beyond, and the weeks in which any do.
pub fn survey_of(
  power_grid: Grid,
  covered_mw: [Size],
  weeks: [List<Int>],
) -> (List<Depths>, Int, Int) {
  hours = List.filled_by(168, hour => {
    deepest = weeks.map(week => week[hour]).max() else panic("there are no weeks")
    weeks_above = List.filled_by(level_of(deepest, power_grid), level => {
      weeks.count(week => level_of(week[hour], power_grid) > level)
    })

    Depths { deepest, weeks_above }
  })

  beyond =
    weeks.map(week => List.filled_by(168, hour => max(week[hour] - covered_mw[hour], 0)).sum())
  (hours, beyond.sum(), beyond.count(mwh => mwh > 0))
}

// Returns an area and then the others on its feeder. The samples' spellings differ only in case.
pub fn whole_feeder(areas: [Area], first: Size) -> List<Size> {
  var together: List<Size> = [first]
  feeder = areas[first].feeder else return together
  for at, area in areas {
    if at != first and area.feeder is some(name) and name.equals_no_case_ascii(feeder) {
      together.push(at)
    }
  }

  together
}

pub fn is_spared(areas: [Area], area: Size) -> Bool {
  whole_feeder(areas, area).any(at => areas[at].exempt)
}

// Looks through all of the areas for each one that goes next.
pub fn draft_of(areas: [Area], cuts: [Int]) -> Draft {
  var slots = List<Slot>(), dark_hours = areas.map(area => Int(area.dark_hours))
  for cut in cuts {
    var dark = List<Size>(), shed = 0
    while shed < cut {
      var next: Size? = none
      for at in 0..areas.size {
        if is_spared(areas, at) or dark.has(at) { continue }
        if next is some(best) and dark_hours[best] <= dark_hours[at] { continue }
        next = at
      }

      chosen = next else break
      for area in whole_feeder(areas, chosen) {
        dark.push(area)
        dark_hours[area] += 1
        shed += areas[area].mw
      }
    }

    slots.push(Slot { areas: dark, uncovered_mw: max(cut - shed, 0) })
  }

  Draft { slots, dark_hours }
}

// It keeps no counts of dark hours, and reads them from the earlier hours each time.
pub fn rota_of(power_grid: Grid, deepest: [Int]) -> Rota {
  areas = power_grid.areas
  last_level = power_grid.levels_mw.size + 1
  var hours = List<List<RotaRow>>()
  for worst in deepest {
    var rows = List<RotaRow>(), shed_mw = 0
    var waiting = List.filled_by(areas.size, at => Size(at)).filter(at => not is_spared(areas, at))
    for level in 1..=level_of(worst, power_grid) {
      cut_mw = if level <= power_grid.levels_mw.size {
        power_grid.levels_mw[level - 1]
      } else {
        worst
      }

      from_here_up = List.filled_by(areas.size, at => {
        List.filled_by(last_level - level + 1, up => dark_hours(areas, hours, level + up, at))
      })

      var added = List<Size>()
      while shed_mw < cut_mw {
        next = waiting.find_min_by(at => (from_here_up[at], at)) else break
        together = whole_feeder(areas, waiting[next])
        shed_mw += together.sum(at => areas[at].mw)
        added.extend(together)
        waiting.retain(at => not together.has(at))
      }

      uncovered_mw = max(cut_mw - shed_mw, 0)
      rows.push(RotaRow { cut_mw, shed_mw, added: Slot { areas: added, uncovered_mw } })
    }

    hours.push(rows)
  }

  counts = List.filled_by(last_level, below => {
    List.filled_by(areas.size, at => dark_hours(areas, hours, below + 1, at))
  })

  Rota { hours, dark_hours: counts }
}

fn dark_hours(areas: [Area], hours: [List<RotaRow>], level: Size, area: Size) -> Int {
  Int(areas[area].dark_hours)
    + hours.count(rows => rows.first_items(level).any(row => row.added.areas.has(area)))
}
