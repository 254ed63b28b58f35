// The rota that --by-level prints, which says who goes dark at each blackout level of each hour.
import ./feeders { Feeders }
import ./grid { Area, Depth, Levels, Mw }
import ./turns { Queue, Slot }

// One level of one hour. `shed_mw` includes the areas that the lower levels added.
pub data RotaRow { cut_mw: Mw, shed_mw: Int, added: Slot }

// `hours` has each hour's rows, and `dark_hours` each level's count for every area at the end. In
// both, level 1 is at position 0.
pub data Rota { hours: List<List<RotaRow>>, dark_hours: List<List<Int>> }

// `deepest` has each hour's deepest cut, or 0 to leave the hour out.
pub fn Rota.new(areas: [Area], levels: Levels, deepest: [Mw]) -> Rota {
  claim result.hours.size == deepest.size
  claim every hour, rows in result.hours { has_levels(rows, levels, deepest[hour]) }
  claim every rows in result.hours { covers_each_level(areas, rows) }
  claim every hour, rows in result.hours { takes_turns(areas, levels, result.hours[..hour], rows) }
  claim result.dark_hours.size == levels.size + 1
    and are_counts_after(result.dark_hours, areas, result.hours)

  feeders = Feeders(areas)
  var hours = List<List<RotaRow>>()
  var dark_hours = List.filled(levels.size + 1, areas.map(area => Int(area.dark_hours)))
  for hour, cut in deepest {
    invariant hours.size == hour and are_counts_after(dark_hours, areas, hours)

    prove dark_hours == hours_by_level(areas, levels, hours)
    rows = fill_hour(feeders, dark_hours, level_cuts(levels, cut))
    add_hour(edit dark_hours, rows)
    hours.push(rows)
  }

  Rota { hours, dark_hours }
}

// The areas that are dark at the last of these rows.
pub spec fn dark_in(rows: [RotaRow]) -> [Size] { rows.flat_map(row => row.added.areas) }

// Raising the level never gives an area its power back.
pub proof fn stays_dark(rows: [RotaRow], at: Int, level: Int) {
  require 0 <= at < level <= rows.size
  claim every area in rows[at].added.areas { dark_in(rows[..level]).has(area) }
}

// Whichever level is declared for a simulated cut, that level has a row, and the control room isn't
// left short while an eligible area has power.
pub proof fn every_cut_is_met(
  areas: [Area],
  levels: Levels,
  deepest: Mw,
  rows: [RotaRow],
  level: Int,
  cut: Int,
) {
  require has_levels(rows, levels, deepest), covers_each_level(areas, rows)
  require 0 < cut <= deepest, 1 <= level <= levels.size + 1
  require level == 1 or levels[level - 2] < cut, level > levels.size or cut <= levels[level - 1]
  claim level <= rows.size
    and (cut <= rows[level - 1].shed_mw or turns.has_every_eligible(areas, dark_in(rows[..level])))
}

pub spec fn most_shed(rows: [RotaRow]) -> Int { rows.last()?.shed_mw else 0 }

pub proof fn last_row_sheds_most(areas: [Area], rows: [RotaRow]) {
  require covers_each_level(areas, rows)
  claim every at, row in rows { row.shed_mw <= most_shed(rows) } by {
    prove dark_in(rows) == dark_in(rows[..at + 1]) + dark_in(rows[at + 1..])
  }
}

pub spec fn has_levels(rows: [RotaRow], levels: [Depth], deepest: Int) -> Bool {
  are_level_cuts(rows.map(row => row.cut_mw), levels, deepest)
}

// Each level is sized on its limit, and the last level on the deepest cut. They end at the first
// that's enough for that cut.
spec fn are_level_cuts(cuts: [Mw], levels: [Depth], deepest: Int) -> Bool {
  cuts.size <= levels.size + 1 and (cuts.size == 0) == (deepest == 0) and every at, cut in cuts {
    cut == (if at < levels.size { levels[at] } else { deepest })
      and (deepest <= cut) == (at == cuts.size - 1)
  }
}

// With the lower levels' areas, each row covers its cut or says exactly how much it can't. It takes
// whole feeders, no area that's exempt or already dark, and no more feeders than it needs.
pub spec fn covers_each_level(areas: [Area], rows: [RotaRow]) -> Bool {
  every at, row in rows {
    turns.is_allowed(areas, dark_in(rows[..at + 1]))
      and turns.lists_feeders_together(areas, row.added.areas)
      and row.shed_mw == turns.shed(areas, dark_in(rows[..at + 1]))
      and turns.covers(areas, row.cut_mw, dark_in(rows[..at]), row.added)
  }
}

// Each row takes the areas with the fewest dark hours at its own level. A tie goes by each higher
// level in turn, reached or not.
pub spec fn takes_turns(
  areas: [Area],
  levels: [Depth],
  earlier: [List<RotaRow>],
  rows: [RotaRow],
) -> Bool {
  counts = hours_by_level(areas, levels, earlier)
  rows.size <= counts.size and every at, row in rows {
    turns.takes_fewest_first(areas, counts[at..], dark_in(rows[..at]), row.added.areas)
  }
}

spec fn hours_by_level(areas: [Area], levels: [Depth], hours: [List<RotaRow>]) -> [List<Int>] {
  range_list(0, levels.size + 1).map(at => hours_at(areas, hours, at + 1))
}

// Each area's entered hours, plus those in which it's dark at this level.
spec fn hours_at(areas: [Area], hours: [List<RotaRow>], level: Int) -> [Int] {
  require level >= 0

  range_list(0, areas.size).map(area => {
    areas[area].dark_hours + hours.count(rows => is_dark(rows, level, area))
  })
}

spec fn is_dark(rows: [RotaRow], level: Int, area: Size) -> Bool {
  require level >= 0

  dark_in(rows[..min(level, rows.size)]).has(area)
}

pub spec fn are_counts_after(
  dark_hours: [List<Int>],
  areas: [Area],
  hours: [List<RotaRow>],
) -> Bool {
  every at, counts in dark_hours { counts == hours_at(areas, hours, at + 1) }
}

// Returns the cut to cover at each level, from 1 up to the one that `deepest` is at.
fn level_cuts(levels: Levels, deepest: Mw) -> List<Mw> {
  claim are_level_cuts(result, levels, deepest)

  var cuts = List<Mw>()
  if deepest == 0 { return cuts }
  for limit in levels {
    cuts.push(limit)
    if deepest <= limit { return cuts }
  }

  cuts.push(deepest)
  cuts
}

fn fill_hour(feeders: Feeders, dark_hours: [List<Int>], cuts: [Mw]) -> List<RotaRow> {
  require cuts.size <= dark_hours.size
  claim result.map(row => row.cut_mw) == cuts and covers_each_level(feeders.areas, result)
  claim every at, row in result {
    turns.takes_fewest_first(
      feeders.areas,
      dark_hours[at..],
      dark_in(result[..at]),
      row.added.areas,
    )
  }

  areas = feeders.areas
  queues = level_queues(areas.size, dark_hours, cuts.size)
  var rows = List<RotaRow>(), dark = List<Size>()
  for at, cut_mw in cuts {
    invariant rows.size == at and dark == dark_in(rows) and turns.is_allowed(areas, dark)

    added = turns.fill_slot(feeders, queues[at], dark, cut_mw)
    dark.extend(added.areas)
    rows.push(RotaRow { cut_mw, shed_mw: turns.shed_mw(areas, dark), added })
  }

  rows
}

// Returns the queue of each level that's reached. It ranks from the last level down, so that a tie
// at one level keeps its order from the level above.
fn level_queues(area_count: Size, dark_hours: [List<Int>], reached: Size) -> List<Queue> {
  require reached <= dark_hours.size
  claim result.size == reached and every at, queue in result { queue.counts == dark_hours[at..] }

  if reached == 0 { return [] }
  var queues = List.filled(reached, Queue(0)), queue = Queue(area_count)
  for at, hours in reverse dark_hours {
    invariant queue.counts == dark_hours[at..]

    queue = queue.ranked_by(hours)
    if at < reached { queues[at] = queue }
  }

  queues
}

// An area's hour counts at the level that added it and at every higher one, reached or not.
fn add_hour(edit dark_hours: [List<Int>], rows: [RotaRow]) {
  proved require every at in 0..rows.size { turns.is_distinct(dark_in(rows[..at + 1])) }
  claim every at, counts in dark_hours {
    before = (old dark_hours)[at]
    counts.size == before.size
      and every area, count in counts { count == before[area] + Int(is_dark(rows, at + 1, area)) }
  }

  var dark = List<Size>()
  for at, edit counts in dark_hours {
    invariant dark == dark_in(rows[..min(at, rows.size)])

    if rows.get(at) is some(row) { dark.extend(row.added.areas) }
    turns.add_hour(edit counts, dark)
  }
}
