// Rearranges the rota by area, so that residents can look up their own hours.
import ./rota { RotaRow }

// The hours from one up to another, in all of which an area is added at the same level.
pub data Stretch { from: Size, until: Size, level: Size }

// Returns each area's stretches, in time order.
pub fn by_area(area_count: Size, hours: [List<RotaRow>]) -> List<List<Stretch>> {
  proved require every rows in hours { adds_each_once(rows) }
  claim result.size == area_count
  claim every area, stretches in result { is_timetable_of(stretches, hours, area) }

  var timetable = List.filled(area_count, List<Stretch>())
  for hour, rows in hours {
    invariant every area, stretches in timetable { is_timetable_of(stretches, hours[..hour], area) }

    levels = levels_added(area_count, rows)
    for area, edit stretches in timetable { add_hour(edit stretches, hour, levels[area]) }
  }

  timetable
}

pub spec fn is_timetable_of(stretches: [Stretch], hours: [List<RotaRow>], area: Size) -> Bool {
  are_whole_runs(stretches, hours.size) and every hour, rows in hours {
    every level: Int {
      is_listed(stretches, hour, level) == is_added(rows, level, area)
    }
  }
}

// They're in time order, none is empty or goes past `end`, and no two could be joined.
spec fn are_whole_runs(stretches: [Stretch], end: Int) -> Bool {
  (every stretch in stretches { stretch.from < stretch.until <= end })
    and every later, next in stretches {
      every earlier in 0..later {
        last = stretches[earlier]
        last.until < next.from or last.until == next.from and last.level != next.level
      }
    }
}

spec fn is_listed(stretches: [Stretch], hour: Int, level: Int) -> Bool {
  any stretch in stretches {
    stretch.from <= hour < stretch.until and stretch.level == level
  }
}

spec fn is_added(rows: [RotaRow], level: Int, area: Size) -> Bool {
  1 <= level <= rows.size and rows[level - 1].added.areas.has(area)
}

spec fn is_level(found: Size?, level: Int) -> Bool { found is some(its) and its == level }

pub spec fn adds_each_once(rows: [RotaRow]) -> Bool {
  every higher, row in rows {
    every lower in 0..higher {
      every area in row.added.areas { not rows[lower].added.areas.has(area) }
    }
  }
}

// Returns the level at which one hour's rows add each area, if they do.
fn levels_added(area_count: Size, rows: [RotaRow]) -> List<Size?> {
  proved require adds_each_once(rows)
  claim result.size == area_count and every area, found in result {
    every level: Int { is_level(found, level) == is_added(rows, level, area) }
  }

  var levels: List<Size?> = List.filled(area_count, none)
  for at, row in rows {
    spec before = levels
    for turn, area in row.added.areas {
      invariant every other, found in levels {
        if row.added.areas[..turn].has(other) {
          is_level(found, at + 1)
        } else {
          found == before[other]
        }
      }

      levels[area] = at + 1
    }
  }

  levels
}

fn add_hour(edit stretches: List<Stretch>, hour: Size, added_at: Size?) {
  proved require are_whole_runs(stretches, hour)
  claim are_whole_runs(stretches, hour + 1)
  claim every level: Int {
    is_listed(stretches, hour, level) == is_level(added_at, level)
  }

  claim every earlier in 0..hour {
    every level: Int {
      is_listed(stretches, earlier, level) == is_listed(old stretches, earlier, level)
    }
  }

  level = added_at else return
  if stretches.last() is some(last) and last.until == hour and last.level == level {
    stretches[stretches.size - 1].until = hour + 1
  } else {
    stretches.push(Stretch { from: hour, until: hour + 1, level })
  }
}
