// Rearranges the rota by area, so that residents can look up their own hours.
import ./rota { Row }

// The hours from one up to another, in all of which an area is added at the same level.
pub data Stretch { from: Size, until: Size, level: Size }

// Returns each area's stretches, in time order.
pub fn by_area(area_count: Size, hours: [List<Row>]) -> List<List<Stretch>> {
  var timetable = List.filled(area_count, List<Stretch>())
  for hour, rows in hours {
    levels = levels_added(area_count, rows)
    for area, edit stretches in timetable { add_hour(edit stretches, hour, levels[area]) }
  }

  timetable
}

// Returns the level at which one hour's rows add each area, if they do.
fn levels_added(area_count: Size, rows: [Row]) -> List<Size?> {
  var levels: List<Size?> = List.filled(area_count, none)
  for at, row in rows {
    for area in row.added.areas { levels[area] = at + 1 }
  }

  levels
}

fn add_hour(edit stretches: List<Stretch>, hour: Size, added_at: Size?) {
  level = added_at else return
  if stretches.last() is some(last) and last.until == hour and last.level == level {
    stretches[stretches.size - 1].until = hour + 1
  } else {
    stretches.push(Stretch { from: hour, until: hour + 1, level })
  }
}
