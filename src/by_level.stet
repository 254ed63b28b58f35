// Works out all that --by-level prints.
part proofs/by_level

import ./counting { Weeks }
import ./grid { Area, Grid, Mw, Rule, hours_per_week }
import ./rota { Rota, Row }
import ./survey { Survey }
import ./timetable { Stretch }

pub data Plan { survey: Survey, rota: Rota, timetable: List<List<Stretch>> }

// The rota has the hours that have an expected cut, as the draft would.
pub fn plan(power_grid: Grid, rule: Rule, expected_cuts: [Mw], weeks: Weeks, seed: u64) -> Plan {
  claim result.timetable.size == power_grid.areas.size
  claim every area, stretches in result.timetable {
    timetable.is_timetable_of(stretches, result.rota.hours, area)
  }

  // An hour's last row either covers its deepest cut, or sheds every eligible area. So what lies
  // beyond it is what lies beyond all of those areas, which can be counted before there's a rota.
  areas = power_grid.areas
  eligible_mw = areas.sum(area => if area.exempt { 0 } else { area.mw })
  covered_mw: List<Size> = expected_cuts.map(cut => if cut > 0 { eligible_mw } else { 0 })
  found = survey.run(power_grid, rule, covered_mw, weeks, seed)

  deepest: List<Mw> = List.filled_by(hours_per_week, hour => {
    if expected_cuts[hour] > 0 { found.hours[hour].deepest } else { 0 }
  })

  drafted = rota.draft(areas, power_grid.levels_mw, deepest)
  prove every rows in drafted.hours { timetable.adds_each_once(rows) } by {
    nobody_is_added_twice(areas, rows)
  }

  Plan { timetable: timetable.by_area(areas.size, drafted.hours), survey: found, rota: drafted }
}
