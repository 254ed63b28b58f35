// Works out all that --by-level prints.
part proofs/by_level

import ./counting { Weeks }
import ./feeders
import ./grid { Area, Depth, Grid, Mw, Rule, hours_per_week }
import ./rota { Rota, RotaRow }
import ./survey { Survey }
import ./timetable { Stretch }
import ./turns

pub data Plan { survey: Survey, rota: Rota, timetable: List<List<Stretch>> }

// The rota has the hours that have an expected cut, as the draft would.
pub fn plan(power_grid: Grid, rule: Rule, expected_cuts: [Mw], weeks: Weeks, seed: u64) -> Plan {
  require expected_cuts.size == hours_per_week

  // The figures are the model's, and what lies beyond is measured from the rota's own "Shed MW".
  claim result.survey.drawn.size == weeks
  claim result.survey.is_of(power_grid, rule, result.rota.hours.map(rows => rota.most_shed(rows)))

  claim result.rota.hours.size == hours_per_week
    and result.survey.hours.size == hours_per_week
    and every hour, rows in result.rota.hours {
      if expected_cuts[hour] == 0 {
        rows.size == 0
      } else {
        rota.has_levels(rows, power_grid.levels_mw, result.survey.hours[hour].deepest)
      }
    }

  claim every hour, rows in result.rota.hours {
    rota.covers_each_level(power_grid.areas, rows)
      and rota.takes_turns(power_grid.areas, power_grid.levels_mw, result.rota.hours[..hour], rows)
  }

  claim result.rota.dark_hours.size == power_grid.levels_mw.size + 1
  claim rota.are_counts_after(result.rota.dark_hours, power_grid.areas, result.rota.hours)
  claim result.timetable.size == power_grid.areas.size
  claim every area, stretches in result.timetable {
    timetable.is_timetable_of(stretches, result.rota.hours, area)
  }

  // An hour's last row either covers its deepest cut, or sheds every eligible area. So what lies
  // beyond it is what lies beyond all of those areas, which can be counted before there's a rota.
  areas = power_grid.areas
  eligible_mw = feeders.eligible_mw(areas)
  covered_mw: List<Size> = expected_cuts.map(cut => if cut > 0 { eligible_mw } else { 0 })
  found = survey.run(power_grid, rule, covered_mw, weeks, seed)

  deepest: List<Mw> = List.filled_by(hours_per_week, hour => {
    if expected_cuts[hour] > 0 { found.hours[hour].deepest } else { 0 }
  })

  week_rota = Rota(areas, power_grid.levels_mw, deepest)
  prove every rows in week_rota.hours { timetable.adds_each_once(rows) } by {
    nobody_is_added_twice(areas, rows)
  }

  spec shed_mw = week_rota.hours.map(rows => rota.most_shed(rows))
  prove every hour in 0..hours_per_week {
    min(shed_mw[hour], found.hours[hour].deepest)
      == min(covered_mw[hour], found.hours[hour].deepest)
  } by {
    sheds_enough_or_all(areas, power_grid.levels_mw, deepest[hour], week_rota.hours[hour])
  }

  proof survey.spare_cover_is_ignored(found, power_grid, rule, covered_mw, shed_mw)
  Plan { timetable: timetable.by_area(areas.size, week_rota.hours), survey: found, rota: week_rota }
}
