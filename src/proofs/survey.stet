part of survey

proof fn uncut_weeks_add_nothing(
  survey: Survey,
  power_grid: Grid,
  covered_mw: [Size],
  weeks: [List<Int>],
  uncut: [List<Int>],
) {
  require every week in uncut {
    every cut in week { cut == 0 }
  }

  require survey.has_counted(power_grid, covered_mw, weeks + uncut)
  claim survey.has_counted(power_grid, covered_mw, weeks)

  prove every week in uncut { beyond(week, covered_mw) == 0 }
  prove every hour, depths in survey.hours { depths.are_of(power_grid, cuts_in(weeks, hour)) } by {
    prove cuts_in(weeks + uncut, hour) == cuts_in(weeks, hour) + cuts_in(uncut, hour)
    prove every level: Int { count_above(power_grid, level, cuts_in(uncut, hour)) == 0 }
  }
}
