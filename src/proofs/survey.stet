part of survey

proof fn uncut_weeks_add_nothing(
  survey: Survey,
  power_grid: Grid,
  covered_mw: [Size],
  weeks: [List<Int>],
  uncut: [List<Int>],
) {
  require every week in uncut {
    every cut in week { cut == 0 }
  }

  require survey.has_counted(power_grid, covered_mw, weeks + uncut)
  claim survey.has_counted(power_grid, covered_mw, weeks)

  prove every week in uncut { beyond(week, covered_mw) == 0 }
  prove every hour, depths in survey.hours { depths.are_of(power_grid, cuts_in(weeks, hour)) } by {
    prove cuts_in(weeks + uncut, hour) == cuts_in(weeks, hour) + cuts_in(uncut, hour)
    prove every level: Int { count_above(power_grid, level, cuts_in(uncut, hour)) == 0 }
  }
}

// It makes no difference how far an hour is covered past its deepest cut.
pub proof fn spare_cover_is_ignored(
  survey: Survey,
  power_grid: Grid,
  rule: Rule,
  covered_mw: [Int],
  other_mw: [Int],
) {
  require survey.is_of(power_grid, rule, covered_mw)
  require every hour, depths in survey.hours {
    min(item(covered_mw, hour), depths.deepest) == min(item(other_mw, hour), depths.deepest)
  }

  claim survey.is_of(power_grid, rule, other_mw)

  weeks = survey.cuts(power_grid, rule)
  prove every at, week in weeks { beyond(week, covered_mw) == beyond(week, other_mw) } by {
    prove every hour, depths in survey.hours { item(week, hour) <= depths.deepest } by {
      prove cuts_in(weeks, hour)[at] == item(week, hour)
    }
  }
}
