test "the peak comes every day, and stops before its last hour" {
  peak = Peak { from: 17, until: 21 }
  expect [16, 17, 20, 21, 24 + 17, 167].filter(hour => peak.has(hour)) == [17, 20, 24 + 17]
}

fn hours_in(peak: Peak) -> List<Int> {
  List.filled_by(hours_per_week, hour => hour).filter(hour => peak.has(hour))
}

test "a peak past midnight has the week's first hours and its last" {
  night = hours_in(Peak { from: 22, until: 2 })
  expect night.first_items(7) == [0, 1, 22, 23, 24, 25, 46]
  expect night.last_items(3) == [145, 166, 167]
  expect hours_in(Peak { from: 20, until: 0 }) == hours_in(Peak { from: 20, until: 24 })
  expect hours_in(Peak { from: 0, until: 24 }).size == 168
}
