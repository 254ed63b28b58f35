test "an expected cut is the mean, rounded up, in an hour whose cut is likely enough" {
  var tally = Tally([])
  tally.cut_by_hour[..4].copy_from([1, 8, 9, 40])
  tally.weeks_cut_by_hour[..4].copy_from([1, 2, 3, 4])
  expect tally.expected_cuts(4, 0)[..5] == [1, 2, 3, 10, 0]
  expect tally.expected_cuts(4, 50)[..5] == [0, 2, 3, 10, 0]
  expect tally.expected_cuts(4, 51)[..5] == [0, 0, 3, 10, 0]
  expect tally.expected_cuts(4, 100)[..5] == [0, 0, 0, 10, 0]
}
