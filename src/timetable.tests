import ./turns { Slot }

// Returns an hour's rows, given the areas that each level adds.
fn rows_of(levels: [List<Size>]) -> List<RotaRow> {
  levels.map(areas => RotaRow { cut_mw: 1, shed_mw: 1, added: Slot { areas, uncovered_mw: 0 } })
}

test "a stretch ends at a gap or a change of level, and an area that isn't added has none" {
  hours = [rows_of([[0], [2]]), rows_of([[2, 0]]), [], rows_of([[0], [], [2]])]
  expect by_area(3, hours).map(all => all.map(each => (each.from, each.until, each.level)))
    == [[(0, 2, 1), (3, 4, 1)], [], [(0, 1, 2), (1, 2, 1), (3, 4, 3)]]
}

test "a stretch runs across midnight, but not from Sunday to Monday" {
  var hours = List.filled(168, List<RotaRow>())
  for hour in [0, 23, 24, 167] { hours[hour] = rows_of([[0]]) }
  expect by_area(1, hours)[0].map(each => (each.from, each.until)) == [(0, 1), (23, 25), (167, 168)]
}
