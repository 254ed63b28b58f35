test "areas that are already dark count toward a cut, and aren't taken again" {
  areas = List.filled_by(3, at => Area { name: "area {at}", mw: 10 })
  feeders = Feeders(areas)
  queue = Queue(3).ranked_by([0, 2, 1])
  expect fill_slot(feeders, queue, [0], 10) == Slot { areas: [], uncovered_mw: 0 }
  expect fill_slot(feeders, queue, [0], 11) == Slot { areas: [2], uncovered_mw: 0 }
  expect fill_slot(feeders, queue, [0], 35) == Slot { areas: [2, 1], uncovered_mw: 5 }
}
