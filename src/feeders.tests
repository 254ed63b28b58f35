test "only a feeder's name joins areas, however it's spelled" {
  found = Feeders([
    Area { name: "Old Town", mw: 1, feeder: "North 1" },
    Area { name: "Millbrook", mw: 1, feeder: "North1" },
    Area { name: "Eastfield", mw: 1, feeder: "Lakeside" },
    Area { name: "Lakeside", mw: 1 },
    Area { name: "Docks", mw: 1, feeder: " north  1" },
    Area { name: "Westmoor", mw: 1 },
  ])

  expect List.filled_by(6, at => copy found.switched_with(at))
    == [[0, 4], [1], [2], [3], [0, 4], [5]]
}

test "no area on an exempt area's feeder is eligible, whether it's listed before or after" {
  found = Feeders([
    Area { name: "Docks", mw: 1, feeder: "Harbor" },
    Area { name: "Hospital", mw: 1, exempt: true, feeder: "harbor" },
    Area { name: "Millbrook", mw: 1, feeder: "Harbor" },
    Area { name: "Waterworks", mw: 1, exempt: true },
    Area { name: "Old Town", mw: 1, feeder: "Waterworks" },
    Area { name: "Lakeside", mw: 1 },
  ])

  expect found.eligible == [false, false, false, false, true, true]
}
