import random
import ./names { retyped }

test "only a feeder's name joins areas, however it's spelled" {
  found = Feeders([
    Area { name: "Old Town", mw: 1, feeder: "North 1" },
    Area { name: "Millbrook", mw: 1, feeder: "North1" },
    Area { name: "Eastfield", mw: 1, feeder: "Lakeside" },
    Area { name: "Lakeside", mw: 1 },
    Area { name: "Docks", mw: 1, feeder: " north  1" },
    Area { name: "Westmoor", mw: 1 },
  ])

  expect List.filled_by(6, at => copy found.switched_with(at))
    == [[0, 4], [1], [2], [3], [0, 4], [5]]
}

test "two spellings are one feeder just when they'd be a repeated name" (seed: u64) {
  var rng = random.new(seed)
  for other in ["São Tomé 1", "Sao Tome 1", "São Tomé1", "São Tomé l"] {
    names = [retyped(edit rng, "São Tomé 1"), retyped(edit rng, other)]
    areas = List.filled_by(2, at => Area { name: "area {at}", mw: 1, feeder: Name(names[at]) })
    expect Feeders(areas).switched_with(0).has(1) == (other == "São Tomé 1")
  }
}

test "no area on an exempt area's feeder is eligible, whether it's listed before or after" {
  found = Feeders([
    Area { name: "Docks", mw: 1, feeder: "Harbor" },
    Area { name: "Hospital", mw: 1, exempt: true, feeder: "harbor" },
    Area { name: "Millbrook", mw: 1, feeder: "Harbor" },
    Area { name: "Waterworks", mw: 1, exempt: true },
    Area { name: "Old Town", mw: 1, feeder: "Waterworks" },
    Area { name: "Lakeside", mw: 1 },
  ])

  expect found.eligible == [false, false, false, false, true, true]
}
