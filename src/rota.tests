import random
import ./plain
import ./samples { SmallCut }

test "it matches a plain rota" (seed: u64, deepest: List<SmallCut>) {
  var rng = random.new(seed), power_grid = samples.steady_grid()
  power_grid.areas = samples.areas(edit rng, 5)
  power_grid.levels_mw = List.filled_by(16, at => grid.Depth(at + 1)).filter(_ => rng.chance(0.2))
  expect Rota(power_grid.areas, power_grid.levels_mw, deepest.map(cut => Mw(cut)))
    == plain.rota_of(power_grid, deepest.map(cut => Int(cut)))
}

test "a level is sized on its limit, and the last one on the deepest cut" {
  expect [0, 1, 10, 11, 20, 21].map(deepest => level_cuts([10, 20], deepest))
    == [[], [10], [10], [10, 20], [10, 20], [10, 20, 21]]
  expect level_cuts([], 7) == [7]
}

test "an hour at level 2 puts off an area's turn at level 1, but doesn't spare it" {
  areas = [
    Area { name: "Hospital", mw: 50, exempt: true },
    Area { name: "North", mw: 10 },
    Area { name: "South", mw: 10 },
    Area { name: "West", mw: 10 },
  ]
  rota = Rota(areas, [10, 20], [20, 20, 10])
  expect rota.hours.map(rows => rows.map(row => row.added.areas)) == [[[1], [2]], [[3], [1]], [[2]]]
  expect rota.dark_hours == [[0, 1, 1, 1], [0, 2, 2, 1], [0, 2, 2, 1]]
}
