import random
import ./plain
import ./samples { SmallCut }

// The numbers are small, so that ties, exact fits and cuts that can't be covered are common.
type Small = Int where 0 <= it <= 4
data SmallArea { size: Small, exempt: Bool, dark_hours: Small }

fn areas_of(small_areas: [SmallArea]) -> List<Area> {
  List.filled_by(small_areas.size, at => Area {
    name: "area {at}",
    mw: 1 + small_areas[at].size,
    exempt: small_areas[at].exempt,
    dark_hours: u32(small_areas[at].dark_hours),
  })
}

test "it matches a plain draft" (small_areas: List<SmallArea>, cuts: List<SmallCut>) {
  areas = areas_of(small_areas)
  expect Draft(areas, cuts.map(cut => Mw(cut))) == plain.draft_of(areas, cuts.map(cut => Int(cut)))
}

test "it matches a plain draft when areas share feeders" (seed: u64, cuts: List<SmallCut>) {
  var rng = random.new(seed)
  areas = samples.areas(edit rng, 5)
  expect Draft(areas, cuts.map(cut => Mw(cut))) == plain.draft_of(areas, cuts.map(cut => Int(cut)))
}

// These areas have no feeders. One that shares a feeder also goes dark on the others' turns.
test "the gap between two eligible areas never grows beyond an hour" (
  small_areas: List<SmallArea>,
  cuts: List<SmallCut>,
) {
  after = Draft(areas_of(small_areas), cuts.map(cut => Mw(cut))).dark_hours
  for a, one in small_areas {
    for b, other in small_areas {
      if one.exempt or other.exempt { continue }
      expect after[a] - after[b] <= max(one.dark_hours - other.dark_hours, 1)
    }
  }
}

test "areas take turns, and a cut that's too deep for them spares the exempt one" {
  areas = [
    Area { name: "Hospital", mw: 50, exempt: true },
    Area { name: "North", mw: 10, dark_hours: 1 },
    Area { name: "South", mw: 10 },
  ]
  draft = Draft(areas, [0, 10, 10, 11, 25])
  expect draft.slots.map(slot => slot.areas) == [[], [2], [1], [2, 1], [2, 1]]
  expect draft.slots.map(slot => slot.uncovered_mw) == [0, 0, 0, 0, 5]
  expect draft.dark_hours == [0, 4, 3]
}

test "with no areas, all of a cut is uncovered" {
  expect Draft([], [7]).slots == [Slot { areas: [], uncovered_mw: 7 }]
}
