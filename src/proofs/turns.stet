part of turns

spec fn are_waiting(areas: [Area], dark: [Size], waiting: [Bool]) -> Bool {
  waiting.size == areas.size and every at, is_waiting in waiting {
    is_waiting == (is_eligible(areas, at) and not dark.has(at))
  }
}

// `taken` is `next`, and then the rest of its feeder in order.
spec fn is_turn_of(areas: [Area], next: Size, taken: [Size]) -> Bool {
  taken.size > 0
    and taken[0] == next
    and (every area in taken { area < areas.size and are_joined(areas, next, area) })
    and (every area in 0..areas.size {
      if are_joined(areas, next, area) { taken.has(area) }
    })
    and every later in 1..taken.size {
      taken[later] != next and every earlier in 1..later { taken[earlier] < taken[later] }
    }
}

spec fn without(group: [Size], next: Size) -> [Size] { group.filter(area => area != next) }

proof fn moving_one_first(areas: [Area], next: Size, group: [Size]) {
  require next < areas.size, is_feeder_of(areas, next, group)

  spec taken = [next] + without(group, next)
  claim every area: Size { taken.has(area) == group.has(area) }
  claim is_turn_of(areas, next, taken)
  claim shed(areas, taken) == shed(areas, group)

  prove are_joined(areas, next, next) and group.has(next)
}

proof fn turn_is_allowed(areas: [Area], dark: [Size], next: Size, taken: [Size]) {
  require is_allowed(areas, dark), is_turn_of(areas, next, taken)
  require is_eligible(areas, next), not dark.has(next)
  claim is_allowed(areas, dark + taken)
}

proof fn turn_is_listed_together(
  areas: [Area],
  kept: [Size],
  before: [Size],
  next: Size,
  taken: [Size],
) {
  require lists_feeders_together(areas, before), is_turn_of(areas, next, taken)
  require has_whole_feeders(areas, kept + before), not (kept + before).has(next)
  claim lists_feeders_together(areas, before + taken)
}

proof fn turn_is_fair(
  areas: [Area],
  counts: [List<Int>],
  kept: [Size],
  before: [Size],
  next: Size,
  taken: [Size],
  waiting: [Bool],
) {
  require takes_fewest_first(areas, counts, kept, before), is_turn_of(areas, next, taken)
  require are_waiting(areas, kept + before, waiting)
  require every other, is_waiting in waiting {
    if is_waiting { goes_no_later(counts, next, other) }
  }

  claim takes_fewest_first(areas, counts, kept, before + taken)
}

proof fn turn_is_needed(
  areas: [Area],
  cut: Int,
  kept: [Size],
  before: [Size],
  next: Size,
  taken: [Size],
) {
  require needs_every_turn(areas, cut, kept, before), is_turn_of(areas, next, taken)
  require shed(areas, kept + before) < cut
  claim needs_every_turn(areas, cut, kept, before + taken)
}
