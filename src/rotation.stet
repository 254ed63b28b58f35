// Shares the expected cuts among areas, an hour at a time.
part proofs/rotation

import ./feeders { Feeders, are_joined, is_eligible }
import ./grid { Area, Mw }
import ./turns { Queue, is_not_behind }

// The areas that go dark in one hour, by their positions, in the order that their turns came.
// Each turn brings the rest of its feeder. `uncovered_mw` is what's left of the cut once every
// eligible area is dark.
pub data Slot { areas: List<Size>, uncovered_mw: Int }

// It has a slot for each hour, and each area's dark hours at the end, including earlier weeks'.
pub data Rotation { slots: List<Slot>, dark_hours: List<Int> }

pub fn draft(areas: [Area], cuts: [Mw]) -> Rotation {
  claim result.slots.size == cuts.size
  claim every slot in result.slots { is_allowed(areas, slot.areas) }
  claim every slot in result.slots { lists_feeders_together(areas, slot.areas) }
  claim every hour, slot in result.slots {
    takes_fewest_first(areas, [hours_after(areas, result.slots[..hour])], [], slot.areas)
  }

  claim every hour, slot in result.slots { covers(areas, cuts[hour], [], slot) }
  claim result.dark_hours == hours_after(areas, result.slots)

  wiring = Feeders(areas)
  var slots = List<Slot>(), dark_hours = areas.map(area => Int(area.dark_hours))
  for hour, cut in cuts {
    invariant slots.size == hour and dark_hours == hours_after(areas, slots)

    slot = fill_slot(wiring, Queue(areas.size).ranked_by(dark_hours), [], cut)
    add_hour(edit dark_hours, slot.areas)
    slots.push(slot)
  }

  Rotation { slots, dark_hours }
}

// No exempt area is dark, none is listed twice, and no feeder is partly dark.
pub spec fn is_allowed(areas: [Area], dark: [Size]) -> Bool {
  (every area in dark { area < areas.size and not areas[area].exempt })
    and is_distinct(dark)
    and has_whole_feeders(areas, dark)
}

spec fn has_whole_feeders(areas: [Area], dark: [Size]) -> Bool {
  every area in dark {
    every other in 0..areas.size {
      if are_joined(areas, area, other) { dark.has(other) }
    }
  }
}

// Opening the breaker of an area that the plan names never cuts an exempt one.
pub proof fn no_exempt_area_loses_power(areas: [Area], dark: [Size]) {
  require is_allowed(areas, dark)
  claim every area in dark { is_eligible(areas, area) }
}

// The area at this place went dark on its own turn, and not with the one before it.
spec fn is_turn(areas: [Area], dark: [Size], at: Int) -> Bool {
  require 0 <= at < dark.size

  at == 0 or not are_joined(areas, dark[at - 1], dark[at])
}

// The rest of a feeder comes straight after the area whose turn it was, in the order of `areas`.
pub spec fn lists_feeders_together(areas: [Area], dark: [Size]) -> Bool {
  every later in 0..dark.size {
    every earlier in 0..later {
      if are_joined(areas, dark[earlier], dark[later]) {
        not is_turn(areas, dark, later)
          and (is_turn(areas, dark, earlier) or dark[earlier] < dark[later])
      }
    }
  }
}

pub spec fn is_distinct(dark: [Size]) -> Bool {
  every later in 0..dark.size {
    every earlier in 0..later { dark[earlier] != dark[later] }
  }
}

// When an area's turn comes, it's behind no eligible area that still has power. The areas in `kept`
// were dark before the first turn.
pub spec fn takes_fewest_first(
  areas: [Area],
  counts: [List<Int>],
  kept: [Size],
  dark: [Size],
) -> Bool {
  every turn, area in dark {
    area < areas.size and every other in 0..areas.size {
      not is_turn(areas, dark, turn)
        or not is_eligible(areas, other)
        or kept.has(other)
        or dark[..turn].has(other)
        or is_not_behind(counts, area, other)
    }
  }
}

// Feeders are added until the cut is covered and no further, or until no eligible area is left.
pub spec fn covers(areas: [Area], cut: Int, kept: [Size], slot: Slot) -> Bool {
  slot.uncovered_mw == max(cut - shed(areas, kept + slot.areas), 0)
    and needs_every_turn(areas, cut, kept, slot.areas)
    and (slot.uncovered_mw == 0 or has_every_eligible(areas, kept + slot.areas))
}

spec fn needs_every_turn(areas: [Area], cut: Int, kept: [Size], dark: [Size]) -> Bool {
  every at in 0..dark.size {
    if is_turn(areas, dark, at) { shed(areas, kept + dark[..at]) < cut }
  }
}

pub spec fn has_every_eligible(areas: [Area], dark: [Size]) -> Bool {
  every at in 0..areas.size { not is_eligible(areas, at) or dark.has(at) }
}

pub spec fn shed(areas: [Area], dark: [Size]) -> Int {
  dark.sum(area => if area < areas.size { areas[area].mw } else { 0 })
}

spec fn hours_after(areas: [Area], slots: [Slot]) -> [Int] {
  range_list(0, areas.size)
    .map(at => areas[at].dark_hours + slots.count(slot => slot.areas.has(at)))
}

pub fn shed_mw(areas: [Area], dark: [Size]) -> Int { dark.sum(area => Int(areas[area].mw)) }

pub fn add_hour(edit dark_hours: [Int], dark: [Size]) {
  proved require is_distinct(dark)
  claim every at in 0..dark_hours.size {
    dark_hours[at] == (old dark_hours)[at] + if dark.has(at) { 1 } else { 0 }
  }

  for area in dark { dark_hours[area] += 1 }
}

// Returns the areas that a cut needs besides those in `kept`, which are already dark.
pub fn fill_slot(wiring: Feeders, queue: Queue, kept: [Size], cut: Mw) -> Slot {
  require queue.areas.size == wiring.areas.size
  proved require is_allowed(wiring.areas, kept)
  claim is_allowed(wiring.areas, kept + result.areas)
  claim lists_feeders_together(wiring.areas, result.areas)
  claim takes_fewest_first(wiring.areas, queue.counts, kept, result.areas)
  claim covers(wiring.areas, cut, kept, result)

  areas = wiring.areas
  var needed = cut - shed_mw(areas, kept)
  if needed <= 0 { return Slot { areas: [], uncovered_mw: 0 } }
  var waiting = wiring.eligible, added = List<Size>()
  added.reserve(areas.size)
  for done, area in kept {
    invariant are_waiting(areas, kept[..done], waiting)

    waiting[area] = false
  }

  for place, next in queue.areas {
    invariant needed > 0 and needed == cut - shed(areas, kept + added)
    invariant are_waiting(areas, kept + added, waiting)
    invariant every earlier in 0..place { not waiting[queue.areas[earlier]] }

    // The rules hold after every turn, and each has its lemma below.
    invariant is_allowed(areas, kept + added)
      and lists_feeders_together(areas, added)
      and takes_fewest_first(areas, queue.counts, kept, added)
      and needs_every_turn(areas, cut, kept, added)

    if not waiting[next] { continue }
    spec before = added
    spec was_waiting = waiting

    needed -= take_turn(wiring, next, edit waiting, edit added)
    spec taken = added[before.size..]
    prove added == before + taken
    proof turn_is_allowed(areas, kept + before, next, taken)
    proof turn_is_listed_together(areas, kept, before, next, taken)
    proof turn_is_fair(areas, queue.counts, kept, before, next, taken, was_waiting)
    proof turn_is_needed(areas, cut, kept, before, next, taken)
    if needed <= 0 { break }
  }

  // Without a copy, the list would keep room for every area, in each of the rota's rows.
  Slot { areas: copy added[..], uncovered_mw: max(needed, 0) }
}

// Adds an area and then the rest of its feeder, and returns the MW that they shed.
fn take_turn(wiring: Feeders, next: Size, edit waiting: [Bool], edit added: List<Size>) -> Int {
  spec start = (old added).size
  claim (old added).is_prefix_of(added)
    and is_turn_of(wiring.areas, next, added[start..])
    and result == shed(wiring.areas, added[start..])
    and every at, is_waiting in waiting {
      is_waiting == ((old waiting)[at] and not added[start..].has(at))
    }

  var total = 0
  added.push(next)
  group = wiring.switched_with(next)
  for done, area in group {
    invariant added == old added + [next] + without(group[..done], next)
    invariant total == shed(wiring.areas, group[..done])
    invariant every at, is_waiting in waiting {
      is_waiting == ((old waiting)[at] and not group[..done].has(at))
    }

    waiting[area] = false
    total += wiring.areas[area].mw
    if area != next { added.push(area) }
  }

  proof moving_one_first(wiring.areas, next, group)
  total
}
