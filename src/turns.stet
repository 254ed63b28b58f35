// How areas take turns to cover one cut, in the draft and in the rota alike.
part proofs/turns

import ./feeders { Feeders, are_joined, is_eligible, is_feeder_of }
import ./grid { Area, Mw }

// The areas that go dark in one hour, by their positions, in the order that their turns came.
// Each turn brings the rest of its feeder. `uncovered_mw` is what's left of the cut once every
// eligible area is dark.
pub data Slot { areas: List<Size>, uncovered_mw: Int }

// The order in which areas take their turns. It has every area's position once, including those
// that can't be cut. `counts` has the dark hours that it was ranked by, with the latest first.
pub type Queue { pub readonly areas: List<Size>, pub readonly counts: ProofOnly<List<List<Int>>> }
  claim every area: Size { @areas.has(area) == (area < @areas.size) }
  claim every later in 0..@areas.size {
    every earlier in 0..=later { goes_no_later(@counts, @areas[earlier], @areas[later]) }
  }

// Each of `counts` has every area's dark hours. The first count in which two areas differ decides,
// for the one with fewer. If they never differ, the one listed first goes first.
pub spec fn goes_no_later(counts: [List<Int>], area: Size, other: Size) -> Bool {
  hours = counts.first() else return area <= other
  area < hours.size
    and other < hours.size
    and (hours[area] < hours[other]
      or hours[area] == hours[other] and goes_no_later(counts[1..], area, other))
}

// It starts in the order listed.
pub fn Queue.new(size: Size) -> Queue {
  claim result.areas.size == size and result.counts.size == 0

  Queue { areas: List.filled_by(size, at => at), counts: proof_only([]) }
}

// Puts the areas with the fewest dark hours first. Those that tie keep the order that they had.
pub fn Queue.ranked_by(take self, dark_hours: [Int]) -> Queue {
  require dark_hours.size == @areas.size
  claim result.areas.size == dark_hours.size and result.counts == [dark_hours] + old @counts

  @areas.sort_by_int(area => dark_hours[area])
  @counts = proof_only([dark_hours] + @counts)
  self
}

// No exempt area is dark, none is listed twice, and no feeder is partly dark.
pub spec fn is_allowed(areas: [Area], dark: [Size]) -> Bool {
  (every area in dark { area < areas.size and not areas[area].exempt })
    and is_distinct(dark)
    and has_whole_feeders(areas, dark)
}

spec fn has_whole_feeders(areas: [Area], dark: [Size]) -> Bool {
  every area in dark {
    every other in 0..areas.size {
      if are_joined(areas, area, other) { dark.has(other) }
    }
  }
}

// Opening the breaker of an area that the plan names never cuts an exempt one.
pub proof fn no_exempt_area_loses_power(areas: [Area], dark: [Size]) {
  require is_allowed(areas, dark)
  claim every area in dark { is_eligible(areas, area) }
}

// The area at this place went dark on its own turn, and not with the one before it.
spec fn is_turn(areas: [Area], dark: [Size], at: Int) -> Bool {
  require 0 <= at < dark.size

  at == 0 or not are_joined(areas, dark[at - 1], dark[at])
}

// The rest of a feeder comes straight after the area whose turn it was, in the order of `areas`.
pub spec fn lists_feeders_together(areas: [Area], dark: [Size]) -> Bool {
  every later in 0..dark.size {
    every earlier in 0..later {
      if are_joined(areas, dark[earlier], dark[later]) {
        not is_turn(areas, dark, later)
          and (is_turn(areas, dark, earlier) or dark[earlier] < dark[later])
      }
    }
  }
}

pub spec fn is_distinct(dark: [Size]) -> Bool {
  every later in 0..dark.size {
    every earlier in 0..later { dark[earlier] != dark[later] }
  }
}

// When an area's turn comes, no eligible area that still has power should have gone first. The
// areas in `kept` were dark before the first turn.
pub spec fn takes_fewest_first(
  areas: [Area],
  counts: [List<Int>],
  kept: [Size],
  dark: [Size],
) -> Bool {
  every turn, area in dark {
    area < areas.size and every other in 0..areas.size {
      not is_turn(areas, dark, turn)
        or not is_eligible(areas, other)
        or kept.has(other)
        or dark[..turn].has(other)
        or goes_no_later(counts, area, other)
    }
  }
}

// Feeders are added until the cut is covered and no further, or until no eligible area is left.
pub spec fn covers(areas: [Area], cut: Int, kept: [Size], slot: Slot) -> Bool {
  slot.uncovered_mw == max(cut - shed(areas, kept + slot.areas), 0)
    and needs_every_turn(areas, cut, kept, slot.areas)
    and (slot.uncovered_mw == 0 or has_every_eligible(areas, kept + slot.areas))
}

spec fn needs_every_turn(areas: [Area], cut: Int, kept: [Size], dark: [Size]) -> Bool {
  every at in 0..dark.size {
    if is_turn(areas, dark, at) { shed(areas, kept + dark[..at]) < cut }
  }
}

pub spec fn has_every_eligible(areas: [Area], dark: [Size]) -> Bool {
  every at in 0..areas.size { not is_eligible(areas, at) or dark.has(at) }
}

pub spec fn shed(areas: [Area], dark: [Size]) -> Int {
  dark.sum(area => if area < areas.size { areas[area].mw } else { 0 })
}

pub fn shed_mw(areas: [Area], dark: [Size]) -> Int { dark.sum(area => Int(areas[area].mw)) }

pub fn add_hour(edit dark_hours: [Int], dark: [Size]) {
  proved require is_distinct(dark)
  claim every at in 0..dark_hours.size {
    dark_hours[at] == (old dark_hours)[at] + if dark.has(at) { 1 } else { 0 }
  }

  for area in dark { dark_hours[area] += 1 }
}

// Returns the areas that a cut needs besides those in `kept`, which are already dark.
pub fn fill_slot(feeders: Feeders, queue: Queue, kept: [Size], cut: Mw) -> Slot {
  require queue.areas.size == feeders.areas.size
  proved require is_allowed(feeders.areas, kept)
  claim is_allowed(feeders.areas, kept + result.areas)
  claim lists_feeders_together(feeders.areas, result.areas)
  claim takes_fewest_first(feeders.areas, queue.counts, kept, result.areas)
  claim covers(feeders.areas, cut, kept, result)

  areas = feeders.areas
  var needed = cut - shed_mw(areas, kept)
  if needed <= 0 { return Slot { areas: [], uncovered_mw: 0 } }
  var waiting = feeders.eligible, added = List<Size>()
  added.reserve(areas.size)
  for done, area in kept {
    invariant are_waiting(areas, kept[..done], waiting)

    waiting[area] = false
  }

  for place, next in queue.areas {
    invariant needed > 0 and needed == cut - shed(areas, kept + added)
    invariant are_waiting(areas, kept + added, waiting)
    invariant every earlier in 0..place { not waiting[queue.areas[earlier]] }

    // The rules hold after every turn, and each has its lemma.
    invariant is_allowed(areas, kept + added)
      and lists_feeders_together(areas, added)
      and takes_fewest_first(areas, queue.counts, kept, added)
      and needs_every_turn(areas, cut, kept, added)

    if not waiting[next] { continue }
    spec before = added
    spec was_waiting = waiting

    needed -= take_turn(feeders, next, edit waiting, edit added)
    spec taken = added[before.size..]
    prove added == before + taken
    proof turn_is_allowed(areas, kept + before, next, taken)
    proof turn_is_listed_together(areas, kept, before, next, taken)
    proof turn_is_fair(areas, queue.counts, kept, before, next, taken, was_waiting)
    proof turn_is_needed(areas, cut, kept, before, next, taken)
    if needed <= 0 { break }
  }

  // Without a copy, the list would keep room for every area, in each of the rota's rows.
  Slot { areas: copy added[..], uncovered_mw: max(needed, 0) }
}

// Adds an area and then the rest of its feeder, and returns the MW that they shed.
fn take_turn(feeders: Feeders, next: Size, edit waiting: [Bool], edit added: List<Size>) -> Int {
  spec start = (old added).size
  claim (old added).is_prefix_of(added)
    and is_turn_of(feeders.areas, next, added[start..])
    and result == shed(feeders.areas, added[start..])
    and every at, is_waiting in waiting {
      is_waiting == ((old waiting)[at] and not added[start..].has(at))
    }

  var total = 0
  added.push(next)
  group = feeders.switched_with(next)
  for done, area in group {
    invariant added == old added + [next] + without(group[..done], next)
    invariant total == shed(feeders.areas, group[..done])
    invariant every at, is_waiting in waiting {
      is_waiting == ((old waiting)[at] and not group[..done].has(at))
    }

    waiting[area] = false
    total += feeders.areas[area].mw
    if area != next { added.push(area) }
  }

  proof moving_one_first(feeders.areas, next, group)
  total
}
