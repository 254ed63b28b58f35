// Shares the expected cuts among areas, an hour at a time.
import ./feeders { Feeders }
import ./grid { Area, Mw }

// The areas that go dark in one hour, by their positions, in the order that their turns came.
// Each turn brings the rest of its feeder. `uncovered_mw` is what's left of the cut once every
// eligible area is dark.
pub data Slot { areas: List<Size>, uncovered_mw: Int }

// It has a slot for each hour, and each area's dark hours at the end, including earlier weeks'.
pub data Rotation { slots: List<Slot>, dark_hours: List<Int> }

pub fn draft(areas: [Area], cuts: [Mw]) -> Rotation {
  claim result.slots.size == cuts.size
  claim every slot in result.slots { is_allowed(areas, slot.areas) }
  claim every hour, slot in result.slots {
    takes_fewest_first(areas, hours_after(areas, result.slots[..hour]), [], slot.areas)
  }

  claim every hour, slot in result.slots { covers(areas, cuts[hour], [], slot) }
  claim result.dark_hours == hours_after(areas, result.slots)

  wiring = Feeders(areas)
  var slots = List<Slot>(), dark_hours = areas.map(area => Int(area.dark_hours))
  for hour, cut in cuts {
    invariant slots.size == hour and dark_hours == hours_after(areas, slots)

    slot = fill_slot(areas, wiring, dark_hours, [], cut)
    add_hour(edit dark_hours, slot.areas)
    slots.push(slot)
  }

  Rotation { slots, dark_hours }
}

// No exempt area is dark, and none is listed twice.
pub spec fn is_allowed(areas: [Area], dark: [Size]) -> Bool {
  (every area in dark { area < areas.size and not areas[area].exempt }) and is_distinct(dark)
}

pub spec fn is_distinct(dark: [Size]) -> Bool {
  every later in 0..dark.size {
    every earlier in 0..later { dark[earlier] != dark[later] }
  }
}

// When an area's turn comes, no eligible area that still has power has had fewer dark hours, or as
// few and is listed before it. The areas in `kept` were dark before the first turn.
pub spec fn takes_fewest_first(
  areas: [Area],
  dark_hours: [Int],
  kept: [Size],
  dark: [Size],
) -> Bool {
  dark_hours.size == areas.size and every turn, area in dark {
    area < areas.size and every other in 0..areas.size {
      areas[other].exempt
        or kept.has(other)
        or dark[..turn].has(other)
        or is_not_behind(dark_hours, area, other)
    }
  }
}

spec fn is_not_behind(dark_hours: [Int], area: Size, other: Size) -> Bool {
  require area < dark_hours.size, other < dark_hours.size

  dark_hours[area] < dark_hours[other] or dark_hours[area] == dark_hours[other] and area <= other
}

// Areas are added until the cut is covered and no further, or until no eligible area is left.
pub spec fn covers(areas: [Area], cut: Int, kept: [Size], slot: Slot) -> Bool {
  slot.uncovered_mw == max(cut - shed(areas, kept + slot.areas), 0)
    and (slot.areas.size == 0 or shed(areas, kept + slot.areas[..slot.areas.size - 1]) < cut)
    and (slot.uncovered_mw == 0 or has_every_eligible(areas, kept + slot.areas))
}

pub spec fn has_every_eligible(areas: [Area], dark: [Size]) -> Bool {
  every at in 0..areas.size { areas[at].exempt or dark.has(at) }
}

pub spec fn shed(areas: [Area], dark: [Size]) -> Int {
  dark.sum(area => if area < areas.size { areas[area].mw } else { 0 })
}

spec fn hours_after(areas: [Area], slots: [Slot]) -> [Int] {
  range_list(0, areas.size)
    .map(at => areas[at].dark_hours + slots.count(slot => slot.areas.has(at)))
}

pub fn shed_mw(areas: [Area], dark: [Size]) -> Int { dark.sum(area => Int(areas[area].mw)) }

pub fn add_hour(edit dark_hours: [Int], dark: [Size]) {
  proved require is_distinct(dark)
  claim every at in 0..dark_hours.size {
    dark_hours[at] == (old dark_hours)[at] + if dark.has(at) { 1 } else { 0 }
  }

  for area in dark { dark_hours[area] += 1 }
}

// Returns the areas that a cut needs besides those in `kept`, which are already dark.
pub fn fill_slot(areas: [Area], wiring: Feeders, dark_hours: [Int], kept: [Size], cut: Mw) -> Slot {
  require dark_hours.size == areas.size
  proved require is_allowed(areas, kept)
  claim is_allowed(areas, kept + result.areas)
  claim takes_fewest_first(areas, dark_hours, kept, result.areas)
  claim covers(areas, cut, kept, result)

  var needed = cut - shed_mw(areas, kept)
  if needed <= 0 { return Slot { areas: [], uncovered_mw: 0 } }
  var waiting = wiring.eligible, added = List<Size>()
  added.reserve(areas.size)
  for area in kept { waiting[area] = false }
  for next in waiting_order(waiting, dark_hours) {
    if not waiting[next] { continue }
    added.push(next)
    for other in wiring.switched_with(next) {
      waiting[other] = false
      needed -= areas[other].mw
      if other != next { added.push(other) }
    }

    if needed <= 0 { break }
  }

  // Without a copy, the list would keep room for every area, in each of the rota's rows.
  Slot { areas: copy added[..], uncovered_mw: max(needed, 0) }
}

// Returns the waiting areas, with the fewest dark hours first. Ties stay in the order listed.
fn waiting_order(waiting: [Bool], dark_hours: [Int]) -> List<Size> {
  require dark_hours.size == waiting.size
  claim every area in result { area < waiting.size }
  claim every at, is_waiting in waiting { result.has(at) == is_waiting }
  claim every later in 0..result.size {
    every earlier in 0..later { is_not_behind(dark_hours, result[earlier], result[later]) }
  }

  var queue = List<Size>()
  for at, is_waiting in waiting {
    invariant every later in 0..queue.size {
      queue[later] < at and every earlier in 0..later { queue[earlier] < queue[later] }
    }

    if is_waiting { queue.push(at) }
  }

  queue.sort_by(at => dark_hours[at])
  queue
}
