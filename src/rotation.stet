// Shares the expected cuts among areas, an hour at a time.
import ./grid { Area, Mw }

// The areas that go dark in one hour, by their positions, in the order that their turns came.
// `uncovered_mw` is what's left of the cut once every eligible area is dark.
pub data Slot { areas: List<Size>, uncovered_mw: Int }

// It has a slot for each hour, and each area's dark hours at the end, including earlier weeks'.
pub data Rotation { slots: List<Slot>, dark_hours: List<Int> }

pub fn draft(areas: [Area], cuts: [Mw]) -> Rotation {
  var slots = List<Slot>(), dark_hours = areas.map(area => Int(area.dark_hours))
  for cut in cuts {
    slot = fill_slot(areas, dark_hours, cut)
    for area in slot.areas { dark_hours[area] += 1 }
    slots.push(slot)
  }

  Rotation { slots, dark_hours }
}

fn fill_slot(areas: [Area], dark_hours: [Int], cut: Mw) -> Slot {
  require dark_hours.size == areas.size

  var queue = waiting_order(areas, dark_hours), needed = Int(cut), taken: Size = 0
  while needed > 0 and taken < queue.size {
    needed -= areas[queue[taken]].mw
    taken += 1
  }

  queue.truncate(taken)
  Slot { areas: queue, uncovered_mw: max(needed, 0) }
}

// Returns the eligible areas, with the fewest dark hours first. Ties stay in the order listed.
fn waiting_order(areas: [Area], dark_hours: [Int]) -> List<Size> {
  require dark_hours.size == areas.size

  var queue = List<Size>()
  for at, area in areas {
    if not area.exempt { queue.push(at) }
  }

  queue.sort_by(at => dark_hours[at])
  queue
}
