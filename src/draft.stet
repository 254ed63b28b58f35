// The plan's draft, which shares the expected cuts among areas, an hour at a time.
import ./feeders { Feeders }
import ./grid { Area, Mw }
import ./turns { Queue, Slot }

// It has a slot for each hour, and each area's dark hours at the end, including earlier weeks'.
pub data Draft { slots: List<Slot>, dark_hours: List<Int> }

pub fn Draft.new(areas: [Area], cuts: [Mw]) -> Draft {
  claim result.slots.size == cuts.size
  claim every slot in result.slots { turns.is_allowed(areas, slot.areas) }
  claim every slot in result.slots { turns.lists_feeders_together(areas, slot.areas) }
  claim every hour, slot in result.slots {
    turns.takes_fewest_first(areas, [hours_after(areas, result.slots[..hour])], [], slot.areas)
  }

  claim every hour, slot in result.slots { turns.covers(areas, cuts[hour], [], slot) }
  claim result.dark_hours == hours_after(areas, result.slots)

  feeders = Feeders(areas)
  var slots = List<Slot>(), dark_hours = areas.map(area => Int(area.dark_hours))
  for hour, cut in cuts {
    invariant slots.size == hour and dark_hours == hours_after(areas, slots)

    slot = turns.fill_slot(feeders, Queue(areas.size).ranked_by(dark_hours), [], cut)
    turns.add_hour(edit dark_hours, slot.areas)
    slots.push(slot)
  }

  Draft { slots, dark_hours }
}

spec fn hours_after(areas: [Area], slots: [Slot]) -> [Int] {
  range_list(0, areas.size)
    .map(at => areas[at].dark_hours + slots.count(slot => slot.areas.has(at)))
}
