// The order in which areas take their turns.

// It has every area's position once, including those that can't be cut. `counts` has the dark hours
// that it was ranked by, with the latest first.
pub type Queue { pub readonly areas: List<Size>, pub readonly counts: ProofOnly<List<List<Int>>> }
  claim every area: Size { @areas.has(area) == (area < @areas.size) }
  claim every later in 0..@areas.size {
    every earlier in 0..=later { is_not_behind(@counts, @areas[earlier], @areas[later]) }
  }

// Each of `counts` has every area's dark hours. The first count in which two areas differ decides,
// for the one with fewer. If they never differ, the one listed first goes first.
pub spec fn is_not_behind(counts: [List<Int>], area: Size, other: Size) -> Bool {
  hours = counts.first() else return area <= other
  area < hours.size
    and other < hours.size
    and (hours[area] < hours[other]
      or hours[area] == hours[other] and is_not_behind(counts[1..], area, other))
}

// It starts in the order listed.
pub fn Queue.new(size: Size) -> Queue {
  claim result.areas.size == size and result.counts.size == 0

  Queue { areas: List.filled_by(size, at => at), counts: proof_only([]) }
}

// Puts the areas with the fewest dark hours first. Those that tie keep the order that they had.
pub fn Queue.ranked_by(take self, dark_hours: [Int]) -> Queue {
  require dark_hours.size == @areas.size
  claim result.areas.size == dark_hours.size and result.counts == [dark_hours] + old @counts

  @areas.sort_by_int(area => dark_hours[area])
  @counts = proof_only([dark_hours] + @counts)
  self
}
