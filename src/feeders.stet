// Works out which areas one breaker switches together, and so which may be cut at all.
import ./grid { Area }
import ./names { Name, name_key }

// A feeder is numbered by the position of its first area. An area with no `feeder` has its own.
pub type Feeders {
  pub readonly areas: [Area],
  number_by_area: List<Size>,
  areas_by_number: List<List<Size>>,
  pub readonly eligible: List<Bool>,
}
  claim are_numbers_of(@number_by_area, @areas)
  claim are_groups_of(@areas_by_number, @number_by_area)
  claim @eligible.size == @areas.size
    and every at, found in @eligible { found == is_eligible(@areas, at) }

spec type Breaker = own(Int) | named(Text)

// `returns _` only leaves out a run that stops while it makes the key.
spec fn breaker_of(areas: [Area], at: Int) -> Breaker {
  opaque

  if 0 <= at < areas.size and areas[at].feeder is some(name) and name_key(name) returns _ {
    :named(name_key(name))
  } else {
    :own(at)
  }
}

pub spec fn are_joined(areas: [Area], one: Int, other: Int) -> Bool {
  breaker_of(areas, one) == breaker_of(areas, other)
}

pub spec fn is_eligible(areas: [Area], area: Int) -> Bool {
  0 <= area < areas.size
    and every at, other in areas { not (other.exempt and are_joined(areas, area, at)) }
}

// Returns what an area could shed.
pub spec fn offered_by(areas: [Area], area: Int) -> Int {
  if is_eligible(areas, area) { areas[area].mw } else { 0 }
}

pub spec fn is_feeder_of(areas: [Area], area: Size, group: [Size]) -> Bool {
  rises(group)
    and (every other in group { other < areas.size and are_joined(areas, area, other) })
    and every other in 0..areas.size {
      if are_joined(areas, area, other) { group.has(other) }
    }
}

spec fn are_numbers_of(numbers: [Size], areas: [Area]) -> Bool {
  opaque

  numbers.size == areas.size and every one, number in numbers {
    number < areas.size and every other in 0..areas.size {
      (number == numbers[other]) == are_joined(areas, one, other)
    }
  }
}

spec fn are_groups_of(groups: [List<Size>], numbers: [Size]) -> Bool {
  opaque

  every number, group in groups {
    rises(group)
      and (every area in group { area < numbers.size and numbers[area] == number })
      and every area: Size {
        if area < numbers.size and numbers[area] == number { group.has(area) }
      }
  }
}

pub spec fn rises(positions: [Size]) -> Bool {
  every later in 0..positions.size {
    every earlier in 0..later { positions[earlier] < positions[later] }
  }
}

pub fn Feeders.new(areas: [Area]) -> Feeders {
  claim result.areas == areas

  number_by_area = numbers_of(areas)
  var areas_by_number = List.filled(areas.size, List<Size>())
  var has_exempt = List.filled(areas.size, false)
  for at, number in number_by_area {
    invariant are_groups_of(areas_by_number, number_by_area[..at])
    invariant every feeder, found in has_exempt {
      found == any area in 0..at { areas[area].exempt and number_by_area[area] == feeder }
    }

    areas_by_number[number].push(at)
    if areas[at].exempt { has_exempt[number] = true }
  }

  // Cutting any area on an exempt area's feeder would cut that one too.
  eligible = number_by_area.map(number => not has_exempt[number])
  Feeders { areas, number_by_area, areas_by_number, eligible }
}

// Returns all of the areas on this one's feeder, including itself, in the order listed.
pub fn Feeders.switched_with(self, area: Size) -> [Size] {
  claim is_feeder_of(@areas, area, result)

  @areas_by_number[@number_by_area[area]]
}

// A feeder as the plan lists it, with its first area's spelling.
pub data Listed { name: Name, areas: List<Size>, can_be_cut: Bool }

// Returns the feeders that have names, in the order of their first areas.
pub fn list(areas: [Area]) -> List<Listed> {
  claim every feeder in result { is_listing(areas, feeder) }
  claim rises(result.map(feeder => feeder.areas[0]))
  claim every at, area in areas {
    (area.feeder is not none) == any feeder in result { feeder.areas.has(at) }
  }

  feeders = Feeders(areas)
  var listed = List<Listed>()
  for at, area in areas {
    invariant every feeder in listed { is_listing(areas, feeder) and feeder.areas[0] < at }
    invariant rises(listed.map(feeder => feeder.areas[0]))
    invariant every earlier in 0..at {
      if areas[earlier].feeder is not none {
        any feeder in listed { feeder.areas.has(earlier) }
      }
    }

    name = area.feeder else continue
    group = feeders.switched_with(at)
    if group[0] == at {
      listed.push(Listed { name, areas: group, can_be_cut: feeders.eligible[at] })
    }
  }

  listed
}

spec fn is_listing(areas: [Area], feeder: Listed) -> Bool {
  feeder.areas.first() is some(first)
    and is_feeder_of(areas, first, feeder.areas)
    and areas[first].feeder == feeder.name
    and feeder.can_be_cut == (every area in feeder.areas { not areas[area].exempt })
    and every area in feeder.areas { is_eligible(areas, area) == feeder.can_be_cut }
}

// Returns the most that can be shed.
pub fn eligible_mw(areas: [Area]) -> Int {
  claim result == range_list(0, areas.size).sum(area => offered_by(areas, area))

  var total = 0
  for at, may_be_cut in Feeders(areas).eligible {
    invariant total == range_list(0, at).sum(area => offered_by(areas, area))

    if may_be_cut { total += areas[at].mw }
  }

  total
}

fn numbers_of(areas: [Area]) -> List<Size> {
  claim are_numbers_of(result, areas)

  var numbers = List<Size>(), by_key = Map<Text, Size>()
  for at, area in areas {
    invariant numbers.size == at
    invariant every key, first in by_key { first < at and breaker_of(areas, first) == :named(key) }
    invariant every earlier, number in numbers {
      match breaker_of(areas, earlier) {
        :own(own) => number == earlier and own == earlier
        :named(key) => by_key.get(key) == number
      }
    }

    if area.feeder is some(name) {
      numbers.push(by_key.get_or_insert(name_key(name), at))
    } else {
      numbers.push(at)
    }
  }

  numbers
}
