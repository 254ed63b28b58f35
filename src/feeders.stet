// Works out which areas one breaker switches together, and so which may be cut at all.
import ./grid { Area }

// A feeder is numbered by the position of its first area. An area with no `feeder` has its own.
pub type Feeders {
  number_by_area: List<Size>,
  areas_by_number: List<List<Size>>,
  pub readonly eligible: List<Bool>,
}

pub fn Feeders.new(areas: [Area]) -> Feeders {
  number_by_area = numbers_of(areas)
  var areas_by_number = List.filled(areas.size, List<Size>())
  var has_exempt = List.filled(areas.size, false)
  for at, number in number_by_area {
    areas_by_number[number].push(at)
    if areas[at].exempt { has_exempt[number] = true }
  }

  // Cutting any area on an exempt area's feeder would cut that one too.
  eligible = number_by_area.map(number => not has_exempt[number])
  Feeders { number_by_area, areas_by_number, eligible }
}

// Returns all of the areas on this one's feeder, including itself, in the order listed.
pub fn Feeders.switched_with(self, area: Size) -> [Size] { @areas_by_number[@number_by_area[area]] }

// Returns the most that can be shed.
pub fn eligible_mw(areas: [Area]) -> Int {
  var total = 0
  for at, is_eligible in Feeders(areas).eligible {
    if is_eligible { total += areas[at].mw }
  }

  total
}

fn numbers_of(areas: [Area]) -> List<Size> {
  var numbers = List<Size>(), by_key = Map<Text, Size>()
  for at, area in areas {
    if area.feeder is some(name) {
      numbers.push(by_key.get_or_insert(grid.name_key(name), at))
    } else {
      numbers.push(at)
    }
  }

  numbers
}
