// Says who goes dark at each blackout level, an hour at a time.
import ./grid { Area, Levels, Mw }
import ./rotation { Slot }

// One level of one hour. `shed_mw` includes the areas that the lower levels added.
pub data Row { cut_mw: Mw, shed_mw: Int, added: Slot }

// `hours` has each hour's rows, and `dark_hours` each level's count for every area at the end. In
// both, level 1 is at position 0.
pub data Rota { hours: List<List<Row>>, dark_hours: List<List<Int>> }

// `deepest` has each hour's deepest cut, or 0 to leave the hour out.
pub fn draft(areas: [Area], levels: Levels, deepest: [Mw]) -> Rota {
  var hours = List<List<Row>>()
  var dark_hours = List.filled(levels.size + 1, areas.map(area => Int(area.dark_hours)))
  for cut in deepest {
    rows = fill_hour(areas, dark_hours, level_cuts(levels, cut))
    add_hour(edit dark_hours, rows)
    hours.push(rows)
  }

  Rota { hours, dark_hours }
}

// Returns the cut to cover at each level, from 1 up to the one that `deepest` is at.
fn level_cuts(levels: Levels, deepest: Mw) -> List<Mw> {
  var cuts = List<Mw>()
  if deepest == 0 { return cuts }
  for limit in levels {
    cuts.push(limit)
    if deepest <= limit { return cuts }
  }

  cuts.push(deepest)
  cuts
}

fn fill_hour(areas: [Area], dark_hours: [List<Int>], cuts: [Mw]) -> List<Row> {
  var rows = List<Row>(), dark = List<Size>()
  for at, cut_mw in cuts {
    added = rotation.fill_slot(areas, dark_hours[at], dark, cut_mw)
    dark.extend(added.areas)
    rows.push(Row { cut_mw, shed_mw: rotation.shed_mw(areas, dark), added })
  }

  rows
}

// An area's hour counts at the level that added it and at every higher one, reached or not.
fn add_hour(edit dark_hours: [List<Int>], rows: [Row]) {
  var dark = List<Size>()
  for at, edit counts in dark_hours {
    if rows.get(at) is some(row) { dark.extend(row.added.areas) }
    rotation.add_hour(edit counts, dark)
  }
}
