part of by_level

proof fn nobody_is_added_twice(areas: [Area], rows: [RotaRow]) {
  require rota.covers_each_level(areas, rows)
  claim timetable.adds_each_once(rows)
}

proof fn sheds_enough_or_all(areas: [Area], levels: [Depth], deepest: Mw, rows: [RotaRow]) {
  require rota.has_levels(rows, levels, deepest), rota.covers_each_level(areas, rows)

  spec eligible = range_list(0, areas.size).sum(area => feeders.offered_by(areas, area))
  claim min(rota.most_shed(rows), deepest) == min(eligible, deepest)

  if rows.last() is some(top) {
    dark = rota.dark_in(rows)
    shed_by_position(areas, dark)
    turns.no_exempt_area_loses_power(areas, dark)
    prove turns.shed(areas, dark) <= eligible
    prove if turns.has_every_eligible(areas, dark) { turns.shed(areas, dark) == eligible }
  }
}

proof fn shed_by_position(areas: [Area], dark: [Size]) {
  require turns.is_distinct(dark), every area in dark { area < areas.size }
  claim turns.shed(areas, dark) == range_list(0, areas.size).sum(at => shed_by(areas, dark, at))

  if dark.last() is some(last) {
    rest = dark[..dark.size - 1]
    shed_by_position(areas, rest)
    sum_differs_at(
      range_list(0, areas.size),
      last,
      at => shed_by(areas, dark, at),
      at => shed_by(areas, rest, at),
    )
  }
}

spec fn shed_by(areas: [Area], dark: [Size], at: Int) -> Int {
  if 0 <= at < areas.size and dark.any(area => area == at) { areas[at].mw } else { 0 }
}
