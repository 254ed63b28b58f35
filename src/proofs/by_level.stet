part of by_level

proof fn nobody_is_added_twice(areas: [Area], rows: [Row]) {
  require rota.covers_each_level(areas, rows)
  claim timetable.adds_each_once(rows)

  prove every higher, row in rows {
    every lower in 0..higher {
      every area in row.added.areas { not rows[lower].added.areas.has(area) }
    }
  } by {
    rota.stays_dark(rows, lower, higher)
    prove rota.dark_in(rows[..higher + 1]) == rota.dark_in(rows[..higher]) + row.added.areas
  }
}
