// A block of batches, whose weeks are sorted so that each batch has ones that are much alike.
//
// A batch splits its rules into as many groups as its worst week needs, and a reserve only matters
// when power is short outside the peak. So the weeks that are shortest then are put together, and
// the rest run nearly as one rule. Totals don't depend on the order of the weeks.
import cpu/simd
import cpu/simd512
import ./breakdowns { Fleet, Scratch }
import ./grid { Grid, Hour, hours_per_week }
import ./lanes { Row, Word }

const batches = 8
pub const weeks = batches * lanes.count

type Position = u32 where it < weeks

// `rows` has the generation that's available in each batch and hour.
pub type Block<N: Word> { rows: List<Row<N>>, size: Size, scratch: Scratch }

pub fn Block.new<N: Word>() -> Block<N> {
  Block {
    rows: List.filled(batches * hours_per_week, lanes.row_of<N>(0)),
    size: 0,
    scratch: Scratch(),
  }
}

// Calls `run` with each batch of the block that has this number, leaving out any week from `end`
// on.
pub inline fn Block.each_batch<N: Word>(
  edit self,
  fleet: Fleet,
  power_grid: Grid,
  number: Size,
  end: Size,
  run: fn([Row<N>]),
) {
  count = min(end - number * weeks, weeks)
  edit rows = @rows[..count.ceil_div(lanes.count) * hours_per_week]
  for batch in 0..count.ceil_div(lanes.count) {
    fleet.roll(number * batches + batch, edit @scratch, edit rows.chunk(batch, hours_per_week))
  }

  // The last batch may have more lanes than weeks. Those get enough power never to be cut.
  for unused in count..count.round_up(lanes.count) {
    for edit row in rows.chunk(unused / lanes.count, hours_per_week) {
      row[unused % lanes.count] = N.of_int(lanes.largest<N>())
    }
  }

  if count == weeks { sort(edit rows, power_grid) }
  for available in rows.chunks(hours_per_week) { run(available) }
}

simd fn sort<N: Word>(edit rows: [Row<N>], power_grid: Grid) {
  require rows.size == batches * hours_per_week

  simd512.enable()
  simd.enable_gathers()
  order = order_by_shortage(rows, power_grid)
  pump_mw = power_grid.pump_mw()
  var unsorted = [u32(0); weeks]
  for hour in 0..hours_per_week {
    var least = lanes.row_of<N>(lanes.largest<N>())
    for batch in 0..batches {
      row = rows[batch * hours_per_week + hour]
      for lane in 0..lanes.count { least[lane] = min(least[lane], row[lane]) }
    }

    // An hour of plenty goes the same way in every week, so there's no need to move it.
    if lanes.all_reach(least, power_grid.demand_at(hour) + pump_mw) { continue }
    for batch in 0..batches {
      row = rows[batch * hours_per_week + hour]
      for lane in 0..lanes.count { unsorted[batch * lanes.count + lane] = row[lane].widen() }
    }

    for batch, from in order {
      var wide = [u32(0); lanes.count], row: Row<N> = [0; lanes.count]
      for lane in 0..lanes.count { wide[lane] = unsorted[Int(from[lane])] }
      for lane in 0..lanes.count { row[lane] = N.narrow(wide[lane]) }
      rows[batch * hours_per_week + hour] = row
    }
  }
}

inline fn order_by_shortage<N: Word>(rows: [Row<N>], power_grid: Grid) -> List<Row<Position>> {
  var shortages = List<u32>()
  for available in rows.chunks(hours_per_week) {
    var shortage = [u32(0); lanes.count]
    for hour, row in available {
      if power_grid.peak.has(hour) { continue }
      demand = lanes.row_of<N>(power_grid.demand_at(hour))
      for lane in 0..lanes.count { shortage[lane] += demand[lane].above(row[lane]).widen() }
    }

    shortages.extend(shortage)
  }

  var positions: List<Position> = List.filled_by(weeks, at => u32(at))
  positions.sort_by_int(at => shortages[Int(at)])
  var order: List<Row<Position>> = List.filled(batches, [0; lanes.count])
  for at, position in positions { order[at / lanes.count][at % lanes.count] = position }
  order
}
