// A block of batches, whose weeks are sorted so that each batch has ones that are much alike.
//
// A batch splits its rules into as many groups as its worst week needs, and a reserve only matters
// when power is short outside the peak. So the weeks that are shortest then are put together, and
// the rest run nearly as one rule. Totals don't depend on the order of the weeks.
import cpu/simd
import cpu/simd512
import ./breakdowns { Fleet, Scratch }
import ./grid { Grid, Hour, hours_per_week }
import ./lanes { Row, Word }

const batches_per_block = 8
pub const weeks = batches_per_block * lanes.count

// A week's place in its block.
type Position = u32 where it < weeks

// `rows` has the generation that's available in each batch and hour. Only the first `size` weeks
// count.
pub type Block<N: Word> {
  rows: List<List<Row<N>>>,
  size: Int where 0 <= it <= weeks,
  scratch: Scratch,
}

pub fn Block.new<N: Word>() -> Block<N> {
  Block {
    size: 0,
    rows: List.filled(batches_per_block, List.filled(hours_per_week, lanes.row_of<N>(0))),
    scratch: Scratch(),
  }
}

// Draws the breakdowns of the block that has this number, leaving out any week from `end` on.
pub fn Block.draw<N: Word>(edit self, fleet: Fleet, number: Size, end: Size) {
  @size = min(end - number * weeks, weeks)
  for at, edit available in @rows[..@size.ceil_div(lanes.count)] {
    fleet.roll(number * batches_per_block + at, edit @scratch, edit available)
  }
}

// Makes the weeks that were drawn into whole batches of ones that are alike.
pub fn Block.arrange<N: Word>(edit self, power_grid: Grid) {
  edit batches = @rows[..@size.ceil_div(lanes.count)]

  // The last batch may have more lanes than weeks. Those get enough power never to be cut.
  for unused in @size..@size.round_up(lanes.count) {
    for edit row in batches[unused / lanes.count] {
      row[unused % lanes.count] = N.of_int(lanes.largest<N>())
    }
  }

  if power_grid.rules.size > 1 { sort(edit batches, power_grid) }
}

pub fn Block.batches<N: Word>(self) -> [List<Row<N>>] { @rows[..@size.ceil_div(lanes.count)] }

simd fn sort<N: Word>(edit batches: [List<Row<N>>], power_grid: Grid) {
  simd512.enable()
  simd.enable_gathers()
  order = order_by_shortage(batches, power_grid)
  pump_mw = power_grid.pump_mw()
  var unsorted = [u32(0); weeks]
  for hour in 0..hours_per_week {
    // An hour of plenty goes the same way in every week, so there's no need to move it.
    plenty = power_grid.demand_at(hour) + pump_mw
    if batches.all(available => lanes.all_reach(available[hour], plenty)) { continue }
    for at, available in batches {
      var wide = [u32(0); lanes.count]
      for lane in 0..lanes.count { wide[lane] = available[hour][lane].widen() }
      unsorted[at * lanes.count..(at + 1) * lanes.count].copy_from(wide)
    }

    for at, from in order {
      var wide = [u32(0); lanes.count], row: Row<N> = [0; lanes.count]
      for lane in 0..lanes.count { wide[lane] = unsorted[Int(from[lane])] }
      for lane in 0..lanes.count { row[lane] = N.narrow(wide[lane]) }
      batches[at][hour] = row
    }
  }
}

// Returns the week that belongs in each batch and lane.
inline fn order_by_shortage<N: Word>(
  batches: [List<Row<N>>],
  power_grid: Grid,
) -> List<Row<Position>> {
  var shortages = List<u32>()
  for available in batches {
    var shortage = [u32(0); lanes.count]
    for hour, row in available {
      demand = power_grid.demand_at(hour)
      if power_grid.peak.has(hour) or lanes.all_reach(row, demand) { continue }
      demands = lanes.row_of<N>(demand)
      for lane in 0..lanes.count { shortage[lane] += demands[lane].above(row[lane]).widen() }
    }

    shortages.extend(shortage)
  }

  var positions: List<Position> = List.filled_by(shortages.size, at => u32(at))
  positions.sort_by_int(at => shortages[Int(at)])
  var order: List<Row<Position>> = List.filled(batches.size, [0; lanes.count])
  for at, position in positions { order[at / lanes.count][at % lanes.count] = position }
  order
}
