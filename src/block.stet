// A block of batches, whose weeks are sorted so that each batch has ones that are much alike.
//
// A batch splits its rules into as many groups as its worst week needs, and a reserve only matters
// when power is short outside the peak. So the weeks that are shortest then are put together, and
// the rest run nearly as one rule. Totals don't depend on the order of the weeks.
part proofs/block

import cpu/simd
import cpu/simd512
import ./breakdowns { Fleet, Scratch }
import ./dispatch
import ./grid { Grid, Hour, Rule, hours_per_week }
import ./lanes { Lane, Row, Word }
import ./model { Measure, Run }
import ./shortcuts

const batches_per_block = 8
pub const weeks = batches_per_block * lanes.count

// A week's place in its block.
type Position = u32 where it < weeks

// `rows` has the generation that's available in each batch and hour. Only the first `size` weeks
// count.
pub type Block<N: Word> {
  rows: List<List<Row<N>>>,
  pub readonly size: Int where 0 <= it <= weeks,
  scratch: Scratch,
}
  claim @rows.size == batches_per_block and are_whole(@rows)

pub spec fn are_whole<N: Word>(batches: [List<Row<N>>]) -> Bool {
  every available in batches { available.size == hours_per_week }
}

spec fn week_at<N: Word>(batches: [List<Row<N>>], week: Int) -> [Int] {
  require 0 <= week < batches.size * lanes.count

  lanes.week_in(batches[week / lanes.count], week % lanes.count)
}

pub spec fn first_weeks<N: Word>(batches: [List<Row<N>>], size: Int) -> [List<Int>] {
  require 0 <= size <= batches.size * lanes.count
  claim result.size == size and every at, week in result { week == week_at(batches, at) }

  range_list(0, size).map(week => week_at(batches, week))
}

pub spec fn all_weeks<N: Word>(batches: [List<Row<N>>]) -> [List<Int>] {
  first_weeks(batches, batches.size * lanes.count)
}

// The weeks that count.
pub spec fn Block.drawn<N: Word>(self) -> [List<Int>] { first_weeks(@rows, @size) }

pub fn Block.new<N: Word>() -> Block<N> {
  Block {
    size: 0,
    rows: List.filled(batches_per_block, List.filled(hours_per_week, lanes.row_of<N>(0))),
    scratch: Scratch(),
  }
}

// Draws the breakdowns of the block that has this number, leaving out any week from `end` on.
pub fn Block.draw<N: Word>(edit self, fleet: Fleet, number: Size, end: Size) {
  claim @size == min(end - number * weeks, weeks)

  @size = min(end - number * weeks, weeks)
  for at, edit available in @rows[..@size.ceil_div(lanes.count)] {
    fleet.roll(number * batches_per_block + at, edit @scratch, edit available)
  }
}

// Makes the weeks that were drawn into whole batches of ones that are alike.
pub fn Block.arrange<N: Word>(edit self, power_grid: Grid) {
  proved require dispatch.has_room_for_demand<N>(power_grid)

  // All of the lanes together come to just what the weeks that were drawn do.
  claim every rule in power_grid.rules {
    every measure: Measure {
      model.total(power_grid, rule, all_weeks(@batches()), measure)
        == model.total(power_grid, rule, (old self).drawn(), measure)
    }
  }

  edit batches = @rows[..@size.ceil_div(lanes.count)]
  prove first_weeks(batches, @size) == (old self).drawn()
  pad(edit batches, @size, proof_only(power_grid))
  if power_grid.rules.size > 1 { sort(edit batches, power_grid) }
}

pub fn Block.batches<N: Word>(self) -> [List<Row<N>>] { @rows[..@size.ceil_div(lanes.count)] }

// The last batch may have more lanes than weeks. Those get enough power never to be cut.
fn pad<N: Word>(edit batches: [List<Row<N>>], size: Size, power_grid: ProofOnly<Grid>) {
  require size <= batches.size * lanes.count
  proved require are_whole(batches), dispatch.has_room_for_demand<N>(power_grid)
  claim are_whole(batches)
  claim every rule in power_grid.rules {
    every measure: Measure {
      model.total(power_grid, rule, all_weeks(batches), measure)
        == model.total(power_grid, rule, first_weeks(old batches, size), measure)
    }
  } by {
    padding_adds_nothing(batches, old batches, size, power_grid, rule, measure)
  }

  for unused in size..batches.size * lanes.count {
    fill_lane(edit batches[unused / lanes.count], unused % lanes.count)
  }
}

fn fill_lane<N: Word>(edit available: [Row<N>], unused: Lane) {
  claim every hour, row in available {
    every lane, mw in row {
      if lane == unused {
        mw.widen() == (1 << N.bits) - 1
      } else {
        mw == (old available)[hour][lane]
      }
    }
  }

  for edit row in available { row[unused] = N.of_int(lanes.largest<N>()) }
}

simd fn sort<N: Word>(edit batches: [List<Row<N>>], power_grid: Grid) {
  proved require are_whole(batches), batches.size <= batches_per_block
  claim are_whole(batches)
  claim every rule in power_grid.rules {
    every measure: Measure {
      model.total(power_grid, rule, all_weeks(batches), measure)
        == model.total(power_grid, rule, all_weeks(old batches), measure)
    }
  }

  simd512.enable()
  simd.enable_gathers()
  order = order_by_shortage(batches, power_grid)
  pump_mw = power_grid.pump_mw()
  var unsorted = [u32(0); weeks]
  for hour in 0..hours_per_week {
    invariant are_whole(batches)
    invariant every done in 0..hour { is_sorted_at(batches, old batches, order, power_grid, done) }
    invariant every later in hour..hours_per_week { is_unmoved(batches, old batches, later) }

    // An hour of plenty goes the same way in every week, so there's no need to move it.
    plenty = power_grid.demand_at(hour) + pump_mw
    if batches.all(available => lanes.all_reach(available[hour], plenty)) { continue }
    move_hour(edit batches, hour, order, edit unsorted)
  }

  prove every rule in power_grid.rules {
    every measure: Measure {
      model.total(power_grid, rule, all_weeks(batches), measure)
        == model.total(power_grid, rule, all_weeks(old batches), measure)
    }
  } by {
    sort_keeps_totals(batches, old batches, order, power_grid, rule, measure)
  }
}

// Puts one hour of every week where `order` says. `unsorted` is room to work in.
inline fn move_hour<N: Word>(
  edit batches: [List<Row<N>>],
  hour: Hour,
  order: [Row<Position>],
  edit unsorted: [u32; weeks],
) {
  proved require are_whole(batches),
    batches.size <= batches_per_block,
    is_order_of(order, batches.size)
  claim are_whole(batches) and is_moved(batches, old batches, order, hour)
  claim every other in 0..hours_per_week {
    other == hour or is_unmoved(batches, old batches, other)
  }

  for at, available in batches {
    invariant every week in 0..at * lanes.count {
      unsorted[week] == batches[week / lanes.count][hour][week % lanes.count].widen()
    }

    var wide = [u32(0); lanes.count]
    for lane in 0..lanes.count { wide[lane] = available[hour][lane].widen() }
    unsorted[at * lanes.count..(at + 1) * lanes.count].copy_from(wide)
  }

  for at, from in order {
    var wide = [u32(0); lanes.count], row: Row<N> = [0; lanes.count]
    for lane in 0..lanes.count { wide[lane] = unsorted[Int(from[lane])] }
    for lane in 0..lanes.count { row[lane] = N.narrow(wide[lane]) }
    batches[at][hour] = row
  }
}

// Returns the week that belongs in each batch and lane.
inline fn order_by_shortage<N: Word>(
  batches: [List<Row<N>>],
  power_grid: Grid,
) -> List<Row<Position>> {
  claim is_order_of(result, batches.size)

  var shortages = List<u32>()
  for at, available in batches {
    invariant shortages.size == at * lanes.count

    var shortage = [u32(0); lanes.count]
    for hour, row in available {
      demand = power_grid.demand_at(hour)
      if power_grid.peak.has(hour) or lanes.all_reach(row, demand) { continue }
      demands = lanes.row_of<N>(demand)
      for lane in 0..lanes.count { shortage[lane] += demands[lane].above(row[lane]).widen() }
    }

    shortages.extend(shortage)
  }

  var positions: List<Position> = List.filled_by(shortages.size, at => u32(at))
  spec unsorted = positions
  positions.sort_by_int(at => shortages[Int(at)])
  proof permutation_map(positions, unsorted, at => Int(at))
  prove unsorted.map(at => Int(at)) == range_list(0, shortages.size)
  var order: List<Row<Position>> = List.filled(batches.size, [0; lanes.count])
  for at, position in positions {
    invariant every done in 0..at {
      order[done / lanes.count][done % lanes.count] == positions[done]
    }

    order[at / lanes.count][at % lanes.count] = position
  }

  prove positions_in(order) == positions.map(at => Int(at))
  prove every at, from in order {
    every lane, week in from { week == positions[at * lanes.count + lane] }
  }

  order
}
