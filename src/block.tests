import ./plain
import ./samples

// Returns each week's generation in the hours that have no plenty, which are all that a block
// moves.
fn busy_hours(power_grid: Grid, available: [Int]) -> List<Int> {
  List.filled_by(hours_per_week, hour => {
    min(available[hour], power_grid.demand_at(hour) + power_grid.pump_mw())
  })
}

test "a block has each of its weeks once, from the least short outside the peak to the most" {
  var power_grid = samples.daily_grid(each(u64(1), 2, 3))
  power_grid.rules = samples.steady_grid().rules
  var block = Block.new<u32>(), found = List<List<Int>>(), shortages = List<Int>()
  block.draw(Fleet(power_grid.generators, 9), 2, 5000)
  block.arrange(power_grid)
  for available in block.batches() {
    for lane in 0..lanes.count {
      week = available.map(row => Int(row[lane]))
      var shortage = 0
      for hour, mw in week {
        if not power_grid.peak.has(hour) { shortage += max(power_grid.demand_at(hour) - mw, 0) }
      }

      found.push(busy_hours(power_grid, week))
      shortages.push(shortage)
    }
  }

  expected = List.filled_by(weeks, at => {
    busy_hours(power_grid, plain.available(power_grid.generators, 9, 2 * weeks + at))
  })

  expect found.sorted() == expected.sorted() and shortages.is_sorted()
}

test "the last block of the longest run has its own weeks, and none after the end" {
  var power_grid = samples.daily_grid(1)
  power_grid.rules = [power_grid.rules[0]]
  end = each(lanes.max_weeks, lanes.max_weeks - lanes.count - 1)
  number = (end - 1) / weeks
  var block = Block.new<u32>()
  block.draw(Fleet(power_grid.generators, 9), number, end)
  block.arrange(power_grid)
  expect number * weeks + block.size == end
  for at in 0..block.size {
    expect block.batches()[at / lanes.count].map(row => Int(row[at % lanes.count]))
      == plain.available(power_grid.generators, 9, number * weeks + at)
  }
}
