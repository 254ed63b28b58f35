part of block

// `after` has the weeks of `before` in this order, in each hour before `hours` that has no plenty.
spec fn is_moved<N: Word>(
  after: [List<Row<N>>],
  before: [List<Row<N>>],
  order: [Row<Position>],
  hour: Int,
) -> Bool {
  require are_whole(after), are_whole(before), after.size == before.size, 0 <= hour < hours_per_week
  require is_order_of(order, before.size)

  every at, from in order {
    every lane, week in from {
      after[at][hour][lane] == before[week / lanes.count][hour][week % lanes.count]
    }
  }
}

spec fn is_plenty<N: Word>(batches: [List<Row<N>>], power_grid: Grid, hour: Int) -> Bool {
  require are_whole(batches), 0 <= hour < hours_per_week

  every available in batches {
    every mw in available[hour] {
      mw.widen() >= model.demand(power_grid, hour) + shortcuts.pump_mw(power_grid.reservoirs)
    }
  }
}

spec fn is_unmoved<N: Word>(after: [List<Row<N>>], before: [List<Row<N>>], hour: Int) -> Bool {
  require are_whole(after), are_whole(before), after.size == before.size, 0 <= hour < hours_per_week

  every at, available in after { available[hour] == before[at][hour] }
}

spec fn is_sorted_at<N: Word>(
  after: [List<Row<N>>],
  before: [List<Row<N>>],
  order: [Row<Position>],
  power_grid: Grid,
  hour: Int,
) -> Bool {
  require are_whole(after), are_whole(before), after.size == before.size, 0 <= hour < hours_per_week
  require is_order_of(order, before.size)

  is_moved(after, before, order, hour)
    or is_unmoved(after, before, hour) and is_plenty(before, power_grid, hour)
}

spec fn positions_in(order: [Row<Position>]) -> [Int] {
  range_list(0, order.size * lanes.count).map(at => Int(order[at / lanes.count][at % lanes.count]))
}

// It has each week of this many batches once.
spec fn is_order_of(order: [Row<Position>], batches: Int) -> Bool {
  order.size == batches
    and (every from in order {
      every week in from { week < batches * lanes.count }
    })
    and is_permutation(positions_in(order), range_list(0, batches * lanes.count))
}

spec fn week_total<N: Word>(
  batches: [List<Row<N>>],
  power_grid: Grid,
  rule: Rule,
  measure: Measure,
  week: Int,
) -> Int {
  if not (0 <= week < batches.size * lanes.count) { return 0 }
  Run { power_grid, rule, available: week_at(batches, week) }.total(measure)
}

proof fn total_by_week<N: Word>(
  batches: [List<Row<N>>],
  size: Int,
  power_grid: Grid,
  rule: Rule,
  measure: Measure,
) {
  require 0 <= size <= batches.size * lanes.count
  claim model.total(power_grid, rule, first_weeks(batches, size), measure)
    == range_list(0, size).sum(week => week_total(batches, power_grid, rule, measure, week))
}

proof fn sort_keeps_totals<N: Word>(
  after: [List<Row<N>>],
  before: [List<Row<N>>],
  order: [Row<Position>],
  power_grid: Grid,
  rule: Rule,
  measure: Measure,
) {
  require are_whole(after),
    are_whole(before),
    after.size == before.size,
    is_order_of(order, before.size)
  require every hour in 0..hours_per_week { is_sorted_at(after, before, order, power_grid, hour) }
  claim model.total(power_grid, rule, all_weeks(after), measure)
    == model.total(power_grid, rule, all_weeks(before), measure)

  size = before.size * lanes.count
  positions = positions_in(order)
  prove every week in 0..size {
    week_total(after, power_grid, rule, measure, week)
      == week_total(before, power_grid, rule, measure, positions[week])
  } by {
    moved_week_is_alike(after, before, order, power_grid, rule, measure, week)
  }

  prove range_list(0, size).sum(week => week_total(after, power_grid, rule, measure, week))
    == positions.sum(week => week_total(before, power_grid, rule, measure, week))
  total_by_week(after, size, power_grid, rule, measure)
  total_by_week(before, size, power_grid, rule, measure)
}

proof fn moved_week_is_alike<N: Word>(
  after: [List<Row<N>>],
  before: [List<Row<N>>],
  order: [Row<Position>],
  power_grid: Grid,
  rule: Rule,
  measure: Measure,
  week: Int,
) {
  require are_whole(after),
    are_whole(before),
    after.size == before.size,
    is_order_of(order, before.size)
  require every hour in 0..hours_per_week { is_sorted_at(after, before, order, power_grid, hour) }
  require 0 <= week < before.size * lanes.count

  spec from = Int(order[week / lanes.count][week % lanes.count])
  claim week_total(after, power_grid, rule, measure, week)
    == week_total(before, power_grid, rule, measure, from)

  run = Run { power_grid, rule, available: week_at(after, week) }
  other = Run { power_grid, rule, available: week_at(before, from) }

  shortcuts.alike_runs_agree(run, other, hours_per_week, measure)
}

// `after` is `before` with the largest number in the lanes from `size` up to `end`.
spec fn is_padded<N: Word>(
  after: [List<Row<N>>],
  before: [List<Row<N>>],
  size: Int,
  end: Int,
) -> Bool {
  are_whole(after)
    and are_whole(before)
    and after.size == before.size
    and every at, available in after {
      every hour, row in available {
        every lane, mw in row {
          if size <= at * lanes.count + lane < end {
            mw.widen() == (1 << N.bits) - 1
          } else {
            mw == before[at][hour][lane]
          }
        }
      }
    }
}

proof fn padding_adds_nothing<N: Word>(
  after: [List<Row<N>>],
  before: [List<Row<N>>],
  size: Int,
  power_grid: Grid,
  rule: Rule,
  measure: Measure,
) {
  require 0 <= size <= before.size * lanes.count, dispatch.has_room_for_demand<N>(power_grid)
  require is_padded(after, before, size, before.size * lanes.count)
  claim model.total(power_grid, rule, all_weeks(after), measure)
    == model.total(power_grid, rule, first_weeks(before, size), measure)

  end = before.size * lanes.count
  prove every week in 0..size { week_at(after, week) == week_at(before, week) }
  prove first_weeks(after, size) == first_weeks(before, size)
  prove every week in size..end { week_total(after, power_grid, rule, measure, week) == 0 } by {
    shortcuts.week_with_no_shortage_adds_nothing(
      Run { power_grid, rule, available: week_at(after, week) },
      hours_per_week,
      measure,
    )
  }

  total_by_week(after, size, power_grid, rule, measure)
  total_by_week(after, end, power_grid, rule, measure)
}

pub proof fn one_more_batch<N: Word>(batches: [List<Row<N>>], at: Int) {
  require 0 <= at < batches.size
  claim first_weeks(batches, (at + 1) * lanes.count)
    == first_weeks(batches, at * lanes.count) + lanes.weeks_in(batches[at])
}
