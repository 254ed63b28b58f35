part of forecast

spec fn steps_before<N: Word>(workers: [Box<Worker<N>>], end: Int, measure: Measure) -> Int {
  workers.sum(worker => worker.steps_before(end, measure))
}

spec fn Worker.steps_before<N: Word>(self, end: Int, measure: Measure) -> Int {
  if 0 < end <= @counter.steps.size { @counter.total(end - 1, measure) } else { 0 }
}

proof fn workers_add_up<N: Word>(
  workers: [Box<Worker<N>>],
  power_grid: Grid,
  order: [Int],
  position: Int,
  measure: Measure,
) {
  require 0 <= position < order.size, 0 <= order[position] < power_grid.rules.size
  require every worker in workers { worker.is_for(power_grid, order) }

  spec rule = power_grid.rules[order[position]]
  claim steps_before(workers, position + 1, measure)
    == model.total(power_grid, rule, workers.flat_map(worker => worker.drawn), measure)

  if workers.last() is some(last) {
    rest = workers[..workers.size - 1]
    workers_add_up(rest, power_grid, order, position, measure)
    shortcuts.alike_grids_agree(last.power_grid, power_grid, rule, last.drawn, measure)
  }
}

proof fn weeks_add_up<N: Word>(workers: [Box<Worker<N>>]) {
  claim workers.flat_map(worker => worker.drawn).size == workers.sum(worker => worker.weeks)

  if workers.last() is some(last) {
    rest = workers[..workers.size - 1]
    weeks_add_up(rest)
  }
}
