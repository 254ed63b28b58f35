// Runs many weeks under every rule, adds up their cuts, and picks the best rule.
import cores
import parallel
import cpu/simd512
import ./block { Block }
import ./breakdowns { Fleet }
import ./counting { Counter, Tally, Weeks }
import ./dispatch { Dam }
import ./grid { Grid }
import ./groups { Groups }
import ./lanes { Row, Word }

// A core takes this many blocks at a time. The answer doesn't depend on it.
const blocks_per_job = 8

// All that one core needs, and its share of the totals. Its grid has the rules in order of their
// reserves.
type Worker<N: Word> { power_grid: Grid, block: Block<N>, groups: Groups<N>, counter: Counter<N> }
  claim dispatch.has_room_for_demand<N>(@power_grid)

// A job gets an idle worker if there's one, so there are never more workers than cores.
type Agenda<N: Word> { next_block: Size, idle: List<Box<Worker<N>>> }
type Job<N: Word> { first_block: Size, worker: Box<Worker<N>>? }

// Returns a tally for each rule, in order. Every rule meets the same breakdowns, so luck can't
// favor one.
pub fn simulate(power_grid: Grid, weeks: Weeks, seed: u64) -> List<Tally> {
  if dispatch.dams_of<u16>(power_grid) is some(dams) {
    simulate_in(dams, power_grid, weeks, seed)
  } else {
    simulate_in(dispatch.wide_dams_of(power_grid), power_grid, weeks, seed)
  }
}

fn simulate_in<N: Word>(dams: [Dam<N>], power_grid: Grid, weeks: Weeks, seed: u64) -> List<Tally> {
  fleet = Fleet(power_grid.generators, seed)
  order = List
    .filled_by(power_grid.rules.size, at => at)
    .sorted_by(at => power_grid.rules[at].reserve_percent)

  // Each worker keeps a copy, so this leaves out the long lists that it doesn't read.
  sorted = Grid {
    ..power_grid,
    generators: [],
    rules: order.map(at => power_grid.rules[at]),
    areas: [],
  }

  blocks = weeks.ceil_div(block.weeks)
  done = parallel.work_through(
    Agenda<N> { next_block: 0, idle: [] },
    at_once: cores.count(),
    next: agenda => agenda.next_job(blocks),
    run: job => {
      var worker = take job.worker else Box.of(Worker(sorted, dams))
      for number in job.first_block..min(job.first_block + blocks_per_job, blocks) {
        worker.add_block(fleet, number, weeks)
      }

      worker
    },
    finish: (agenda, worker) => agenda.idle.push(worker),
  )

  var sum = Tally(power_grid.levels_mw), tallies = List.filled(order.size, sum)
  for position, rule in order {
    for worker in done.idle { sum.add(worker.counter.steps[position]) }
    tallies[rule] = sum
  }

  tallies
}

fn Agenda.next_job<N: Word>(edit self, blocks: Size) -> Job<N>? {
  first_block = @next_block
  if first_block >= blocks { return none }
  @next_block += blocks_per_job
  Job { first_block, worker: @idle.pop() }
}

// Returns the position of the rule with the least unserved demand.
pub fn best_rule(tallies: [Tally]) -> Size {
  require tallies.size > 0
  claim result < tallies.size
  claim every tally in tallies { tallies[result].unserved_mwh <= tally.unserved_mwh }

  tallies.find_min_by(tally => (tally.unserved_mwh, tally.unserved_in_peak_mwh)) else never
}

fn Worker.new<N: Word>(power_grid: Grid, dams: [Dam<N>]) -> Worker<N> {
  proved require dispatch.reservoirs_of(dams) == power_grid.reservoirs
  proved require dispatch.has_room_for_demand<N>(power_grid)

  Worker {
    power_grid,
    block: Block.new<N>(),
    groups: Groups(power_grid, dams),
    counter: Counter.new<N>(power_grid),
  }
}

fn Worker.add_block<N: Word>(edit self, fleet: Fleet, number: Size, weeks: Weeks) {
  @block.draw(fleet, number, weeks)
  @block.arrange(@power_grid)
  for available in @block.batches() {
    add_batch(edit @counter, edit @groups, @power_grid, available)
  }
}

simd fn add_batch<N: Word>(
  edit counter: Counter<N>,
  edit groups: Groups<N>,
  power_grid: Grid,
  available: [Row<N>],
) {
  proved require identical(groups.power_grid, power_grid), available.size == grid.hours_per_week
  proved require counter.is_for(power_grid), counter.is_between_batches()

  simd512.enable()
  groups.run_weeks(power_grid, available, edit counter)
}
