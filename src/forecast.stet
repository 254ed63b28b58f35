// Runs many weeks under every rule, adds up their cuts, and picks the best rule.
part proofs/forecast

import cores
import parallel
import cpu/simd512
import ./block { Block }
import ./breakdowns { Fleet }
import ./counting { Counter, Tally, Weeks }
import ./dispatch
import ./grid { Grid, Rule, hours_per_week }
import ./groups { Groups }
import ./lanes { Row, Word }
import ./model { Measure }
import ./shortcuts

// A core takes this many blocks at a time. The answer doesn't depend on it.
const blocks_per_job = 8

// All that one core needs, and its share of the totals. Its grid has the rules in order of their
// reserves. `drawn` has the hourly generation of each week that it has run.
type Worker<N: Word> {
  power_grid: Grid,
  block: Block<N>,
  groups: Groups<N>,
  counter: Counter<N>,
  weeks: Int,
  drawn: ProofOnly<List<List<Int>>>,
}
  claim dispatch.has_room_for_demand<N>(@power_grid) and identical(@groups.power_grid, @power_grid)
  claim @weeks == @drawn.size
  claim has_counted(@counter, @power_grid, @drawn)

// Some weeks, each given by its hourly generation.
spec data Sample { weeks: [List<Int>] }

// A job gets an idle worker if there's one, so there are never more workers than cores.
type Agenda<N: Word> { next_block: Size, idle: List<Box<Worker<N>>> }
type Job<N: Word> { first_block: Size, end_block: Size, worker: Box<Worker<N>>? }

// Returns a tally for each rule, in order.
pub fn simulate(power_grid: Grid, weeks: Weeks, seed: u64) -> List<Tally> {
  // Every rule meets the same breakdowns, so luck can't favor one. `Worker.count_block` says that
  // those are the ones that were drawn.
  claim any sample: Sample {
    sample.weeks.size == weeks and are_totals_of(result, power_grid, sample.weeks)
  }

  if dispatch.dams_of<u16>(power_grid) is not none {
    simulate_in<u16>(power_grid, weeks, seed)
  } else {
    simulate_in<u32>(power_grid, weeks, seed)
  }
}

spec fn are_totals_of(tallies: [Tally], power_grid: Grid, weeks: [List<Int>]) -> Bool {
  tallies.size == power_grid.rules.size
    and every at, rule in power_grid.rules { is_total_of(tallies[at], power_grid, rule, weeks) }
}

spec fn is_total_of(tally: Tally, power_grid: Grid, rule: Rule, weeks: [List<Int>]) -> Bool {
  every measure: Measure {
    tally.get(measure) == model.total(power_grid, rule, weeks, measure)
  }
}

spec fn has_counted<N: Word>(counter: Counter<N>, power_grid: Grid, weeks: [List<Int>]) -> Bool {
  counter.is_for(power_grid)
    and counter.is_between_batches()
    and every at, rule in power_grid.rules {
      every measure: Measure {
        counter.total(at, measure) == model.total(power_grid, rule, weeks, measure)
      }
    }
}

fn simulate_in<N: Word>(power_grid: Grid, weeks: Weeks, seed: u64) -> List<Tally> {
  claim any sample: Sample {
    sample.weeks.size == weeks and are_totals_of(result, power_grid, sample.weeks)
  }

  fleet = Fleet(power_grid.generators, seed)
  order = List
    .filled_by(power_grid.rules.size, at => at)
    .sorted_by(at => power_grid.rules[at].reserve_percent)

  // Each worker keeps a copy, so this leaves out the long lists that it doesn't read.
  sorted = Grid {
    ..power_grid,
    generators: [],
    rules: order.map(at => power_grid.rules[at]),
    areas: [],
  }

  blocks = weeks.ceil_div(block.weeks)
  done = parallel.work_through(
    Agenda<N> { next_block: 0, idle: [] },
    at_once: cores.count(),
    next: agenda => agenda.next_job(blocks),
    run: job => {
      var worker = take job.worker else Box.of(Worker.new<N>(sorted))
      for number in job.first_block..job.end_block { worker.add_block(fleet, number, weeks) }

      worker
    },
    finish: (agenda, worker) => agenda.idle.push(worker),
  )

  // A proof can't follow the workers from core to core, so this checks that they all came back.
  workers = done.idle
  if workers.sum(worker => worker.weeks) != weeks
      or workers.any(worker => worker.power_grid != sorted) {
    panic("the workers didn't run just this forecast's weeks")
  }

  proof weeks_add_up(workers)
  gather(workers, power_grid, order)
}

// Adds up the workers' steps. `order` says where each of their rules was listed.
fn gather<N: Word>(workers: [Box<Worker<N>>], power_grid: Grid, order: [Int]) -> List<Tally> {
  proved require is_permutation(order, range_list(0, power_grid.rules.size))
  proved require every worker in workers { worker.is_for(power_grid, order) }
  spec weeks = workers.flat_map(worker => worker.drawn)
  claim are_totals_of(result, power_grid, weeks)

  var sum = Tally(power_grid.levels_mw), tallies = List.filled(order.size, sum)
  for position, rule in order {
    // Only the rules that have had their turn are right so far, wherever they're listed.
    invariant every done in order[..position] {
      is_total_of(tallies[done], power_grid, power_grid.rules[done], weeks)
    }

    for at, worker in workers {
      invariant every measure: Measure {
        sum.get(measure)
          == steps_before(workers[..at], position + 1, measure)
            + steps_before(workers[at..], position, measure)
      }

      sum.add(worker.counter.steps[position])
    }

    prove every measure: Measure {
      steps_before(workers, position + 1, measure)
        == model.total(power_grid, power_grid.rules[rule], weeks, measure)
    } by {
      workers_add_up(workers, power_grid, order, position, measure)
    }

    tallies[rule] = sum
  }

  tallies
}

spec fn Worker.is_for<N: Word>(self, power_grid: Grid, order: [Int]) -> Bool {
  shortcuts.run_alike(@power_grid, power_grid)
    and @power_grid.rules.size == order.size
    and every position, rule in order { power_grid.rules.get(rule) == @power_grid.rules[position] }
}

fn Agenda.next_job<N: Word>(edit self, blocks: Size) -> Job<N>? {
  // Each block is handed out once.
  claim match result {
    some(job) =>
      old @next_block == job.first_block < job.end_block <= blocks and @next_block == job.end_block
    none => blocks <= @next_block == old @next_block
  }

  first_block = @next_block
  if first_block >= blocks { return none }
  @next_block = min(first_block + blocks_per_job, blocks)
  Job { first_block, end_block: @next_block, worker: @idle.pop() }
}

// Returns the position of the rule with the least unserved demand.
pub fn best_rule(tallies: [Tally]) -> Size {
  require tallies.size > 0
  claim result < tallies.size
  claim every tally in tallies { tallies[result].unserved_mwh <= tally.unserved_mwh }

  // Of rules that tie, the one with less unserved in the peak wins, and then the one listed first.
  claim every at, tally in tallies {
    best = tallies[result]
    best.unserved_mwh < tally.unserved_mwh
      or best.unserved_in_peak_mwh < tally.unserved_in_peak_mwh
      or best.unserved_in_peak_mwh == tally.unserved_in_peak_mwh and result <= at
  }

  tallies.find_min_by(tally => (tally.unserved_mwh, tally.unserved_in_peak_mwh)) else never
}

fn Worker.new<N: Word>(power_grid: Grid) -> Worker<N> {
  dams = dispatch.dams_of<N>(power_grid) else panic("the lanes are wide enough for the grid")
  Worker {
    power_grid,
    block: Block.new<N>(),
    groups: Groups(power_grid, dams),
    counter: Counter.new<N>(power_grid),
    weeks: 0,
    drawn: proof_only([]),
  }
}

fn Worker.add_block<N: Word>(edit self, fleet: Fleet, number: Size, weeks: Weeks) {
  @block.draw(fleet, number, weeks)
  @count_block()
}

fn Worker.count_block<N: Word>(edit self) {
  claim @drawn == old @drawn + (old @block).drawn()

  spec drawn = @block.drawn()
  @weeks += @block.size
  @block.arrange(@power_grid)
  batches = @block.batches()
  for at, available in batches {
    invariant identical(@groups.power_grid, @power_grid)
    invariant has_counted(
      @counter,
      @power_grid,
      @drawn + block.first_weeks(batches, at * lanes.count),
    )

    add_batch(
      edit @counter,
      edit @groups,
      @power_grid,
      available,
      proof_only(@drawn + block.first_weeks(batches, at * lanes.count)),
    )
    proof block.one_more_batch(batches, at)
  }

  @drawn = proof_only(@drawn + drawn)
}

simd fn add_batch<N: Word>(
  edit counter: Counter<N>,
  edit groups: Groups<N>,
  power_grid: Grid,
  available: [Row<N>],
  counted: ProofOnly<List<List<Int>>>,
) {
  proved require identical(groups.power_grid, power_grid), available.size == hours_per_week
  proved require has_counted(counter, power_grid, counted)
  claim identical(groups.power_grid, power_grid)
  claim has_counted(counter, power_grid, counted + lanes.weeks_in(available))

  simd512.enable()
  groups.run_weeks(power_grid, available, edit counter)
}
