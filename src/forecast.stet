// Runs many weeks under every rule, adds up their cuts, and picks the best rule.
import cores
import parallel
import cpu/simd512
import ./block { Block }
import ./breakdowns { Fleet }
import ./dispatch { Dam }
import ./grid { Grid, Hour, Levels, Mw, Percent, Rule, hours_per_week }
import ./groups { Groups }
import ./lanes { Row, Word }

// A core takes this many blocks at a time. The answer doesn't depend on it.
const blocks_per_job = 8

pub type Weeks = Int where 1 <= it <= lanes.max_weeks

// One rule's totals over all of the weeks. Item n of `hours_above` and of `weeks_above` counts the
// hours, or the weeks, that were worse than blackout level n.
pub data Tally {
  unserved_mwh: Int,
  unserved_in_peak_mwh: Int,
  cut_by_hour: [Int; hours_per_week],
  weeks_cut_by_hour: [Int; hours_per_week],
  hours_above: List<Int>,
  weeks_above: List<Int>,
}

// All that one core needs, and its share of the totals. With the rules in order of their reserves,
// each of `steps` is how much its rule's tally is above that of the rule before. That way a group's
// cut is counted once for all of its rules.
type Worker<N: Word> {
  block: Block<N>,
  groups: Groups<N>,
  levels: List<Row<N>>,
  steps: List<Tally>,
}

// A job gets an idle worker if there's one, so there are never more workers than cores.
type Agenda<N: Word> { next_block: Size, idle: List<Box<Worker<N>>> }
type Job<N: Word> { first_block: Size, worker: Box<Worker<N>>? }

// Returns a tally for each rule, in order. Every rule meets the same breakdowns, so luck can't
// favor one.
pub fn simulate(power_grid: Grid, weeks: Weeks, seed: u64) -> List<Tally> {
  if dispatch.dams_of<u16>(power_grid) is some(dams) {
    simulate_in(dams, power_grid, weeks, seed)
  } else {
    simulate_in(dispatch.wide_dams_of(power_grid), power_grid, weeks, seed)
  }
}

fn simulate_in<N: Word>(dams: [Dam<N>], power_grid: Grid, weeks: Weeks, seed: u64) -> List<Tally> {
  fleet = Fleet(power_grid.generators, seed)
  order = List
    .filled_by(power_grid.rules.size, at => at)
    .sorted_by(at => power_grid.rules[at].reserve_percent)
  rules = order.map(at => power_grid.rules[at])
  blocks = weeks.ceil_div(block.weeks)
  done = parallel.work_through(
    Agenda<N> { next_block: 0, idle: [] },
    at_once: cores.count(),
    next: agenda => agenda.next_job(blocks),
    run: job => {
      var worker = take job.worker else Box.of(Worker(power_grid, dams, rules))
      for number in job.first_block..min(job.first_block + blocks_per_job, blocks) {
        worker.add_block(fleet, power_grid, number, weeks)
      }

      worker
    },
    finish: (agenda, worker) => agenda.idle.push(worker),
  )

  var sum = Tally(power_grid.levels_mw), tallies = List.filled(rules.size, sum)
  for position, rule in order {
    for worker in done.idle { sum.add(worker.steps[position]) }
    tallies[rule] = sum
  }

  tallies
}

fn Agenda.next_job<N: Word>(edit self, blocks: Size) -> Job<N>? {
  first_block = @next_block
  if first_block >= blocks { return none }
  @next_block += blocks_per_job
  Job { first_block, worker: @idle.pop() }
}

// Returns the position of the rule with the least unserved demand.
pub fn best_rule(tallies: [Tally]) -> Size {
  require tallies.size > 0
  claim result < tallies.size
  claim every tally in tallies { tallies[result].unserved_mwh <= tally.unserved_mwh }

  tallies.find_min_by(tally => (tally.unserved_mwh, tally.unserved_in_peak_mwh)) else never
}

// Returns each hour's mean cut, rounded up to a whole MW, or 0 if a cut then is less likely than
// `min_chance`. Nearly every hour has some remote risk, which would use up an area's whole turn.
pub fn Tally.expected_cuts(self, weeks: Weeks, min_chance: Percent) -> List<Mw> {
  List.filled_by(hours_per_week, hour => {
    is_likely = 100 * @weeks_cut_by_hour[hour] >= min_chance * weeks
    if is_likely { i32(@cut_by_hour[hour].ceil_div(weeks)) } else { 0 }
  })
}

fn Tally.new(levels: Levels) -> Tally {
  Tally {
    unserved_mwh: 0,
    unserved_in_peak_mwh: 0,
    cut_by_hour: [0; hours_per_week],
    weeks_cut_by_hour: [0; hours_per_week],
    hours_above: List.filled(levels.size + 1, 0),
    weeks_above: List.filled(levels.size + 1, 0),
  }
}

fn Tally.add(edit self, other: Tally) {
  @unserved_mwh += other.unserved_mwh
  @unserved_in_peak_mwh += other.unserved_in_peak_mwh
  add_each(edit @cut_by_hour, other.cut_by_hour)
  add_each(edit @weeks_cut_by_hour, other.weeks_cut_by_hour)
  add_each(edit @hours_above, other.hours_above)
  add_each(edit @weeks_above, other.weeks_above)
}

fn add_each(edit totals: [Int], more: [Int]) {
  require totals.size == more.size

  for at, amount in more { totals[at] += amount }
}

fn Worker.new<N: Word>(power_grid: Grid, dams: [Dam<N>], rules: [Rule]) -> Worker<N> {
  Worker {
    block: Block.new<N>(),
    groups: Groups(power_grid, dams, rules),
    levels: power_grid.levels_mw.map(level => lanes.row_of<N>(min(Int(level), lanes.largest<N>()))),
    steps: List.filled(rules.size + 1, Tally(power_grid.levels_mw)),
  }
}

fn Worker.add_block<N: Word>(
  edit self,
  fleet: Fleet,
  power_grid: Grid,
  number: Size,
  weeks: Weeks,
) {
  @block.each_batch(fleet, power_grid, number, weeks, available => {
    add_batch(edit @steps, edit @groups, power_grid, @levels, available)
  })
}

simd fn add_batch<N: Word>(
  edit steps: [Tally],
  edit groups: Groups<N>,
  power_grid: Grid,
  levels: [Row<N>],
  available: [Row<N>],
) {
  simd512.enable()
  var deepest = List.filled(steps.size - 1, lanes.row_of<N>(0))
  groups.run_weeks(power_grid, available, (hour, first, end, cut) => {
    steps.edit_two(
      first,
      end,
      (rise, fall) => add_hour(edit rise, edit fall, power_grid, levels, hour, cut),
    )
    for edit row in deepest[first..end] {
      for lane in 0..lanes.count { row[lane] = max(row[lane], cut[lane]) }
    }
  })

  for at, row in deepest {
    steps.edit_two(at, at + 1, (rise, fall) => {
      count_levels(edit rise.weeks_above, edit fall.weeks_above, levels, row)
    })
  }
}

inline fn add_hour<N: Word>(
  edit rise: Tally,
  edit fall: Tally,
  power_grid: Grid,
  levels: [Row<N>],
  hour: Hour,
  cut: Row<N>,
) {
  total = lanes.sum(cut)
  count(edit rise.unserved_mwh, edit fall.unserved_mwh, total)
  if power_grid.peak.has(hour) {
    count(edit rise.unserved_in_peak_mwh, edit fall.unserved_in_peak_mwh, total)
  }

  count(edit rise.cut_by_hour[hour], edit fall.cut_by_hour[hour], total)
  count(
    edit rise.weeks_cut_by_hour[hour],
    edit fall.weeks_cut_by_hour[hour],
    lanes.count_nonzero(cut),
  )
  count_levels(edit rise.hours_above, edit fall.hours_above, levels, cut)
}

inline fn count_levels<N: Word>(edit rise: [Int], edit fall: [Int], levels: [Row<N>], cut: Row<N>) {
  count(edit rise[0], edit fall[0], lanes.count_nonzero(cut))
  for at, deepest_of_level in levels {
    deeper = lanes.count_above(cut, deepest_of_level)
    if deeper == 0 { return }
    count(edit rise[at + 1], edit fall[at + 1], deeper)
  }
}

inline fn count(edit rise: Int, edit fall: Int, amount: Int) {
  rise += amount
  fall -= amount
}
