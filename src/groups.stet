// Runs a batch of weeks under every rule at once.
//
// Rules differ only when a reserve holds water back, which in most hours none does. So they're put
// in order of their reserves, and neighbors whose reservoirs hold the same water in every lane form
// a group, which is run only once. A group splits before an hour that its rules would run
// differently, and groups join again when pumping has made them the same.
import ./counting { Counter }
import ./dispatch { Basin, Dam }
import ./grid { Grid, Hour }
import ./lanes { Row, Word }

// Groups are compared at least this often, and after every stretch of plenty.
const hours_between_joins = 24

// `basins` has each rule's reservoirs, but only a group's first rule has its water kept up to date.
// For such a rule, `ends` has the position after its group's last.
pub type Groups<N: Word> {
  dams: List<Dam<N>>,
  basins: List<List<Basin<N>>>,
  ends: List<Size>,
  starting_basins: List<Basin<N>>,
  pump_mw: Int,
}

pub fn Groups.new<N: Word>(power_grid: Grid, dams: [Dam<N>]) -> Groups<N> {
  require power_grid.rules.map(rule => rule.reserve_percent).is_sorted()

  rules = power_grid.rules
  basins = rules.map(rule => power_grid.reservoirs.map(reservoir => Basin.new<N>(reservoir, rule)))
  Groups {
    dams: copy dams,
    starting_basins: basins[0],
    basins,
    ends: List.filled(rules.size, rules.size),
    pump_mw: power_grid.pump_mw(),
  }
}

// Counts each hour's cut under every rule. Call this from a simd fn.
pub inline fn Groups.run_weeks<N: Word>(
  edit self,
  power_grid: Grid,
  available: [Row<N>],
  edit counter: Counter<N>,
) {
  dispatch.copy_water(@starting_basins, edit @basins[0])
  @ends[0] = @ends.size
  var hours_of_plenty = 0
  for hour, generation in available {
    // When every pump can run flat out in every lane, a stretch of hours is a single step.
    if lanes.all_reach(generation, power_grid.demand_at(hour) + @pump_mw) {
      hours_of_plenty += 1
      continue
    }

    if hours_of_plenty > 0 { @pump_flat_out(hours_of_plenty) }
    if hours_of_plenty > 0 or hour % hours_between_joins == 0 { @join() }
    hours_of_plenty = 0

    demand = lanes.row_of<N>(power_grid.demand_at(hour))
    is_peak = power_grid.peak.has(hour)
    may_split = not is_peak and not lanes.all_reach(generation, power_grid.demand_at(hour))

    // Neighboring groups often have the same cut, which is then counted once.
    var first: Size = 0, cut_from: Size = 0, last_cut = lanes.row_of<N>(0)
    while first < @ends.size {
      if may_split { @split(power_grid, first, generation, demand) }
      cut = dispatch.run_hour(
        @dams,
        edit @basins[first],
        generation,
        demand,
        is_peak,
        proof_only(power_grid.rules[first].reserve_percent),
      ).cut
      if not lanes.are_equal(cut, last_cut) {
        counter.add_cut(power_grid, hour, cut_from, first, last_cut)
        (cut_from, last_cut) = (first, cut)
      }

      first = @ends[first]
    }

    counter.add_cut(power_grid, hour, cut_from, first, last_cut)
  }
}

inline fn Groups.pump_flat_out<N: Word>(edit self, hours: Hour) {
  var first: Size = 0
  while first < @ends.size {
    for at, edit basin in @basins[first] { basin.pump_flat_out(@dams[at], hours) }
    first = @ends[first]
  }
}

// Takes rules off the end of a group until the rest would all run this off-peak hour alike. A
// larger reserve never releases more, so if the first and the last agree, then so do those between
// them.
inline fn Groups.split<N: Word>(
  edit self,
  power_grid: Grid,
  first: Size,
  available: Row<N>,
  demand: Row<N>,
) {
  while @ends[first] > first + 1 {
    last = @ends[first] - 1
    if dispatch.release_alike(
      @dams,
      @basins[first],
      @basins[last],
      available,
      demand,
      proof_only(power_grid.rules[first].reserve_percent),
      proof_only(power_grid.rules[last].reserve_percent),
    ) {
      return
    }

    @basins.edit_two(first, last, (from, to) => dispatch.copy_water(from, edit to))
    @ends[last] = last + 1
    @ends[first] = last
  }
}

inline fn Groups.join<N: Word>(edit self) {
  var first: Size = 0
  while @ends[first] < @ends.size {
    next = @ends[first]
    if dispatch.have_same_water(@basins[first], @basins[next]) {
      @ends[first] = @ends[next]
    } else {
      first = next
    }
  }
}
