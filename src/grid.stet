// What a scheduler enters: the generators, reservoirs, demand, reserve rules and areas of one grid.
import json { Json }
import ./names { Name, Named, NamedList }

pub const hours_per_day = 24
pub const days_per_week = 7
pub const hours_per_week = hours_per_day * days_per_week

// These limits keep the simulation's numbers within 32-bit lanes. No real grid comes near them.
pub const max_mw = 10_000_000
pub const max_pump_mw = 100_000
pub const max_mwh = 1_000_000_000

// These are Ints, since the JSON reader refuses a number that doesn't fit in a narrower type with
// that type's range, and not with the field's.
pub type Mw = Int where 0 <= it <= max_mw
pub type PumpMw = Int where 0 <= it <= max_pump_mw
pub type Mwh = Int where 0 <= it <= max_mwh
pub type Load = Int where 1 <= it <= max_mw
pub type Depth = Int where 1 <= it <= max_mw
pub type Percent = Int where 0 <= it <= 100
pub type Efficiency = Int where 1 <= it <= 100

// An hour of the week. Hour 0 begins at midnight at the start of Monday.
pub type Hour = Int where 0 <= it < hours_per_week
pub type StartHour = Int where 0 <= it < hours_per_day
pub type EndHour = Int where 0 <= it <= hours_per_day

// The chance that something happens in any one hour.
pub type Rate = F64 where 0.0 <= it <= 1.0, "must be a chance per hour, from 0 to 1"

pub data Generator {
  name: Name,
  mw: Mw,
  failure_rate: Rate,
  repair_rate: Rate,
  broken: Bool = false,
}

// Water is measured by the energy that the turbines would make from it.
pub data Reservoir {
  name: Name,
  capacity_mwh: Mwh,
  stored_mwh: Mwh,
  turbine_mw: Mw,
  pump_mw: PumpMw,
  efficiency_percent: Efficiency,
} where stored_mwh <= capacity_mwh, "stored_mwh is above capacity_mwh"

// It runs past midnight if `until` is below `from`.
pub data Peak { from: StartHour, until: EndHour }
  where from != until, "from and until can't be equal"

// Outside the peak, a rule keeps this share of each reservoir's capacity out of use.
pub data Rule { name: Name, reserve_percent: Percent }

pub data Area {
  name: Name,
  mw: Load,
  exempt: Bool = false,
  dark_hours: u32 = 0,
  feeder: Name? = none,
}

pub Area is Json { null_is_none = false }

pub Generator is Named {
  fn own_name(self) -> Text { @name }
}

pub Reservoir is Named {
  fn own_name(self) -> Text { @name }
}

pub Rule is Named {
  fn own_name(self) -> Text { @name }
}

pub Area is Named {
  fn own_name(self) -> Text { @name }
}

pub type Generators = NamedList<Generator>
  where it.sum(each => i128(each.mw)) <= max_mw, "they add up to more than 10,000,000 MW"

pub type Reservoirs = NamedList<Reservoir>
pub type Rules = NamedList<Rule> where it.size > 0, "needs at least one rule"
pub type Areas = NamedList<Area>

// The deepest cut of each blackout level, from level 1. Level 0 is no cut, and one more level takes
// whatever is deeper than the last.
pub type Levels = List<Depth> where rises(it), "must be above 0, and each above the last"

pub data Grid {
  generators: Generators,
  reservoirs: Reservoirs,
  demand_mw: [[Mw; hours_per_day]; days_per_week],
  peak: Peak,
  rules: Rules,
  levels_mw: Levels,
  areas: Areas,
}

pub Grid is Json

pub fn Grid.demand_at(self, hour: Hour) -> Mw {
  @demand_mw[hour / hours_per_day][hour % hours_per_day]
}

pub fn Grid.generator_mw(self) -> Int { @generators.sum(generator => generator.mw) }

pub fn Grid.pump_mw(self) -> Int { @reservoirs.sum(reservoir => reservoir.pump_mw) }

pub fn Grid.highest_demand(self) -> Int {
  claim every hour in 0..hours_per_week { @demand_at(hour) <= result }

  var highest = 0
  for hour in 0..hours_per_week { highest = max(highest, @demand_at(hour)) }
  highest
}

pub fn Peak.has(self, hour: Hour) -> Bool {
  clock = hour % hours_per_day
  if @from < @until { @from <= clock < @until } else { not (@until <= clock < @from) }
}

fn rises(levels: [Depth]) -> Bool {
  claim result == every later in 0..levels.size {
    every earlier in 0..later { levels[earlier] < levels[later] }
  }

  for at in 1..levels.size {
    if levels[at] <= levels[at - 1] { return false }
  }

  true
}
