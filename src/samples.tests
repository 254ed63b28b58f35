// Grids for tests. The generated ones lean toward the ends of each range.
import random
import ./grid { Area, Generator, Generators, Grid, Levels, Mw, Peak, Reservoir, Rule }
import ./names { Name }

pub const winter: [u8] = embed "../examples/winter.json"

// This is enough for whole batches, and for a last one that's partly used.
pub type FewWeeks = Int where 1 <= it <= 140

// Against small areas, these often tie, fit exactly or can't be covered.
pub type SmallCut = Int where 0 <= it <= 15

fn one_of<T: Copy>(edit rng: random.Rng, choices: [T]) -> T {
  rng.choice(choices) else panic("there's nothing to choose from")
}

// Returns a number from 0 to `high`, which is often one of those two.
fn up_to(edit rng: random.Rng, high: Int) -> Int {
  inside = rng.between(0, high)
  one_of(edit rng, [0, high, inside, inside, inside, inside])
}

// Their total is at most `scale`.
pub fn generators(edit rng: random.Rng, scale: Int) -> Generators {
  count = rng.below(6)
  fleet(edit rng, count, scale)
}

pub fn fleet(edit rng: random.Rng, count: Size, scale: Int) -> Generators {
  rates: List<F64> = [0.0, -0.0, 1e-300, 0.001, 0.005, 0.02, 0.05, 0.3, 1.0]
  List.filled_by(count, index => Generator {
    name: "generator {index}",
    mw: up_to(edit rng, scale / count),
    failure_rate: one_of(edit rng, rates),
    repair_rate: one_of(edit rng, rates),
    broken: rng.chance(0.2),
  })
}

fn reservoir(edit rng: random.Rng, name: Str, scale: Int) -> Reservoir {
  capacity = up_to(edit rng, scale * one_of(edit rng, [1, 100]))
  Reservoir {
    name,
    capacity_mwh: capacity,
    stored_mwh: up_to(edit rng, capacity),
    turbine_mw: up_to(edit rng, scale),
    pump_mw: up_to(edit rng, min(scale, grid.max_pump_mw)),
    efficiency_percent: 1 + up_to(edit rng, 99),
  }
}

// With a small `scale`, ties, exact fits and cuts that can't be covered are all common.
pub fn areas(edit rng: random.Rng, scale: Int) -> List<Area> {
  on_feeders = one_of(edit rng, [0.0, 0.5, 0.9])
  names: List<Name> = ["north", "North", "south", "west", "area0"]
  List.filled_by(rng.below(9), at => Area {
    name: "area{at}",
    mw: rng.between(1, scale),
    exempt: rng.chance(0.2),
    dark_hours: one_of(edit rng, [u32(0), 0, 0, 1, 1, 2, 5, u32.max_value()]),
    feeder: if rng.chance(on_feeders) { one_of(edit rng, names) } else { none },
  })
}

// The smallest scale makes ties and rounding common, and the largest reaches every limit. Some fit
// in 16-bit lanes.
pub fn any_grid(seed: u64) -> Grid {
  var rng = random.new(seed)
  scale = one_of(edit rng, [12, 600, 5000, 65_535, 200_000, grid.max_mw])
  highest_demand = scale / rng.between(1, 3)
  var demand_mw: [[Mw; 24]; 7] = [[0; 24]; 7]
  for hour in 0..168 {
    demand_mw[hour / 24][hour % 24] = up_to(edit rng, highest_demand)
  }

  from = up_to(edit rng, 23)
  Grid {
    generators: generators(edit rng, scale),
    reservoirs: List.filled_by(rng.below(4), at => reservoir(edit rng, "reservoir {at}", scale)),
    demand_mw,
    peak: Peak { from, until: (from + rng.between(1, 24)) % 25 },
    rules: List.filled_by(rng.between(1, 6), at => Rule {
      name: "rule {at}",
      reserve_percent: up_to(edit rng, 100),
    }),
    levels_mw: List.filled_by(rng.below(4), at => (at + 1) * highest_demand / 4),
    areas: [],
  }
}

// Like a real grid, this has plenty of power at night and is often short in the evening, so its
// rules keep parting and meeting again. They're in no order, and some may be the same.
pub fn daily_grid(seed: u64) -> Grid {
  var rng = random.new(seed), power_grid = any_grid(seed)
  unit = one_of(edit rng, [4, 500, 4000, 600_000])
  power_grid.generators = List.filled_by(16, at => Generator {
    name: "generator {at}",
    mw: rng.between(unit / 2, unit),
    failure_rate: 0.005,
    repair_rate: 0.05,
  })

  power_grid.reservoirs = List.filled_by(rng.between(1, 4), at => {
    capacity = rng.between(unit, 16 * unit)
    Reservoir {
      ..reservoir(edit rng, "reservoir {at}", unit),
      capacity_mwh: capacity,
      stored_mwh: up_to(edit rng, capacity),
    }
  })

  for hour in 0..168 {
    units = if hour % 24 < 7 { 4 } else if hour % 24 < 15 { 9 } else { 11 }
    power_grid.demand_mw[hour / 24][hour % 24] = units * unit + rng.below(unit)
  }

  power_grid.levels_mw = [unit / 2, unit, 2 * unit]
  power_grid
}

// Nothing breaks here. Each day has 10 MW to spare at 00:00, and is 30 MW short at 12:00 and 50 MW
// short in its one peak hour, 18:00. The lake is all but empty after the first day.
pub fn steady_grid() -> Grid {
  var day: [Mw; 24] = [100; 24]
  (day[0], day[12], day[18]) = (90, 130, 150)
  Grid {
    generators: [Generator { name: "Coal", mw: 100, failure_rate: 0.0, repair_rate: 1.0 }],
    reservoirs: [
      Reservoir {
        name: "Lake",
        capacity_mwh: 60,
        stored_mwh: 56,
        turbine_mw: 45,
        pump_mw: 20,
        efficiency_percent: 75,
      },
    ],
    demand_mw: [day; 7],
    peak: Peak { from: 18, until: 19 },
    rules: [Rule { name: "Free", reserve_percent: 0 }, Rule { name: "Save", reserve_percent: 75 }],
    levels_mw: [30, 45],
    areas: [
      Area { name: "Clinic", mw: 60, exempt: true },
      Area { name: "North", mw: 30, dark_hours: 1 },
      Area { name: "South", mw: 10 },
    ],
  }
}

// Nothing breaks here and there's no water, so every week has just the given cuts. Each is an hour
// and its MW.
pub fn grid_with_cuts(levels_mw: Levels, cuts: [(Int, Mw)]) -> Grid {
  var demand_mw: [[Mw; 24]; 7] = [[100; 24]; 7]
  for (hour, mw) in cuts { demand_mw[hour / 24][hour % 24] = 100 + mw }
  var areas: List<Area> = [Area { name: "Hospital Hill", mw: 20, exempt: true }]
  for name in ["Docks", "Old Town", "Millbrook", "Eastfield", "Lakeside"] {
    areas.push(Area { name, mw: 10 })
  }

  Grid {
    generators: [Generator { name: "Station", mw: 100, failure_rate: 0.0, repair_rate: 0.0 }],
    reservoirs: [],
    demand_mw,
    peak: Peak { from: 17, until: 21 },
    rules: [Rule { name: "Use freely", reserve_percent: 0 }],
    levels_mw,
    areas,
  }
}

// Generation is short by just the given MW in the given hours. There's one reservoir, with no pump,
// which the second rule keeps for the peak.
pub fn grid_with_peak(from: Int, until: Int, shortages: [(Int, Mw)]) -> Grid {
  Grid {
    ..grid_with_cuts([25], shortages),
    reservoirs: [
      Reservoir {
        name: "Tarn",
        capacity_mwh: 100,
        stored_mwh: 100,
        turbine_mw: 50,
        pump_mw: 0,
        efficiency_percent: 75,
      },
    ],
    peak: Peak { from, until },
    rules: [
      Rule { name: "Use freely", reserve_percent: 0 },
      Rule { name: "Peak only", reserve_percent: 100 },
    ],
    areas: [
      Area { name: "Hospital Hill", mw: 20, exempt: true },
      Area { name: "Docks", mw: 20 },
      Area { name: "Old Town", mw: 20 },
    ],
  }
}

// Its generators often break, and only seven hours have any demand, so its plan is short.
pub fn unreliable_grid() -> Grid {
  var demand_mw: [[Mw; 24]; 7] = [[0; 24]; 7]
  (demand_mw[0][8], demand_mw[3][18], demand_mw[5][18]) = (75, 110, 75)
  demand_mw[2][16..20].copy_from([100, 110, 125, 115])
  Grid {
    generators: List.filled_by(5, at => Generator {
      name: "Unit {at + 1}",
      mw: [40, 30, 20, 20, 10][at],
      failure_rate: 0.02,
      repair_rate: 0.1,
    }),
    reservoirs: [
      Reservoir {
        name: "Tarn",
        capacity_mwh: 40,
        stored_mwh: 40,
        turbine_mw: 15,
        pump_mw: 10,
        efficiency_percent: 75,
      },
    ],
    demand_mw,
    peak: Peak { from: 17, until: 21 },
    rules: [
      Rule { name: "Peak only", reserve_percent: 100 },
      Rule { name: "Keep half", reserve_percent: 50 },
    ],
    levels_mw: [10, 25],
    areas: [
      Area { name: "Hospital Hill", mw: 20, exempt: true },
      Area { name: "Docks", mw: 15, dark_hours: 1 },
      Area { name: "Old Town", mw: 9 },
      Area { name: "Millbrook", mw: 11 },
      Area { name: "Eastfield", mw: 13, dark_hours: 2 },
      Area { name: "Lakeside", mw: 8 },
    ],
  }
}
