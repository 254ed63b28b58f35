// The week that --show-week lists.
import json
import server/scenarios { run_command, write_file }
import ../grid { Area, Generator, Grid, Mw, Peak, Reservoir, Rule }
import ../main { with_tool }
import ../plain
import ../reader
import ../samples { winter }

test "a week is listed as a plain run of it goes, under the chosen rule" with scenarios {
  power_grid = reader.parse(winter)
  with_tool(() => {
    lines =
      run_command("winter --weeks 70 --seed 5 --show-week 70").stdout.lines().map(line => copy line)
    chosen = lines.first_where(line => line.ends_with("<- chosen")) else panic("no rule was chosen")
    rule =
      power_grid.rules.first_where(each => chosen.starts_with(each.name)) else panic("unknown rule")
    listing = lines.last_items(170)
    expect listing[0] == "Simulated week 70 under {rule.name}, in MW"
    expect listing[1].words().list().join(" ")
      == "Hour Available Generated Released Cut Demand Pumped High Tarn MWh Long Water MWh"
    for hour, entry in plain.run_week(power_grid, rule, 5, 69) {
      printed = listing[2 + hour].replace(",", "").words().filter_map(word => word.to_int())
      expect printed
        == [entry.available, entry.generated, entry.released, entry.cut, entry.demand, entry.pumped]
          + entry.water
    }
  })
}

test "a week that drains two reservoirs and refills them can be checked by hand" with scenarios {
  var demand_mw: [[Mw; 24]; 7] = [[120; 24]; 7]
  (demand_mw[0][0], demand_mw[0][12], demand_mw[0][18]) = (130, 165, 175)
  demand_mw[1][2..8].copy_from([100, 113, 20, 20, 20, 20])
  power_grid = Grid {
    generators: [
      Generator { name: "Station", mw: 100, failure_rate: 0.0, repair_rate: 0.0 },
      Generator { name: "Diesel", mw: 20, failure_rate: 0.0, repair_rate: 1.0, broken: true },
    ],
    reservoirs: [
      Reservoir {
        name: "High Tarn",
        capacity_mwh: 41,
        stored_mwh: 41,
        turbine_mw: 20,
        pump_mw: 13,
        efficiency_percent: 78,
      },
      Reservoir {
        name: "Long Water",
        capacity_mwh: 90,
        stored_mwh: 60,
        turbine_mw: 25,
        pump_mw: 10,
        efficiency_percent: 65,
      },
    ],
    demand_mw,
    peak: Peak { from: 17, until: 21 },
    rules: [Rule { name: "Keep a third", reserve_percent: 33 }],
    levels_mw: [10],
    areas: [
      Area { name: "Hospital Hill", mw: 20, exempt: true },
      Area { name: "Docks", mw: 10, dark_hours: 1 },
      Area { name: "Old Town", mw: 15 },
    ],
  }

  var expected: Text = """
    120 MW of generators and 101 MWh of water, for demand of up to 175 MW.

    Reserve rules, on average over 1 simulated week
    Rule          Reserve  Unserved MWh  In the peak  Any cut
    Keep a third      33%         34.00        16.00     100%  <- chosen

    Odds of each blackout level under Keep a third
    Level  Cut in MW   Week's worst  Reached  Hours a week
        0  none                  0%     100%        166.00
        1  1 to 10               0%     100%             0
        2  11 or more          100%     100%          2.00

    Draft rotation for the expected cuts
    Hour       Any cut  Expected MW  Shed MW  Areas
    Mon 12:00     100%           18       25  Old Town, Docks
    Mon 18:00     100%           16       25  Old Town, Docks

    Dark hours
    Area           Before  Drafted  After
    Hospital Hill       0        0      0  exempt
    Docks               1        2      3
    Old Town            0        2      2

    Simulated week 1 under Keep a third, in MW
    Hour       Available  Generated  Released  Cut  Demand  Pumped  High Tarn MWh  Long Water MWh
    Mon 00:00        100        100        30    0     130       0             21              50
    Mon 01:00        120        120         0    0     120       0             21              50
    Mon 02:00        120        120         0    0     120       0             21              50
    Mon 03:00        120        120         0    0     120       0             21              50
    Mon 04:00        120        120         0    0     120       0             21              50
    Mon 05:00        120        120         0    0     120       0             21              50
    Mon 06:00        120        120         0    0     120       0             21              50
    Mon 07:00        120        120         0    0     120       0             21              50
    Mon 08:00        120        120         0    0     120       0             21              50
    Mon 09:00        120        120         0    0     120       0             21              50
    Mon 10:00        120        120         0    0     120       0             21              50
    Mon 11:00        120        120         0    0     120       0             21              50
    Mon 12:00        120        120        27   18     165       0             14              30
    Mon 13:00        120        120         0    0     120       0             14              30
    Mon 14:00        120        120         0    0     120       0             14              30
    Mon 15:00        120        120         0    0     120       0             14              30
    Mon 16:00        120        120         0    0     120       0             14              30
    Mon 17:00        120        120         0    0     120       0             14              30
    Mon 18:00        120        120        39   16     175       0              0               5
    Mon 19:00        120        120         0    0     120       0              0               5
    Mon 20:00        120        120         0    0     120       0              0               5
    Mon 21:00        120        120         0    0     120       0              0               5
    Mon 22:00        120        120         0    0     120       0              0               5
    Mon 23:00        120        120         0    0     120       0              0               5
    Tue 00:00        120        120         0    0     120       0              0               5
    Tue 01:00        120        120         0    0     120       0              0               5
    Tue 02:00        120        120         0    0     100      20             10               9
    Tue 03:00        120        120         0    0     113       7             15               9
    Tue 04:00        120         43         0    0      20      23             25              15
    Tue 05:00        120         43         0    0      20      23             35              21
    Tue 06:00        120         38         0    0      20      18             41              27
    Tue 07:00        120         30         0    0      20      10             41              33

    """

  // Nothing happens in the rest of the week.
  quiet = "        120        120         0    0     120       0             41              33"
  for hour in 24 + 8..168 {
    day = ["Mon", "Tue", "Wed", "Thu", "Fri", "Sat", "Sun"][hour / 24]
    expected.add("{day} {(hour % 24).zero_pad(2)}:00{quiet}\n")
  }

  with_tool(() => {
    write_file("grid.json", json.encode(power_grid))
    expect run_command("grid.json --weeks 1 --show-week 1").stdout == expected
  })
}
