// What --by-level prints: the rota, its dark hours and the timetable.
import json
import server/scenarios { run_command }
import ../grid { Area, Generator, Grid, Load, Mw, Peak, Reservoir, Rule }
import ../main { with_tool }
import ../reader
import ../samples { grid_with_cuts, unreliable_grid, winter }
import ./printed { plan_after_odds, rows_under }

// Each of its eight levels takes one more of 20 equal areas.
fn with_equal_blocks(power_grid: Grid, mw: Load) -> Grid {
  Grid {
    ..power_grid,
    levels_mw: List.filled_by(8, at => mw * (at + 1)),
    areas: List.filled_by(20, at => Area { name: "Block {at + 1}", mw }),
  }
}

test "each level of the rota takes its own turns" with scenarios {
  power_grid = grid_with_cuts([10, 20], [(17, 20), (18, 35), (19, 10), (20, 11), (42, 21)])
  with_tool(() => {
    expect plan_after_odds("--weeks 3 --by-level", power_grid) == """
      Rota for each blackout level
      Hour       Level  Reached  Cut MW  Shed MW  Areas added
      Mon 17:00      1     100%      10       10  Docks
      Mon 17:00      2     100%      20       20  Old Town
      Mon 18:00      1     100%      10       10  Millbrook
      Mon 18:00      2     100%      20       20  Eastfield
      Mon 18:00      3     100%      35       40  Lakeside, Docks
      Mon 19:00      1     100%      10       10  Lakeside
      Mon 20:00      1     100%      10       10  Old Town
      Mon 20:00      2     100%      20       20  Millbrook
      Tue 18:00      1     100%      10       10  Eastfield
      Tue 18:00      2     100%      20       20  Docks
      Tue 18:00      3     100%      21       30  Old Town

      Dark hours at each level
      Area           Before  Level 1  Level 2  Level 3
      Hospital Hill       0        0        0        0  exempt
      Docks               0        1        2        3
      Old Town            0        1        2        3
      Millbrook           0        1        2        2
      Eastfield           0        1        2        2
      Lakeside            0        1        1        2

      Timetable by area
      Area       From       Until      From level
      Docks      Mon 17:00  Mon 18:00           1
      Docks      Mon 18:00  Mon 19:00           3
      Docks      Tue 18:00  Tue 19:00           2
      Old Town   Mon 17:00  Mon 18:00           2
      Old Town   Mon 20:00  Mon 21:00           1
      Old Town   Tue 18:00  Tue 19:00           3
      Millbrook  Mon 18:00  Mon 19:00           1
      Millbrook  Mon 20:00  Mon 21:00           2
      Eastfield  Mon 18:00  Mon 19:00           2
      Eastfield  Tue 18:00  Tue 19:00           1
      Lakeside   Mon 18:00  Mon 19:00           3
      Lakeside   Mon 19:00  Mon 20:00           1

      The rota covers every cut in 100% of weeks, and 0 MWh a week lie beyond it.

      """
  })
}

test "a row of the rota may need no more areas, or run out of them" with scenarios {
  var power_grid = grid_with_cuts([10, 20, 50, 80, 150], [(66, 100), (67, 15)])
  power_grid.areas = [
    power_grid.areas[0],
    Area { name: "Docks, East", mw: 25 },
    Area { name: "Old Town", mw: 10, dark_hours: 3 },
    Area { name: "Millbrook", mw: 30, dark_hours: 1 },
  ]

  with_tool(() => {
    expect plan_after_odds("--weeks 3 --by-level", power_grid) == """
      Rota for each blackout level
      Hour       Level  Reached  Cut MW  Shed MW  Areas added
      Wed 18:00      1     100%      10       25  "Docks, East"
      Wed 18:00      2     100%      20       25  (no more)
      Wed 18:00      3     100%      50       55  Millbrook
      Wed 18:00      4     100%      80       65  Old Town, (15 MW NOT COVERED)
      Wed 18:00      5     100%     150       65  (85 MW NOT COVERED)
      Wed 19:00      1     100%      10       25  "Docks, East"
      Wed 19:00      2     100%      20       25  (no more)

      Dark hours at each level
      Area           Before  Level 1  Level 2  Level 3  Level 4  Level 5  Level 6
      Hospital Hill       0        0        0        0        0        0        0  exempt
      Docks, East         0        2        2        2        2        2        2
      Old Town            3        3        3        3        4        4        4
      Millbrook           1        1        1        2        2        2        2

      Timetable by area
      Area         From       Until      From level
      Docks, East  Wed 18:00  Wed 20:00           1
      Old Town     Wed 18:00  Wed 19:00           4
      Millbrook    Wed 18:00  Wed 19:00           3

      The rota covers every cut in 0% of weeks, and 35.00 MWh a week lie beyond it.

      """
  })
}

test "the rota's figures come from the chosen rule's weeks" with scenarios {
  power_grid = unreliable_grid()
  with_tool(() => {
    expect plan_after_odds("--weeks 200 --by-level", power_grid) == """
      Rota for each blackout level
      Hour       Level  Reached  Cut MW  Shed MW  Areas added
      Wed 16:00      1   24.50%      10       20  Old Town, Millbrook
      Wed 16:00      2   12.50%      25       28  Lakeside
      Wed 16:00      3    4.00%      75       56  Docks, Eastfield, (19 MW NOT COVERED)
      Wed 17:00      1   30.50%      10       17  Lakeside, Old Town
      Wed 17:00      2   24.00%      25       28  Millbrook
      Wed 17:00      3    8.50%      85       56  Docks, Eastfield, (29 MW NOT COVERED)
      Wed 18:00      1   50.00%      10       15  Docks
      Wed 18:00      2   31.50%      25       35  Old Town, Millbrook
      Wed 18:00      3   22.50%     105       56  Lakeside, Eastfield, (49 MW NOT COVERED)
      Wed 19:00      1   33.50%      10       19  Lakeside, Millbrook
      Wed 19:00      2   29.50%      25       34  Docks
      Wed 19:00      3   18.00%     105       56  Old Town, Eastfield, (49 MW NOT COVERED)
      Thu 18:00      1   39.00%      10       13  Eastfield
      Thu 18:00      2   28.50%      25       30  Old Town, Lakeside
      Thu 18:00      3   10.50%      65       56  Millbrook, Docks, (9 MW NOT COVERED)

      Dark hours at each level
      Area           Before  Level 1  Level 2  Level 3
      Hospital Hill       0        0        0        0  exempt
      Docks               1        2        3        6
      Old Town            0        2        4        5
      Millbrook           0        2        4        5
      Eastfield           2        3        3        7
      Lakeside            0        2        4        5

      Timetable by area
      Area       From       Until      From level
      Docks      Wed 16:00  Wed 18:00           3
      Docks      Wed 18:00  Wed 19:00           1
      Docks      Wed 19:00  Wed 20:00           2
      Docks      Thu 18:00  Thu 19:00           3
      Old Town   Wed 16:00  Wed 18:00           1
      Old Town   Wed 18:00  Wed 19:00           2
      Old Town   Wed 19:00  Wed 20:00           3
      Old Town   Thu 18:00  Thu 19:00           2
      Millbrook  Wed 16:00  Wed 17:00           1
      Millbrook  Wed 17:00  Wed 19:00           2
      Millbrook  Wed 19:00  Wed 20:00           1
      Millbrook  Thu 18:00  Thu 19:00           3
      Eastfield  Wed 16:00  Wed 20:00           3
      Eastfield  Thu 18:00  Thu 19:00           1
      Lakeside   Wed 16:00  Wed 17:00           2
      Lakeside   Wed 17:00  Wed 18:00           1
      Lakeside   Wed 18:00  Wed 19:00           3
      Lakeside   Wed 19:00  Wed 20:00           1
      Lakeside   Thu 18:00  Thu 19:00           2

      The rota covers every cut in 87.00% of weeks, and 3.29 MWh a week lie beyond it.

      Not drafted: 2 hours whose chance of a cut is under 10%.

      """
  })
}

test "the whole plan for a grid that needs 32-bit lanes" with scenarios {
  var demand_mw: [[Mw; 24]; 7] = [[0; 24]; 7]
  (demand_mw[1][9], demand_mw[5][18]) = (82_000, 70_000)
  demand_mw[1][15..19].copy_from([98_000, 101_000, 112_000, 118_000])
  power_grid = Grid {
    generators: List.filled_by(5, at => Generator {
      name: "Unit {at + 1}",
      mw: [40_000, 30_000, 20_000, 12_000, 8000][at],
      failure_rate: 0.01,
      repair_rate: 0.08,
    }),
    reservoirs: [
      Reservoir {
        name: "Gorge",
        capacity_mwh: 20_000,
        stored_mwh: 15_000,
        turbine_mw: 9000,
        pump_mw: 4000,
        efficiency_percent: 77,
      },
      Reservoir {
        name: "Great Lake",
        capacity_mwh: 70_000,
        stored_mwh: 70_000,
        turbine_mw: 6000,
        pump_mw: 2500,
        efficiency_percent: 81,
      },
    ],
    demand_mw,
    peak: Peak { from: 17, until: 21 },
    rules: [
      Rule { name: "Peak only", reserve_percent: 100 },
      Rule { name: "Use freely", reserve_percent: 0 },
      Rule { name: "Keep half", reserve_percent: 50 },
      Rule { name: "Keep a fifth", reserve_percent: 20 },
    ],
    levels_mw: [20_000, 65_536],
    areas: [
      Area { name: "Hospital Hill", mw: 20, exempt: true },
      Area { name: "North", mw: 30_000 },
      Area { name: "South", mw: 25_000, dark_hours: 2 },
      Area { name: "Coast", mw: 12_000, feeder: "West 1" },
      Area { name: "Islands", mw: 3000, feeder: "West 1" },
    ],
  }

  options = "--weeks 300 --seed 7 --by-level --min-chance 0"
  with_tool(() => {
    expect run_command(options, input: json.encode(power_grid)).stdout == """
      110,000 MW of generators and 85,000 MWh of water, for demand of up to 118,000 MW.

      Reserve rules, on average over 300 simulated weeks
      Rule          Reserve  Unserved MWh  In the peak  Any cut
      Peak only        100%     30,500.00    14,776.67   53.33%
      Use freely         0%     24,760.00    18,763.33   48.67%
      Keep half         50%     24,546.67    16,780.00   48.67%  <- chosen
      Keep a fifth      20%     24,676.67    18,300.00   47.67%

      Odds of each blackout level under Keep half
      Level  Cut in MW         Week's worst  Reached  Hours a week
          0  none                    51.33%     100%        166.74
          1  1 to 20,000             20.67%   48.67%          0.72
          2  20,001 to 65,536        26.00%   28.00%          0.53
          3  65,537 or more           2.00%    2.00%          0.02

      Feeders
      Feeder  Can be cut  Areas
      West 1  yes         Coast, Islands

      Rota for each blackout level
      Hour       Level  Reached  Cut MW  Shed MW  Areas added
      Tue 09:00      1    4.33%  20,000   30,000  North
      Tue 09:00      2    0.33%  65,536   70,000  Coast, Islands, South
      Tue 15:00      1   20.67%  20,000   45,000  Coast, Islands, North
      Tue 15:00      2    4.00%  65,536   70,000  South
      Tue 16:00      1   27.00%  20,000   45,000  Coast, Islands, North
      Tue 16:00      2   12.00%  65,536   70,000  South
      Tue 17:00      1   28.33%  20,000   40,000  Coast, Islands, South
      Tue 17:00      2   12.00%  65,536   70,000  North
      Tue 18:00      1   43.33%  20,000   30,000  North
      Tue 18:00      2   26.00%  65,536   70,000  Coast, Islands, South
      Tue 18:00      3    2.00%  83,000   70,000  (13,000 MW NOT COVERED)
      Sat 18:00      1    2.67%  20,000   40,000  Coast, Islands, South
      Sat 18:00      2    0.33%  65,536   70,000  North

      Dark hours at each level
      Area           Before  Level 1  Level 2  Level 3
      Hospital Hill       0        0        0        0  exempt
      North               0        4        6        6
      South               2        4        8        8
      Coast               0        4        6        6
      Islands             0        4        6        6

      Timetable by area
      Area     From       Until      From level
      North    Tue 09:00  Tue 10:00           1
      North    Tue 15:00  Tue 17:00           1
      North    Tue 17:00  Tue 18:00           2
      North    Tue 18:00  Tue 19:00           1
      North    Sat 18:00  Sat 19:00           2
      South    Tue 09:00  Tue 10:00           2
      South    Tue 15:00  Tue 17:00           2
      South    Tue 17:00  Tue 18:00           1
      South    Tue 18:00  Tue 19:00           2
      South    Sat 18:00  Sat 19:00           1
      Coast    Tue 09:00  Tue 10:00           2
      Coast    Tue 15:00  Tue 18:00           1
      Coast    Tue 18:00  Tue 19:00           2
      Coast    Sat 18:00  Sat 19:00           1
      Islands  Tue 09:00  Tue 10:00           2
      Islands  Tue 15:00  Tue 18:00           1
      Islands  Tue 18:00  Tue 19:00           2
      Islands  Sat 18:00  Sat 19:00           1

      The rota covers every cut in 98.00% of weeks, and 113.33 MWh a week lie beyond it.

      """
  })
}

test "a tie in the rota goes by the dark hours at the levels above" with scenarios {
  cuts = List.filled_by(13, at => (56 + at, grid.Mw(80)))
  with_tool(() => {
    text = plan_after_odds("--weeks 3 --by-level", with_equal_blocks(grid_with_cuts([], cuts), 10))
    blocks = rows_under("Rota for each", text).map(row => row[7])
    expect blocks.chunks(8).map(hour => hour.join(" ")) == [
      "1 2 3 4 5 6 7 8",
      "9 10 11 12 13 14 15 16",
      "17 18 19 20 8 16 1 2",
      "7 15 6 14 16 3 4 5",
      "13 5 8 16 9 10 11 12",
      "20 12 4 17 18 19 2 1",
      "14 16 7 11 15 1 3 6",
      "19 6 2 10 3 9 13 17",
      "8 3 1 18 20 5 12 4",
      "11 4 13 15 17 7 9 10",
      "5 9 12 2 14 18 19 20",
      "10 17 20 6 7 8 11 13",
      "15 14 18 19 1 2 4 3",
    ]

    expect text.contains("""
      Dark hours at each level
      Area      Before  Level 1  Level 2  Level 3  Level 4  Level 5  Level 6  Level 7  Level 8  Level 9
      Block 1        0        1        1        2        2        3        4        5        6        6
      Block 2        0        0        1        2        3        3        4        5        6        6
      Block 3        0        0        1        2        2        3        4        5        6        6
      Block 4        0        0        1        2        3        3        3        5        6        6
      Block 5        0        1        2        2        2        3        4        4        5        5
      Block 6        0        0        1        2        3        3        4        4        5        5
      Block 7        0        1        1        2        2        3        4        5        5        5
      Block 8        0        1        1        2        2        3        4        4        5        5
      Block 9        0        1        2        2        2        3        4        5        5        5
      Block 10       0        1        2        2        3        3        4        4        5        5
      Block 11       0        1        1        2        3        3        3        5        5        5
      Block 12       0        0        1        2        3        3        3        4        5        5
      Block 13       0        1        1        2        2        3        3        4        5        5
      Block 14       0        1        2        2        3        4        5        5        5        5
      Block 15       0        1        2        2        3        4        4        5        5        5
      Block 16       0        0        1        1        2        3        4        4        5        5
      Block 17       0        1        2        2        3        4        4        4        5        5
      Block 18       0        0        1        2        3        4        5        5        5        5
      Block 19       0        1        1        2        3        3        4        5        5        5
      Block 20       0        1        1        2        3        4        4        4        5        5

      """)
  })
}

test "equal areas share the example's level 7 evenly" with scenarios {
  power_grid = with_equal_blocks(reader.parse(winter), 100)
  with_tool(() => {
    text = plan_after_odds("--weeks 2000 --by-level", power_grid)
    level_7 = rows_under("Dark hours at each level", text).map(row => row[9])
    expect Set.of(level_7).keys().sorted() == ["4", "5"]
  })
}

test "the timetable runs across midnight, and ends at Sun 24:00" with scenarios {
  var power_grid = grid_with_cuts([], [(0, 5), (23, 7), (24, 18), (119, 1), (166, 10), (167, 11)])
  power_grid.areas = [
    Area { name: "Docks", mw: 10, dark_hours: 40 },
    Area { name: "Old Town", mw: 10 },
  ]
  with_tool(() => {
    expect plan_after_odds("--weeks 3 --by-level", power_grid) == """
      Rota for each blackout level
      Hour       Level  Reached  Cut MW  Shed MW  Areas added
      Mon 00:00      1     100%       5       10  Old Town
      Mon 23:00      1     100%       7       10  Old Town
      Tue 00:00      1     100%      18       20  Old Town, Docks
      Fri 23:00      1     100%       1       10  Old Town
      Sun 22:00      1     100%      10       10  Old Town
      Sun 23:00      1     100%      11       20  Old Town, Docks

      Dark hours at each level
      Area      Before  Level 1
      Docks         40       42
      Old Town       0        6

      Timetable by area
      Area      From       Until      From level
      Docks     Tue 00:00  Tue 01:00           1
      Docks     Sun 23:00  Sun 24:00           1
      Old Town  Mon 00:00  Mon 01:00           1
      Old Town  Mon 23:00  Tue 01:00           1
      Old Town  Fri 23:00  Sat 00:00           1
      Old Town  Sun 22:00  Sun 24:00           1

      The rota covers every cut in 100% of weeks, and 0 MWh a week lie beyond it.

      """
  })
}

test "a rota with no area in it has no timetable" with scenarios {
  var power_grid = grid_with_cuts([25], [(90, 30)])
  power_grid.areas = [power_grid.areas[0]]
  with_tool(() => {
    expect plan_after_odds("--weeks 3 --by-level", power_grid) == """
      Rota for each blackout level
      Hour       Level  Reached  Cut MW  Shed MW  Areas added
      Thu 18:00      1     100%      25        0  (25 MW NOT COVERED)
      Thu 18:00      2     100%      30        0  (30 MW NOT COVERED)

      Dark hours at each level
      Area           Before  Level 1  Level 2
      Hospital Hill       0        0        0  exempt

      The rota covers every cut in 0% of weeks, and 30.00 MWh a week lie beyond it.

      """
  })
}

test "with no hour to draft, --by-level changes nothing" with scenarios {
  options = each("--weeks 3", "winter --weeks 64 --min-chance 100")
  input = json.encode(grid_with_cuts([25], []))
  with_tool(() => {
    without = run_command(options, input: input)
    expect without.stdout.contains("No cut is likely enough")
    expect run_command("{options} --by-level", input: input) == without
  })
}

test "--min-chance applies to the rota, and --show-week follows it" with scenarios {
  options = "--weeks 70 --min-chance 40 --show-week 2"
  with_tool(() => {
    without = run_command(options, input: json.encode(unreliable_grid())).stdout
    text = plan_after_odds("{options} --by-level", unreliable_grid())
    (tables, listing) = text.cut_text("\nSimulated week")
    expect listing is not none and listing == without.cut_text("\nSimulated week").1
    expect tables == """
      Rota for each blackout level
      Hour       Level  Reached  Cut MW  Shed MW  Areas added
      Wed 18:00      1   51.43%      10       20  Old Town, Millbrook
      Wed 18:00      2   32.86%      25       28  Lakeside
      Wed 18:00      3   27.14%     105       56  Docks, Eastfield, (49 MW NOT COVERED)

      Dark hours at each level
      Area           Before  Level 1  Level 2  Level 3
      Hospital Hill       0        0        0        0  exempt
      Docks               1        1        1        2
      Old Town            0        1        1        1
      Millbrook           0        1        1        1
      Eastfield           2        2        2        3
      Lakeside            0        0        1        1

      Timetable by area
      Area       From       Until      From level
      Docks      Wed 18:00  Wed 19:00           3
      Old Town   Wed 18:00  Wed 19:00           1
      Millbrook  Wed 18:00  Wed 19:00           1
      Eastfield  Wed 18:00  Wed 19:00           3
      Lakeside   Wed 18:00  Wed 19:00           2

      The rota covers every cut in 34.29% of weeks, and 35.23 MWh a week lie beyond it.

      Not drafted: 6 hours whose chance of a cut is under 40%.

      """
  })
}
