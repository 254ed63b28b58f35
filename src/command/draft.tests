// Plans that end in the draft for the expected cuts.
import json
import server/scenarios { run_command }
import ../grid { Area, Grid, Mw, Peak, Rule }
import ../main { with_tool }
import ../samples { unreliable_grid, winter }

test "the whole plan for a grid that can be worked out by hand" with scenarios {
  with_tool(() => {
    expect run_command("--weeks 3", input: json.encode(samples.steady_grid())).stdout == """
      100 MW of generators and 56 MWh of water, for demand of up to 150 MW.

      Reserve rules, on average over 3 simulated weeks
      Rule  Reserve  Unserved MWh  In the peak  Any cut
      Free       0%        458.00       320.00     100%
      Save      75%        458.00       263.00     100%  <- chosen

      Odds of each blackout level under Save
      Level  Cut in MW   Week's worst  Reached  Hours a week
          0  none                  0%     100%        154.00
          1  1 to 30               0%     100%          8.00
          2  31 to 45            100%     100%          6.00
          3  46 or more            0%       0%             0

      Draft rotation for the expected cuts
      Hour       Any cut  Expected MW  Shed MW  Areas
      Mon 12:00     100%           15       40  South, North
      Mon 18:00     100%            5       10  South
      Tue 12:00     100%           30       30  North
      Tue 18:00     100%           43       40  South, North, (3 MW NOT COVERED)
      Wed 12:00     100%           30       40  South, North
      Wed 18:00     100%           43       40  South, North, (3 MW NOT COVERED)
      Thu 12:00     100%           30       40  South, North
      Thu 18:00     100%           43       40  South, North, (3 MW NOT COVERED)
      Fri 12:00     100%           30       40  South, North
      Fri 18:00     100%           43       40  South, North, (3 MW NOT COVERED)
      Sat 12:00     100%           30       40  South, North
      Sat 18:00     100%           43       40  South, North, (3 MW NOT COVERED)
      Sun 12:00     100%           30       40  South, North
      Sun 18:00     100%           43       40  South, North, (3 MW NOT COVERED)

      Dark hours
      Area    Before  Drafted  After
      Clinic       0        0      0  exempt
      North        1       13     14
      South        0       13     13

      """
  })
}

test "without --by-level, a grid with breakdowns gets the draft" with scenarios {
  with_tool(() => {
    expect run_command("--weeks 200", input: json.encode(unreliable_grid())).stdout == """
      120 MW of generators and 40 MWh of water, for demand of up to 125 MW.

      Reserve rules, on average over 200 simulated weeks
      Rule       Reserve  Unserved MWh  In the peak  Any cut
      Peak only     100%         47.23        37.88   78.00%
      Keep half      50%         45.95        41.53   76.50%  <- chosen

      Odds of each blackout level under Keep half
      Level  Cut in MW   Week's worst  Reached  Hours a week
          0  none              23.50%     100%        166.16
          1  1 to 10           22.50%   76.50%          0.56
          2  11 to 25          23.00%   54.00%          0.65
          3  26 or more        31.00%   31.00%          0.64

      Draft rotation for the expected cuts
      Hour       Any cut  Expected MW  Shed MW  Areas
      Wed 16:00   24.50%            4        9  Old Town
      Wed 17:00   30.50%            8       11  Millbrook
      Wed 18:00   50.00%           15       23  Lakeside, Docks
      Wed 19:00   33.50%           12       20  Old Town, Millbrook
      Thu 18:00   39.00%            9       23  Lakeside, Docks

      Dark hours
      Area           Before  Drafted  After
      Hospital Hill       0        0      0  exempt
      Docks               1        2      3
      Old Town            0        2      2
      Millbrook           0        2      2
      Eastfield           2        0      2
      Lakeside            0        2      2

      Not drafted: 2 hours whose chance of a cut is under 10%.

      """
  })
}

test "a grid may have no generators, reservoirs, levels or areas" with scenarios {
  var demand_mw: [[Mw; 24]; 7] = [[0; 24]; 7]
  demand_mw[6][23] = 7
  power_grid = Grid {
    generators: [],
    reservoirs: [],
    demand_mw,
    peak: Peak { from: 17, until: 21 },
    rules: [
      Rule { name: "Peak only", reserve_percent: 100 },
      Rule { name: "Use freely", reserve_percent: 0 },
    ],
    levels_mw: [],
    areas: [],
  }

  with_tool(() => {
    expect run_command("--weeks 3", input: json.encode(power_grid)).stdout == """
      0 MW of generators and 0 MWh of water, for demand of up to 7 MW.

      Reserve rules, on average over 3 simulated weeks
      Rule        Reserve  Unserved MWh  In the peak  Any cut
      Peak only      100%          7.00            0     100%  <- chosen
      Use freely       0%          7.00            0     100%

      Odds of each blackout level under Peak only
      Level  Cut in MW  Week's worst  Reached  Hours a week
          0  none                 0%     100%        167.00
          1  1 or more          100%     100%          1.00

      Draft rotation for the expected cuts
      Hour       Any cut  Expected MW  Shed MW  Areas
      Sun 23:00     100%            7        0  (7 MW NOT COVERED)

      Dark hours
      Area  Before  Drafted  After

      """
  })
}

test "a grid that's never short drafts nobody" with scenarios {
  var power_grid = samples.steady_grid()
  power_grid.demand_mw = [[100; 24]; 7]
  with_tool(() => {
    expect run_command("--weeks 1", input: json.encode(power_grid)).stdout
      .ends_with("\nNo cut is likely enough to draft an area for.\n")
  })
}

test "unlikely cuts are left out of the draft, and the plan says so" with scenarios {
  with_tool(() => {
    every_risk = run_command("winter --weeks 64 --min-chance 0").stdout
    expect every_risk.contains("Draft rotation") and not every_risk.contains("Not drafted")
    drafted_hours = every_risk.count(":00 ")
    expect run_command("winter --weeks 64 --min-chance 100").stdout.ends_with(
      "draft an area for.\n\nNot drafted: {drafted_hours} hours whose chance of a cut is under 100%.\n"
    )
  })
}

test "an area with a comma in its name isn't drafted as if it were two" with scenarios {
  var power_grid = samples.steady_grid()
  power_grid.areas = [
    Area { name: "Newtown", mw: 60, exempt: true },
    Area { name: "Newtown, East", mw: 30 },
    Area { name: "Docks", mw: 10 },
  ]

  with_tool(() => {
    lines = run_command("--weeks 1", input: json.encode(power_grid)).stdout.lines()
    expect lines.first_where(line => line.starts_with("Tue 18:00"))
      == `Tue 18:00     100%           43       40  Docks, "Newtown, East", (3 MW NOT COVERED)`
  })
}
