// Plans for a peak that runs up to midnight or past it.
import json
import server/scenarios { run_command }
import ../grid { Peak }
import ../main { with_tool }
import ../reader
import ../samples { grid_with_peak, winter }

test "a peak until 0 ends at midnight, as one until 24 does" with scenarios {
  power_grid = grid_with_peak(20, each(0, 24), [(0, 5), (19, 7), (20, 10), (23, 60), (24, 20)])
  with_tool(() => {
    expect run_command("--weeks 3", input: json.encode(power_grid)).stdout.lines()[4..6] == [
      "Use freely       0%         10.00        10.00     100%  <- chosen",
      "Peak only      100%         42.00        10.00     100%",
    ]
  })
}

test "a peak past midnight uses the reserve early on Monday and late on Sunday" with scenarios {
  var power_grid = grid_with_peak(22, 2, [(0, 10), (1, 55), (2, 7), (165, 11), (167, 43)])
  power_grid.rules = [power_grid.rules[1]]
  with_tool(() => {
    text = run_command("--weeks 3 --show-week 2", input: json.encode(power_grid)).stdout
    lines = text.lines()
    expect lines[4] == "Peak only     100%         26.00         8.00     100%  <- chosen"
    expect lines.last_items(168).first_items(3) == [
      "Mon 00:00        100        100        10    0     110       0        90",
      "Mon 01:00        100        100        50    5     155       0        40",
      "Mon 02:00        100        100         0    7     107       0        40",
    ]

    expect lines.last_items(3) == [
      "Sun 21:00        100        100         0   11     111       0        40",
      "Sun 22:00        100        100         0    0     100       0        40",
      "Sun 23:00        100        100        40    3     143       0         0",
    ]
  })
}

test "cuts in the peak after midnight break a tie between rules" with scenarios {
  power_grid = grid_with_peak(22, 2, [(21, 30), (22, 20), (24, 30), (25, 70), (26, 10)])
  with_tool(() => {
    expect run_command("--weeks 3", input: json.encode(power_grid)).stdout == """
      100 MW of generators and 100 MWh of water, for demand of up to 170 MW.

      Reserve rules, on average over 3 simulated weeks
      Rule        Reserve  Unserved MWh  In the peak  Any cut
      Use freely       0%         60.00        50.00     100%
      Peak only      100%         60.00        20.00     100%  <- chosen

      Odds of each blackout level under Peak only
      Level  Cut in MW   Week's worst  Reached  Hours a week
          0  none                  0%     100%        165.00
          1  1 to 25               0%     100%          2.00
          2  26 or more          100%     100%          1.00

      Draft rotation for the expected cuts
      Hour       Any cut  Expected MW  Shed MW  Areas
      Mon 21:00     100%           30       40  Docks, Old Town
      Tue 01:00     100%           20       20  Docks
      Tue 02:00     100%           10       20  Old Town

      Dark hours
      Area           Before  Drafted  After
      Hospital Hill       0        0      0  exempt
      Docks               0        2      2
      Old Town            0        2      2

      """
  })
}

test "with the example's demand five hours later, the whole peak picks the reserve" with scenarios {
  example = reader.parse(winter)
  var later = copy example
  for hour in 0..168 {
    later.demand_mw[hour / 24][hour % 24] = example.demand_at((hour - 5).floor_mod(168))
  }

  (until, best) = each((2, "Keep a quarter"), (24, "Use freely"))
  later.peak = Peak { from: 22, until }
  with_tool(() => {
    expect run_command("--weeks 2000", input: json.encode(later)).stdout
      .contains("Odds of each blackout level under {best}\n")
  })
}
