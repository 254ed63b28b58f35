// These tests run the real main on a simulated machine.
import json
import random
import server/scenarios { CommandResult, run_command }
import ./command/printed { areas_in, hour_in, rows_under, total_in }
import ./plain
import ./samples { grid_with_cuts, grid_with_peak, unreliable_grid, winter }

pub fn with_tool(scene: fn()) {
  scenarios.run(main, autostart: false, files: [("winter", winter)], scene)
}

test "the grid comes from a file or from standard input" with scenarios {
  with_tool(() => {
    from_file = run_command("winter --weeks 10")
    expect from_file.stdout.starts_with(
      "6,090 MW of generators and 3,200 MWh of water, for demand of up to 5,700 MW.\n"
    )
    expect run_command("--weeks 10", input: winter) == from_file
  })
}

test "another seed gives other weeks" with scenarios {
  with_tool(() => {
    expect run_command("winter --weeks 10 --seed 2").stdout
      != run_command("winter --weeks 10").stdout
  })
}

test "the whole plan for a grid that can be worked out by hand" with scenarios {
  with_tool(() => {
    expect run_command("--weeks 3", input: json.encode(samples.steady_grid())).stdout == """
      100 MW of generators and 56 MWh of water, for demand of up to 150 MW.

      Reserve rules, on average over 3 simulated weeks
      Rule  Reserve  Unserved MWh  In the peak  Any cut
      Free       0%        458.00       320.00     100%
      Save      75%        458.00       263.00     100%  <- chosen

      Odds of each blackout level under Save
      Level  Cut in MW   Week's worst  Reached  Hours a week
          0  none                  0%     100%        154.00
          1  1 to 30               0%     100%          8.00
          2  31 to 45            100%     100%          6.00
          3  46 or more            0%       0%             0

      Draft rotation for the expected cuts
      Hour       Any cut  Expected MW  Shed MW  Areas
      Mon 12:00     100%           15       40  South, North
      Mon 18:00     100%            5       10  South
      Tue 12:00     100%           30       30  North
      Tue 18:00     100%           43       40  South, North, (3 MW NOT COVERED)
      Wed 12:00     100%           30       40  South, North
      Wed 18:00     100%           43       40  South, North, (3 MW NOT COVERED)
      Thu 12:00     100%           30       40  South, North
      Thu 18:00     100%           43       40  South, North, (3 MW NOT COVERED)
      Fri 12:00     100%           30       40  South, North
      Fri 18:00     100%           43       40  South, North, (3 MW NOT COVERED)
      Sat 12:00     100%           30       40  South, North
      Sat 18:00     100%           43       40  South, North, (3 MW NOT COVERED)
      Sun 12:00     100%           30       40  South, North
      Sun 18:00     100%           43       40  South, North, (3 MW NOT COVERED)

      Dark hours
      Area    Before  Drafted  After
      Clinic       0        0      0  exempt
      North        1       13     14
      South        0       13     13

      """
  })
}

test "cuts in the peak after midnight break a tie between rules" with scenarios {
  power_grid = grid_with_peak(22, 2, [(21, 30), (22, 20), (24, 30), (25, 70), (26, 10)])
  with_tool(() => {
    expect run_command("--weeks 3", input: json.encode(power_grid)).stdout == """
      100 MW of generators and 100 MWh of water, for demand of up to 170 MW.

      Reserve rules, on average over 3 simulated weeks
      Rule        Reserve  Unserved MWh  In the peak  Any cut
      Use freely       0%         60.00        50.00     100%
      Peak only      100%         60.00        20.00     100%  <- chosen

      Odds of each blackout level under Peak only
      Level  Cut in MW   Week's worst  Reached  Hours a week
          0  none                  0%     100%        165.00
          1  1 to 25               0%     100%          2.00
          2  26 or more          100%     100%          1.00

      Draft rotation for the expected cuts
      Hour       Any cut  Expected MW  Shed MW  Areas
      Mon 21:00     100%           30       40  Docks, Old Town
      Tue 01:00     100%           20       20  Docks
      Tue 02:00     100%           10       20  Old Town

      Dark hours
      Area           Before  Drafted  After
      Hospital Hill       0        0      0  exempt
      Docks               0        2      2
      Old Town            0        2      2

      """
  })
}

test "a peak past midnight uses the reserve early on Monday and late on Sunday" with scenarios {
  var power_grid = grid_with_peak(22, 2, [(0, 10), (1, 55), (2, 7), (165, 11), (167, 43)])
  power_grid.rules = [power_grid.rules[1]]
  with_tool(() => {
    text = run_command("--weeks 3 --show-week 2", input: json.encode(power_grid)).stdout
    lines = text.lines()
    expect lines[4] == "Peak only     100%         26.00         8.00     100%  <- chosen"
    expect lines.last_items(168).first_items(3) == [
      "Mon 00:00        100        100        10    0     110       0        90",
      "Mon 01:00        100        100        50    5     155       0        40",
      "Mon 02:00        100        100         0    7     107       0        40",
    ]

    expect lines.last_items(3) == [
      "Sun 21:00        100        100         0   11     111       0        40",
      "Sun 22:00        100        100         0    0     100       0        40",
      "Sun 23:00        100        100        40    3     143       0         0",
    ]
  })
}

test "a peak until 0 ends at midnight, as one until 24 does" with scenarios {
  power_grid = grid_with_peak(20, each(0, 24), [(0, 5), (19, 7), (20, 10), (23, 60), (24, 20)])
  with_tool(() => {
    expect run_command("--weeks 3", input: json.encode(power_grid)).stdout.lines()[4..6] == [
      "Use freely       0%         10.00        10.00     100%  <- chosen",
      "Peak only      100%         42.00        10.00     100%",
    ]
  })
}

test "with the example's demand five hours later, the whole peak picks the reserve" with scenarios {
  example = grid.parse(winter)
  var later = copy example
  for hour in 0..168 {
    later.demand_mw[hour / 24][hour % 24] = example.demand_at((hour - 5).floor_mod(168))
  }

  (until, best) = each((2, "Keep a quarter"), (24, "Use freely"))
  later.peak = grid.Peak { from: 22, until }
  with_tool(() => {
    expect run_command("--weeks 2000", input: json.encode(later)).stdout
      .contains("Odds of each blackout level under {best}\n")
  })
}

test "an area with a comma in its name isn't drafted as if it were two" with scenarios {
  var power_grid = samples.steady_grid()
  power_grid.areas = [
    grid.Area { name: "Newtown", mw: 60, exempt: true },
    grid.Area { name: "Newtown, East", mw: 30 },
    grid.Area { name: "Docks", mw: 10 },
  ]

  with_tool(() => {
    lines = run_command("--weeks 1", input: json.encode(power_grid)).stdout.lines()
    expect lines.first_where(line => line.starts_with("Tue 18:00"))
      == `Tue 18:00     100%           43       40  Docks, "Newtown, East", (3 MW NOT COVERED)`
  })
}

test "a grid that's never short drafts nobody" with scenarios {
  var power_grid = samples.steady_grid()
  power_grid.demand_mw = [[100; 24]; 7]
  with_tool(() => {
    expect run_command("--weeks 1", input: json.encode(power_grid)).stdout
      .ends_with("\nNo cut is likely enough to draft an area for.\n")
  })
}

test "unlikely cuts are left out of the draft, and the plan says so" with scenarios {
  with_tool(() => {
    every_risk = run_command("winter --weeks 64 --min-chance 0").stdout
    expect every_risk.contains("Draft rotation") and not every_risk.contains("Not drafted")
    drafted_hours = every_risk.count(":00 ")
    expect run_command("winter --weeks 64 --min-chance 100").stdout.ends_with(
      "draft an area for.\n\nNot drafted: {drafted_hours} hours whose chance of a cut is under 100%.\n"
    )
  })
}

test "a week is listed as a plain run of it goes, under the chosen rule" with scenarios {
  power_grid = grid.parse(winter)
  with_tool(() => {
    lines =
      run_command("winter --weeks 70 --seed 5 --show-week 70").stdout.lines().map(line => copy line)
    chosen = lines.first_where(line => line.ends_with("<- chosen")) else panic("no rule was chosen")
    rule =
      power_grid.rules.first_where(each => chosen.starts_with(each.name)) else panic("unknown rule")
    listing = lines.last_items(170)
    expect listing[0] == "Simulated week 70 under {rule.name}, in MW"
    expect listing[1].words().list().join(" ")
      == "Hour Available Generated Released Cut Demand Pumped High Tarn MWh Long Water MWh"
    for hour, entry in plain.run_week(power_grid, rule, 5, 69) {
      printed = listing[2 + hour].replace(",", "").words().filter_map(word => word.to_int())
      expect printed
        == [entry.available, entry.generated, entry.released, entry.cut, entry.demand, entry.pumped]
          + entry.water
    }
  })
}

// The proofs stop at the tallies, so this follows them to the page.
test "the printed rules, odds and draft are those of 100 plain weeks" (seed: u64) {
  var power_grid = samples.daily_grid(seed)
  levels = power_grid.levels_mw
  power_grid.areas =
    List.filled_by(5, at => grid.Area { name: "area{at}", mw: levels[0], exempt: at % 3 == 0 })
  text = plan(power_grid, Options { file: none, weeks: 100, seed, show_week: none })
  tallies = power_grid.rules.map(rule => plain.tally(power_grid, rule, seed, 100))
  rules = rows_under("Reserve rules", text)
  expect rules.map(row => row[3..6].map(cell => total_in(cell))) == tallies.map(
    tally => [tally.unserved_mwh, tally.unserved_in_peak_mwh, tally.weeks_above[0]].list()
  )

  best = rules.find_where(row => row.has("chosen")) else panic("no rule was chosen")
  expect tallies.all(tally => tallies[best].unserved_mwh <= tally.unserved_mwh)

  weeks = List.filled_by(100, week => {
    plain.run_week(power_grid, power_grid.rules[best], seed, week)
      .map(entry => plain.level_of(entry.cut, power_grid))
  })

  odds = rows_under("Odds of each blackout level under rule {best}", text)
  expect odds.size == levels.size + 2
  for level, row in odds {
    expect row.last_items(3).map(cell => total_in(cell)) == [
      weeks.count(week => week.max() == level),
      weeks.count(week => week.any(each => each >= level)),
      weeks.sum(week => week.count(each => each == level)),
    ]
  }

  likely =
    List.filled_by(168, hour => hour).filter(hour => tallies[best].weeks_cut_by_hour[hour] >= 10)
  if likely.is_empty() { return }
  draft = rows_under("Draft rotation", text)
  expect draft.size == likely.size
  for at, hour in likely {
    row = draft[at]
    expect row[1] == "{(hour % 24).zero_pad(2)}:00"
    expect total_in(row[2]) == tallies[best].weeks_cut_by_hour[hour]
    expect row[3] == tallies[best].cut_by_hour[hour].ceil_div(100).with_commas()
    expect not row.any(word => word.starts_with("area0") or word.starts_with("area3"))
  }
}

test "without --by-level, a grid with breakdowns gets the draft" with scenarios {
  with_tool(() => {
    expect run_command("--weeks 200", input: json.encode(unreliable_grid())).stdout == """
      120 MW of generators and 40 MWh of water, for demand of up to 125 MW.

      Reserve rules, on average over 200 simulated weeks
      Rule       Reserve  Unserved MWh  In the peak  Any cut
      Peak only     100%         47.23        37.88   78.00%
      Keep half      50%         45.95        41.53   76.50%  <- chosen

      Odds of each blackout level under Keep half
      Level  Cut in MW   Week's worst  Reached  Hours a week
          0  none              23.50%     100%        166.16
          1  1 to 10           22.50%   76.50%          0.56
          2  11 to 25          23.00%   54.00%          0.65
          3  26 or more        31.00%   31.00%          0.64

      Draft rotation for the expected cuts
      Hour       Any cut  Expected MW  Shed MW  Areas
      Wed 16:00   24.50%            4        9  Old Town
      Wed 17:00   30.50%            8       11  Millbrook
      Wed 18:00   50.00%           15       23  Lakeside, Docks
      Wed 19:00   33.50%           12       20  Old Town, Millbrook
      Thu 18:00   39.00%            9       23  Lakeside, Docks

      Dark hours
      Area           Before  Drafted  After
      Hospital Hill       0        0      0  exempt
      Docks               1        2      3
      Old Town            0        2      2
      Millbrook           0        2      2
      Eastfield           2        0      2
      Lakeside            0        2      2

      Not drafted: 2 hours whose chance of a cut is under 10%.

      """
  })
}

// The proofs stop before the printing, so this reads the tables as a resident would.
test "the printed timetable says just what the printed rota does, in the draft's hours" (
  seed: u64,
) {
  var rng = random.new(seed), power_grid = samples.daily_grid(seed)
  power_grid.areas = samples.areas(edit rng, power_grid.levels_mw[1])
  options = Options { file: none, weeks: 40, seed, min_chance: rng.below(30), show_week: none }
  without = plan(power_grid, options)
  text = plan(power_grid, Options { ..options, by_level: true })
  if not without.contains("Draft rotation") {
    expect text == without
    return
  }

  rota = rows_under("Rota for each", text)
  expect rota.filter(row => row[2] == "1").map(row => (row[0], row[1], row[3]))
    == rows_under("Draft rotation", without).map(row => (row[0], row[1], row[2]))

  // Each is a name, an hour and a level.
  var in_rota = List<(Text, Int, Text)>(), in_timetable = List<(Text, Int, Text)>()
  for area in power_grid.areas {
    for row in rota.filter(row => row.any(word => word.trim_suffix(",") == area.name)) {
      expect not area.exempt
      in_rota.push((area.name, hour_in(row[0], row[1]), row[2]))
    }
  }

  expect text.contains("Timetable") == not in_rota.is_empty()
  if in_rota.is_empty() { return }
  for row in rows_under("Timetable", text) {
    for hour in hour_in(row[1], row[2])..hour_in(row[3], row[4]) {
      in_timetable.push((row[0], hour, row[5]))
    }
  }

  expect in_timetable == in_rota
}

test "the printed feeders are those that the printed draft or rota switches" (seed: u64) {
  var rng = random.new(seed)
  var power_grid =
    grid_with_cuts([3, 8], List.filled_by(9, hour => (hour, grid.Mw(rng.between(1, 15)))))
  areas = samples.areas(edit rng, 5)
  power_grid.areas = areas
  (by_level, title) = each((false, "Draft rotation"), (true, "Rota for each"))
  text = plan(power_grid, Options { file: none, weeks: 1, by_level, show_week: none })
  expect text.contains("Feeders") == areas.any(area => area.feeder is not none)
  if not text.contains("Feeders") { return }

  var expected = List<(Text, Text, List<Size>)>()
  for at, area in areas {
    name = area.feeder else continue
    if expected.any(row => row.2.has(at)) { continue }
    can_be_cut = if plain.is_spared(areas, at) { "never" } else { "yes" }
    expected.push((name, can_be_cut, plain.whole_feeder(areas, at)))
  }

  printed = rows_under("Feeders", text).map(row => (row[0], row[1], areas_in(row[2..], areas)))
  expect printed == expected
  for row in rows_under(title, text) {
    dark = areas_in(row, areas)
    for (_, can_be_cut, group) in printed {
      count = group.count(area => dark.has(area))
      expect count == 0 or count == group.size and can_be_cut == "yes"
    }
  }
}
