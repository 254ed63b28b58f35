// Tests of main's input and options, and of the whole plan on generated grids. The worked examples
// and the refusals are in command/, by subject.
import random
import server/scenarios { run_command }
import ./command/printed { areas_in, hour_in, rows_under, total_in }
import ./plain
import ./samples { grid_with_cuts, winter }

// Lets a scene run the real main on a simulated machine, which has the example in a file "winter".
pub fn with_tool(scene: fn()) {
  scenarios.run(main, autostart: false, files: [("winter", winter)], scene)
}

test "the grid comes from a file or from standard input" with scenarios {
  with_tool(() => {
    from_file = run_command("winter --weeks 10")
    expect from_file.stdout.starts_with(
      "6,090 MW of generators and 3,200 MWh of water, for demand of up to 5,700 MW.\n"
    )
    expect run_command("--weeks 10", input: winter) == from_file
  })
}

test "another seed gives other weeks" with scenarios {
  with_tool(() => {
    expect run_command("winter --weeks 10 --seed 2").stdout
      != run_command("winter --weeks 10").stdout
  })
}

// The proofs stop at the tallies, so this follows them to the page.
test "the printed rules, odds and draft are those of 100 plain weeks" (seed: u64) {
  var power_grid = samples.daily_grid(seed)
  levels = power_grid.levels_mw
  power_grid.areas =
    List.filled_by(5, at => grid.Area { name: "area{at}", mw: levels[0], exempt: at % 3 == 0 })
  text = plan(power_grid, Options { file: none, weeks: 100, seed, show_week: none })
  tallies = power_grid.rules.map(rule => plain.tally(power_grid, rule, seed, 100))
  rules = rows_under("Reserve rules", text)
  expect rules.map(row => row[3..6].map(cell => total_in(cell))) == tallies.map(
    tally => [tally.unserved_mwh, tally.unserved_in_peak_mwh, tally.weeks_above[0]].list()
  )

  best = rules.find_where(row => row.has("chosen")) else panic("no rule was chosen")
  expect tallies.all(tally => tallies[best].unserved_mwh <= tally.unserved_mwh)

  weeks = List.filled_by(100, week => {
    plain.run_week(power_grid, power_grid.rules[best], seed, week)
      .map(entry => plain.level_of(entry.cut, power_grid))
  })

  odds = rows_under("Odds of each blackout level under rule {best}", text)
  expect odds.size == levels.size + 2
  for level, row in odds {
    expect row.last_items(3).map(cell => total_in(cell)) == [
      weeks.count(week => week.max() == level),
      weeks.count(week => week.any(each => each >= level)),
      weeks.sum(week => week.count(each => each == level)),
    ]
  }

  likely =
    List.filled_by(168, hour => hour).filter(hour => tallies[best].weeks_cut_by_hour[hour] >= 10)
  if likely.is_empty() { return }
  draft = rows_under("Draft rotation", text)
  expect draft.size == likely.size
  for at, hour in likely {
    row = draft[at]
    expect row[1] == "{(hour % 24).zero_pad(2)}:00"
    expect total_in(row[2]) == tallies[best].weeks_cut_by_hour[hour]
    expect row[3] == tallies[best].cut_by_hour[hour].ceil_div(100).with_commas()
    expect not row.any(word => word.starts_with("area0") or word.starts_with("area3"))
  }
}

// The proofs stop before the printing, so this reads the tables as a resident would.
test "the printed timetable says just what the printed rota does, in the draft's hours" (
  seed: u64,
) {
  var rng = random.new(seed), power_grid = samples.daily_grid(seed)
  power_grid.areas = samples.areas(edit rng, power_grid.levels_mw[1])
  options = Options { file: none, weeks: 40, seed, min_chance: rng.below(30), show_week: none }
  without = plan(power_grid, options)
  text = plan(power_grid, Options { ..options, by_level: true })
  if not without.contains("Draft rotation") {
    expect text == without
    return
  }

  rota = rows_under("Rota for each", text)
  expect rota.filter(row => row[2] == "1").map(row => (row[0], row[1], row[3]))
    == rows_under("Draft rotation", without).map(row => (row[0], row[1], row[2]))

  // Each is a name, an hour and a level.
  var in_rota = List<(Text, Int, Text)>(), in_timetable = List<(Text, Int, Text)>()
  for area in power_grid.areas {
    for row in rota.filter(row => row.any(word => word.trim_suffix(",") == area.name)) {
      expect not area.exempt
      in_rota.push((area.name, hour_in(row[0], row[1]), row[2]))
    }
  }

  expect text.contains("Timetable") == not in_rota.is_empty()
  if in_rota.is_empty() { return }
  for row in rows_under("Timetable", text) {
    for hour in hour_in(row[1], row[2])..hour_in(row[3], row[4]) {
      in_timetable.push((row[0], hour, row[5]))
    }
  }

  expect in_timetable == in_rota
}

test "the printed feeders are those that the printed draft or rota switches" (seed: u64) {
  var rng = random.new(seed)
  var power_grid =
    grid_with_cuts([3, 8], List.filled_by(9, hour => (hour, grid.Mw(rng.between(1, 15)))))
  areas = samples.areas(edit rng, 5)
  power_grid.areas = areas
  (by_level, title) = each((false, "Draft rotation"), (true, "Rota for each"))
  text = plan(power_grid, Options { file: none, weeks: 1, by_level, show_week: none })
  expect text.contains("Feeders") == areas.any(area => area.feeder is not none)
  if not text.contains("Feeders") { return }

  var expected = List<(Text, Text, List<Size>)>()
  for at, area in areas {
    name = area.feeder else continue
    if expected.any(row => row.2.has(at)) { continue }
    can_be_cut = if plain.is_spared(areas, at) { "never" } else { "yes" }
    expected.push((name, can_be_cut, plain.whole_feeder(areas, at)))
  }

  printed = rows_under("Feeders", text).map(row => (row[0], row[1], areas_in(row[2..], areas)))
  expect printed == expected
  for row in rows_under(title, text) {
    dark = areas_in(row, areas)
    for (_, can_be_cut, group) in printed {
      count = group.count(area => dark.has(area))
      expect count == 0 or count == group.size and can_be_cut == "yes"
    }
  }
}
