// shortfall [FILE] [--weeks N] [--seed N] [--min-chance PERCENT] [--by-level] [--show-week N]
//
// Reads a grid from the named file, or from standard input if there's none, and writes its plan.
import cli
import io
import ./by_level
import ./counting { Weeks }
import ./draft { Draft }
import ./forecast
import ./grid { Grid, Percent }
import ./ledger
import ./reader
import ./report

// Simulates a week of breakdowns many times, and drafts a rotation of areas for the expected cuts.
data Options {
  file: cli.File?,           // the grid, as JSON (default: standard input)
  weeks: Weeks = 100_000,    // simulate N weeks
  seed: u64 = 1,             // choose another set of breakdowns
  min_chance: Percent = 10,  // draft only the hours with at least this chance of a cut
  by_level: Bool = false,    // draft a rota for each blackout level, not for the expected cuts
  show_week: Weeks?,         // also list the Nth simulated week, hour by hour
} where (show_week else 1) <= weeks, "--show-week is above --weeks"

Options is cli.Cli { file as "FILE", min_chance as "--min-chance PERCENT" }

fn plan(power_grid: Grid, options: Options) -> Text {
  weeks = options.weeks
  tallies = forecast.simulate(power_grid, weeks, options.seed)
  best = forecast.best_rule(tallies)
  cuts = tallies[best].expected_cuts(weeks, options.min_chance)
  rule = power_grid.rules[best]
  areas = power_grid.areas
  draft_or_rota = if options.by_level and cuts.any(cut => cut > 0) {
    report.rota_sections(areas, by_level.plan(power_grid, rule, cuts, weeks, options.seed), weeks)
  } else {
    report.draft_sections(areas, cuts, Draft(areas, cuts), tallies[best], weeks)
  }

  text = report.summary(power_grid)
    + report.rules(power_grid, tallies, best, weeks)
    + report.odds(power_grid.levels_mw, rule, tallies[best], weeks)
    + report.feeder_table(areas)
    + draft_or_rota
    + report.left_out(cuts, tallies[best], options.min_chance)

  number = options.show_week else return text
  entries = ledger.follow(power_grid, rule, options.seed, number - 1)
  text + report.week(power_grid.reservoirs, rule, number, entries)
}

fn main() -> u8 {
  options = cli.read<Options>("shortfall") catch e { return cli.report(e) }
  source = io.reader_or_stdin(options.file?.path()).read_all() catch e {
    return io.report(2, "shortfall: {e}")
  }

  power_grid = reader.parse(source) catch e { return io.report(1, "shortfall: {e}") }
  io.with_stdout(add => add(plan(power_grid, options))) catch e {
    return io.report(3, "shortfall: the output is incomplete: {e}")
  }

  0
}
