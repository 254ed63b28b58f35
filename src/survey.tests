import random
import ./plain
import ./samples { FewWeeks }

fn expect_plain_survey(power_grid: Grid, weeks: Weeks, seed: u64) {
  var rng = random.new(seed)
  covered_mw: List<Size> = List.filled_by(hours_per_week, hour => {
    [0, rng.between(0, power_grid.demand_at(hour)), 1 << 16, 1 << 32][rng.below(4)]
  })

  rule = power_grid.rules[0]
  found = run(power_grid, rule, covered_mw, weeks, seed)
  expect (found.hours, found.beyond_mwh, found.weeks_beyond)
    == plain.survey_of(power_grid, covered_mw, plain.cuts(power_grid, rule, seed, weeks))
}

test "it matches plain runs" (seed: u64, weeks: FewWeeks) {
  expect_plain_survey(samples.any_grid(seed), weeks, seed)
  expect_plain_survey(samples.daily_grid(seed), weeks, seed)
}

test "it matches plain runs on both sides of where a share gets a second batch" {
  expect_plain_survey(samples.daily_grid(1), share_count * lanes.count + each(0, 1, 33), 1)
}

test "a batch that's cut as deeply as its lanes allow, all week, is added up exactly" {
  mw = each(65_535, grid.max_mw)
  var power_grid = Grid { ..samples.steady_grid(), generators: [], reservoirs: [] }
  power_grid.demand_mw = [[mw; 24]; 7]
  power_grid.levels_mw = [65_534, 65_535, 65_536]
  survey = run(power_grid, power_grid.rules[0], List.filled(168, Size(0)), 33, 1)
  depths = Depths { deepest: mw, weeks_above: List.filled(if mw == 65_535 { 2 } else { 4 }, 33) }
  expect survey.hours.all(each => each == depths)
  expect survey.beyond_mwh == 33 * 168 * mw and survey.weeks_beyond == 33
}
