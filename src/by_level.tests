import random
import ./plain
import ./samples

// This finds what lies beyond as README.md words it, from the finished rota's "Shed MW".
test "the rota, and what lies beyond it, are those of plain weeks" (seed: u64) {
  var rng = random.new(seed), power_grid = samples.daily_grid(seed)
  power_grid.areas = samples.areas(edit rng, power_grid.levels_mw[2])
  expected_cuts: List<Mw> = List.filled_by(168, _ => rng.below(3))
  rule = power_grid.rules[0]
  weeks = plain.cuts(power_grid, rule, seed, 40)
  plain_rota = plain.rota_of(power_grid, List.filled_by(168, hour => {
    deepest = weeks.map(week => week[hour]).max() else panic("there are 40 weeks")
    if expected_cuts[hour] == 0 { 0 } else { deepest }
  }))

  shed_mw: List<Size> = plain_rota.hours.map(rows => rows.map(row => row.shed_mw).max() else 0)
  planned = plan(power_grid, rule, expected_cuts, 40, seed)
  expect planned.rota == plain_rota
  found = planned.survey
  expect (found.hours, found.beyond_mwh, found.weeks_beyond)
    == plain.survey_of(power_grid, shed_mw, weeks)
}
