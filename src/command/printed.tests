// Helpers that read a printed plan.
import json
import server/scenarios { run_command }
import ../grid { Area, Grid }

// Returns what a plan has after its odds. Neither feeders nor --by-level may change what comes
// before.
pub fn plan_after_odds(options: Str, power_grid: Grid) -> Text {
  areas = power_grid.areas.map(area => Area { ..area, feeder: none })
  input = json.encode(Grid { ..power_grid, areas })
  without = run_command(options.replace(" --by-level", ""), input: input).stdout
  through_odds = without.split_text("\n\n").map(section => "{section}\n\n")[..3].join("")
  text = run_command(options, input: json.encode(power_grid)).stdout
  text.strip_prefix(through_odds) else panic("the plan's start has changed")
}

// Returns the words of each row of the table under this title.
pub fn rows_under(title: Str, text: Str) -> List<List<Text>> {
  lines = text.lines()
  first = lines.find_where(line => line.starts_with(title)) else panic("there's no such table")
  rows = lines[first + 2..]
  rows[..rows.find_where(line => line.is_empty()) else rows.size].map(
    row => row.words().map(word => copy word)
  )
}

// Over 100 weeks, a mean or a chance is printed exactly. This returns the total that it came from.
pub fn total_in(cell: Str) -> Int {
  number = cell.replace(",", "").trim_suffix("%").to_float() else panic("that isn't a number")
  (if cell.ends_with("%") { number } else { 100.0 * number }).round().to_int()
    else panic("too large")
}

// Returns the hour of the week that's printed as these two words.
pub fn hour_in(day: Str, clock: Str) -> Int {
  days = "MonTueWedThuFriSatSun".find_bytes(day) else panic("that isn't a day")
  days / 3 * 24 + (clock.trim_suffix(":00").to_int() else panic("that isn't an hour"))
}

// Returns the positions of the areas that a printed row names, in its order.
pub fn areas_in(row: [Text], areas: [Area]) -> List<Size> {
  row.filter_map(word => areas.find_where(area => area.name == word.trim_suffix(",")))
}
