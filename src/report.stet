// Lays out the results as text.
import json
import unicode { Align }
import ./by_level
import ./counting { Tally, Weeks }
import ./draft { Draft }
import ./feeders
import ./grid { Area, Grid, Hour, Levels, Mw, Percent, Reservoir, Rule }
import ./ledger { Entry }
import ./rota { Rota }
import ./timetable { Stretch }
import ./turns { Slot }

const day_names: List<Text> = ["Mon", "Tue", "Wed", "Thu", "Fri", "Sat", "Sun"]

pub fn summary(power_grid: Grid) -> Text {
  capacity = power_grid.generator_mw()
  stored = power_grid.reservoirs.sum(reservoir => reservoir.stored_mwh)
  highest = power_grid.highest_demand()
  "{capacity.with_commas()} MW of generators and {stored.with_commas()} MWh of water, "
    + "for demand of up to {highest.with_commas()} MW.\n"
}

pub fn rules(power_grid: Grid, tallies: [Tally], best: Size, weeks: Weeks) -> Text {
  var rows: List<List<Text>> = [["Rule", "Reserve", "Unserved MWh", "In the peak", "Any cut"]]
  for at, rule in power_grid.rules {
    rows.push([
      rule.name,
      "{rule.reserve_percent}%",
      mean(tallies[at].unserved_mwh, weeks),
      mean(tallies[at].unserved_in_peak_mwh, weeks),
      chance(tallies[at].weeks_above[0], weeks),
      if at == best { "<- chosen" } else { "" },
    ])
  }

  section(
    "Reserve rules, on average over {weeks.with_noun("simulated week", "simulated weeks")}",
    rows,
    [:left, :right, :right, :right, :right],
  )
}

pub fn odds(levels: Levels, rule: Rule, tally: Tally, weeks: Weeks) -> Text {
  var rows: List<List<Text>> = [["Level", "Cut in MW", "Week's worst", "Reached", "Hours a week"]]
  var weeks_reached: Int = weeks, hours_reached = weeks * grid.hours_per_week
  for level in 0..=levels.size + 1 {
    is_top = level > levels.size
    weeks_above = if is_top { 0 } else { tally.weeks_above[level] }
    hours_above = if is_top { 0 } else { tally.hours_above[level] }
    rows.push([
      "{level}",
      level_range(levels, level),
      chance(weeks_reached - weeks_above, weeks),
      chance(weeks_reached, weeks),
      mean(hours_reached - hours_above, weeks),
    ])

    (weeks_reached, hours_reached) = (weeks_above, hours_above)
  }

  section("Odds of each blackout level under {rule.name}", rows, [
    :right,
    :left,
    :right,
    :right,
    :right,
  ])
}

pub fn feeder_table(areas: [Area]) -> Text {
  listed = feeders.list(areas)
  if listed.is_empty() { return "" }
  var rows: List<List<Text>> = [["Feeder", "Can be cut", "Areas"]]
  for feeder in listed {
    rows.push([
      feeder.name,
      if feeder.can_be_cut { "yes" } else { "never" },
      feeder.areas.map(area => listed_name(areas[area].name)).join(", "),
    ])
  }

  section("Feeders", rows, [])
}

pub fn draft_sections(areas: [Area], cuts: [Mw], draft: Draft, tally: Tally, weeks: Weeks) -> Text {
  if cuts.all(cut => cut == 0) { return "\nNo cut is likely enough to draft an area for.\n" }
  var rows: List<List<Text>> = [["Hour", "Any cut", "Expected MW", "Shed MW", "Areas"]]
  for hour, slot in draft.slots {
    if cuts[hour] == 0 { continue }
    rows.push([
      hour_name(hour),
      chance(tally.weeks_cut_by_hour[hour], weeks),
      cuts[hour].with_commas(),
      turns.shed_mw(areas, slot.areas).with_commas(),
      slot_text(areas, slot),
    ])
  }

  section("Draft rotation for the expected cuts", rows, [:left, :right, :right, :right])
    + dark_hours(areas, draft)
}

pub fn rota_sections(areas: [Area], plan: by_level.Plan, weeks: Weeks) -> Text {
  covered = chance(weeks - plan.survey.weeks_beyond, weeks)
  beyond = mean(plan.survey.beyond_mwh, weeks)
  rota_table(areas, plan, weeks)
    + dark_hours_by_level(areas, plan.rota)
    + timetable_by_area(areas, plan.timetable)
    + "\nThe rota covers every cut in {covered} of weeks, and {beyond} MWh a week lie beyond it.\n"
}

// Says how much risk the draft leaves out, if there's any.
pub fn left_out(cuts: [Mw], tally: Tally, min_chance: Percent) -> Text {
  var hours = 0
  for hour, cut in cuts {
    if cut == 0 and tally.weeks_cut_by_hour[hour] > 0 { hours += 1 }
  }

  if hours == 0 { return "" }
  "\nNot drafted: {hours.with_noun("hour", "hours")} whose chance of a cut is under {min_chance}%.\n"
}

pub fn week(reservoirs: [Reservoir], rule: Rule, number: Weeks, entries: [Entry]) -> Text {
  headings: List<Text> = ["Hour", "Available", "Generated", "Released", "Cut", "Demand", "Pumped"]
  var rows: List<List<Text>> = [headings + reservoirs.map(reservoir => "{reservoir.name} MWh")]
  for hour, entry in entries {
    power = [
      entry.available,
      entry.generated,
      entry.released,
      entry.cut,
      entry.demand,
      entry.pumped,
    ]
    rows.push([hour_name(hour)] + (power + entry.water).map(amount => amount.with_commas()))
  }

  section(
    "Simulated week {number.with_commas()} under {rule.name}, in MW",
    rows,
    label_then_numbers(rows[0].size),
  )
}

fn slot_text(areas: [Area], slot: Slot) -> Text {
  var parts: List<Text> = slot.areas.map(area => listed_name(areas[area].name))
  if slot.uncovered_mw > 0 {
    parts.push("({slot.uncovered_mw.with_commas()} MW NOT COVERED)")
  }

  if parts.is_empty() { "(no more)" } else { parts.join(", ") }
}

// Quotes a name that could be read as two areas, as another that's quoted, or as the plan's note.
fn listed_name(name: Str) -> Text {
  if name.has(',') or name.starts_with(`"`) or name.starts_with("(") {
    json.quote(name)
  } else {
    name
  }
}

fn dark_hours(areas: [Area], draft: Draft) -> Text {
  var rows: List<List<Text>> = [["Area", "Before", "Drafted", "After"]]
  for at, area in areas {
    rows.push([
      area.name,
      "{area.dark_hours}",
      "{draft.dark_hours[at] - area.dark_hours}",
      "{draft.dark_hours[at]}",
      if area.exempt { "exempt" } else { "" },
    ])
  }

  section("Dark hours", rows, [:left, :right, :right, :right])
}

fn rota_table(areas: [Area], plan: by_level.Plan, weeks: Weeks) -> Text {
  var rows: List<List<Text>> = [["Hour", "Level", "Reached", "Cut MW", "Shed MW", "Areas added"]]
  for hour, levels in plan.rota.hours {
    for below, row in levels {
      rows.push([
        hour_name(hour),
        "{below + 1}",
        chance(plan.survey.hours[hour].weeks_above[below], weeks),
        row.cut_mw.with_commas(),
        row.shed_mw.with_commas(),
        slot_text(areas, row.added),
      ])
    }
  }

  section("Rota for each blackout level", rows, [:left, :right, :right, :right, :right])
}

fn dark_hours_by_level(areas: [Area], rota: Rota) -> Text {
  var headings: List<Text> = ["Area", "Before"]
  for level in 1..=rota.dark_hours.size { headings.push("Level {level}") }
  var rows: List<List<Text>> = [headings]
  for at, area in areas {
    var row: List<Text> = [area.name, "{area.dark_hours}"]
    for counts in rota.dark_hours { row.push("{counts[at]}") }
    if area.exempt { row.push("exempt") }
    rows.push(row)
  }

  section("Dark hours at each level", rows, label_then_numbers(headings.size))
}

fn timetable_by_area(areas: [Area], stretches: [List<Stretch>]) -> Text {
  if stretches.all(each => each.is_empty()) { return "" }
  var rows: List<List<Text>> = [["Area", "From", "Until", "From level"]]
  for at, area in areas {
    for stretch in stretches[at] {
      until = if stretch.until == grid.hours_per_week {
        "Sun 24:00"
      } else {
        hour_name(stretch.until)
      }

      rows.push([area.name, hour_name(stretch.from), until, "{stretch.level}"])
    }
  }

  section("Timetable by area", rows, [:left, :left, :left, :right])
}

fn label_then_numbers(columns: Size) -> List<Align> {
  List.filled_by(columns, column => if column == 0 { Align.left } else { Align.right })
}

fn hour_name(hour: Hour) -> Text {
  "{day_names[hour / grid.hours_per_day]} {(hour % grid.hours_per_day).zero_pad(2)}:00"
}

fn level_range(levels: Levels, level: Size) -> Text {
  if level == 0 { return "none" }
  least = if level == 1 { 1 } else { levels[level - 2] + 1 }
  most = levels.get(level - 1) else return "{least.with_commas()} or more"
  "{least.with_commas()} to {most.with_commas()}"
}

fn section(title: Str, rows: [List<Text>], alignments: [Align]) -> Text {
  "\n{title}\n{unicode.format_table(rows, alignments)}"
}

// Rounding never makes something that happened look impossible, or something that didn't certain.
fn chance(count: Int, weeks: Weeks) -> Text {
  if count == 0 { return "0%" }
  if count == weeks { return "100%" }
  if count * 10_000 < weeks { return "<0.01%" }
  if (weeks - count) * 10_000 < weeks { return ">99.99%" }
  "{two_places(100 * count, weeks)}%"
}

fn mean(total: Int, weeks: Weeks) -> Text {
  if total == 0 {
    "0"
  } else if total < weeks.ceil_div(100) {
    "<0.01"
  } else {
    two_places(total, weeks)
  }
}

fn two_places(total: Int, weeks: Weeks) -> Text {
  hundredths = total.mul_div(100, weeks, :half_up) else panic("a week's total fits in a lane")
  "{(hundredths / 100).with_commas()}.{(hundredths % 100).zero_pad(2)}"
}
