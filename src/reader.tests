import random
import tasks
import ./grid { Reservoir, hours_per_week, max_mwh }
import ./names { retyped }
import ./samples { winter }

// Returns why the example is refused after one edit.
fn refusal(before: Str, after: Str) -> Text { refusal_of(winter.replace(before, after)) }

fn refusal_of(source: [u8]) -> Text {
  _ = parse(source) catch e { return "{e}" }
  "accepted"
}

test "the example is read" {
  power_grid = parse(winter)
  expect power_grid.generators.count(generator => generator.broken) == 2
  expect power_grid.areas.count(area => area.exempt) == 2
  expect power_grid.demand_at(0) == 3100 and power_grid.demand_at(2 * 24 + 18) == 5700
}

test "a peak is accepted just if from is 0 to 23, until is 0 to 24, and they differ" {
  for from in -1..=25 {
    for until in -1..=25 {
      expected = if not (0 <= from <= 23) {
        `"peak.from": must be 0 to 23`
      } else if not (0 <= until <= 24) {
        `"peak.until": must be 0 to 24`
      } else if from == until {
        `"peak": from and until can't be equal`
      } else {
        "accepted"
      }

      expect refusal(`17, "until": 21`, "{from}, \"until\": {until}") == expected
    }
  }
}

test "a mistake is refused with its place" {
  expect refusal(`"exempt"`, `"exmept"`)
    == `"areas[0]": line 42: exmept isn't allowed here. Did you mean exempt?`
  expect refusal(`"Docks"`, `" hospital hill"`)
    == `"areas": two have the same name, areas[0] and areas[4]`
  expect refusal(`"Docks"`, `" "`)
    == `"areas[4].name": must not be blank or have control characters`
  expect refusal(`"Docks"`, `"Do\ncks"`)
    == `"areas[4].name": must not be blank or have control characters`
  expect refusal(`"Keep half"`, `"Peak only"`)
    == `"rules": two have the same name, rules[2] and rules[3]`
  expect refusal(`0.0005`, `1.5`)
    == `"generators[0].failure_rate": must be a chance per hour, from 0 to 1`
  expect refusal(`0.0005`, `"NaN"`)
    == `"generators[0].failure_rate": must be a chance per hour, from 0 to 1`
  expect refusal(`"mw": 900`, `"mw": 900.5`) == `"generators[0].mw": must be a whole number`
  expect refusal(`"mw": 900`, `"mw": -1`) == `"generators[0].mw": must be 0 to 10000000`
  expect refusal(`"mw": 900`, `"mw": 10000000`)
    == `"generators": they add up to more than 10,000,000 MW`
  expect refusal(`"stored_mwh": 1200`, `"stored_mwh": 1601`)
    == `"reservoirs[0]": stored_mwh is above capacity_mwh`
  expect refusal(`"efficiency_percent": 78`, `"efficiency_percent": 0`)
    == `"reservoirs[0].efficiency_percent": must be 1 to 100`
  expect refusal(`[3100, `, `[`) == `"demand_mw[0]": has the wrong number of items`
  expect refusal(`"until": 21`, `"until": 17`) == `"peak": from and until can't be equal`
  expect refusal(`[250, 500`, `[500, 500`)
    == `"levels_mw": must be above 0, and each above the last`
}

test "a number that's far too large or too small is refused with its field's range" {
  far = each("3000000000", "5700000000", "-3000000000")
  expect refusal(`"capacity_mwh": 1600`, `"capacity_mwh": ` + far)
    == `"reservoirs[0].capacity_mwh": must be 0 to 1000000000`
  expect refusal("5700", far) == `"demand_mw[2][18]": must be 0 to 10000000`
  expect refusal(`"mw": 900`, `"mw": ` + far) == `"generators[0].mw": must be 0 to 10000000`
  expect refusal(`"pump_mw": 350`, `"pump_mw": ` + far)
    == `"reservoirs[0].pump_mw": must be 0 to 100000`
  expect refusal(`"efficiency_percent": 78`, `"efficiency_percent": ` + far)
    == `"reservoirs[0].efficiency_percent": must be 1 to 100`
  expect refusal("[250,", "[{far},") == `"levels_mw[0]": must be 1 to 10000000`
}

// Returns the text before and after each number of a grid, in which no field narrows another's
// range.
fn around_each_number() -> List<(Text, Text)> {
  var power_grid = samples.steady_grid()
  power_grid.reservoirs = [
    Reservoir { ..power_grid.reservoirs[0], capacity_mwh: max_mwh, stored_mwh: 0 },
  ]
  power_grid.levels_mw = [30]
  source = json.encode(power_grid)
  var found = List<(Text, Text)>()
  for at in 1..source.size {
    if source[at].is_digit() and source[at - 1] is ':' | ',' | '[' {
      found.push((source[..at], source[source.skip(at, ascii_set("0123456789."))..]))
    }
  }

  found
}

test "for every number in a grid, a refusal's range is just what would be accepted" {
  numbers = around_each_number()
  expect numbers.size > hours_per_week
  digits = each("2147483648", "4294967296", "1", "0", "9".repeat(each(1..=21)))
  entered = each("", "-") + digits
  for (before, after) in numbers {
    refused = refusal_of(before + entered + after)
    if refused == "accepted" or digits.size >= 19 and refused.ends_with("is out of range") {
      continue
    }

    [low, high] = refused.words().filter_map(word => word.to_int()) else panic("it has no range")
    for inside in [low, high] { expect refusal_of("{before}{inside}{after}") == "accepted" }
    for outside in [low - 1, high + 1] { expect refusal_of("{before}{outside}{after}") == refused }
  }
}

test "an exempt area can't be listed again under a name that only looks the same" {
  pasted = each("Hospital\u{a0}Hill", "Hospital  Hill", "Hospital Hill\u{200b}")
  expect refusal("Old Town", pasted) == `"areas": two have the same name, areas[0] and areas[3]`
}

test "a name that shows nothing is blank" {
  expect refusal("Old Town", "\u{200b}")
    == `"areas[3].name": must not be blank or have control characters`
}

test "an accent, punctuation, a full-width form or the Braille blank makes a different name" {
  other = each(
    "Hôspital Hill",
    "Hospital Hill.",
    "\u{ff28}ospital Hill",
    "Hospital Hill\u{2800}",
    "\u{2800}",
  )
  expect refusal("Old Town", other) == "accepted"
}

test "a feeder that wouldn't do as a name is refused as that name is, with its own place" {
  bad = each(`""`, `" "`, `"\u200b"`, `"Har\nbor"`, `"\u001b[2J"`, "null", "7", `["Harbor"]`)
  refused = refusal(`"Waterworks"`, `"Waterworks", "feeder": ` + bad)
  expect refused.starts_with(`"areas[1].feeder": `)
  expect refused == refusal(`"Waterworks"`, bad).replace(".name", ".feeder")
}

test "in every list, a name is refused just when it reads as another or as nothing" (seed: u64) {
  var rng = random.new(seed)
  for (list, first, second) in [
    ("generators", "Cape Nuclear", "Blackridge 1"),
    ("reservoirs", "High Tarn", "Long Water"),
    ("rules", "Use freely", "Keep a quarter"),
    ("areas", "Hospital Hill", "Waterworks"),
  ] {
    source = winter.replace(first, "São Tomé 1")
    expect refusal_of(source.replace(second, retyped(edit rng, "São Tomé 1")))
      == "\"{list}\": two have the same name, {list}[0] and {list}[1]"
    expect refusal_of(source.replace(second, retyped(edit rng, "")))
      == "\"{list}[1].name\": must not be blank or have control characters"

    // Persian is spelled with a zero-width character.
    for other in ["Sao Tome 1", "São Tomé1", "São Tomé l", "ولی\u{200c}عصر"] {
      expect refusal_of(source.replace(second, retyped(edit rng, other))) == "accepted"
    }
  }
}

// Returns a grid in which one list has these names, each on a copy of its first entry.
fn with_names(list: Str, names: [Text]) -> Text {
  var tree = json.parse(winter).tree()
  var entry = tree.at(list).item(0).tree(), entries = List<json.Tree>()
  for name in names {
    expect entry.put("name", :text(name))
    entries.push(entry)
  }

  expect tree.put(list, :list(entries))
  tree.json()
}

test "in every list, a refusal gives the first repeat and the entry that it repeats" (seed: u64) {
  var rng = random.new(seed)
  for list in ["generators", "reservoirs", "rules", "areas"] {
    numbers = List.filled_by(rng.between(1, 14), _ => rng.below(30))
    var repeats = List<Text>()
    for later, number in numbers {
      earlier = numbers[..later].find(number) else continue
      repeats.push("\"{list}\": two have the same name, {list}[{earlier}] and {list}[{later}]")
    }

    names = numbers.map(number => retyped(edit rng, "São Tomé {number}"))
    expect refusal_of(with_names(list, names)) == (repeats.first() else "accepted")
  }
}

// Returns the same JSON, with some of the letters in its keys and strings written as escapes.
fn with_escapes(edit rng: random.Rng, source: Str) -> Text {
  share = rng.float()
  var escaped = "", is_in_string = false
  for char in source.chars {
    if char == '"' { is_in_string = not is_in_string }
    if is_in_string and char != '"' and rng.chance(share) {
      escaped.add(`\u` + Int(char).hex(4))
    } else {
      escaped.push_char(char)
    }
  }

  escaped
}

test "in every list, escapes don't change how names are read or refused" (seed: u64) {
  var rng = random.new(seed)
  for list in ["generators", "reservoirs", "rules", "areas"] {
    distinct = with_names(list, ["Docks", "Kadıköy", "Old Town"])
    expect parse(with_escapes(edit rng, distinct)) == parse(distinct)
    repeated = with_names(list, ["Hospital Hill", "Docks", "Old Town", "Docks"])
    expect refusal_of(with_escapes(edit rng, repeated))
      == "\"{list}\": two have the same name, {list}[1] and {list}[3]"
  }
}

test "a later mistake doesn't hide a repeated name's places" {
  later =
    each(`"rules": []`, `"peak": 1`, `"typo": 1`, `"deep": ` + "[".repeat(200) + "]".repeat(200))
  source = winter.replace("Keep half", "Peak only").replace(`"areas"`, later + `, "areas"`)
  expect refusal_of(source) == `"rules": two have the same name, rules[2] and rules[3]`
}

test "a list that has a repeated name and breaks another rule is refused for the name" {
  source = winter.replace(`"mw": 900`, `"mw": 10000000`).replace("Blackridge 2", "Blackridge 1")
  expect refusal_of(source)
    == `"generators": two have the same name, generators[1] and generators[2]`
}

test "a grid with no rule is refused" {
  source = json.encode(samples.steady_grid())
  (before, some(rest)) = source.cut_text(`"rules":[`) else panic("it has rules")
  (_, some(after)) = rest.cut(']') else panic("their list ends")
  expect refusal_of(before + `"rules":[]` + after) == `"rules": needs at least one rule`
}

test "damaged input is read or refused, without a panic or a hang" (position: u16, new_byte: u8?) {
  var source = copy winter
  index = Int(position) % source.size
  if new_byte is some(byte) { source[index] = byte } else { source.truncate(index) }
  _ = tasks.isolated(limits: tasks.Limits { cpu: :total(1s), memory: 1 << 28 }, () => {
    _ = parse(source) catch _ { return false }
    true
  })
}
