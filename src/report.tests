test "a chance is never rounded to impossible or to certain" {
  expect [0, 1, 10, 33_335, 99_990, 99_999, 100_000].map(count => chance(count, 100_000))
    == ["0%", "<0.01%", "0.01%", "33.34%", "99.99%", ">99.99%", "100%"]
}

test "a mean is never rounded to nothing, and is exact at the limits" {
  expect [0, 9, 10, 1_234_567].map(total => mean(total, 1000)) == ["0", "<0.01", "0.01", "1,234.57"]
  expect mean(168 * grid.max_mw * 1_000_000_000, 1_000_000_000) == "1,680,000,000.00"
}

test "the levels cover every cut" {
  expect [0, 1, 2, 3].map(level => level_range([500, 1000], level))
    == ["none", "1 to 500", "501 to 1,000", "1,001 or more"]
  expect level_range([], 1) == "1 or more"
}

test "two hours' areas are printed alike only if they're the same" {
  // The names are made of all that the draft itself prints between and around names.
  pieces: List<Text> = ["A", ", ", `"`, `\`, "(1 MW NOT COVERED)"]
  pairs = pieces.flat_map(first => pieces.map(second => first + second))
  names = pieces + pairs + pairs.flat_map(pair => pieces.map(third => pair + third))
  areas = names.map(name => Area { name, mw: 1 })

  var lists: List<List<Size>> = [[]]
  for first in 0..areas.size {
    lists.push([first])
    for second in 0..areas.size { lists.push([first, second]) }
  }

  var seen = Set<Text>()
  for dark in lists {
    for uncovered_mw in [0, 1] {
      text = slot_text(areas, Slot { areas: dark, uncovered_mw })
      expect not seen.has(text)
      seen.add(text)
    }
  }
}
