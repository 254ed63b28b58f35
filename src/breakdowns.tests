import random
import ./grid { Generator, Rate }
import ./plain
import ./samples

fn generator_of(name: Str, mw: Mw, failure_rate: Rate, repair_rate: Rate) -> Generator {
  Generator { name, mw, failure_rate, repair_rate }
}

fn first_hours(generator: Generator) -> List<Int> {
  Fleet([generator], 1).available<u32>(0)[..4].map(row => Int(row[0]))
}

// Whether a count is within four standard deviations of what a chance would give.
fn fits_chance(count: Int, trials: Int, chance: F64) -> Bool {
  mean = F64(trials) * chance
  (F64(count) - mean).abs() <= 4.0 * (mean * (1.0 - chance)).sqrt()
}

// Compares the first lanes of a batch, or all of them, with plain runs of their weeks.
fn expect_plain_weeks(
  available: [Row<u32>],
  generators: Generators,
  seed: u64,
  batch: Batch,
  lane_count: Size = lanes.count,
) {
  for lane in 0..lane_count {
    expect available.map(row => Int(row[lane]))
      == plain.available(generators, seed, batch * lanes.count + lane)
  }
}

test "every lane matches a plain run of its week" (seed: u64, batch: Batch) {
  var rng = random.new(seed)
  generators = samples.generators(edit rng, grid.max_mw)
  expect_plain_weeks(Fleet(generators, seed).available<u32>(batch), generators, seed, batch)
}

test "a fleet of many banks matches a plain run, batch after batch in the same scratch space" {
  var rng = random.new(1)
  size = each(bank_size, bank_size + 1, banks_at_once * bank_size + 3)
  generators = samples.fleet(edit rng, size, grid.max_mw)
  fleet = Fleet(generators, 7)
  var scratch = Scratch(), available = fleet.available<u32>(0)
  for batch in [5, 6] {
    fleet.roll(batch, edit scratch, edit available)

    // What the padding left behind would change no week, but would overflow in a long run.
    expect scratch.sheet.changes.all(change => change == 0)
    expect_plain_weeks(available, generators, 7, batch)
  }
}

// A forecast draws in a scratch space that other weeks have used, and a listed week in a new one.
test "a batch is the same in 16 bits after any other batch" (
  seed: u64,
  batch: Batch,
  other: Batch,
) {
  var rng = random.new(seed)
  size = rng.between(1, 2 * bank_size + 1)
  fleet = Fleet(samples.fleet(edit rng, size, 65_535), seed)
  var scratch = Scratch(), narrow = fleet.available<u16>(0)
  fleet.roll(other, edit scratch, edit narrow)
  fleet.roll(batch, edit scratch, edit narrow)
  expect narrow.map(row => row.map(mw => u32(mw)))
    == fleet.available<u32>(batch).map(row => row.list())
}

test "a whole bank can change in every hour of every week" {
  generators = List.filled_by(bank_size, at => generator_of("{at}", 300_000, 1.0, 1.0))
  for hour, row in Fleet(generators, 1).available<u32>(0) {
    expect row.all(mw => mw == if hour % 2 == 0 { 9_600_000 } else { 0 })
  }
}

test "a rate of 0 is never, and a rate of 1 is the next hour" {
  expect first_hours(generator_of("a", 5, 0.0, 0.0)) == [5, 5, 5, 5]
  expect first_hours(generator_of("a", 5, 1.0, 0.0)) == [5, 0, 0, 0]
  expect first_hours(generator_of("a", 5, 1.0, 1.0)) == [5, 0, 5, 0]
  expect first_hours(Generator { ..generator_of("a", 5, 0.0, 1.0), broken: true }) == [0, 5, 5, 5]
}

test "generators break independently, as often as their hourly rates say" {
  // Each total shows which generators are running. Two have the same rates, to expose shared luck.
  generators = [
    generator_of("a", 1, 0.01, 0.04),
    generator_of("b", 2, 0.01, 0.04),
    generator_of("c", 4, 0.2, 0.5),
  ]
  fleet = Fleet(generators, 1)
  batches = 600
  hours = [1, 2, 24, 167]
  var seen = [[0; 8]; 4]
  for batch in 0..batches {
    available = fleet.available<u32>(batch)
    for at, hour in hours {
      for total in available[hour] { seen[at][Int(total)] += 1 }
    }
  }

  for at, hour in hours {
    for total in 0..8 {
      var chance = 1.0
      for generator in generators {
        var running = 1.0
        for _ in 0..hour {
          running =
            running * (1.0 - generator.failure_rate) + (1.0 - running) * generator.repair_rate
        }

        chance *= if (total & generator.mw) != 0 { running } else { 1.0 - running }
      }

      expect fits_chance(seen[at][total], batches * lanes.count, chance)
    }
  }
}

// Each is a seed, and two spells that it gives the same key, or nearly. A spell is a generator's
// position and how many it has had. Seeds like these are too rare to draw, so a search found them.
const clashes: List<(u64, (Size, Size), (Size, Size))> = [
  // First breakdowns, in one bank and in two.
  (90_845_596, (2, 0), (4, 0)),
  (574_050, (54, 0), (89, 0)),

  // Repairs, and spells on both sides of the saved rounds.
  (2_516_504, (31, 1), (56, 1)),
  (770_518, (17, 0), (25, 1)),
  (72_740, (33, 1), (48, 0)),
  (1_286_116, (29, 15), (44, 16)),
  (923_130, (31, 20), (42, 20)),
  (915_856, (45, 0), (50, 20)),
  (2_883_905, (45, 20), (62, 0)),

  // Keys that differ only in their top three bits, in each way that they can.
  (10_114_284, (3, 0), (40, 0)),
  (653_314, (45, 0), (63, 0)),
  (3_129_751, (20, 0), (55, 0)),
  (38_178, (57, 0), (60, 0)),
  (3_777_524, (27, 0), (49, 0)),
  (106_039, (15, 0), (29, 0)),
  (1_528_645, (2, 0), (44, 0)),
]

// Only two of these generate, so that a total shows which are running: `one` has 1 MW, and
// `last` 2.
fn fleet_with_pair(one: Size, last: Size, rate: Rate) -> List<Generator> {
  List.filled_by(
    last + 1,
    at => generator_of("{at}", Int(at == one) + 2 * Int(at == last), rate, rate),
  )
}

// Returns how long each spell lasts in one lane, for the generator of 1 MW or the one of 2.
fn spell_lengths(available: [Row<u32>], lane: Int, mw: u32) -> List<Int> {
  available.chunks_by(row => row[lane] & mw).map(hours => hours.size)
}

test "one generator's spell says nothing of another's, even if their keys clash" {
  (seed, one, other) = clashes[each(0..clashes.size)]
  rate = 0.3
  fleet = Fleet(fleet_with_pair(one.0, other.0, rate), seed)
  batches = 200
  var seen = Map<(Int, Int), Int>()
  for batch in 0..batches {
    available = fleet.available<u32>(batch)
    for lane in 0..lanes.count {
      seen.increment(
        (spell_lengths(available, lane, 1)[one.1], spell_lengths(available, lane, 2)[other.1])
      )
    }
  }

  for hours in 1..=6 {
    for other_hours in 1..=6 {
      chance = rate * rate * (1.0 - rate).powi(hours + other_hours - 2)
      expect fits_chance(seen.get((hours, other_hours)) else 0, batches * lanes.count, chance)
    }
  }
}

// At these rates, a spell comes in some weeks and not in others.
test "a seed whose keys clash matches a plain run" {
  (seed, one, other) = clashes[each(0..clashes.size)]
  generators = fleet_with_pair(one.0, other.0, each(0.005, 0.12))
  expect_plain_weeks(Fleet(generators, seed).available<u32>(3), generators, seed, 3)
}

test "a fleet so large that one clash often depends on another matches a plain run" {
  generators = List.filled_by(8000, at => Generator {
    ..generator_of("{at}", 1 + at % 1000, 0.5, 0.8),
    broken: at % 3 == 0,
  })

  expect_plain_weeks(Fleet(generators, 1).available<u32>(0), generators, 1, 0, lane_count: 4)
}

test "adding a generator leaves the others' luck alone, even if its key clashes" {
  (seed, one, other) = clashes[each(0..clashes.size)]
  generators = fleet_with_pair(one.0, other.0, 0.3)
  expect Fleet(generators, seed).available<u32>(0).map(row => row.map(mw => mw & 1))
    == Fleet(copy generators[..other.0], seed).available<u32>(0).map(row => row.list())
}

// This depends on the generation in every hour of 320 weeks.
fn fingerprint(generators: Generators, seed: u64) -> u32 {
  fleet = Fleet(generators, seed)
  var hash: u32 = 0
  for batch in 0..10 {
    for row in fleet.available<u32>(batch) {
      for mw in row { hash = hash *% 31 +% mw }
    }
  }

  hash
}

// Schedulers rerun old plans, so these numbers must never change.
test "breakdowns stay as they've always been, unless two generators' luck would be tied" {
  expect fingerprint(fleet_with_pair(2, 4, 0.02), 1) == 1_249_611_273

  // A generator's key is like another of its own.
  expect fingerprint(fleet_with_pair(0, 61, 0.3), 3_127_173) == 505_079_065

  // No week has a 21st spell, whose key is another generator's first.
  expect fingerprint(fleet_with_pair(45, 50, 0.02), 915_856) == 1_823_760_638
  expect fingerprint(fleet_with_pair(45, 62, 0.02), 2_883_905) == 2_480_381_120

  // With a rate of 0 or 1, luck has no part in the earlier generator's spell.
  var generators = fleet_with_pair(0, 4, 0.02)
  generators[2].failure_rate = each(0.0, 1.0)
  expect fingerprint(generators, 90_845_596) == 2_518_139_277
}
