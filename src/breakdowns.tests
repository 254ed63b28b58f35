import ./grid { Generator, Rate }
import ./plain
import ./samples

fn machine(name: Str, mw: Mw, failure_rate: Rate, repair_rate: Rate) -> Generator {
  Generator { name, mw, failure_rate, repair_rate }
}

fn first_hours(generator: Generator) -> List<Int> {
  Fleet([generator], 1).available<u32>(0)[..4].map(row => Int(row[0]))
}

// Whether a count is within four standard deviations of what a chance would give.
fn fits_chance(count: Int, trials: Int, chance: F64) -> Bool {
  mean = F64(trials) * chance
  (F64(count) - mean).abs() <= 4.0 * (mean * (1.0 - chance)).sqrt()
}

test "every lane matches a plain run of its week" (seed: u64, batch: Batch) {
  var rng = random.new(seed)
  generators = samples.generators(edit rng, grid.max_mw)
  available = Fleet(generators, seed).available<u32>(batch)
  for lane in 0..lanes.count {
    expect available.map(row => Int(row[lane]))
      == plain.available(generators, seed, batch * lanes.count + lane)
  }
}

test "a fleet of many banks matches a plain run, batch after batch in the same scratch space" {
  var rng = random.new(1)
  size = each(bank_size, bank_size + 1, banks_at_once * bank_size + 3)
  generators = samples.fleet(edit rng, size, grid.max_mw)
  fleet = Fleet(generators, 7)
  var scratch = Scratch(), available = fleet.available<u32>(0)
  for batch in [5, 6] {
    fleet.roll(batch, edit scratch, edit available)

    // What the padding left behind would change no week, but would overflow in a long run.
    expect scratch.changes.all(change => change == 0)
    for lane in 0..lanes.count {
      expect available.map(row => Int(row[lane]))
        == plain.available(generators, 7, batch * lanes.count + lane)
    }
  }
}

// A forecast draws in a scratch space that other weeks have used, and a listed week in a new one.
test "a batch is the same in 16 bits after any other batch" (
  seed: u64,
  batch: Batch,
  other: Batch,
) {
  var rng = random.new(seed)
  size = rng.between(1, 2 * bank_size + 1)
  fleet = Fleet(samples.fleet(edit rng, size, 65_535), seed)
  var scratch = Scratch(), narrow = fleet.available<u16>(0)
  fleet.roll(other, edit scratch, edit narrow)
  fleet.roll(batch, edit scratch, edit narrow)
  expect narrow.map(row => row.map(mw => u32(mw)))
    == fleet.available<u32>(batch).map(row => row.list())
}

test "a whole bank can change in every hour of every week" {
  generators = List.filled_by(bank_size, at => machine("{at}", 300_000, 1.0, 1.0))
  for hour, row in Fleet(generators, 1).available<u32>(0) {
    expect row.all(mw => mw == if hour % 2 == 0 { 9_600_000 } else { 0 })
  }
}

test "a rate of 0 is never, and a rate of 1 is the next hour" {
  expect first_hours(machine("a", 5, 0.0, 0.0)) == [5, 5, 5, 5]
  expect first_hours(machine("a", 5, 1.0, 0.0)) == [5, 0, 0, 0]
  expect first_hours(machine("a", 5, 1.0, 1.0)) == [5, 0, 5, 0]
  expect first_hours(Generator { ..machine("a", 5, 0.0, 1.0), broken: true }) == [0, 5, 5, 5]
}

test "machines break independently, as often as their hourly rates say" {
  // Each total shows which machines are running. Two have the same rates, to expose shared luck.
  generators = [machine("a", 1, 0.01, 0.04), machine("b", 2, 0.01, 0.04), machine("c", 4, 0.2, 0.5)]
  fleet = Fleet(generators, 1)
  batches = 600
  hours = [1, 2, 24, 167]
  var seen = [[0; 8]; 4]
  for batch in 0..batches {
    available = fleet.available<u32>(batch)
    for at, hour in hours {
      for total in available[hour] { seen[at][Int(total)] += 1 }
    }
  }

  for at, hour in hours {
    for total in 0..8 {
      var chance = 1.0
      for generator in generators {
        var running = 1.0
        for _ in 0..hour {
          running =
            running * (1.0 - generator.failure_rate) + (1.0 - running) * generator.repair_rate
        }

        chance *= if (total & generator.mw) != 0 { running } else { 1.0 - running }
      }

      expect fits_chance(seen[at][total], batches * lanes.count, chance)
    }
  }
}
