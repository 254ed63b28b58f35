// Grids for tests. The generated ones lean toward the ends of each range.
import random
import ./grid { Generator, Generators }

fn one_of<T: Copy>(edit rng: random.Rng, choices: [T]) -> T {
  rng.choice(choices) else panic("there's nothing to choose from")
}

// Returns a number from 0 to `high`, which is often one of those two.
fn up_to(edit rng: random.Rng, high: Int) -> Int {
  inside = rng.between(0, high)
  one_of(edit rng, [0, high, inside, inside, inside, inside])
}

// Their total is at most `scale`.
pub fn generators(edit rng: random.Rng, scale: Int) -> Generators {
  rates: List<F64> = [0.0, -0.0, 1e-300, 0.001, 0.005, 0.02, 0.05, 0.3, 1.0]
  count = rng.below(6)
  List.filled_by(count, index => Generator {
    name: "generator {index}",
    mw: i32(up_to(edit rng, scale / count)),
    failure_rate: one_of(edit rng, rates),
    repair_rate: one_of(edit rng, rates),
    broken: rng.chance(0.2),
  })
}
