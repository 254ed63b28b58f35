import ./grid { Efficiency, PumpMw }

// Checks a pump's two ratios on each amount, and returns whether both were found.
fn check_pump<N: Word>(efficiency: Int, pump: Int, amounts: [Int]) -> Bool {
  most_room = pump * efficiency / 100 + 1
  to_water = find<N>(efficiency, 100, pump, :down) else return false
  to_power = find<N>(100, efficiency, most_room, :up) else return false
  for amount in amounts {
    expect to_water.round_down(0, N.of_int(amount)).widen() == min(amount, pump) * efficiency / 100
    expect to_power.round_up(0, N.of_int(amount)).widen()
      == (min(amount, most_room) * 100).ceil_div(efficiency)
  }

  true
}

test "a pump of up to 1,400 MW fits in 16 bits at any efficiency" {
  for efficiency in 1..=100 {
    for pump in 0..=1400 { expect check_pump<u16>(efficiency, pump, []) }
  }
}

test "a ratio in 16 bits is exact for every amount" {
  pump = each(0, 1, 200, 1300, 2000, 3000, 4095, 65_535, 65_536)
  amounts = List.filled_by(4200, amount => amount) + [65_535]
  for efficiency in 1..=100 { _ = check_pump<u16>(efficiency, pump, amounts) }
}

test "the largest pump fits in 32 bits at any efficiency" {
  for efficiency in 1..=100 { expect check_pump<u32>(efficiency, grid.max_pump_mw, []) }
}

test "any pump fits in 32 bits, and is exact" (efficiency: Efficiency, pump: PumpMw) {
  // The error is greatest near the ratio's limit.
  for rating in [Int(pump), grid.max_pump_mw] {
    water = rating * efficiency / 100
    amounts = List.filled_by(
      101,
      below => [below, max(rating - below, 0), max(water + 1 - below, 0)].list(),
    )
    expect check_pump<u32>(efficiency, rating, amounts.flatten())
  }
}
