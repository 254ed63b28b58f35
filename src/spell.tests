fn is_right(draw: u32, rate: Rate) -> Bool {
  ticks = estimate(draw, tick_scale(scale(rate)))
  is_doubtful(ticks) or Int(ticks >> tick_bits) == hours(draw, scale(rate))
}

test "even the most extreme draws keep to rates of 0 and 1" {
  draw = each(u32(0), u32.max_value())
  expect hours(draw, scale(0.0)) > hours_per_week
  expect hours(draw, scale(1e-300)) > hours_per_week
  expect hours(draw, scale(1.0)) == 1
  for rate in [0.0, 1e-300, 1e-37, 1e-34, 1.0] {
    expect is_right(draw, rate) and not is_doubtful(estimate(draw, tick_scale(scale(rate))))
  }
}

test "no draw's estimate is off by the tolerance, at any rate" {
  set_time_limit(120s)

  // Only a draw's top 23 bits count. The error is relative, so the rate makes no difference to it.
  ln_2 = F64(2.0).ln()
  var worst = 0.0
  for top in 0..1 << 23 {
    exact = F32((F64(top) + 0.5) / 8_388_608.0).ln()
    worst = max(worst, (F64(rough_log2(u32(top << 9))) * ln_2 / F64(exact) - 1.0).abs())
  }

  // Each of three roundings adds half an epsilon: `hours`'s product, the scale and the estimate.
  longest = F64((hours_per_week + 2) * ticks_per_hour)
  expect (worst + 1.5 * F64(F32.epsilon())) * longest < F64(tolerance - 1)
}

test "an estimate is right or doubtful, even beside a whole hour" (draw: u32, length: Hours) {
  // At this rate, the draw's spell ends just as an hour does.
  uniform = (F64(draw >> 9) + 0.5) / 8_388_608.0
  rate = -(uniform.ln() / F64(length)).expm1()
  for step in -30..=30 {
    expect is_right(draw, min(rate * (1.0 + F64(step) * 2e-7), 1.0))
  }
}

test "a spell lasts all week if its draw is below the least short one" (odds: u32) {
  for rate in [1.0 / (1.0 + F64(odds)), 1.0 / (1.0 + F64(odds % 2000)), 0.0] {
    least = least_short_draw(scale(rate))
    if least > 0 { expect hours(least - 1, scale(rate)) >= hours_per_week }
  }
}
