import ./samples { lead_acid }

// 50% of 90 Ah at 46.25 V is 2,081 Wh, and 50 Wh/km with the margin is 65.
test "the range is what's above the reserve, at the planned rate plus the margin" {
  expect decide(lead_acid(), 55 * percent, 250, 50, 32_019)
    == Advice { verdict: :go, range_meters: 32_019, wh_per_km: 50 }

  expect decide(lead_acid(), 55 * percent, 250, 50, 32_020).verdict == :charge_first
}

test "cold shortens the range" {
  expect decide(lead_acid(), 55 * percent, 200, 50, 0).range_meters == 32_019
  expect decide(lead_acid(), 55 * percent, 0, 50, 0).range_meters == 24_334
}

test "the reserve is never offered" {
  expect decide(lead_acid(), each(0, 5 * percent), 250, 1, 1).verdict == :charge_first
}
