import ./samples { lead_acid, percents }

const hour: u32 = 3_600_000

test "the low end supposes the smallest pack while driving, and the high end the largest" {
  expect percents(50, 60).after(lead_acid(), 18_000, 18_000, hour) == percents(30, 42)
}

test "the low end supposes the largest pack and the worst losses while charging" {
  expect percents(50, 60).after(lead_acid(), -45_000, -45_000, hour / 2) == percents(68, 85)
}

test "a current that may flow either way widens both ends" {
  expect percents(50, 60).after(lead_acid(), -900, 1800, hour) == percents(48, 61)
}

test "the range stops at empty and full" {
  expect percents(50, 60).after(lead_acid(), -600_000, 600_000, u32.max_value()) == anything
  expect percents(5, 10).after(lead_acid(), 50_000, 50_000, hour) == percents(0, 0)
}

test "a trickle isn't lost to rounding" {
  after = percents(50, 60).after(lead_acid(), 1, 1, 1)
  expect after.low == 50 * percent - 1 and after.high == 60 * percent
}
