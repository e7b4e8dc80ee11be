import ./samples { lead_acid, reading }

// The sample reading has no speed.
const all_good = Sensors { current: :good, voltage: :good, temperature: :good, speed: :missing }

fn first_check(first: Reading) -> Believed {
  var screen = Screen.new(lead_acid())
  screen.check(lead_acid(), first, low: 0)
}

test "an ordinary reading is believed" {
  expect first_check(reading(30_000, 48_000)) == Believed {
    elapsed_ms: 1000,
    milliamps: 30_000,
    millivolts: 48_000,
    decicelsius: 250,
    meters_per_hour: none,
    sensors: all_good,
  }
}

test "sensors that don't answer are missing" {
  expect first_check(Reading { elapsed_ms: 1000 }).sensors
    == Sensors { current: :missing, voltage: :missing, temperature: :missing, speed: :missing }
}

test "a current beyond the pack's limits is wild" {
  expect first_check(reading(each(-20_000, 90_000), 48_000)).sensors == all_good
  believed = first_check(reading(each(-20_001, 90_001, Int.min_value()), 48_000))
  expect believed.milliamps is none and believed.sensors == Sensors { ..all_good, current: :wild }
}

test "a voltage that the pack can't have is wild" {
  expect first_check(reading(0, each(23_000, 68_000))).sensors == all_good
  believed = first_check(reading(0, each(0, 22_999, 68_001, Int.max_value())))
  expect believed.millivolts is none and believed.sensors == Sensors { ..all_good, voltage: :wild }
}

test "the current is missing for a gap of more than two intervals" {
  expect first_check(Reading { ..reading(0, 48_000), elapsed_ms: 2000 }).sensors == all_good
  believed = first_check(Reading { ..reading(0, 48_000), elapsed_ms: 2001 })
  expect believed.milliamps is none and believed.sensors.current == :missing
}

test "a temperature out of range is wild" {
  believed = first_check(Reading { ..reading(0, 48_000), decicelsius: each(-401, 851) })
  expect believed.sensors == Sensors { ..all_good, temperature: :wild }
}

test "a jump in temperature is wild until the pack could have made it" {
  var screen = Screen.new(lead_acid())
  _ = screen.check(lead_acid(), reading(0, 48_000), low: 0)
  for second in 1..=100 {
    believed = screen.check(lead_acid(), Reading { ..reading(0, 48_000), decicelsius: 350 }, low: 0)
    expect believed.sensors.temperature == if second < 70 { :wild } else { :good }
  }
}

test "an impossible speed is wild" {
  believed = first_check(Reading { ..reading(0, 48_000), meters_per_hour: each(-1, 120_001) })
  expect believed.meters_per_hour is none
    and believed.sensors == Sensors { ..all_good, speed: :wild }
}

test "a temperature that jumps about stays wild until it has held still" {
  var screen = Screen.new(lead_acid())
  _ = screen.check(lead_acid(), reading(0, 48_000), low: 0)
  for second in 1..=620 {
    decicelsius = if second < 600 and second % 2 == 1 { 450 } else { 250 }
    believed = screen.check(lead_acid(), Reading { ..reading(0, 48_000), decicelsius }, low: 0)
    expect believed.sensors.temperature == if second < 605 { :wild } else { :good }
  }
}
