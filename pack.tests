import ./samples { flat_curve, lead_acid }

test "the sample packs are accepted" {
  expect lead_acid().problem() is none and flat_curve().problem() is none
}

test "a bad description is refused, with the part that's wrong" {
  good = lead_acid()
  expect Pack { ..good, min_capacity_mah: 100 }.problem() == :capacity
  expect Pack { ..good, max_capacity_mah: 89_999 }.problem() == :capacity
  expect Pack { ..good, min_charge_efficiency_percent: 101 }.problem() == :charge_efficiency
  expect Pack { ..good, instant_micro_ohms: 0 }.problem() == :resistance
  expect Pack { ..good, slow_micro_ohms: -1 }.problem() == :resistance
  expect Pack { ..good, recovery_seconds: 0 }.problem() == :resistance
  expect Pack { ..good, max_discharge_milliamps: 500_001 }.problem() == :current_limits
  expect Pack { ..good, max_charge_milliamps: -20_000 }.problem() == :current_limits
  expect Pack { ..good, reading_interval_ms: 1 }.problem() == :reading_interval
  expect Pack { ..good, current_tolerance_milliamps: 0 }.problem() == :tolerances
  expect Pack { ..good, voltage_tolerance_millivolts: 0 }.problem() == :tolerances
  expect Pack { ..good, voltage_noise_millivolts: each(0, 151) }.problem() == :tolerances
  expect Pack { ..good, usual_wh_per_km: 0 }.problem() == :usual_driving
  expect Pack { ..good, usual_km_per_hour: 121 }.problem() == :usual_driving
}

test "a curve is refused if it dips, never rises or is in volts" {
  var dipping = lead_acid().rest_millivolts, in_volts = [48; 21]
  dipping[10] = dipping[9] - 1
  in_volts[20] = 51
  for curve in [dipping, [48_000; 21], in_volts] {
    expect Pack { ..lead_acid(), rest_millivolts: curve }.problem() == :voltage_curve
  }
}

test "a load is more than a twentieth of the capacity in an hour" {
  expect lead_acid().is_load(4501)
  expect not lead_acid().is_load(4500) and not lead_acid().is_load(-20_000)
}

test "a large pack's load is over 4.5 A or half of usual driving, and clear of the sensor's zero" {
  large = Pack { ..lead_acid(), min_capacity_mah: 300_000, max_capacity_mah: 330_000 }
  (pack, most) = each(
    (large, 4500),
    (Pack { ..large, min_capacity_mah: 91_000 }, 4500),
    (Pack { ..large, usual_wh_per_km: 20, usual_km_per_hour: 10 }, 2061),
    (Pack { ..large, current_tolerance_milliamps: 10_000 }, 11_000),
  )

  expect pack.problem() is none and pack.is_idle(most) and pack.is_load(most + 1)
}

test "a pack is idle when it's neither under load nor on a charger" {
  expect lead_acid().is_idle(each(-4500, 0, 4500))
  expect not lead_acid().is_idle(each(-4501, 4501))
}

test "a current sensor that can't tell a parked rickshaw from a load is refused" {
  small = Pack { ..lead_acid(), min_capacity_mah: 36_000, max_capacity_mah: 40_000 }
  expect Pack { ..small, current_tolerance_milliamps: 1800 }.problem() is none
  expect Pack { ..small, current_tolerance_milliamps: 2000 }.problem() == :tolerances
}

test "limits that leave no room for the current sensor's zero are refused" {
  expect Pack { ..lead_acid(), max_charge_milliamps: 199 }.problem() == :current_limits
  expect Pack { ..lead_acid(), max_discharge_milliamps: 199 }.problem() == :current_limits
}
