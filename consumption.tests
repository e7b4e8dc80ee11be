import ./samples { flat_curve, lead_acid, reading }
import ./sensors { Reading, Screen }

// The pack is at 80%, where its rest voltage is 50 V.
fn Consumption.drive(edit self, amps: Int, km_per_hour: Int?, minutes: Int) -> Int {
  var screen = Screen.new(lead_acid())
  for second in 0..minutes * 60 {
    // The voltage and a moving speed flicker, so that neither is taken for a stuck one.
    meters_per_hour = km_per_hour.map(v => v * 1000 + min(v, second % 2))
    steady = Reading { ..reading(amps * 1000, 49_000 + second % 2), meters_per_hour }
    @add(lead_acid(), screen.check(lead_acid(), steady, low: 0), full * 8 / 10)
  }

  @wh_per_km(lead_acid())
}

test "the plan starts at the usual figure, and learns harder going within a few kilometers" {
  var consumption = Consumption.new(lead_acid())
  expect consumption.wh_per_km(lead_acid()) == 50
  expect consumption.drive(40, 20, 15) == 82
  expect consumption.drive(40, 20, 120) == 100
}

test "a long descent barely lowers the plan, and only once the motor pulls again" {
  var consumption = Consumption.new(lead_acid())
  expect consumption.drive(-10, 30, 4) == 50
  expect consumption.drive(19, 20, 1) == 47
}

test "the plan never falls below three quarters of the usual figure" {
  var consumption = Consumption.new(lead_acid())
  expect consumption.drive(10, 100, 120) == 38
}

test "parking, charging and wild currents don't change the plan" {
  var consumption = Consumption.new(lead_acid())
  expect consumption.drive(each(2, -15, 500), each<Int?>(0, none), 120) == 50
}

test "without a speed, the plan supposes the usual one" {
  var consumption = Consumption.new(lead_acid())
  expect consumption.drive(40, none, 15) == 82
}

test "a speedometer that's stuck at zero errs on the safe side, but only until it's found out" {
  var consumption = Consumption.new(lead_acid())
  expect consumption.drive(20, 0, 20) == 52
  expect consumption.drive(40, 0, 120) == 100
}

test "a needle that's lost at empty doesn't make the going look easier" {
  pack = flat_curve()
  var consumption = Consumption.new(pack), screen = Screen.new(pack)
  for _ in 0..7200 {
    consumption.add(pack, screen.check(pack, reading(40_000, 51_000), low: 0), 0)
  }

  // That's 40 A at 20 km/h and the reserve's 49 V, and not the empty pack's 48 V.
  expect consumption.wh_per_km(pack) == 98
}
