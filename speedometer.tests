import ./samples { lead_acid }

// Repeats the speeds, in km/h, and returns for how many of the seconds it was in doubt.
fn Speedometer.hold(edit self, amps: Int?, speeds: [Int], seconds: Int) -> Int {
  var doubted = 0
  for second in 0..seconds {
    _ = @add(lead_acid(), 1000, speeds[second % speeds.size] * 1000, amps.map(a => a * 1000))
    if @is_in_doubt() { doubted += 1 }
  }

  doubted
}

fn cruising(km_per_hour: Int) -> Speedometer {
  var speedometer = Speedometer.new()
  _ = speedometer.hold(30, [km_per_hour], 60)
  speedometer
}

test "a brisk start, a cruise, a descent and a sudden stop are all believed" {
  var speedometer = Speedometer.new()
  expect speedometer.hold(0, [0], 3600) == 0
  expect speedometer.hold(80, [0, 0, 32, 44, 56], 5) == 0
  expect speedometer.hold(30, [60], 3600) == 0
  expect speedometer.hold(-10, [40, 41], 299) == 0
  expect speedometer.hold(0, [0], 3600) == 0
}

test "a spike or an impossible speed costs a minute" {
  var speedometer = cruising(20)
  expect speedometer.hold(30, [each(33, 100, 121, -1)], 1) + speedometer.hold(30, [20], 600) == 60
}

test "a speed that jumps and then sticks stays in doubt" {
  var speedometer = cruising(20)
  expect speedometer.hold(30, [50], 3600) == 3600
}

test "a speed that jumps twice and sticks, or has a spike after it has stuck, stays in doubt" {
  var twice = cruising(20), spiked = cruising(20)
  expect twice.hold(30, [40, 60], 2) + twice.hold(30, [60], 600) == 602
  expect spiked.hold(30, [50, 50, 100], 3) + spiked.hold(30, [50], 600) == 603
}

test "over three times the usual speed is doubted, however gently it's reached" {
  var speedometer = cruising(60)
  expect speedometer.hold(30, [61, 62], 600) == 600
}

test "a speed that's stuck at odds with the motor is doubted until it moves" {
  (speed, odd_amps) = each((25, 0), (25, -15), (0, 30))
  var speedometer = Speedometer.new()
  expect speedometer.hold(odd_amps, [speed], 30) == 0
  expect speedometer.hold(odd_amps, [speed], 1) == 1
  expect speedometer.hold(each(0, 30), [speed], 3600) == 3600
  expect speedometer.hold(30, [20], 600) == 59
}

test "a speed's time at odds with the motor adds up until it changes" {
  var same = cruising(20), changed = cruising(20)
  expect same.hold(0, [20], 29) + same.hold(each<Int?>(30, none), [20], 600) == 0
  expect same.hold(0, [20], 1) == 1
  expect changed.hold(0, [20], 29) + changed.hold(30, [21, 20], 2) + changed.hold(0, [20], 29) == 0
}

test "a zero with only a light load is believed for five minutes after moving" {
  var light = cruising(20), heavy = cruising(20)
  expect light.hold(10, [0], 328) == 0 and light.hold(10, [0], 1) == 1
  expect heavy.hold(11, [0], 30) == 0 and heavy.hold(11, [0], 1) == 1
}

test "a speed that wanders while parked is doubted after five minutes" {
  var speedometer = cruising(20)
  expect speedometer.hold(0, [20, 21], 299) == 0
  expect speedometer.hold(0, [21, 20], 3600) == 3600
}

test "an unknown current casts no doubt on the speed" {
  var speedometer = cruising(20)
  expect speedometer.hold(none, [each(0, 20)], 3600) == 0
}

test "the slower of the last speed and the usual one stands in for a wild or missing one" {
  (km_per_hour, stand_in) = each((10, 10_000), (30, 20_000))
  var speedometer = cruising(km_per_hour)
  expect speedometer.add(lead_acid(), 1000, each<Int?>(100_000, -1, none), 30_000) == stand_in
  expect speedometer.add(lead_acid(), 20_001, none, 30_000) is none
}
