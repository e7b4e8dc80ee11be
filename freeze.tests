import ./samples { lead_acid }

// Repeats the speeds, in km/h, and returns for how many of the seconds it was frozen.
fn Freeze.hold(edit self, milliamps: Int?, millivolts: Int?, speeds: [Int], seconds: Int) -> Int {
  var frozen = 0
  for second in 0..seconds {
    @add(lead_acid(), 1000, milliamps, millivolts, speeds[second % speeds.size] * 1000)
    if @is_frozen() { frozen += 1 }
  }

  frozen
}

test "five minutes of driving with no change is a freeze, until either sensor moves" {
  var freeze = Freeze.new()
  expect freeze.hold(300, 49_000, [20, 21], 300) == 0
  expect freeze.hold(300, 49_000, [20, 21], 1) == 1
  expect freeze.hold(none, none, [0], 60) + freeze.hold(300, 49_000, [0], 3600) == 3660

  (milliamps, millivolts) = each((301, 49_000), (300, 49_001))
  expect freeze.hold(milliamps, millivolts, [0], 1) == 0
}

test "one minute of driving under a load that never changes is a freeze" {
  var freeze = Freeze.new()
  expect freeze.hold(30_000, 48_000, [20, 21], 60) == 0
  expect freeze.hold(30_000, 48_000, [20, 21], 1) == 1
}

test "steady sensors are believed while the speed is zero, flickering or stuck" {
  var freeze = Freeze.new()
  speeds = each<List<Int>>([0], [0, 1, 4], [25])
  expect freeze.hold(0, 49_000, [0], 3600) + freeze.hold(0, 49_000, speeds, 36_000) == 0
}

test "speeds that come over 30 seconds apart are blips, and closer ones are a drive" {
  (seconds, is_frozen) = each((30, true), (31, false))
  var freeze = Freeze.new()
  for second in 0..3600 {
    speed: Int? = if second % seconds == 0 { 8000 + second } else { none }
    freeze.add(lead_acid(), 1000, 0, 49_000, speed)
  }

  expect freeze.is_frozen() == is_frozen
}
