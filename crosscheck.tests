import ./pack { Pack }
import ./samples { lead_acid }

// Takes a reading at 25 C, for a gauge that has been used. No voltage rules out its low end of 0%.
fn CrossCheck.read(edit self, pack: ValidPack, ms: u32, milliamps: Milliamps?, millivolts: Int?) {
  _ = @add(pack, ms, milliamps, millivolts, 250, is_unused: false, low: 0)
}

// Returns for how many of the seconds it was in doubt.
fn CrossCheck.hold(edit self, amps: Int, millivolts: Int, seconds: Int) -> Int {
  var doubted = 0
  for _ in 0..seconds {
    @read(lead_acid(), 1000, amps * 1000, millivolts)
    if @is_in_doubt() { doubted += 1 }
  }

  doubted
}

fn rested() -> CrossCheck {
  var check = CrossCheck.new(lead_acid())
  _ = check.hold(0, 49_000, 1805)
  check
}

test "a voltage that mirrors the current is trusted, from half to twice the resistance" {
  var check = rested()
  expect check.hold(40, 49_000 - 40 * each(15, 30, 60), 60) == 0
  expect check.hold(0, 49_000, 60) == 0
}

test "a spike in either sensor costs ten seconds" {
  var check = rested()
  (amps, millivolts) = each((40, 49_000), (-15, 49_000), (0, 48_000), (0, 50_000))
  expect check.hold(amps, millivolts, 1) + check.hold(0, 49_000, 60) == 10
}

test "a current that stays at zero on a charger or a hill is doubted until it moves" {
  var check = rested()
  millivolts = each(48_000, 49_800)
  expect check.hold(0, millivolts, 3600) == 3600
  expect check.hold(1, millivolts, 600) < 300 and not check.is_in_doubt()
}

test "a current that stays at zero on a charger is doubted with readings ten seconds apart" {
  pack = Pack { ..lead_acid(), reading_interval_ms: 10_000 }
  var check = CrossCheck.new(pack)
  for _ in 0..180 { check.read(pack, 10_000, 0, 49_000) }
  for _ in 0..360 {
    check.read(pack, 10_000, 0, 49_800)
    expect check.is_in_doubt()
  }
}

test "a sensor that's stuck under load is doubted until it moves" {
  var check = rested()
  _ = check.hold(40, 47_800, 60)
  (amps, millivolts) = each((40, 49_000), (0, 47_800))
  expect check.hold(amps, millivolts, 3600) == 3600
  _ = check.hold(1, 49_010, 600)
  expect check.hold(2, 48_980, 600) < 300 and not check.is_in_doubt()
}

test "a glitch is forgiven once the voltage has been back for half an hour, spikes or not" {
  var check = rested()
  _ = check.hold(0, each(48_000, 50_000), 60)
  expect check.hold(0, 49_000, 900) + check.hold(0, 47_000, 1) + check.hold(0, 49_000, 900) == 1801
  expect check.hold(0, 49_000, 330) < 330 and check.hold(0, 49_000, 3600) == 0
}

test "half an hour with no voltage isn't half an hour of calm" {
  var check = rested()
  _ = check.hold(0, 48_000, 60)
  _ = check.hold(0, 49_000, 60)
  for _ in 0..1800 { check.read(lead_acid(), 1000, 0, none) }
  expect check.hold(0, 49_000, 1700) == 1700 and check.hold(0, 49_000, 600) < 600
}

test "a stuck current isn't forgiven for coming back between hills, nor a stuck voltage at all" {
  var current = rested(), voltage = rested()
  for _ in 0..10 {
    expect current.hold(0, 48_000, 20) + current.hold(0, 49_000, 1700) == 1720
  }

  expect voltage.hold(40, 49_000, 20) + voltage.hold(0, 49_000, 7200) == 7220
}

test "nothing is compared across an unknown current" {
  var check = rested()
  check.read(lead_acid(), 1000, none, 49_000)
  expect check.hold(0, 48_000, 60) == 0
}

test "a spike costs ten seconds of doubt when the voltage is only in every tenth reading" {
  var check = rested()
  for _ in 0..9 { check.read(lead_acid(), 100, 0, none) }
  check.read(lead_acid(), 100, 0, 48_000)
  expect check.is_in_doubt() and check.hold(0, 49_000, 60) == 9
}
