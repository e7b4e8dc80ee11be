import ./charge { percent }
import ./samples { flat_curve, lead_acid, nearest_percent }

const rested = Strain { out_milliamps: 0.0, in_milliamps: 0.0 }

// The ends of the range, to the nearest percent.
fn percents_at(pack: ValidPack, millivolts: Bounds) -> (Int, Int)? {
  range = try levels_at(pack, millivolts)
  (nearest_percent(range.low), nearest_percent(range.high))
}

test "the curve is read between its points, and ends at empty and full" {
  expect level_at(lead_acid(), 48_625) == 525 * percent / 10
  expect level_at(lead_acid(), 40_000) == 0 and level_at(lead_acid(), 60_000) == full
}

test "a rested voltage gives the charge to within the tolerance" {
  expect percents_at(lead_acid(), rest_voltage(lead_acid(), rested, 48_500, 0, 250)) == (47, 53)
}

test "without a temperature, a rested voltage gives a wider range" {
  expect percents_at(lead_acid(), rest_voltage(lead_acid(), rested, 48_500, 0, none)) == (43, 57)
}

test "a flat stretch of the curve is taken whole" {
  expect percents_at(flat_curve(), Bounds { least: 52_000.0, most: 52_000.0 }) == (20, 80)
}

test "a voltage below the curve means empty, but one above it doesn't mean full" {
  expect percents_at(lead_acid(), Bounds { least: 40_000.0, most: 41_000.0 }) == (0, 0)
  expect percents_at(lead_acid(), Bounds { least: 51_001.0, most: 52_000.0 }) is none
}

test "sag is larger in the cold, and turns around on a charger" {
  expect instant_sag(lead_acid(), 10_000.0, 250) == Bounds { least: 150.0, most: 600.0 }
  expect instant_sag(lead_acid(), 10_000.0, 0) == Bounds { least: 300.0, most: 1200.0 }
  expect instant_sag(lead_acid(), -10_000.0, 250) == Bounds { least: -600.0, most: -150.0 }
}

test "a low voltage just after a hill doesn't rule out a high charge, but a later one does" {
  pack = lead_acid()
  var strain = rested
  strain.follow(pack, 80_000, 300_000)
  expect percents_at(pack, rest_voltage(pack, strain, 47_500, 0, 250)) == (27, 82)
  strain.follow(pack, 0, 1_800_000)
  expect percents_at(pack, rest_voltage(pack, strain, 47_500, 0, 250)) == (27, 33)
}

type Amps = Int where -20 <= it <= 90
type RecoverySeconds = Int where 45 <= it <= 180

test "the slow sag bounds a real pack's" (steps: List<(Amps, u16)>, recovery: RecoverySeconds) {
  pack = lead_acid()
  var strain = rested, true_millivolts = 0.0
  for (amps, ms) in steps {
    settled = F64(amps) * 30.0  // Twice the described 15 milliohms.
    true_millivolts += (settled - true_millivolts) * (1.0 - (-F64(ms) / F64(recovery * 1000)).exp())
    strain.follow(pack, amps * 1000, ms)
    sag = strain.slow_sag(pack, 250)
    expect sag.least - 1e-6 <= true_millivolts <= sag.most + 1e-6
  }
}
