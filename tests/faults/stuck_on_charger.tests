// A current that sticks on a charger mustn't fill the gauge, and a true one must.

import ../../breaks { BreakKind }
import ../../charge { percent }
import ../../pack { Pack }
import ../../samples { flat_curve, lead_acid }
import ../rickshaw { Rickshaw, parked }

// Its voltage steps too little for the cross-check to be sure that a charger has stopped.
fn low_resistance() -> Pack {
  Pack { ..lead_acid(), instant_micro_ohms: 16_000, slow_micro_ohms: 8000, recovery_seconds: 45 }
}

test "a current that sticks on a charger doesn't fill the gauge after a power cut" {
  (pack, milliamps, seconds) = each((low_resistance(), -20_000, 600), (lead_acid(), -6000, 1800))
  var rickshaw = Rickshaw { ..parked(pack, 30), stuck_milliamps: milliamps }
  rickshaw.run(seconds, milliamps, 0)
  for _ in 0..8 * 3600 {
    rickshaw.run(1, 0, 0)
    expect rickshaw.overclaim() <= 6.0
  }

  expect rickshaw.gauge.estimate().sensors.current == :wild and not rickshaw.may_go(23)
}

test "a true charge is believed, however steady its current" {
  (pack, milliamps, hours, km) =
    each<(Pack, Int, Int, u32)>((low_resistance(), -20_000, 2, 33), (lead_acid(), -6000, 8, 37))

  var rickshaw = parked(pack, 30)
  for _ in 0..hours * 3600 {
    rickshaw.run(1, milliamps, 0)
    expect rickshaw.has_pair(:good)
  }

  expect rickshaw.holds_the_truth() and rickshaw.may_go(km)
}

test "one low voltage doesn't cost a steady charge" {
  var rickshaw = parked(lead_acid(), 30)
  for _ in 0..12 {
    rickshaw.run(599, -20_000, 0)
    rickshaw.run(1, -20_000, 0, off_millivolts: -3000)
  }

  rickshaw.run(60, -20_000, 0)
  expect rickshaw.has_pair(:good) and rickshaw.may_go(30)
}

test "a current that stuck on a charger is doubted over a break, and until it moves" {
  var rickshaw = Rickshaw { ..parked(low_resistance(), 30), stuck_milliamps: -20_000 }
  rickshaw.run(600, -20_000, 0)
  rickshaw.run(3600, 0, 0)
  rickshaw.switch_off(600, :parked)
  rickshaw.run(600, 0, 0)
  expect rickshaw.has_pair(:wild)

  rickshaw.stuck_milliamps = none
  rickshaw.run(1800, 0, 0)
  expect rickshaw.has_pair(:good) and rickshaw.holds_the_truth() and rickshaw.may_go(15)
}

test "a false inflow that counts as idle is at odds with the voltage, and is given up" {
  var rickshaw = Rickshaw { ..parked(lead_acid(), 30), stuck_milliamps: -4000 }
  var was_reported = false
  for _ in 0..8 * 3600 {
    rickshaw.run(1, 0, 0)
    if rickshaw.gauge.estimate().agreement is :voltage_says_less { was_reported = true }
    expect rickshaw.overclaim() <= 6.0
  }

  expect was_reported
}

// README.md gives this as a limit.
test "on a flat curve, a false charge only shows at the end of the flat" {
  pack = Pack { ..low_resistance(), rest_millivolts: flat_curve().rest_millivolts }
  var rickshaw = Rickshaw { ..parked(pack, 30), stuck_milliamps: -20_000 }
  rickshaw.run(600, -20_000, 0)
  var highest = 0
  for _ in 0..8 * 3600 {
    rickshaw.run(1, 0, 0)
    highest = max(highest, rickshaw.gauge.estimate().low)
  }

  expect 80 * percent <= highest <= 81 * percent and rickshaw.has_pair(:wild)
}

type Percent = Int where 0 <= it <= 75
type Inflow = Int where 500 <= it <= 20_000
type MicroOhms = Int where 2000 <= it <= 40_000
type Seconds = Int where 1 <= it <= 1800
type Period = Int where 1 <= it <= 10

// The charger fades away and the current sensor misses that.
data PowerCut {
  start: Percent,
  inflow: Inflow,
  micro_ohms: MicroOhms,
  charging_seconds: Seconds,
  fading_seconds: Seconds,
  // Whether the false current changes by 1 mA at each reading.
  flickers: Bool,
  seconds_between_voltages: Period,
  // The key is turned off for a minute in each hour.
  key_off: BreakKind?,
}

fn expect_no_false_charge(cut: PowerCut) {
  ohms = cut.micro_ohms
  pack = Pack { ..lead_acid(), instant_micro_ohms: ohms, slow_micro_ohms: ohms / 2 }
  var rickshaw = parked(pack, cut.start)
  for second in 0..4 * 3600 {
    left = (cut.charging_seconds + cut.fading_seconds - second).clamp(0, cut.fading_seconds)
    rickshaw.misread(1, -cut.inflow * left / cut.fading_seconds, 0, next => {
      next.milliamps = -cut.inflow + if cut.flickers { second % 2 } else { 0 }
      if second % cut.seconds_between_voltages != 0 { next.millivolts = none }
    })

    expect rickshaw.overclaim() <= 6.0

    if second % 3600 == 3000 and cut.key_off is some(kind) and kind is not :charged {
      rickshaw.switch_off(60, kind)
    }
  }
}

test "whatever inflow the current shows, the low end stays near what the voltage allows" (
  cut: PowerCut,
) {
  expect_no_false_charge(cut)
}

test "a false inflow that counts as idle at every other reading doesn't lift the low end far" {
  expect_no_false_charge(PowerCut {
    start: 0,
    inflow: 4501,
    micro_ohms: 2000,
    charging_seconds: 1,
    fading_seconds: 1,
    flickers: true,
    seconds_between_voltages: 1,
    key_off: none,
  })
}
