// A break makes no healthy sensor look faulty, and no faulty one look healthy.

import ../../breaks { BreakKind }
import ../../samples { lead_acid }
import ../../sensors { Sensors }
import ../rickshaw { Rickshaw, after_a_fare, all_good, parked }

type Percent = Int where 0 <= it <= 100
type Decicelsius = Int where -400 <= it <= 850

test "a voltage or a temperature that changed over the break is believed" (
  seconds: u32,
  kind: BreakKind,
  charge: Percent,
  decicelsius: Decicelsius,
) {
  var rickshaw = Rickshaw { ..after_a_fare(), share: F64(charge) / 100.0, decicelsius }
  rickshaw.switch_off(seconds, kind)
  for _ in 0..30 {
    rickshaw.run(1, 0, 0)
    expect rickshaw.gauge.estimate().sensors == all_good
  }
}

test "a voltage or a temperature that jumps just after a break is wild" {
  var rickshaw = after_a_fare()
  rickshaw.switch_off(600, :parked)
  rickshaw.run(1, 0, 0)
  rickshaw.decicelsius = 450
  rickshaw.run(1, 0, 0, off_millivolts: 1000)
  expect rickshaw.gauge.estimate().sensors
    == Sensors { ..all_good, current: :wild, voltage: :wild, temperature: :wild }
}

test "a turn of the key doesn't cure a thermometer that has jumped" {
  var rickshaw = Rickshaw { ..after_a_fare(), decicelsius: 650 }
  rickshaw.run(10, 0, 0)
  rickshaw.switch_off(5, each(BreakKind.all))
  rickshaw.run(10, 0, 0)
  expect rickshaw.gauge.estimate().sensors.temperature == :wild
}

test "a spike as the key was turned is forgotten over the break" {
  var rickshaw = after_a_fare()
  rickshaw.run(1, 0, 0, off_millivolts: -5000)
  rickshaw.switch_off(60, each(BreakKind.all))
  rickshaw.run(1, 0, 0)
  expect rickshaw.gauge.estimate().sensors == all_good
}

test "a glitch is still forgiven after a parked break, and no sooner for it" {
  var rickshaw = parked(lead_acid(), 60)
  rickshaw.run(10, 0, 0, off_millivolts: -1000)
  rickshaw.switch_off(3600, :parked)
  rickshaw.run(1700, 0, 0)
  expect rickshaw.gauge.estimate().sensors.current == :wild
  rickshaw.run(500, 0, 0)
  expect rickshaw.gauge.estimate().sensors == all_good
}
