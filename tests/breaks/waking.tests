// A break makes no healthy sensor look faulty, and no faulty one look healthy.

import ../../breaks { BreakKind }
import ../../samples { lead_acid, reading }
import ../../sensors { Reading, Sensors }
import ../rickshaw { Rickshaw, after_a_fare, parked }

const all_good = Sensors { current: :good, voltage: :good, temperature: :good, speed: :good }

type Percent = Int where 0 <= it <= 100
type Decicelsius = Int where -400 <= it <= 850

test "a voltage or a temperature that changed over the break is believed" (
  seconds: u32,
  kind: BreakKind,
  charge: Percent,
  decicelsius: Decicelsius,
) {
  var rickshaw = Rickshaw { ..after_a_fare(), share: F64(charge) / 100.0, decicelsius }
  rickshaw.switch_off(seconds, kind)
  for _ in 0..30 {
    rickshaw.run(1, 0, 0)
    expect rickshaw.gauge.estimate().sensors == all_good
  }
}

test "one that jumps afterward isn't" {
  var rickshaw = after_a_fare()
  rickshaw.switch_off(600, :parked)
  rickshaw.run(1, 0, 0)
  rickshaw.decicelsius = 450
  rickshaw.run(1, 0, 0, off_millivolts: 1000)
  expect rickshaw.gauge.estimate().sensors
    == Sensors { ..all_good, current: :wild, voltage: :wild, temperature: :wild }
}

test "a stuck current stays wild while it reads the same" (
  seconds: u32,
  kind: BreakKind,
  is_slow_to_answer: Bool,
) {
  var rickshaw = Rickshaw { ..parked(lead_acid(), 90), stuck_milliamps: 0 }
  for half_minute in 0..40 { rickshaw.run(30, 5000 + half_minute % 2 * 25_000, 20_000) }
  rickshaw.run(60, 0, 0)
  rickshaw.switch_off(seconds, kind)
  if is_slow_to_answer { _ = rickshaw.gauge.update(Reading { elapsed_ms: 1000 }) }
  for _ in 0..360 {
    rickshaw.run(10, 0, 0)
    expect rickshaw.gauge.estimate().sensors.current == :wild
  }

  rickshaw.stuck_milliamps = none
  rickshaw.run(300, 10, 0)
  expect rickshaw.gauge.estimate().sensors == all_good
}

test "so do a stuck voltage, a frozen pair and a stuck speed" (seconds: u32, kind: BreakKind) {
  var voltage = parked(lead_acid(), 60)
  var pair = parked(lead_acid(), 60)
  var speed = parked(lead_acid(), 60)
  steady = reading(0, 49_000)
  for second in 0..600 {
    _ = voltage.gauge.update(reading(second / 30 % 2 * 40_000, 49_000))
    _ = pair.gauge.update(Reading { ..steady, meters_per_hour: 20_000 + second % 2 * 100 })
    _ = speed.gauge.update(Reading { ..steady, meters_per_hour: 25_000 })
  }

  voltage.switch_off(seconds, kind)
  pair.switch_off(seconds, kind)
  speed.switch_off(seconds, kind)
  for _ in 0..600 {
    expect voltage.gauge.update(steady).sensors.voltage == :wild
    expect pair.gauge.update(steady).sensors.current == :wild
    expect speed.gauge.update(Reading { ..steady, meters_per_hour: 25_000 }).sensors.speed == :wild
  }
}

test "a turn of the key doesn't cure a thermometer that has jumped" {
  var rickshaw = Rickshaw { ..after_a_fare(), decicelsius: 650 }
  rickshaw.run(10, 0, 0)
  rickshaw.switch_off(5, each(BreakKind.all))
  rickshaw.run(10, 0, 0)
  expect rickshaw.gauge.estimate().sensors.temperature == :wild
}

test "a spike as the key was turned is forgotten over the break" {
  var rickshaw = after_a_fare()
  rickshaw.run(1, 0, 0, off_millivolts: -5000)
  rickshaw.switch_off(60, each(BreakKind.all))
  rickshaw.run(1, 0, 0)
  expect rickshaw.gauge.estimate().sensors == all_good
}

test "a glitch is still forgiven after a parked break, and no sooner for it" {
  var rickshaw = parked(lead_acid(), 60)
  rickshaw.run(10, 0, 0, off_millivolts: -1000)
  rickshaw.switch_off(3600, :parked)
  rickshaw.run(1700, 0, 0)
  expect rickshaw.gauge.estimate().sensors.current == :wild
  rickshaw.run(500, 0, 0)
  expect rickshaw.gauge.estimate().sensors == all_good
}
