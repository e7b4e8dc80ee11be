// Whatever a sensor does, the gauge mustn't be fooled for long, or doubt for longer than it has to.

import ../../charge { percent }
import ../../samples { reading }
import ../../sensors { Reading }
import ../steady { IntervalMs, gauge_for }

type Milliamps = Int where -20_000 <= it <= 90_000
type Millivolts = Int where 20_000 <= it <= 70_000
type Count = Int where 0 <= it <= 40

data Spike { milliamps: Milliamps?, millivolts: Millivolts?, is_after_gap: Bool }

test "one bad reading is forgotten within five minutes, whatever it is and whenever it comes" (
  spike: Spike,
  earlier: Count,
  interval: IntervalMs,
) {
  var gauge = gauge_for(interval)
  steady = Reading { ..reading(0, 49_000), elapsed_ms: u32(interval) }
  for _ in 0..earlier { _ = gauge.update(steady) }
  if spike.is_after_gap { _ = gauge.update(Reading { elapsed_ms: u32(interval) }) }

  _ = gauge.update(Reading {
    ..steady,
    milliamps: spike.milliamps else 0,
    millivolts: spike.millivolts else 49_000,
  })

  for _ in 0..300_000 / interval { _ = gauge.update(steady) }
  expect gauge.estimate().sensors.voltage == :good
}

type Seconds = Int where 1 <= it <= 10

// Sensors that are healthy, but don't answer every time.
data Gaps { seconds_between_voltages: Seconds, drops_one_in_25: Bool }

fn Gaps.parked_reading(self, interval: IntervalMs, count: Int) -> Reading {
  elapsed_ms = u32(interval)
  if @drops_one_in_25 and count % 25 == 24 { return Reading { elapsed_ms } }

  has_voltage = count % max(@seconds_between_voltages * 1000 / interval, 1) == 0
  Reading { ..reading(300, 0), elapsed_ms, millivolts: if has_voltage { 48_980 } else { none } }
}

test "a parked pack is found within two minutes, though its sensors skip readings" (
  gaps: Gaps,
  interval: IntervalMs,
) {
  var gauge = gauge_for(interval)
  for count in 0..120_000 / interval { _ = gauge.update(gaps.parked_reading(interval, count)) }
  expect 59 * percent <= gauge.estimate().charge <= 61 * percent
}

type Speed = Int where 0 <= it <= 120_000
type Flicker = Int where 0 <= it < 5000
type Period = Int where 1 <= it <= 300
type ParkedSpeed = absent | stuck_at(Speed) | flickers(Flicker, Period)

fn ParkedSpeed.at(self, count: Int) -> Int? {
  match self {
    :absent => none
    :stuck_at(speed) => speed
    :flickers(speed, period) => if count % period == 0 { speed } else { 0 }
  }
}

test "a parked pack's needle recovers from a silence, whatever else its sensors do" (
  speed: ParkedSpeed,
  gaps: Gaps,
) {
  var gauge = gauge_for(1000)
  for _ in 0..1200 { _ = gauge.update(reading(300, 48_980)) }
  expect gauge.update(Reading { elapsed_ms: 1_500_000 }).charge < 54 * percent

  for count in 0..3600 {
    _ = gauge.update(Reading {
      ..gaps.parked_reading(1000, count),
      meters_per_hour: speed.at(count),
    })
  }

  expect 57 * percent <= gauge.estimate().charge <= 61 * percent
}
