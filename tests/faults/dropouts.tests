// Whatever a sensor does, the gauge mustn't be fooled for long, or doubt for longer than it has to.

import ../../charge { percent }
import ../../gauge { Gauge }
import ../../pack { Pack }
import ../../samples { lead_acid, reading }
import ../../sensors { Reading }

type Milliamps = Int where -20_000 <= it <= 90_000
type TopSpeed = Int where 10_000 <= it <= 40_000
type IntervalMs = Int where 100 <= it <= 10_000

fn gauge_for(reading_interval_ms: IntervalMs) -> Gauge {
  Gauge.new(Pack { ..lead_acid(), reading_interval_ms })
}

// Traffic that stops for 20 seconds in every two minutes, as a speedometer in whole km/h shows it.
fn speed_in_traffic(top: TopSpeed, second: Int) -> Int {
  speed = (second % 120 - 19).clamp(0, 15) * (top + second / 10 % 2 * 1000) / 15
  speed / 1000 * 1000
}

test "a current that's stuck at any value is doubted within ten minutes of driving" (
  milliamps: Milliamps,
  top: TopSpeed,
  interval: IntervalMs,
  has_voltage: Bool,
) {
  var gauge = gauge_for(interval)
  for count in 0..900_000 / interval {
    second = count * interval / 1000
    stuck = Reading {
      ..reading(milliamps, 0),
      elapsed_ms: u32(interval),
      millivolts: if has_voltage { 49_000 } else { none },
      meters_per_hour: speed_in_traffic(top, second),
    }

    sensors = gauge.update(stuck).sensors
    if second >= 600 { expect sensors.current == :wild }
  }
}

type Speed = Int where 0 <= it <= 120_000

// Returns the plan after some minutes of drawing 20 A, with a 40-second stop in every two minutes.
fn plan_after(minutes: Int, meters_per_hour: Speed?) -> Int {
  var gauge = gauge_for(1000)
  for second in 0..minutes * 60 {
    milliamps = if second % 120 < 80 { 20_000 + second % 2 } else { 300 }
    _ = gauge.update(Reading { elapsed_ms: 1000, milliamps, meters_per_hour })
  }

  gauge.advise(0, 0).wh_per_km
}

test "once a speed is found to be stuck, it's no worse than having none" (stuck: Speed) {
  expect plan_after(120, stuck) <= max(plan_after(120, none), plan_after(2, stuck))
}

type Millivolts = Int where 20_000 <= it <= 70_000
type Count = Int where 0 <= it <= 40

data Spike { milliamps: Milliamps?, millivolts: Millivolts?, is_after_gap: Bool }

test "one bad reading is forgotten within five minutes, whatever it is and whenever it comes" (
  spike: Spike,
  earlier: Count,
  interval: IntervalMs,
) {
  var gauge = gauge_for(interval)
  steady = Reading { ..reading(0, 49_000), elapsed_ms: u32(interval) }
  for _ in 0..earlier { _ = gauge.update(steady) }
  if spike.is_after_gap { _ = gauge.update(Reading { elapsed_ms: u32(interval) }) }

  _ = gauge.update(Reading {
    ..steady,
    milliamps: spike.milliamps else 0,
    millivolts: spike.millivolts else 49_000,
  })

  for _ in 0..300_000 / interval { _ = gauge.update(steady) }
  expect gauge.estimate().sensors.voltage == :good
}

type Seconds = Int where 1 <= it <= 10

// Sensors that are healthy, but don't answer every time.
data Gaps { seconds_between_voltages: Seconds, drops_one_in_25: Bool }

fn Gaps.parked_reading(self, interval: IntervalMs, count: Int) -> Reading {
  elapsed_ms = u32(interval)
  if @drops_one_in_25 and count % 25 == 24 { return Reading { elapsed_ms } }

  has_voltage = count % max(@seconds_between_voltages * 1000 / interval, 1) == 0
  Reading { ..reading(300, 0), elapsed_ms, millivolts: if has_voltage { 48_980 } else { none } }
}

test "a parked pack is found within two minutes, though its sensors skip readings" (
  gaps: Gaps,
  interval: IntervalMs,
) {
  var gauge = gauge_for(interval)
  for count in 0..120_000 / interval { _ = gauge.update(gaps.parked_reading(interval, count)) }
  expect 59 * percent <= gauge.estimate().charge <= 61 * percent
}

type Flicker = Int where 0 <= it < 5000
type Period = Int where 1 <= it <= 300
type ParkedSpeed = absent | stuck_at(Speed) | flickers(Flicker, Period)

fn ParkedSpeed.at(self, count: Int) -> Int? {
  match self {
    :absent => none
    :stuck_at(speed) => speed
    :flickers(speed, period) => if count % period == 0 { speed } else { 0 }
  }
}

test "a parked pack's needle recovers from a silence, whatever else its sensors do" (
  speed: ParkedSpeed,
  gaps: Gaps,
) {
  var gauge = gauge_for(1000)
  for _ in 0..1200 { _ = gauge.update(reading(300, 48_980)) }
  expect gauge.update(Reading { elapsed_ms: 1_500_000 }).charge < 54 * percent

  for count in 0..3600 {
    _ = gauge.update(Reading {
      ..gaps.parked_reading(1000, count),
      meters_per_hour: speed.at(count),
    })
  }

  expect 57 * percent <= gauge.estimate().charge <= 61 * percent
}
