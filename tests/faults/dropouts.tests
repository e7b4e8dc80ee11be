// While sensors don't answer the gauge knows less, and it has to recover when they do.

import ../../charge { percent }
import ../../gauge { Gauge }
import ../../pack { Pack }
import ../../samples { lead_acid, reading }
import ../../sensors { Reading }
import ../steady { IntervalMs, gauge_for, hold, in_percents, rested_at }

test "silent sensors widen the range, and it closes when they return" {
  var gauge = rested_at(lead_acid(), 49_000)
  silent = hold(edit gauge, Reading { elapsed_ms: 1000 }, 600)
  expect in_percents(silent) == (40, 58, 67) and silent.sensors.current == :missing
  expect in_percents(hold(edit gauge, reading(0, 49_000), 1800)) == (57, 60, 63)
}

test "silent sensors turn a go into a charge first" {
  var gauge = rested_at(lead_acid(), 49_000)
  _ = hold(edit gauge, Reading { elapsed_ms: 1000 }, 600)
  expect gauge.advise(20_000, 10_000).verdict == :charge_first
}

test "a voltage that's read once for every ten currents still finds the pack" {
  var gauge = Gauge.new(Pack { ..lead_acid(), reading_interval_ms: 100 })
  for count in 0..18_000 {
    millivolts: Int? = if count % 10 == 0 { 49_000 } else { none }
    _ = gauge.update(Reading { ..reading(0, 0), elapsed_ms: 100, millivolts })
  }

  expect in_percents(gauge.estimate()) == (57, 60, 63)
}

test "a sunken needle comes back at rest, though the speed flickers or a reading is dropped" {
  var gauge = rested_at(lead_acid(), 49_000)
  expect in_percents(hold(edit gauge, Reading { elapsed_ms: 1000 }, 1200)).1 == 55

  has_flicker = each(true, false)
  for second in 1..=3600 {
    _ = gauge.update(Reading {
      ..reading(0, 49_000),
      milliamps: if has_flicker or second % 200 != 0 { 0 } else { none },
      meters_per_hour: if has_flicker { 100 + second % 7 * 100 } else { 0 },
    })
  }

  expect in_percents(gauge.estimate()).1 == 59
}

type Seconds = Int where 1 <= it <= 10

// Sensors that are healthy, but don't answer every time.
data Gaps { seconds_between_voltages: Seconds, drops_one_in_25: Bool }

fn Gaps.parked_reading(self, interval: IntervalMs, count: Int) -> Reading {
  elapsed_ms = u32(interval)
  if @drops_one_in_25 and count % 25 == 24 { return Reading { elapsed_ms } }

  has_voltage = count % max(@seconds_between_voltages * 1000 / interval, 1) == 0
  Reading { ..reading(300, 0), elapsed_ms, millivolts: if has_voltage { 48_980 } else { none } }
}

test "a parked pack is found within two minutes, though its sensors skip readings" (
  gaps: Gaps,
  interval: IntervalMs,
) {
  var gauge = gauge_for(interval)
  for count in 0..120_000 / interval { _ = gauge.update(gaps.parked_reading(interval, count)) }
  expect 59 * percent <= gauge.estimate().charge <= 61 * percent
}

type Speed = Int where 0 <= it <= 120_000
type Flicker = Int where 0 <= it < 5000
type Period = Int where 1 <= it <= 300
type ParkedSpeed = absent | stuck_at(Speed) | flickers(Flicker, Period)

fn ParkedSpeed.at(self, count: Int) -> Int? {
  match self {
    :absent => none
    :stuck_at(speed) => speed
    :flickers(speed, period) => if count % period == 0 { speed } else { 0 }
  }
}

test "a parked pack's needle recovers from a silence, whatever else its sensors do" (
  speed: ParkedSpeed,
  gaps: Gaps,
) {
  var gauge = gauge_for(1000)
  for _ in 0..1200 { _ = gauge.update(reading(300, 48_980)) }
  expect gauge.update(Reading { elapsed_ms: 1_500_000 }).charge < 54 * percent

  for count in 0..3600 {
    _ = gauge.update(Reading {
      ..gaps.parked_reading(1000, count),
      meters_per_hour: speed.at(count),
    })
  }

  expect 57 * percent <= gauge.estimate().charge <= 61 * percent
}
