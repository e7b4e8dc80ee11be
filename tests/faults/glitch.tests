// A parked pack's readings may go wrong for a while, and that mustn't cost the day's fares.

import ../../gauge { Gauge }
import ../../samples { lead_acid, reading }
import ../../sensors { Reading }
import ../rickshaw { Rickshaw, parked }
import ../steady { IntervalMs, gauge_for, hold, in_percents }

// Whether the gauge believes its sensors, holds the truth and will take a fare of 20 km.
fn Rickshaw.has_recovered(self) -> Bool { @has_pair(:good) and @holds_the_truth() and @may_go(20) }

test "a ten-second dip is forgiven within an hour, though the current never changes" {
  var rickshaw = parked(lead_acid(), 60)
  rickshaw.run(10, 0, 0, off_millivolts: -1000)
  rickshaw.run(3600, 0, 0)
  expect rickshaw.has_recovered()
}

test "a dip that begins with a dropped reading, as from a loose plug, is forgiven within an hour" {
  var rickshaw = parked(lead_acid(), 60)
  _ = rickshaw.gauge.update(Reading { elapsed_ms: 1000 })
  rickshaw.run(10, 0, 0, off_millivolts: -1000)
  rickshaw.run(3600, 0, 0)
  expect rickshaw.has_recovered()
}

type SteadyMilliamps = Int where -1000 <= it <= 4000
type OffMillivolts = Int where -5000 <= it <= 5000
type Seconds = Int where 1 <= it <= 1800
type RampSeconds = Int where 1 <= it <= 120

// The voltage slides off, stays there, and snaps back.
data Glitch { off_millivolts: OffMillivolts, ramp_seconds: RampSeconds?, seconds: Seconds }

test "any glitch in a parked pack's voltage is forgiven within an hour of its end" (
  glitch: Glitch,
  milliamps: SteadyMilliamps,
  parked_seconds: Seconds,
  has_speedometer: Bool,
) {
  var rickshaw = Rickshaw { ..parked(lead_acid(), 70), has_speedometer }
  rickshaw.run(60, 20_000, 20_000)

  // A small or gradual glitch passes for the recovery from a drive. Its end then looks like a
  // charger with a stuck current, and has to be doubted. So those come after a rest.
  is_plain = glitch.ramp_seconds is none and glitch.off_millivolts.abs() > 500
  rickshaw.run(parked_seconds + if is_plain { 0 } else { 300 }, milliamps, 0)
  ramp_seconds = glitch.ramp_seconds else 0
  for second in 0..ramp_seconds {
    rickshaw.run(1, milliamps, 0, glitch.off_millivolts * second / ramp_seconds)
  }

  rickshaw.run(glitch.seconds, milliamps, 0, glitch.off_millivolts)
  rickshaw.run(3600, milliamps, 0)
  expect rickshaw.has_pair(:good)
}

type Milliamps = Int where -20_000 <= it <= 90_000
type Millivolts = Int where 20_000 <= it <= 70_000
type Count = Int where 0 <= it <= 40

data Spike { milliamps: Milliamps?, millivolts: Millivolts?, is_after_gap: Bool }

test "one bad reading is forgotten within five minutes, whatever it is and whenever it comes" (
  spike: Spike,
  earlier: Count,
  interval: IntervalMs,
) {
  var gauge = gauge_for(interval)
  steady = Reading { ..reading(0, 49_000), elapsed_ms: u32(interval) }
  for _ in 0..earlier { _ = gauge.update(steady) }
  if spike.is_after_gap { _ = gauge.update(Reading { elapsed_ms: u32(interval) }) }

  _ = gauge.update(Reading {
    ..steady,
    milliamps: spike.milliamps else 0,
    millivolts: spike.millivolts else 49_000,
  })

  for _ in 0..300_000 / interval { _ = gauge.update(steady) }
  expect gauge.estimate().sensors.voltage == :good
}

test "one spike in a new gauge's first reading doesn't cost it the night" {
  var gauge = Gauge.new(lead_acid())
  _ = gauge.update(reading(0, 47_000))
  expect in_percents(hold(edit gauge, reading(0, 49_000), 1800)) == (57, 60, 63)
}
