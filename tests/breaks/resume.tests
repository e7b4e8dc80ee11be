// The driver turns the key off and on again.

import ../../breaks { BreakKind }
import ../../charge { full, percent }
import ../../gauge { Gauge }
import ../../samples { lead_acid }
import ../../sensors { Reading, Sensors }
import ../rickshaw { Rickshaw, after_a_fare, after_a_hill }

// To the nearest hundredth of a percent.
fn hundredths(level: Int) -> Int { (level * 100 + percent / 2) / percent }

test "after ten minutes parked, the gauge offers what it did before" {
  var rickshaw = after_a_fare()
  saved = rickshaw.gauge.estimate()
  rickshaw.switch_off(600, :parked)
  expect rickshaw.gauge.estimate().sensors
    == Sensors { current: :missing, voltage: :missing, temperature: :missing, speed: :missing }

  rickshaw.run(1, 0, 0)
  now = rickshaw.gauge.estimate()
  changes = [now.low - saved.low, now.charge - saved.charge, now.high - saved.high]
  expect now.phase == :tracking and changes.all(change => change.abs() <= percent / 10)
  expect rickshaw.plan() == 74 and rickshaw.may_go(20) and not rickshaw.may_go(21)

  rickshaw.run(900, 0, 0)
  expect not rickshaw.may_go(25)
}

test "a driver can pull away at once after a parked break" {
  var rickshaw = after_a_fare()
  rickshaw.switch_off(600, :parked)
  rickshaw.run(1, 0, 0)
  rickshaw.run(600, 30_000, 20_000)
  rickshaw.run(60, 0, 0)
  expect rickshaw.holds_the_truth() and rickshaw.may_go(15)
}

test "each kind of break moves the ends by what may have flowed" {
  (kind, seconds, fall, rise) = each<(BreakKind, u32, Int, Int)>(
    (:parked, 604_800, 1680, 0),
    (:maybe_charged, 3600, 10, 2222),
    (:unknown, 5, 14, 3),
  )

  var rickshaw = after_a_fare()
  saved = rickshaw.gauge.estimate()
  rickshaw.switch_off(seconds, kind)
  now = rickshaw.gauge.estimate()
  expect (hundredths(saved.low - now.low), hundredths(now.high - saved.high)) == (fall, rise)
  expect now.phase == :tracking
}

test "a break of a hundred days counts in full" {
  gauge = after_a_fare().gauge
  resumed = Gauge.resume(lead_acid(), gauge.save(), 8_640_000, 9, :parked)
  expect gauge.estimate().low - resumed.estimate().low == 24 * percent
}

test "the longest break at the largest current leaves no range" {
  (most, kind) = (u32.max_value(), each(BreakKind.all))
  now = Gauge.resume(lead_acid(), after_a_fare().gauge.save(), most, most, kind).estimate()
  expect now.low == 0 and (now.high == full) == (kind != :parked)
}

test "a short break after a hill doesn't make the needle plunge or bounce" {
  var rickshaw = after_a_hill()
  rickshaw.switch_off(20, each(:parked, :maybe_charged))
  for _ in 0..240 {
    before = rickshaw.gauge.estimate().charge
    rickshaw.run(1, 0, 0)
    expect 54 * percent < rickshaw.gauge.estimate().charge <= before
  }
}

test "a break counts toward a wait, and what's drawn while off isn't in the plan" {
  // The stop has lasted 110 s and drawn 6 Wh, which adds 1.2 Wh/km over 5 km.
  (seconds, wh_per_km) = each<(u32, Int)>((189, 75), (190, 74), (604_800, 74))
  var rickshaw = after_a_fare()
  rickshaw.run(100, 4400, 0)
  rickshaw.switch_off(seconds, each(:parked, :maybe_charged))
  rickshaw.run(1, 30_000, 20_000)
  expect rickshaw.plan() == wh_per_km
}

test "a break counts toward the five minutes that a gauge which started on the move has to stand" {
  (seconds, is_found) = each<(u32, Bool)>((180, false), (200, true))
  var rickshaw = after_a_fare()
  rickshaw.gauge = Gauge.new(lead_acid())
  rickshaw.run(60, 30_000, 20_000)
  rickshaw.run(100, 0, 0)
  rickshaw.switch_off(seconds, :parked)
  rickshaw.run(10, 0, 0)
  expect (rickshaw.gauge.estimate().phase != :lost) == is_found
}

test "with no clock, a new gauge keeps only the plan" {
  gauge = Gauge.resume(lead_acid(), after_a_fare().gauge.save(), none, 90, each(BreakKind.all))
  expect gauge.estimate() == Gauge.new(lead_acid()).estimate()
  expect gauge.advise(0, 0).wh_per_km == 74
}

type Seconds = Int where 1 <= it <= 400
type Amps = Int where -15 <= it <= 40
type KmPerHour = Int where 0 <= it <= 25
type GapSeconds = u32 where it <= 4_000_000

data Leg { seconds: Seconds, amps: Amps?, km_per_hour: KmPerHour? }
type Legs = List<Leg> where it.size <= 6

fn Rickshaw.travel(edit self, leg: Leg) {
  @run(leg.seconds, (leg.amps else 0) * 1000, (leg.km_per_hour else 0) * 1000)
}

test "with healthy sensors, an unknown break is just like a gap in the readings" (
  before: Legs,
  seconds: GapSeconds,
  after: Legs,
) {
  var resumed = Rickshaw.new(lead_acid(), 70)
  for leg in before { resumed.travel(leg) }

  var gauge = copy resumed.gauge
  _ = gauge.update(Reading { elapsed_ms: seconds * 1000 })
  resumed.switch_off(seconds, :unknown)

  // Both packs have had the same rest.
  var left_on = Rickshaw { ..resumed, gauge }
  expect resumed.gauge.estimate() == left_on.gauge.estimate()
  for leg in after {
    resumed.travel(leg)
    left_on.travel(leg)
    expect resumed.gauge.estimate() == left_on.gauge.estimate()
    expect resumed.gauge.advise(0, 0) == left_on.gauge.advise(0, 0)
  }
}

test "a low start is still replaced after a break, until the pack is used" {
  var rickshaw = Rickshaw.new(lead_acid(), 60)
  rickshaw.run(900, 0, 0, off_millivolts: -2000)
  rickshaw.switch_off(600, :parked)
  rickshaw.run(600, 0, 0)
  expect rickshaw.holds_the_truth() and rickshaw.may_go(20)
}
