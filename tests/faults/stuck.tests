// A stuck sensor mustn't fool the gauge, and stays in doubt until it shows a sign of life.

import ../../breaks { BreakKind }
import ../../samples { lead_acid, reading }
import ../../sensors { Reading, Sensors }
import ../rickshaw { Rickshaw, after_break, all_good, parked }
import ../steady { hold, in_percents, rested_at }

// The road takes 40 A and 10 A by turns.
fn hard_milliamps(second: Int) -> Int {
  if second / 30 % 2 == 0 { 40_000 } else { 10_000 }
}

fn Rickshaw.drive_hard(edit self, minutes: Int) {
  for second in 0..minutes * 60 { @run(1, hard_milliamps(second), 20_000) }
}

fn with_stuck_voltage() -> Rickshaw {
  Rickshaw { ..parked(lead_acid(), 90), stuck_millivolts: 50_500 }
}

test "a stuck voltage outlasts one that's missing or out of range, and is believed once it moves" {
  var rickshaw = with_stuck_voltage()
  rickshaw.drive_hard(150)
  rickshaw.run(60, 0, 0)
  if each(false, true) {
    rickshaw.switch_off(600, :parked)
    rickshaw.run(10, 0, 0)
  }

  dropped = each<Int?>(none, 999_000)
  rickshaw.misread(1, 0, 0, next => next.millivolts = dropped)
  rickshaw.run(900, 0, 0)
  expect rickshaw.has_pair(:wild) and not rickshaw.may_go(1)

  rickshaw.stuck_millivolts = none
  rickshaw.run(60, 10_000, 10_000)
  rickshaw.run(3600, 0, 0)
  expect rickshaw.has_pair(:good) and rickshaw.holds_the_truth()
  expect rickshaw.shows(20.4, within: 3.0)
}

test "a stuck voltage that's only in every second reading is found out, and stays wild" {
  var rickshaw = with_stuck_voltage()
  for second in 0..=9960 {
    (milliamps, speed) = if second < 9000 { (hard_milliamps(second), 20_000) } else { (0, 0) }
    rickshaw.misread(1, milliamps, speed, next => if second % 2 == 1 { next.millivolts = none })
  }

  expect rickshaw.has_pair(:wild) and not rickshaw.may_go(1)
}

test "a stuck current outlasts one that's missing on a charger" {
  var rickshaw = Rickshaw { ..parked(lead_acid(), 40), stuck_milliamps: 0 }
  rickshaw.drive_hard(30)
  rickshaw.run(600, 0, 0)
  rickshaw.run(60, -20_000, 0)
  rickshaw.misread(1, -20_000, 0, next => next.milliamps = none)
  rickshaw.run(899, -20_000, 0)
  expect rickshaw.has_pair(:wild) and not rickshaw.may_go(1)
}

type Stuck = current | voltage | both | speed
type Sensor = current | voltage | speed
type Seconds = Int where 1 <= it <= 400
type Spike = Int where 0 <= it <= 10_000

type Upset =
  | missing(Sensor, Seconds)
  | out_of_range(Sensor, Seconds)
  // One value that's within range, but far from the one before it.
  | spike(Sensor, Spike)
  | gap(u32)
  | key_off(u32, BreakKind)

type Upsets = List<Upset> where it.size <= 5

fn Reading.set(edit self, sensor: Sensor, value: Int?) {
  match sensor {
    :current => @milliamps = value
    :voltage => @millivolts = value
    :speed => @meters_per_hour = value
  }
}

table spike_from(sensor: Sensor) -> Int {
  :current => 50_000
  :voltage => 40_000
  :speed   => 55_000
}

fn Rickshaw.suffer(edit self, upset: Upset) {
  match upset {
    :missing(sensor, seconds) => @misread(seconds, 0, 0, next => next.set(sensor, none))
    :out_of_range(sensor, seconds) => @misread(seconds, 0, 0, next => next.set(sensor, 999_000))
    :spike(sensor, size) =>
      @misread(1, 0, 0, next => next.set(sensor, spike_from(sensor) + size / 2))
    :gap(elapsed_ms) => _ = @gauge.update(Reading { elapsed_ms })
    :key_off(seconds, kind) => @switch_off(seconds, kind)
  }
}

test "nothing but a sign of life clears the doubt about a stuck sensor" (upsets: Upsets) {
  stuck = each(Stuck.all)
  var rickshaw = Rickshaw {
    ..parked(lead_acid(), 90),
    stuck_milliamps: if stuck is :current | :both { 0 } else { none },
    stuck_millivolts: if stuck is :voltage | :both { 50_500 } else { none },
    stuck_meters_per_hour: if stuck is :speed { 0 } else { none },
  }

  rickshaw.drive_hard(20)
  for upset in upsets {
    rickshaw.run(2, 0, 0)
    rickshaw.suffer(upset)
  }

  for _ in 0..600 {
    rickshaw.run(1, 0, 0)
    is_speed_wild = rickshaw.gauge.estimate().sensors.speed == :wild
    expect if stuck is :speed { is_speed_wild } else { rickshaw.has_pair(:wild) }
  }
}

test "after a break, a stuck current stays wild while it reads the same" (
  seconds: u32,
  kind: BreakKind,
  is_slow_to_answer: Bool,
) {
  var rickshaw = Rickshaw { ..parked(lead_acid(), 90), stuck_milliamps: 0 }
  for half_minute in 0..40 { rickshaw.run(30, 5000 + half_minute % 2 * 25_000, 20_000) }
  rickshaw.run(60, 0, 0)
  rickshaw.switch_off(seconds, kind)
  if is_slow_to_answer { _ = rickshaw.gauge.update(Reading { elapsed_ms: 1000 }) }
  for _ in 0..360 {
    rickshaw.run(10, 0, 0)
    expect rickshaw.gauge.estimate().sensors.current == :wild
  }

  rickshaw.stuck_milliamps = none
  rickshaw.run(300, 10, 0)
  expect rickshaw.gauge.estimate().sensors == all_good
}

test "after a break, a stuck voltage, a frozen pair and a stuck speed stay wild" (
  seconds: u32,
  kind: BreakKind,
) {
  var voltage = parked(lead_acid(), 60)
  var pair = parked(lead_acid(), 60)
  var speed = parked(lead_acid(), 60)
  steady = reading(0, 49_000)
  for second in 0..600 {
    _ = voltage.gauge.update(reading(second / 30 % 2 * 40_000, 49_000))
    _ = pair.gauge.update(Reading { ..steady, meters_per_hour: 20_000 + second % 2 * 100 })
    _ = speed.gauge.update(Reading { ..steady, meters_per_hour: 25_000 })
  }

  voltage.switch_off(seconds, kind)
  pair.switch_off(seconds, kind)
  speed.switch_off(seconds, kind)
  for _ in 0..600 {
    expect voltage.gauge.update(steady).sensors.voltage == :wild
    expect pair.gauge.update(steady).sensors.current == :wild
    expect speed.gauge.update(Reading { ..steady, meters_per_hour: 25_000 }).sensors.speed == :wild
  }
}

test "creeping off from a break with a stuck current doesn't make the needle plunge" {
  var rickshaw = Rickshaw { ..after_break(600, :parked, 56.7), stuck_milliamps: 0 }
  rickshaw.run(8, 15_000, 3000)
  expect rickshaw.shows(58.4, within: 0.3)
}

test "a voltage that jumps with no current is wild, and widens the range" {
  var gauge = rested_at(lead_acid(), 49_000)
  estimate = hold(edit gauge, reading(0, 50_000), 600)
  expect estimate.sensors
    == Sensors { current: :wild, voltage: :wild, temperature: :good, speed: :missing }
  expect in_percents(estimate) == (40, 58, 67)
}

test "a new gauge takes an unchanging current for stuck if its voltage jumps after ten minutes" {
  var rickshaw = Rickshaw.new(lead_acid(), 30)
  rickshaw.run(610, 0, 0)
  rickshaw.run(7200, 0, 0, off_millivolts: 1000)
  expect rickshaw.gauge.estimate().sensors.current == :wild
}

test "a charger isn't taken for a sensor warming up, when the current was stuck from the start" {
  var rickshaw = Rickshaw { ..Rickshaw.new(lead_acid(), 40), stuck_milliamps: 0 }
  rickshaw.run(480, 0, 0)
  rickshaw.run(each(0, 300), 30_000, 20_000)
  for _ in 0..7200 {
    rickshaw.run(1, -15_000, 0)
    expect rickshaw.overclaim() <= 0.0
  }
}

type StretchSeconds = Int where 1 <= it <= 1800
type StuckStretch = waits(StretchSeconds) | drives(StretchSeconds) | charges(StretchSeconds)
type StuckStretches = List<StuckStretch> where it.size <= 6

// Forgiving too much is the worse fault.
test "a current that's stuck at zero never lifts the low end above the truth" (
  stretches: StuckStretches,
) {
  var rickshaw = parked(lead_acid(), 60)
  rickshaw.stuck_milliamps = 0
  for stretch in stretches {
    (seconds, milliamps, meters_per_hour) = match stretch {
      :waits(seconds) => (2 * seconds, 0, 0)
      :drives(seconds) => (20 + seconds / 4, 30_000, 20_000)
      :charges(seconds) => (20 + seconds, -10_000, 0)
    }

    for _ in 0..seconds {
      rickshaw.run(1, milliamps, meters_per_hour)
      expect rickshaw.overclaim() <= 0.0
    }
  }
}
