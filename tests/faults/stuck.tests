// A sensor that was found to be stuck stays in doubt until it shows a sign of life.

import ../../breaks { BreakKind }
import ../../samples { lead_acid }
import ../../sensors { Reading }
import ../rickshaw { Rickshaw, parked }

// The road takes 40 A and 10 A by turns.
fn hard_milliamps(second: Int) -> Int {
  if second / 30 % 2 == 0 { 40_000 } else { 10_000 }
}

fn Rickshaw.drive_hard(edit self, minutes: Int) {
  for second in 0..minutes * 60 { @run(1, hard_milliamps(second), 20_000) }
}

fn with_stuck_voltage() -> Rickshaw {
  Rickshaw { ..parked(lead_acid(), 90), stuck_millivolts: 50_500 }
}

test "a stuck voltage outlasts one that's missing or out of range, and is believed once it moves" {
  var rickshaw = with_stuck_voltage()
  rickshaw.drive_hard(150)
  rickshaw.run(60, 0, 0)
  if each(false, true) {
    rickshaw.switch_off(600, :parked)
    rickshaw.run(10, 0, 0)
  }

  dropped = each<Int?>(none, 999_000)
  rickshaw.misread(1, 0, 0, next => next.millivolts = dropped)
  rickshaw.run(900, 0, 0)
  expect rickshaw.has_pair(:wild) and not rickshaw.may_go(1)

  rickshaw.stuck_millivolts = none
  rickshaw.run(60, 10_000, 10_000)
  rickshaw.run(3600, 0, 0)
  expect rickshaw.has_pair(:good) and rickshaw.holds_the_truth()
  expect rickshaw.shows(20.4, within: 3.0)
}

test "it's found out and stays so if it's only in every second reading" {
  var rickshaw = with_stuck_voltage()
  for second in 0..=9960 {
    (milliamps, speed) = if second < 9000 { (hard_milliamps(second), 20_000) } else { (0, 0) }
    rickshaw.misread(1, milliamps, speed, next => if second % 2 == 1 { next.millivolts = none })
  }

  expect rickshaw.has_pair(:wild) and not rickshaw.may_go(1)
}

test "a stuck current outlasts one that's missing on a charger" {
  var rickshaw = Rickshaw { ..parked(lead_acid(), 40), stuck_milliamps: 0 }
  rickshaw.drive_hard(30)
  rickshaw.run(600, 0, 0)
  rickshaw.run(60, -20_000, 0)
  rickshaw.misread(1, -20_000, 0, next => next.milliamps = none)
  rickshaw.run(899, -20_000, 0)
  expect rickshaw.has_pair(:wild) and not rickshaw.may_go(1)
}

type Stuck = current | voltage | both | speed
type Sensor = current | voltage | speed
type Seconds = Int where 1 <= it <= 400
type Spike = Int where 0 <= it <= 10_000

type Upset =
  | missing(Sensor, Seconds)
  | out_of_range(Sensor, Seconds)
  // One value that's within range, but far from the one before it.
  | spike(Sensor, Spike)
  | gap(u32)
  | key_off(u32, BreakKind)

type Upsets = List<Upset> where it.size <= 5

fn Reading.set(edit self, sensor: Sensor, value: Int?) {
  match sensor {
    :current => @milliamps = value
    :voltage => @millivolts = value
    :speed => @meters_per_hour = value
  }
}

table spike_from(sensor: Sensor) -> Int {
  :current => 50_000
  :voltage => 40_000
  :speed   => 55_000
}

fn Rickshaw.suffer(edit self, upset: Upset) {
  match upset {
    :missing(sensor, seconds) => @misread(seconds, 0, 0, next => next.set(sensor, none))
    :out_of_range(sensor, seconds) => @misread(seconds, 0, 0, next => next.set(sensor, 999_000))
    :spike(sensor, size) =>
      @misread(1, 0, 0, next => next.set(sensor, spike_from(sensor) + size / 2))
    :gap(elapsed_ms) => _ = @gauge.update(Reading { elapsed_ms })
    :key_off(seconds, kind) => @switch_off(seconds, kind)
  }
}

test "nothing but a sign of life clears the doubt about a stuck sensor" (upsets: Upsets) {
  stuck = each(Stuck.all)
  var rickshaw = Rickshaw {
    ..parked(lead_acid(), 90),
    stuck_milliamps: if stuck is :current | :both { 0 } else { none },
    stuck_millivolts: if stuck is :voltage | :both { 50_500 } else { none },
    stuck_meters_per_hour: if stuck is :speed { 0 } else { none },
  }

  rickshaw.drive_hard(20)
  for upset in upsets {
    rickshaw.run(2, 0, 0)
    rickshaw.suffer(upset)
  }

  for _ in 0..600 {
    rickshaw.run(1, 0, 0)
    is_speed_wild = rickshaw.gauge.estimate().sensors.speed == :wild
    expect if stuck is :speed { is_speed_wild } else { rickshaw.has_pair(:wild) }
  }
}
