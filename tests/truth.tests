// Drives a plain pack whose charge is known through generated stretches, at any reading interval.

import ../breaks { BreakKind }
import ../charge { full }
import ../gauge { Estimate, Gauge }
import ../pack { Pack }
import ../samples { flat_curve, lead_acid }
import ../sensors { Reading }
import ./rickshaw { rest_millivolts }

type Percent = Int where 0 <= it <= 100
type Amps = Int where -19 <= it <= 89
type Celsius = Int where -20 <= it <= 50
type Count = Int where 1 <= it <= 200
type Outage = nothing | current | voltage | temperature | every_reading | key_off(BreakKind)

data Stretch { amps: Amps?, readings: Count, outage: Outage }
type Stretches = List<Stretch> where it.size <= 20

table Interval | ms: u32 {
  fast         | 10
  usual        | 1000
  slow         | 10_000
}

// Each of these says where the true pack is between the least and the most that's described.
data Quirks {
  capacity: Percent,
  efficiency: Percent,
  resistance: Percent,
  recovery: Percent,
  voltage_offset: Percent,
  current_offset: Percent,
  current_gain: Percent,
}

data Setup {
  is_flat: Bool,
  has_coarse_ammeter: Bool,
  // Whether the sensors' errors change sides at each reading.
  is_noisy: Bool,
  interval: Interval,
  celsius: Celsius,
  start: Percent,
  // What flowed for five minutes before the gauge was switched on.
  earlier_amps: Amps?,
  quirks: Quirks,
}

fn between(least: F64, most: F64, place: Percent) -> F64 {
  least + (most - least) * F64(place) / 100.0
}

// A pack and its sensors as they really are.
data Truth { pack: Pack, quirks: Quirks, celsius: Celsius, share: F64, slow_sag: F64 = 0.0 }

fn Truth.resistance_factor(self) -> F64 {
  between(0.5, 2.0, @quirks.resistance) * (2.0).pow(F64(25 - @celsius) / 25.0)
}

fn Truth.draw(edit self, amps: F64, seconds: F64) {
  stored = if amps < 0.0 { between(0.8, 1.0, @quirks.efficiency) } else { 1.0 }
  amp_seconds = between(90.0, 100.0, @quirks.capacity) * 3600.0
  @share = (@share - amps * stored * seconds / amp_seconds).clamp(0.0, 1.0)

  progress = 1.0 - (-seconds / between(45.0, 180.0, @quirks.recovery)).exp()
  @slow_sag += (amps * 15.0 * @resistance_factor() - @slow_sag) * progress
}

// Each sensor may be off by all that the description allows, less one for rounding.
fn Truth.read(self, amps: F64, elapsed_ms: u32) -> Reading {
  millivolts = rest_millivolts(@pack, @share) - amps * 30.0 * @resistance_factor() - @slow_sag
  voltage_error = F64(@pack.voltage_tolerance_millivolts - 1)
  current_error = F64(@pack.current_tolerance_milliamps - 1)
  milliamps = amps * 1000.0 + between(-current_error, current_error, @quirks.current_offset)

  Reading {
    elapsed_ms,
    milliamps: (milliamps / between(0.981, 1.019, @quirks.current_gain)).round().to_int(),
    millivolts: (
      millivolts + between(-voltage_error, voltage_error, @quirks.voltage_offset)
    ).to_int(),
    decicelsius: @celsius * 10,
  }
}

fn Truth.is_within(self, estimate: Estimate) -> Bool {
  F64(estimate.low) <= @share * F64(full) <= F64(estimate.high)
}

fn Quirks.flip_offsets(edit self) {
  (@voltage_offset, @current_offset) = (100 - @voltage_offset, 100 - @current_offset)
}

// A gauge that doubted everything would keep the truth too. These sensors are healthy, so only a
// sag to under half of the empty pack's voltage may be called wild.
fn is_needless_doubt(pack: Pack, reading: Reading, estimate: Estimate) -> Bool {
  estimate.sensors.voltage is :wild and (reading.millivolts else 0) >= pack.rest_millivolts[0] / 2
}

// Draws a current while the gauge is off. The firmware admits to no more than it has to.
fn Truth.draw_unseen(edit self, edit gauge: Gauge, amps: Amps, seconds: u32, kind: BreakKind) {
  filling_seconds: u32 = if kind is :charged { @fill() } else { 0 }
  @draw(F64(if kind is :parked { max(amps, 0) } else { amps }), F64(seconds))
  off_milliamps = u32(max(amps, 0) * 1000)
  gauge = Gauge.resume(@pack, gauge.save(), filling_seconds + seconds, off_milliamps, kind)
}

// Charges at the limit until the pack is full, and returns how many seconds that took.
fn Truth.fill(edit self) -> u32 {
  var seconds: u32 = 0
  while @share < 1.0 {
    @draw(-F64(@pack.max_charge_milliamps) / 1000.0, 1.0)
    seconds += 1
  }

  seconds
}

fn keeps_the_truth(setup: Setup, stretches: [Stretch]) -> Bool {
  ms = setup.interval.ms
  pack = Pack {
    ..if setup.is_flat { flat_curve() } else { lead_acid() },
    reading_interval_ms: Int(ms),
    current_tolerance_milliamps: if setup.has_coarse_ammeter { 2000 } else { 200 },
    voltage_noise_millivolts: if setup.is_noisy { 150 } else { 1 },
  }

  var gauge = Gauge.new(pack)
  var truth = Truth {
    pack,
    quirks: setup.quirks,
    celsius: setup.celsius,
    share: F64(setup.start) / 100.0,
  }

  truth.draw(F64(setup.earlier_amps else 0), 300.0)

  for stretch in stretches {
    amps = F64(stretch.amps else 0)
    if stretch.outage is :key_off(kind) {
      truth.draw_unseen(
        edit gauge,
        stretch.amps else 0,
        u32(stretch.readings * stretch.readings),
        kind,
      )
      if not truth.is_within(gauge.estimate()) { return false }
      continue
    }

    for _ in 0..stretch.readings {
      truth.draw(amps, F64(ms) / 1000.0)
      if stretch.outage is :every_reading { continue }

      if setup.is_noisy { truth.quirks.flip_offsets() }
      var reading = truth.read(amps, ms)
      if stretch.outage is :current { reading.milliamps = none }
      if stretch.outage is :voltage { reading.millivolts = none }
      if stretch.outage is :temperature { reading.decicelsius = none }
      estimate = gauge.update(reading)
      if not truth.is_within(estimate) or is_needless_doubt(pack, reading, estimate) {
        return false
      }
    }

    gap = Reading { elapsed_ms: ms * u32(stretch.readings) }
    if stretch.outage is :every_reading and not truth.is_within(gauge.update(gap)) { return false }
  }

  true
}

test "the truth stays in the range, and healthy sensors are believed" (
  setup: Setup,
  stretches: Stretches,
) {
  expect keeps_the_truth(setup, stretches)
}

// Generated packs are seldom at every limit at once, which is where a missing allowance shows.
test "at the limits of the description, the truth stays in the range and sensors are believed" {
  size = each(0, 100)
  quirks = Quirks {
    capacity: size,
    efficiency: 100 - size,
    resistance: each(0, 100),
    recovery: each(0, 100),
    voltage_offset: each(0, 100),
    current_offset: each(0, 100),
    current_gain: each(0, 100),
  }

  setup = Setup {
    is_flat: false,
    has_coarse_ammeter: each(false, true),
    is_noisy: each(false, true),
    interval: :slow,
    celsius: each(-10, 45),
    start: 70,
    earlier_amps: 89,
    quirks,
  }

  drive: List<(Amps, Count)> = [
    (0, 200),
    (80, 30),
    (0, 200),
    (4, 200),
    (-15, 100),
    (-4, 200),
    (0, 200),
  ]
  var stretches = drive.map(((amps, readings)) => Stretch { amps, readings, outage: :nothing })
  breaks: List<(Amps, BreakKind)> = [
    (4, :parked),
    (89, :unknown),
    (-19, :maybe_charged),
    (4, :charged),
  ]
  for (amps, kind) in breaks {
    stretches.push(Stretch { amps, readings: 30, outage: :key_off(kind) })
    stretches.push(Stretch { amps: 0, readings: 40, outage: :nothing })
  }

  expect keeps_the_truth(setup, stretches)
}

// This pack gains the least that it may, so the low end follows it closely.
test "through a long, steady charge, the truth stays in the range and sensors are believed" {
  quirks = Quirks {
    capacity: 100,
    efficiency: 0,
    resistance: each(0, 100),
    recovery: each(0, 100),
    voltage_offset: each(0, 100),
    current_offset: 0,
    current_gain: 0,
  }

  setup = Setup {
    is_flat: each(false, true),
    has_coarse_ammeter: false,
    is_noisy: each(false, true),
    interval: :slow,
    celsius: each(-20, 50),
    start: 10,
    earlier_amps: none,
    quirks,
  }

  rest = Stretch { amps: 0, readings: 200, outage: :nothing }
  charge = Stretch { ..rest, amps: each(-5, -19), outage: each(:nothing, :temperature) }
  expect keeps_the_truth(setup, [rest] + List.filled(12, charge))
}
