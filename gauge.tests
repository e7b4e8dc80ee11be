import ./samples { flat_curve, lead_acid, reading }
import ./tests/steady { driven, hold, in_percents, rested_at }

// Moves an idle pack's voltage too slowly for the cross-check to object.
fn Gauge.drift(edit self, idle: Reading, from: Int, to: Int) {
  steps = (to - from).abs() / 5
  for step in 0..=steps {
    _ = @update(Reading { ..idle, millivolts: from + (to - from) * step / steps })
  }
}

test "a bad description makes no gauge" {
  expect Gauge.new(Pack { ..lead_acid(), min_capacity_mah: 0 }) fails :capacity
}

test "a new gauge knows nothing" {
  estimate = Gauge.new(lead_acid()).estimate()
  expect in_percents(estimate) == (0, 0, 100) and estimate.phase == :lost
}

test "a parked pack is found in seconds, and pinned down as it rests" {
  var gauge = Gauge.new(lead_acid())
  expect in_percents(hold(edit gauge, reading(0, 49_000), 4)) == (45, 60, 100)
  expect in_percents(hold(edit gauge, reading(0, 49_000), 1800)) == (57, 60, 63)
}

test "a flat curve leaves the gauge unsure, however long it rests" {
  (low, _, high) = in_percents(rested_at(flat_curve(), 52_000).estimate())
  expect (low, high) == (19, 82)
}

test "a hill takes only what it used, and the next stop gives nothing back" {
  var gauge = rested_at(lead_acid(), 49_000)

  // Two minutes at 80 A is 2.8% of the pack, but the voltage alone would read empty.
  top = hold(edit gauge, reading(80_000, 45_500), 120)
  expect in_percents(top) == (54, 57, 61)
  for second in 0..240 {
    recovering = 48_860 - (900.0 * (-F64(second) / 90.0).exp()).to_int_clamped()
    expect gauge.update(reading(0, recovering)).charge == top.charge
  }
}

test "the needle isn't corrected while coasting" {
  var gauge = rested_at(lead_acid(), 49_000)
  before = gauge.estimate().charge
  gauge.drift(Reading { ..reading(0, 0), meters_per_hour: 20_000 }, 49_000, 48_500)
  expect gauge.estimate().charge == before
  expect hold(edit gauge, Reading { ..reading(0, 48_500), meters_per_hour: 0 }, 120).charge < before
}

test "a stop after a long coast isn't a rest" {
  var gauge = rested_at(lead_acid(), 49_000)
  sunk = hold(edit gauge, Reading { elapsed_ms: 1000 }, 1200).charge
  _ = hold(edit gauge, Reading { ..reading(0, 49_000), meters_per_hour: 20_000 }, 900)
  stopped = Reading { ..reading(0, 49_000), meters_per_hour: 0 }
  expect hold(edit gauge, stopped, 299).charge == sunk
  expect hold(edit gauge, stopped, 60).charge > sunk
}

test "noise in the current doesn't rule out a full pack" {
  var gauge = rested_at(lead_acid(), 51_000)
  _ = gauge.update(reading(-600, 51_000))
  expect gauge.update(reading(600, 51_000)).high == full
}

test "after a night switched off, the gauge starts over" {
  var gauge = rested_at(lead_acid(), 47_000)
  morning = gauge.update(Reading { ..reading(0, 50_900), elapsed_ms: 8 * 3_600_000 })
  expect in_percents(morning) == (0, 0, 100) and morning.phase == :lost
  expect in_percents(hold(edit gauge, reading(0, 50_900), 1800)) == (95, 98, 100)
}

test "a voltage that creeps too high leaves the low end under the truth" {
  var gauge = rested_at(lead_acid(), 47_000)
  _ = gauge.update(reading(10_000, 46_700))
  gauge.drift(reading(0, 0), 47_000, 50_000)
  disputed = hold(edit gauge, reading(0, 50_000), 3600)
  expect disputed.low < 20 * percent and disputed.charge < 23 * percent and disputed.high == full
  expect disputed.agreement == :voltage_says_more
}

test "the ride home counts" {
  gauge = rested_at(lead_acid(), 49_000)
  expect gauge.advise(20_000, 10_000).verdict == :go
  expect gauge.advise(20_000, 20_000).verdict == :charge_first
  expect gauge.advise(u32.max_value(), 1).verdict == :charge_first
}

test "a gauge that knows nothing says to charge" {
  expect Gauge.new(lead_acid()).advise(1, 0).verdict == :charge_first
}

test "the same charge goes less far after hard driving" {
  var easy = rested_at(lead_acid(), 50_500), hard = rested_at(lead_acid(), 50_500)
  _ = hold(edit easy, Reading { ..reading(30_000, 49_500), meters_per_hour: 30_000 }, 1200)
  _ = hold(edit hard, Reading { ..reading(30_000, 49_500), meters_per_hour: 12_000 }, 1200)
  expect easy.estimate() == hard.estimate()
  expect easy.advise(30_000, 0).verdict == :go and hard.advise(30_000, 0).verdict == :charge_first
}

// A stop after a hill at 64%, while the voltage recovers.
fn stop_after_hill(second: Int) -> Reading {
  sag = (1200.0 * (-F64(second) / 90.0).exp()).to_int_clamped()
  Reading { ..reading(0, 49_200 - sag), meters_per_hour: 0 }
}

test "a gauge that starts on the move stays lost through a stop, and is found after a rest" {
  var gauge = Gauge.new(lead_acid())
  coasting = Reading { ..stop_after_hill(0), meters_per_hour: 20_000 }
  _ = hold(edit gauge, each(reading(80_000, 45_600), coasting), 20)
  for second in 1..300 {
    estimate = gauge.update(stop_after_hill(second))
    expect estimate.charge == 0 and estimate.phase == :lost
  }

  rested = hold(edit gauge, stop_after_hill(300), 10)
  expect in_percents(rested).1 == 63 and rested.phase == :tracking
  expect rested.low < 64 * percent < rested.high
  expect gauge.advise(20_000, 10_000).verdict == :go
}

test "sensors that come back at a stop after a long silence don't make the needle jump" {
  var gauge = rested_at(lead_acid(), 50_000)
  before = hold(edit gauge, Reading { elapsed_ms: 1000 }, 1800)
  expect before.phase == :lost
  for second in 1..300 {
    last = gauge.estimate().charge
    expect last - percent / 60 <= gauge.update(stop_after_hill(second)).charge <= last
  }

  expect in_percents(hold(edit gauge, stop_after_hill(300), 5)).1 == 63
}

test "a gauge that was switched off straight after a drive is found in seconds the next day" {
  var gauge = driven(20_000, 20_000)
  _ = gauge.update(Reading { elapsed_ms: 8 * 3_600_000 })
  expect in_percents(hold(edit gauge, reading(0, 50_500), 4)).1 == 90
}

test "creeping off or switching on the lights doesn't drop a needle that's still settling" {
  var gauge = Gauge.new(lead_acid())
  before = hold(edit gauge, reading(0, 49_000), 20)
  after = hold(edit gauge, reading(4000, 48_880), 20)
  expect after.phase == :settling and after.charge == before.charge
}

test "a settling needle holds still once the rickshaw creeps off, however much the pack sags" {
  var gauge = Gauge.new(lead_acid())
  before = hold(edit gauge, reading(0, 49_000), 20).charge
  after = hold(edit gauge, Reading { ..reading(4000, 48_760), meters_per_hour: 2000 }, 20).charge
  expect before - percent / 40 < after < before
}

test "a voltage that flickers by one step of a coarse converter is believed" {
  var gauge = Gauge.new(Pack {
    ..lead_acid(),
    voltage_tolerance_millivolts: 60,
    voltage_noise_millivolts: 50,
  })

  for second in 0..3600 { _ = gauge.update(reading(0, 48_950 + second % 2 * 100)) }
  expect gauge.estimate().sensors.voltage == :good and gauge.advise(20_000, 10_000).verdict == :go
}

// The claims about a break are on `Estimator.resume`. This ties the bytes to them.
test "a record loses nothing of any state" (estimator: Estimator, off: Break, has_clock: Bool) {
  pack = lead_acid()
  var direct = copy estimator
  direct.resume(pack, if has_clock { off } else { none })

  seconds: u32? = if has_clock { off.seconds } else { none }
  bytes = Gauge { described: Described { pack, estimator } }.save()
  resumed = Gauge.resume(pack, bytes, seconds, off.off_milliamps, off.kind)
  expected = Gauge { described: Described { pack, estimator: direct } }
  has_nan = direct != copy direct
  expect if has_nan { resumed.save() == expected.save() } else { resumed == expected }
}

// If this fails because a saved type's fields have changed, raise `layout` in record.stet.
test "a record's bytes stay as they are" {
  var gauge = Gauge.new(lead_acid())
  _ = hold(edit gauge, reading(100, 49_000), 10)
  _ = hold(edit gauge, Reading { ..reading(30_000, 48_100), meters_per_hour: 20_000 }, 20)
  _ = hold(edit gauge, Reading { ..reading(300, 48_950), meters_per_hour: 0 }, 7)
  expect gauge.save().bytes.load_le64(504) == 0xc82f_a5ae_d2a5_6cb2
}

// Healthy sensors leave many fields at zero, where a change in their order wouldn't show.
test "a record's bytes stay as they are while each sensor is doubted in turn" {
  cruising = Reading { ..reading(30_000, 48_100), meters_per_hour: 20_000 }
  var gauge = rested_at(lead_acid(), 49_000), checksums: u64 = 0
  for steady in [
    cruising,
    Reading { ..cruising, meters_per_hour: none },
    Reading { ..cruising, meters_per_hour: 21_000 },
    Reading { ..cruising, meters_per_hour: 22_000, decicelsius: 400 },
    Reading { ..cruising, milliamps: 0, meters_per_hour: 55_000 },
    Reading { ..cruising, milliamps: 95_000 },
  ] {
    for _ in 0..40 {
      _ = gauge.update(steady)
      checksums = checksums +% gauge.save().bytes.load_le64(504)
    }
  }

  expect checksums == 0x2a69_478f_a3ba_d72a
}
