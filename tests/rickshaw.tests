// A rickshaw that's just as described, with a gauge that reads it at the described interval. That's
// a second in the sample packs, so a number of readings is usually one of seconds too.

import ../breaks { BreakKind }
import ../charge { full, percent }
import ../gauge { Estimate, Gauge }
import ../pack { Pack }
import ../samples { lead_acid }
import ../sensors { Health, Reading, Sensors }

pub const all_good = Sensors { current: :good, voltage: :good, temperature: :good, speed: :good }

pub data Rickshaw {
  pack: Pack,
  gauge: Gauge,
  // The true charge, from 0 to 1, in the smallest pack that fits the description.
  share: F64,
  decicelsius: Int? = 250,
  has_speedometer: Bool = true,
  // What each sensor reads, if it's stuck.
  stuck_milliamps: Int? = none,
  stuck_millivolts: Int? = none,
  stuck_meters_per_hour: Int? = none,
  slow_sag: F64 = 0.0,
  readings: Int = 0,
}

pub fn Rickshaw.new(pack: Pack, charge: Int) -> Rickshaw {
  Rickshaw { pack, gauge: Gauge.new(pack), share: F64(charge) / 100.0 }
}

// One whose gauge has had twenty minutes to settle.
pub fn parked(pack: Pack, charge: Int) -> Rickshaw {
  var rickshaw = Rickshaw.new(pack, charge)
  rickshaw.run(1_200_000 / pack.reading_interval_ms, 0, 0)
  rickshaw
}

// One that has just stopped after an hour's drive. It holds 56.7%, and plans on 74 Wh/km.
pub fn after_a_fare() -> Rickshaw {
  var rickshaw = parked(lead_acid(), 90)
  rickshaw.run(3600, 30_000, 20_000)
  rickshaw.run(10, 0, 0)
  rickshaw
}

// The same, two seconds after a further climb.
pub fn after_a_hill() -> Rickshaw {
  var rickshaw = after_a_fare()
  rickshaw.run(120, 70_000, 10_000)
  rickshaw.run(2, 0, 0)
  rickshaw
}

// The gauge was saved at 58.4%, and the pack now holds `charge` percent.
pub fn after_break(seconds: u32, kind: BreakKind, charge: F64) -> Rickshaw {
  var rickshaw = after_a_fare()
  rickshaw.switch_off(seconds, kind)
  Rickshaw { ..rickshaw, share: charge / 100.0, slow_sag: 0.0 }
}

// `off_millivolts` is added to the voltage, as a fault.
pub fn Rickshaw.run(
  edit self,
  readings: Int,
  milliamps: Int,
  meters_per_hour: Int,
  off_millivolts: Int = 0,
) {
  for _ in 0..readings {
    next = @step(milliamps, meters_per_hour, off_millivolts)
    _ = @gauge.update(next)
  }
}

// Runs like that, but has `alter` change each reading before the gauge gets it.
pub fn Rickshaw.misread(
  edit self,
  readings: Int,
  milliamps: Int,
  meters_per_hour: Int,
  alter: fn(edit Reading),
) {
  for _ in 0..readings {
    var next = @step(milliamps, meters_per_hour)
    alter(edit next)
    _ = @gauge.update(next)
  }
}

// Lets an interval pass, and returns its reading without giving that to the gauge. It's true,
// except that the voltage flickers by 1 mV and a moving speed by 0.1 km/h, from second to second.
fn Rickshaw.step(
  edit self,
  milliamps: Int,
  meters_per_hour: Int,
  off_millivolts: Int = 0,
) -> Reading {
  amps = F64(milliamps) / 1000.0
  seconds = F64(@pack.reading_interval_ms) / 1000.0
  @share -= F64(milliamps) * seconds / 3600.0 / F64(@pack.min_capacity_mah)
  @slow_sag += (amps * F64(@pack.slow_micro_ohms) / 1000.0 - @slow_sag) * seconds
    / F64(@pack.recovery_seconds)

  sag = amps * F64(@pack.instant_micro_ohms) / 1000.0 + @slow_sag
  flicker = @readings * @pack.reading_interval_ms / 1000 % 2
  @readings += 1
  millivolts = (rest_millivolts(@pack, @share) - sag).round().to_int_clamped() + flicker
  speed = meters_per_hour + if meters_per_hour > 0 { flicker * 100 } else { 0 }

  Reading {
    elapsed_ms: u32(@pack.reading_interval_ms),
    milliamps: @stuck_milliamps else milliamps,
    millivolts: @stuck_millivolts else (millivolts + off_millivolts),
    decicelsius: @decicelsius,
    meters_per_hour: if @has_speedometer { @stuck_meters_per_hour else speed } else { none },
  }
}

// Saves the gauge, lets the pack rest, and resumes it with at most 90 mA drawn.
pub fn Rickshaw.switch_off(edit self, seconds: u32, kind: BreakKind) {
  @slow_sag *= (-F64(seconds) / F64(@pack.recovery_seconds)).exp()
  @gauge = Gauge.resume(@pack, @gauge.save(), seconds, 90, kind)
}

pub fn Rickshaw.holds_the_truth(self) -> Bool {
  F64(@gauge.estimate().low) <= @share * F64(full) <= F64(@gauge.estimate().high)
}

// How many percent the low end is above the truth.
pub fn Rickshaw.overclaim(self) -> F64 { in_percent(@gauge.estimate().low) - @share * 100.0 }

// Whether the needle is near this charge. Both numbers are in percent.
pub fn Rickshaw.shows(self, charge: F64, within: F64) -> Bool {
  (in_percent(@gauge.estimate().charge) - charge).abs() <= within
}

// Whether the needle and the two ends are each within 0.1% of these.
pub fn Rickshaw.estimates(self, charge: F64, low: F64, high: F64) -> Bool {
  now = @gauge.estimate()
  @shows(charge, within: 0.1)
    and (in_percent(now.low) - low).abs() <= 0.1
    and (in_percent(now.high) - high).abs() <= 0.1
}

fn in_percent(level: Int) -> F64 { F64(level) / F64(percent) }

// Whether the current and the voltage both have this health.
pub fn Rickshaw.has_pair(self, health: Health) -> Bool {
  sensors = @gauge.estimate().sensors
  sensors.current == health and sensors.voltage == health
}

pub fn Rickshaw.may_go(self, km: u32) -> Bool { @gauge.advise(km * 1000, 0).verdict is :go }

pub fn Rickshaw.plan(self) -> Int { @gauge.advise(0, 0).wh_per_km }

pub fn rest_millivolts(pack: Pack, share: F64) -> F64 {
  point = (share * 20.0).floor().to_int_clamped(0, 19)
  (below, above) = (F64(pack.rest_millivolts[point]), F64(pack.rest_millivolts[point + 1]))
  below + (above - below) * (share * 20.0 - F64(point))
}
