// Catches readings that are possible one by one but can't be true together. Over a few seconds the
// voltage has to mirror the current, whatever the charge is. If it doesn't, a sensor is spiking,
// drifting or stuck, and there's no telling which, so both are doubted for a while.

part glitch, inflow

must not panic

import ./breaks { Break }
import ./charge { Level, Milliamps, share_rounded_up }
import ./model { Bounds, Strain }
import ./pack { ValidPack, current_error }
import ./saved { Saved }

// Readings are compared with one from up to this long ago, so that a gradual change shows too.
const anchor_ms = 10_000

// An anchor that they dispute is kept for at least this long.
const min_disputed_ms = 20_000

// Each second of mismatch earns ten of doubt, up to five minutes. That's enough to bridge the
// steady stretches in which a stuck sensor looks right.
const doubt_per_mismatch = 10
const max_doubt_ms = 300_000

// A mismatch stands for the time since the last voltage, up to this much.
const max_mismatch_ms = 20_000

// This much doubt doesn't fade while a sensor stays stuck.
const heavy_doubt_ms = 60_000

data Sample { milliamps: Milliamps, millivolts: Int }

// A sensor that stood still at this value while the other moved.
type Stuck = current(Int) | voltage(Int)

// An earlier reading, and what has happened since.
data Anchor {
  sample: Sample,
  strain: Strain,
  age_ms: u32 = 0,
  out_milliamp_seconds: F64 = 0.0,
  in_milliamp_seconds: F64 = 0.0,
}

pub type CrossCheck {
  strain: Strain,
  anchor: Anchor? = none,
  previous: Anchor? = none,
  was_mismatch: Bool = false,
  stuck: Stuck? = none,
  glitch: Glitch = Glitch {},
  doubt_ms: u32 = 0,
  // The time since a charging pack's voltage began to rule out the count.
  overcounted_ms: u32? = none,
}

pub CrossCheck is Saved { skip anchor, previous, overcounted_ms }  // `resume` sets these.

pub fn CrossCheck.new(pack: ValidPack) -> CrossCheck { CrossCheck { strain: Strain.worst(pack) } }

pub fn CrossCheck.is_in_doubt(self) -> Bool { @doubt_ms > 0 }

// Whether a sensor is seriously doubted as stuck, and a reading with these values has none from it.
pub spec fn CrossCheck.awaits_stuck_sensor(self, has_current: Bool, has_voltage: Bool) -> Bool {
  has_value = if @stuck is some(:current(_)) { has_current } else { has_voltage }
  @stuck is not none and @doubt_ms >= heavy_doubt_ms and not has_value
}

// No voltage is compared with one from before a break, but a sensor that was stuck still is.
pub fn CrossCheck.resume(edit self, pack: ValidPack, off: Break) {
  @strain.resume(pack, off)
  @fade_doubt(off.ms())
  (@anchor, @previous, @overcounted_ms) = (none, none, none)
  if off.kind is not :parked { @glitch.skip(off.ms()) }
}

fn CrossCheck.fade_doubt(edit self, ms: u32) {
  if @stuck is none or @doubt_ms < heavy_doubt_ms { @doubt_ms = @doubt_ms.saturating_sub(ms) }
}

// Returns whether the reading is a jump, which the one before it can't explain.
pub fn CrossCheck.add(
  edit self,
  pack: ValidPack,
  ms: u32,
  current: Milliamps?,
  voltage: Int?,
  decicelsius: Int?,
  is_unused: Bool,
  low: Level,
) -> Bool {
  // Serious doubt of a stuck sensor outlasts any reading that has no possible value from it.
  claim if (old self).awaits_stuck_sensor(current is not none, voltage is not none) {
    @stuck == old @stuck and @doubt_ms == old @doubt_ms
  }

  @strain.follow(pack, current, ms)
  if not is_unused { @glitch.warming_ms = 0 }
  @overcounted_ms = @overcounted_ms.map(earlier => earlier.saturating_add(ms))

  if current is some(milliamps) {
    if edit @anchor is some(anchor) { anchor.age(pack, milliamps, ms) }
    if edit @previous is some(previous) { previous.age(pack, milliamps, ms) }
  } else {
    (@anchor, @previous) = (none, none)
    @glitch.skip(ms)
  }

  // A lone spike doesn't follow from the reading before it, and the next doesn't follow from it. So
  // it never becomes the anchor, and never makes a sensor seem stuck, or seem to have come unstuck.
  now = Sample.of(current, voltage)
  is_jump = now is some(sample) and @previous?.explains(pack, sample, decicelsius) == false
  if not is_jump and @stuck?.has_moved(current, voltage) == true { @stuck = none }
  @fade_doubt(ms)

  if now is some(sample) {
    @compare(pack, sample, not is_jump, decicelsius)
    if not @is_in_doubt() { @check_inflow(pack, sample, decicelsius, low) }
  }

  is_jump
}

fn Sample.of(current: Milliamps?, voltage: Int?) -> Sample? {
  Sample { milliamps: try current, millivolts: try voltage }
}

fn CrossCheck.compare(
  edit self,
  pack: ValidPack,
  sample: Sample,
  follows: Bool,
  decicelsius: Int?,
) {
  previous = replace(edit @previous, Anchor { sample, strain: @strain }) else return
  is_match = @anchor?.explains(pack, sample, decicelsius) else follows

  // The way back from a spike isn't held against it a second time.
  @was_mismatch = not is_match or not (follows or @was_mismatch)
  if @was_mismatch {
    earned_ms = Int(previous.age_ms).clamp(1, max_mismatch_ms) * doubt_per_mismatch
    @doubt_ms = u32(min(Int(@doubt_ms) + earned_ms, max_doubt_ms))
  }

  if not @is_in_doubt() or (follows and @glitch.may_be_warming(sample)) {
    @glitch.believe(pack, previous.age_ms, sample, @strain)
  } else if follows {
    @glitch.doubt(pack, previous.age_ms, sample, is_match, decicelsius)
  }

  // A voltage that's stuck is always calm, so only a current can be cleared in this way.
  if @stuck is some(:current(_)) and @glitch.is_over() { @stuck = none }

  if @anchor is some(anchor) {
    if follows and not is_match { @stuck = find_stuck(anchor.sample, sample) else @stuck }

    // A disputed anchor has to go in the end, but not before two readings could dispute it.
    disputed_ms = max(min_disputed_ms, 3 * pack.reading_interval_ms)
    if anchor.age_ms < if is_match and follows { anchor_ms } else { disputed_ms } { return }
  }

  @anchor = if follows { previous } else { none }
}

// A current of zero is suspected like any other, even though healthy sensors often rest there.
// If it's stuck, a charger's voltage would pass for a fuller pack.
fn find_stuck(before: Sample, now: Sample) -> Stuck? {
  if now.millivolts == before.millivolts { return :voltage(now.millivolts) }
  if now.milliamps == before.milliamps { :current(now.milliamps) } else { none }
}

// A value that's missing or out of range is no change.
fn Stuck.has_moved(self, current: Int?, voltage: Int?) -> Bool {
  match self {
    :current(milliamps) => (current else milliamps) != milliamps
    :voltage(millivolts) => (voltage else millivolts) != millivolts
  }
}

fn Anchor.age(edit self, pack: ValidPack, milliamps: Milliamps, ms: u32) {
  (error, seconds) = (current_error(pack, milliamps), F64(ms) / 1000.0)
  @age_ms = @age_ms.saturating_add(ms)
  @out_milliamp_seconds += F64(max(milliamps + error, 0)) * seconds
  @in_milliamp_seconds += F64(max(error - milliamps, 0)) * seconds
}

// Whether the model allows the voltage to have changed as it has since the anchor.
fn Anchor.explains(self, pack: ValidPack, sample: Sample, decicelsius: Int?) -> Bool {
  fall = F64(@sample.millivolts) - F64(sample.millivolts)
  instant = instant_fall(pack, sample.milliamps - @sample.milliamps, decicelsius)

  // It also creeps, as new current builds up sag and uses charge, and as old strain fades.
  seconds = F64(@age_ms) / 1000.0
  sag_rate = model.fastest_sag(pack, decicelsius)
  new_rate = sag_rate + model.steepest_slope(pack)
  creep_down = @out_milliamp_seconds * new_rate + @strain.in_milliamps * seconds * sag_rate
  creep_up = @in_milliamp_seconds * new_rate + @strain.out_milliamps * seconds * sag_rate
  instant.least - creep_up <= fall <= instant.most + creep_down
}

// Returns how far the measured voltage may fall at once when the measured current rises.
fn instant_fall(pack: ValidPack, milliamps: Int, decicelsius: Int?) -> Bounds {
  // Two samples' noise can be in opposite directions.
  error = F64(2 * pack.current_tolerance_milliamps) + F64(milliamps).abs() * 0.02
  noise = F64(2 * pack.voltage_noise_millivolts)
  least = model.instant_sag(pack, F64(milliamps) - error, decicelsius).least - noise
  most = model.instant_sag(pack, F64(milliamps) + error, decicelsius).most + noise

  // Even quiet sensors are allowed the tolerance, for hysteresis. It isn't added to the noise,
  // since each further millivolt lets a stuck sensor pass more often.
  sag = model.instant_sag(pack, F64(milliamps), decicelsius)
  tolerance = F64(pack.voltage_tolerance_millivolts)
  Bounds { least: min(least, sag.least - tolerance), most: max(most, sag.most + tolerance) }
}
