// Compares a current and a voltage with two earlier readings. The one just before shows a spike,
// and an older one, the anchor, shows a gradual change too.

part of crosscheck

// The anchor is renewed once it's this old. One that readings dispute is kept for longer.
const anchor_ms = 10_000
const min_disputed_ms = 20_000

data Sample { milliamps: Milliamps, millivolts: Int }

// An earlier sample, and what has happened since.
data Earlier {
  sample: Sample,
  strain: Strain,
  age_ms: u32 = 0,
  out_milliamp_seconds: F64 = 0.0,
  in_milliamp_seconds: F64 = 0.0,
}

data History { anchor: Earlier? = none, previous: Earlier? = none }

data Comparison {
  sample: Sample,
  // The time since the previous sample, which may be several readings.
  ms: u32,
  // The previous sample can't explain this one. A lone spike is a jump, and so is the way back from
  // it. So it never becomes the anchor, and never makes a sensor seem stuck or unstuck.
  is_jump: Bool,
  // The anchor explains it, or the previous sample does if there's no anchor.
  is_match: Bool,
  // It doesn't match, and this sensor hasn't changed at all since the anchor.
  stuck: Stuck?,
}

fn Sample.of(current: Milliamps?, voltage: Int?) -> Sample? {
  Sample { milliamps: try current, millivolts: try voltage }
}

fn History.age(edit self, pack: ValidPack, milliamps: Milliamps, ms: u32) {
  if edit @anchor is some(anchor) { anchor.age(pack, milliamps, ms) }
  if edit @previous is some(previous) { previous.age(pack, milliamps, ms) }
}

// Remembers any sample, and returns how it compares if there's an earlier one.
fn History.add(
  edit self,
  pack: ValidPack,
  now: Sample?,
  strain: Strain,
  decicelsius: Int?,
) -> Comparison? {
  sample = try now
  previous = try replace(edit @previous, Earlier { sample, strain })
  is_jump = not previous.explains(pack, sample, decicelsius)
  is_match = @anchor?.explains(pack, sample, decicelsius) else (not is_jump)
  stuck = if is_jump or is_match { none } else { @anchor?.find_stuck(sample) }

  if @needs_anchor(pack, is_disputed: is_jump or not is_match) {
    @anchor = if is_jump { none } else { previous }
  }

  Comparison { sample, ms: previous.age_ms, is_jump, is_match, stuck }
}

// A disputed anchor has to go in the end, but not before two readings could dispute it.
fn History.needs_anchor(self, pack: ValidPack, is_disputed: Bool) -> Bool {
  anchor = @anchor else return true
  disputed_ms = max(min_disputed_ms, 3 * pack.reading_interval_ms)
  anchor.age_ms >= if is_disputed { disputed_ms } else { anchor_ms }
}

// A current of zero is suspected like any other, even though healthy sensors often rest there.
// If it's stuck, a charger's voltage would pass for a fuller pack.
fn Earlier.find_stuck(self, now: Sample) -> Stuck? {
  if now.millivolts == @sample.millivolts { return :voltage(now.millivolts) }
  if now.milliamps == @sample.milliamps { :current(now.milliamps) } else { none }
}

fn Earlier.age(edit self, pack: ValidPack, milliamps: Milliamps, ms: u32) {
  (error, seconds) = (current_error(pack, milliamps), F64(ms) / 1000.0)
  @age_ms = @age_ms.saturating_add(ms)
  @out_milliamp_seconds += F64(max(milliamps + error, 0)) * seconds
  @in_milliamp_seconds += F64(max(error - milliamps, 0)) * seconds
}

// Whether the model allows the voltage to have changed as it has since this sample.
fn Earlier.explains(self, pack: ValidPack, sample: Sample, decicelsius: Int?) -> Bool {
  fall = F64(@sample.millivolts) - F64(sample.millivolts)
  instant = instant_fall(pack, sample.milliamps - @sample.milliamps, decicelsius)

  // It also creeps, as new current builds up sag and uses charge, and as old strain fades.
  seconds = F64(@age_ms) / 1000.0
  sag_rate = model.fastest_sag(pack, decicelsius)
  new_rate = sag_rate + model.steepest_slope(pack)
  creep_down = @out_milliamp_seconds * new_rate + @strain.in_milliamps * seconds * sag_rate
  creep_up = @in_milliamp_seconds * new_rate + @strain.out_milliamps * seconds * sag_rate
  instant.least - creep_up <= fall <= instant.most + creep_down
}

// Returns how far the measured voltage may fall at once when the measured current rises.
fn instant_fall(pack: ValidPack, milliamps: Int, decicelsius: Int?) -> Bounds {
  // Two samples' noise can be in opposite directions.
  error = F64(2 * pack.current_tolerance_milliamps) + F64(milliamps).abs() * 0.02
  noise = F64(2 * pack.voltage_noise_millivolts)
  least = model.instant_sag(pack, F64(milliamps) - error, decicelsius).least - noise
  most = model.instant_sag(pack, F64(milliamps) + error, decicelsius).most + noise

  // Even quiet sensors are allowed the tolerance, for hysteresis. It isn't added to the noise,
  // since each further millivolt lets a stuck sensor pass more often.
  sag = model.instant_sag(pack, F64(milliamps), decicelsius)
  tolerance = F64(pack.voltage_tolerance_millivolts)
  Bounds { least: min(least, sag.least - tolerance), most: max(most, sag.most + tolerance) }
}
