// Turns a few seconds of idle readings into a fix: the charge that the voltage alone points to.
// Under load the voltage is mostly sag, so it isn't used at all.

must not panic

import ./breaks { Break }
import ./charge { Level, Milliamps, Range, percent, share_rounded_up, within_pack }
import ./model { Bounds, Strain }
import ./pack { ValidPack, current_error }
import ./saved { Saved }
import ./sensors { Believed }

pub type Fix = within(Range, Level) | above_curve

// A fix averages this much, so that one noisy reading can't make it.
const min_readings = 4
const min_ms = 3000

// Readings may be missing from it, until the charge could have moved this far in the gaps.
const max_drift = percent / 2

// A higher voltage has lasted once every fix has shown it for this long.
const lasting_ms = 300_000

pub type Voltmeter {
  strain: Strain,
  sums: Sums = Sums {},
  // The lowest voltage of any fix, and how long they've all been higher than its noise explains.
  lowest_millivolts: F64? = none,
  higher_ms: u32 = 0,
}

pub Voltmeter is Saved

data Sums {
  readings: u32 = 0,
  ms: u32 = 0,
  least: F64 = 0.0,
  most: F64 = 0.0,
  likely: F64 = 0.0,
  drift: Level = 0,
}

pub fn Voltmeter.new(pack: ValidPack) -> Voltmeter { Voltmeter { strain: Strain.worst(pack) } }

// Returns a fix if this reading completes one. With its range comes the level that the voltage
// would mean in a pack that had fully recovered.
pub fn Voltmeter.add(edit self, pack: ValidPack, reading: Believed) -> Fix? {
  claim if result is not none {
    reading.milliamps is some(milliamps)
      and pack.is_idle(milliamps)
      and reading.millivolts is not none
  }

  @strain.follow(pack, reading.milliamps, reading.elapsed_ms)

  if is_gap(pack, reading) {
    @sums.skip(pack, reading.milliamps, reading.elapsed_ms)
    return none
  }

  // Any other reading that can't be used starts the average again.
  var sums = replace(edit @sums, Sums {})
  milliamps = try reading.milliamps
  millivolts = try reading.millivolts
  if not pack.is_idle(milliamps) { return none }

  rest = model.rest_voltage(pack, @strain, millivolts, milliamps, reading.decicelsius)
  sums.readings = sums.readings.saturating_add(1)
  sums.ms = sums.ms.saturating_add(reading.elapsed_ms)
  sums.least += rest.least
  sums.most += rest.most
  sums.likely += F64(millivolts) + model.likely_sag(pack, milliamps, reading.decicelsius)
  if sums.readings < min_readings or sums.ms < min_ms {
    @sums = sums
    return none
  }

  fix = sums.fix(pack)
  mean = sums.likely / F64(sums.readings)
  lowest = min(@lowest_millivolts else mean, mean)
  is_higher = fix is :within(_, _) and mean > lowest + F64(pack.voltage_noise_millivolts)
  @lowest_millivolts = lowest
  @higher_ms = if is_higher { @higher_ms.saturating_add(sums.ms) } else { 0 }
  fix
}

pub fn Voltmeter.resume(edit self, pack: ValidPack, off: Break) {
  @strain.resume(pack, off)
  if off.kind is :unknown { @sums.skip(pack, none, off.ms()) } else { @sums = Sums {} }
}

// Whether a higher voltage has lasted, since the gauge was new or `forget_lower` was called.
pub fn Voltmeter.has_risen(self) -> Bool { @higher_ms >= lasting_ms }

pub fn Voltmeter.forget_lower(edit self) { (@lowest_millivolts, @higher_ms) = (none, 0) }

// Whether a sensor didn't answer, and nothing else is amiss.
fn is_gap(pack: ValidPack, reading: Believed) -> Bool {
  (current, voltage) = (reading.sensors.current, reading.sensors.voltage)

  (current is :missing or voltage is :missing)
    and current is not :wild
    and voltage is not :wild
    and pack.is_idle(reading.milliamps else 0)
}

fn Sums.skip(edit self, pack: ValidPack, milliamps: Milliamps?, ms: u32) {
  proved require pack.is_idle(milliamps else 0)

  if @readings == 0 { return }

  most = milliamps.map(idle => idle.abs() + current_error(pack, idle))
    else max(pack.max_discharge_milliamps, pack.max_charge_milliamps)

  @drift = within_pack(@drift + share_rounded_up(most, ms, pack.min_capacity_mah))
  @ms = @ms.saturating_add(ms)
  if @drift > max_drift { self = Sums {} }
}

fn Sums.fix(self, pack: ValidPack) -> Fix {
  // If the readings' bounds hold the curve's voltage on average, the fix holds the true charge.
  spec average = Bounds { least: @least / F64(@readings), most: @most / F64(@readings) }

  claim every truth: Level {
    if model.is_within(pack, truth, average) { result is :within(found, _) and found.has(truth) }
  }

  count = F64(@readings)
  mean = Bounds { least: @least / count, most: @most / count }
  range = model.levels_at(pack, mean) else return :above_curve
  widened = Range { low: within_pack(range.low - @drift), high: within_pack(range.high + @drift) }
  :within(widened, model.level_at(pack, (@likely / count).round().to_int_clamped()))
}
