// Sorts the firmware's readings into those that can be believed and those that can't.

must not panic

import ./breaks { Break }
import ./charge { Level, Milliamps }
import ./crosscheck { CrossCheck }
import ./freeze { Freeze }
import ./pack { ValidPack, curve_points }
import ./saved { Saved }
import ./speedometer { MetersPerHour, Speedometer }
import ./thermometer { Decicelsius, Thermometer }

// One reading of the sensors, taken together. Leave out any that didn't answer, and never repeat an
// old value in its place.
pub data Reading {
  // The time since the previous reading.
  elapsed_ms: u32,
  // Positive when it flows out of the pack, and negative while charging.
  milliamps: Int? = none,
  millivolts: Int? = none,
  // The pack's temperature, in tenths of a degree.
  decicelsius: Int? = none,
  // The road speed, if the firmware has it. Otherwise the pack's usual speed stands in.
  meters_per_hour: Int? = none,
}

pub type Health = good | missing | wild

// In a rickshaw with no speedometer, the speed is always missing.
pub data Sensors { current: Health, voltage: Health, temperature: Health, speed: Health }

// What's left of a reading once the unbelievable parts have been taken out.
pub data Believed {
  elapsed_ms: u32,
  milliamps: Milliamps?,
  millivolts: Int?,
  decicelsius: Decicelsius?,
  // Unless the speed is good, this is a cautious stand-in for it.
  meters_per_hour: MetersPerHour?,
  sensors: Sensors,
} where milliamps is none or elapsed_ms <= 20_000  // Any longer is late for every pack.

pub type Screen {
  cross_check: CrossCheck,
  freeze: Freeze,
  speedometer: Speedometer,
  // No reading has shown a load or a charger yet, not even a doubted one.
  pub readonly is_unused: Bool = true,
  pub readonly thermometer: Thermometer,
}

pub Screen is Saved

pub fn Screen.new(pack: ValidPack) -> Screen {
  Screen {
    cross_check: CrossCheck.new(pack),
    freeze: Freeze.new(),
    speedometer: Speedometer.new(),
    thermometer: Thermometer.new(),
  }
}

// `low` is the low end of the estimate so far.
pub fn Screen.check(edit self, pack: ValidPack, reading: Reading, low: Level) -> Believed {
  claim is_fair_report(pack, reading, result.sensors)

  // What's reported as good is passed on unchanged, and nothing else is.
  claim result.elapsed_ms == reading.elapsed_ms
  claim result.milliamps == if result.sensors.current is :good { reading.milliamps } else { none }
  claim result.millivolts == if result.sensors.voltage is :good { reading.millivolts } else { none }
  claim result.decicelsius
    == if result.sensors.temperature is :good { reading.decicelsius } else { none }
  claim if result.sensors.speed is :good {
    result.meters_per_hour == reading.meters_per_hour
  } else {
    (result.meters_per_hour else 0) <= pack.usual_km_per_hour * 1000
  }

  // A possible current or voltage is only refused if the two haven't been moving together, have
  // frozen, or disagree on what a charger has put in.
  claim if not @doubts_pack() {
    (result.sensors.current is :good) == has_possible_current(pack, reading)
      and (result.sensors.voltage is :good) == has_possible_voltage(pack, reading)
  }

  // A value that's missing, late or out of range doesn't let off a sensor that's stuck.
  spec has_current = has_possible_current(pack, reading)
  spec has_voltage = has_possible_voltage(pack, reading)

  claim if (old @cross_check).awaits_stuck_sensor(has_current, has_voltage) {
    @cross_check.awaits_stuck_sensor(has_current, has_voltage)
      and result.sensors.current is not :good
      and result.sensors.voltage is not :good
  }

  claim @is_unused == (old @is_unused and not shows_use(pack, reading))

  if shows_use(pack, reading) { @is_unused = false }

  // One current can't speak for a gap in which readings were skipped.
  timely_milliamps = if is_late(pack, reading.elapsed_ms) { none } else { reading.milliamps }
  var milliamps = possible_current(pack, timely_milliamps)
  var millivolts = possible_voltage(pack, reading.millivolts)

  ms = reading.elapsed_ms
  decicelsius = @thermometer.add(ms, reading.decicelsius)
  is_jump = @cross_check.add(pack, ms, milliamps, millivolts, decicelsius, @is_unused, low)

  // A spike doesn't show that a frozen sensor has thawed.
  (current, voltage) = if is_jump { (none, none) } else { (milliamps, millivolts) }
  @freeze.add(pack, ms, current, voltage, reading.meters_per_hour)
  if @doubts_pack() { (milliamps, millivolts) = (none, none) }

  meters_per_hour = @speedometer.add(pack, ms, reading.meters_per_hour, milliamps)
  has_speed = reading.meters_per_hour is not none

  sensors = Sensors {
    current: health(timely_milliamps is not none, milliamps is not none),
    voltage: health(reading.millivolts is not none, millivolts is not none),
    temperature: health(reading.decicelsius is not none, decicelsius is not none),
    speed: health(has_speed, has_speed and not @speedometer.is_in_doubt()),
  }

  Believed {
    elapsed_ms: reading.elapsed_ms,
    milliamps,
    millivolts,
    decicelsius,
    meters_per_hour,
    sensors,
  }
}

pub fn Screen.resume(edit self, pack: ValidPack, off: Break) {
  @cross_check.resume(pack, off)
  @freeze.resume()
  @speedometer.resume(off)
  @thermometer.resume(off)
}

fn Screen.doubts_pack(self) -> Bool { @cross_check.is_in_doubt() or @freeze.is_frozen() }

// A sensor that's left out is missing, and one whose reading is impossible is wild. A current
// that's over two intervals late is missing too.
pub spec fn is_fair_report(pack: ValidPack, reading: Reading, sensors: Sensors) -> Bool {
  has_current = reading.milliamps is not none and reading.elapsed_ms <= 2 * pack.reading_interval_ms
  has_possible_temperature = reading.decicelsius is some(tenths) and -400 <= tenths <= 850
  has_possible_speed = reading.meters_per_hour is some(speed)
    and 0 <= speed <= min(3 * pack.usual_km_per_hour, 120) * 1000

  is_fair(sensors.current, has_current, has_possible_current(pack, reading))
    and is_fair(
      sensors.voltage,
      reading.millivolts is not none,
      has_possible_voltage(pack, reading),
    )
    and is_fair(sensors.temperature, reading.decicelsius is not none, has_possible_temperature)
    and is_fair(sensors.speed, reading.meters_per_hour is not none, has_possible_speed)
}

spec fn is_fair(reported: Health, has_arrived: Bool, is_possible: Bool) -> Bool {
  match reported {
    :good => is_possible
    :wild => has_arrived
    :missing => not has_arrived
  }
}

spec fn has_possible_current(pack: ValidPack, reading: Reading) -> Bool {
  reading.milliamps is some(milliamps)
    and -pack.max_charge_milliamps <= milliamps <= pack.max_discharge_milliamps
    and reading.elapsed_ms <= 2 * pack.reading_interval_ms
}

spec fn has_possible_voltage(pack: ValidPack, reading: Reading) -> Bool {
  reading.millivolts is some(millivolts)
    and millivolts >= pack.rest_millivolts[0] / 2
    and millivolts * 3 <= pack.rest_millivolts[20] * 4
}

table health(has_arrived: Bool, is_believed: Bool) -> Health {
  _     | true  => :good
  true  | false => :wild
  false | false => :missing
}

fn shows_use(pack: ValidPack, reading: Reading) -> Bool {
  possible_current(pack, reading.milliamps) is some(milliamps)
    and (pack.is_load(milliamps) or pack.is_charging(milliamps))
}

fn is_late(pack: ValidPack, elapsed_ms: u32) -> Bool { elapsed_ms > 2 * pack.reading_interval_ms }

fn possible_current(pack: ValidPack, reading: Int?) -> Milliamps? {
  milliamps = try reading
  if not -pack.max_charge_milliamps <= milliamps <= pack.max_discharge_milliamps { return none }
  milliamps
}

// A cold pack on a hill can sag a long way, and a charger can lift it by a quarter.
fn possible_voltage(pack: ValidPack, reading: Int?) -> Int? {
  millivolts = try reading
  (empty, charged) = (pack.rest_millivolts[0], pack.rest_millivolts[curve_points - 1])
  if empty / 2 <= millivolts <= charged * 4 / 3 { millivolts } else { none }
}
