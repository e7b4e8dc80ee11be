// What the firmware knows about its battery, sensors and vehicle before any reading.

must not panic

// The voltage curve has a point at every 5% of charge.
export const curve_points = 21

// The description of a pack. The gauge's range is only as honest as the bounds that are given here.
pub data Pack {
  // The least and the most that a full pack may hold, allowing for wear. 1 to 2,000 Ah.
  min_capacity_mah: Int,
  max_capacity_mah: Int,
  // The least share of a charger's current that ends up stored. 1 to 100.
  min_charge_efficiency_percent: Int,
  // The rested pack's voltage at 0%, 5%, ... 100%. It may be flat in places. 1 to 1,000 V.
  rest_millivolts: [Int; curve_points],
  // The resistance at 25 C that shows as soon as the current changes. Up to 10 ohms.
  instant_micro_ohms: Int,
  // The further resistance at 25 C that builds up under a steady current. 0 to 10 ohms.
  slow_micro_ohms: Int,
  // The time constant with which that slow sag builds and fades. Up to a day.
  recovery_seconds: Int,
  // The most that can flow out, and in from a charger or the brakes. Up to 500 A each.
  // A reading beyond these is wild, so leave room for the sensor's error.
  max_discharge_milliamps: Int,
  max_charge_milliamps: Int,
  // The usual time between readings. 10 ms to 10 s.
  reading_interval_ms: Int,
  // How far the current sensor's zero may be off. Up to 10 A, and no more than either limit above.
  // With what the parked rickshaw draws, it has to be under a load, which README.md defines, or the
  // gauge never sees the pack at rest.
  current_tolerance_milliamps: Int,
  // How far a rested reading may be from the curve, for sensor error and hysteresis. Up to 10 V.
  voltage_tolerance_millivolts: Int,
  // How much of that may be noise, which puts one reading high and the next low. It's at least half
  // a step of the converter, and only a rare reading should be further off. 1 mV to the tolerance.
  voltage_noise_millivolts: Int,
  // What the loaded rickshaw usually takes from its pack. Up to 1,000.
  usual_wh_per_km: Int,
  // Its usual speed while the motor pulls, for readings that have no speed. Up to 120.
  usual_km_per_hour: Int,
}

// The part of a description that's out of range or contradicts itself.
pub type BadPack =
  | capacity
  | charge_efficiency
  | voltage_curve
  | resistance
  | current_limits
  | reading_interval
  | tolerances
  | usual_driving

pub type ValidPack = Pack where it.problem() is none

// No rickshaw is this fast, so a speed above it comes from a faulty sensor.
pub const max_km_per_hour = 120

// The upper limits are far beyond any rickshaw's. They catch a wrong unit, and keep the integer
// arithmetic from overflowing.
pub fn Pack.problem(self) -> BadPack? {
  if not 1000 <= @min_capacity_mah <= @max_capacity_mah <= 2_000_000 { return :capacity }
  if not 1 <= @min_charge_efficiency_percent <= 100 { return :charge_efficiency }
  if not is_voltage_curve(@rest_millivolts) { return :voltage_curve }
  if not 1 <= @instant_micro_ohms <= 10_000_000 { return :resistance }
  if not 0 <= @slow_micro_ohms <= 10_000_000 { return :resistance }
  if not 1 <= @recovery_seconds <= 86_400 { return :resistance }
  if not 1 <= @max_discharge_milliamps <= 500_000 { return :current_limits }
  if not 1 <= @max_charge_milliamps <= 500_000 { return :current_limits }
  if not 10 <= @reading_interval_ms <= 10_000 { return :reading_interval }
  if not 1 <= @current_tolerance_milliamps <= 10_000 { return :tolerances }
  if not 1 <= @voltage_tolerance_millivolts <= 10_000 { return :tolerances }
  if not 1 <= @voltage_noise_millivolts <= @voltage_tolerance_millivolts { return :tolerances }
  if not 1 <= @usual_wh_per_km <= 1000 { return :usual_driving }
  if not 1 <= @usual_km_per_hour <= max_km_per_hour { return :usual_driving }

  // A parked rickshaw's reading mustn't look like a load, or be wild.
  zero = @current_tolerance_milliamps
  if zero > @min_capacity_mah / 20 { return :tolerances }
  if zero > min(@max_discharge_milliamps, @max_charge_milliamps) { return :current_limits }
  none
}

fn is_voltage_curve(millivolts: [Int; curve_points]) -> Bool {
  millivolts.all(point => 1000 <= point <= 1_000_000)
    and millivolts.is_sorted()
    and millivolts[0] < millivolts[curve_points - 1]
}

// Lights and fans draw no more than this, whatever pack they run from.
const max_small_milliamps = 4500

// A parked rickshaw may draw this much, on top of its sensor's error.
const standby_milliamps = 1000

// Whether a current is taken for the motor's.
pub fn Pack.is_load(self, milliamps: Int) -> Bool {
  proved require @problem() is none

  // It is if it would empty the pack in under twenty hours. So is one that's over 4.5 A or half of
  // what usual driving draws, and more than 1 A clear of the sensor's tolerance.
  claim result
    == (milliamps * 20 > @min_capacity_mah
      or (milliamps > @current_tolerance_milliamps + 1000
        and (milliamps > 4500
          or milliamps * @rest_millivolts[10] > @usual_wh_per_km * @usual_km_per_hour * 500_000)))

  if milliamps > @min_capacity_mah / 20 { return true }
  milliamps > @current_tolerance_milliamps + standby_milliamps
    and milliamps > min(max_small_milliamps, @usual_milliamps() / 2)
}

// Whether so little flows either way that the voltage says more about the charge than the current.
pub fn Pack.is_idle(self, milliamps: Int) -> Bool {
  proved require @problem() is none

  not @is_load(milliamps) and milliamps >= -(@min_capacity_mah / 20)
}

// Whether more flows in than the sensor's error would explain, however gentle the charger.
pub fn Pack.is_charging(self, milliamps: Int) -> Bool {
  proved require @problem() is none

  milliamps < -min(@current_tolerance_milliamps + standby_milliamps, @min_capacity_mah / 20)
}

// What usual driving draws from the half-full pack.
pub fn Pack.usual_milliamps(self) -> Int {
  proved require @problem() is none

  @usual_wh_per_km * @usual_km_per_hour * 1_000_000 / @rest_millivolts[curve_points / 2]
}

// How far the true current may be from a reading. The sensor's zero may be off, and its gain by 2%.
pub fn current_error(pack: ValidPack, milliamps: Int) -> Int {
  proved require -600_000 <= milliamps <= 600_000

  pack.current_tolerance_milliamps + milliamps.abs() * 2 / 100
}
