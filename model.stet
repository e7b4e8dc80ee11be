// The battery model:
//
//     measured voltage = rest voltage(charge) - current * instant resistance - slow sag
//
// No pack matches its description, so every term is worked out as a pair of bounds. The
// resistances and the recovery time may each be from half to twice what was described.

must not panic

import ./breaks { Break }
import ./charge { Level, Milliamps, Range, full }
import ./pack { ValidPack, current_error, curve_points }

const leeway = 2.0

// The levels from one of the curve's points to the next.
const step = full / (curve_points - 1)

pub data Bounds { least: F64, most: F64 }

// Returns what a described resistance has to be multiplied by. It doubles for each 25 C of cooling.
fn resistance_factor(decicelsius: Int?) -> Bounds {
  warmest = F64(decicelsius else 500) / 10.0
  coldest = F64(decicelsius else -200) / 10.0

  Bounds {
    least: ((25.0 - warmest) / 25.0).exp2() / leeway,
    most: ((25.0 - coldest) / 25.0).exp2() * leeway,
  }
}

// Returns how many millivolts are lost at once to a current.
pub fn instant_sag(pack: ValidPack, milliamps: F64, decicelsius: Int?) -> Bounds {
  factor = resistance_factor(decicelsius)
  described = milliamps * F64(pack.instant_micro_ohms) / 1e6
  (a, b) = (described * factor.least, described * factor.most)
  Bounds { least: min(a, b), most: max(a, b) }
}

// Returns how many millivolts a pack that's just as described would lose at once to a current.
pub fn likely_sag(pack: ValidPack, milliamps: Int, decicelsius: Int?) -> F64 {
  factor = resistance_factor(decicelsius else 250).most / leeway
  F64(milliamps) * F64(pack.instant_micro_ohms) / 1e6 * factor
}

// The most current, out and in, that the pack may still be recovering from.
pub data Strain { out_milliamps: F64, in_milliamps: F64 }

// For a pack whose past is unknown.
pub fn Strain.worst(pack: ValidPack) -> Strain {
  Strain {
    out_milliamps: F64(pack.max_discharge_milliamps),
    in_milliamps: F64(pack.max_charge_milliamps),
  }
}

// Allows for a current that has flowed for `ms`. One that's unknown may have been anything.
pub fn Strain.follow(edit self, pack: ValidPack, milliamps: Milliamps?, ms: u32) {
  error = milliamps.map(measured => current_error(pack, measured)) else 0
  most = F64((milliamps else pack.max_discharge_milliamps) + error)
  least = F64((milliamps else -pack.max_charge_milliamps) - error)
  @approach(pack, max(most, 0.0), max(-least, 0.0), ms)
}

// A charger may have been unplugged only as the break ended.
pub fn Strain.resume(edit self, pack: ValidPack, off: Break) {
  @approach(pack, F64(off.most_out_milliamps(pack)), F64(off.most_in_milliamps(pack)), off.ms())
}

fn Strain.approach(edit self, pack: ValidPack, out_milliamps: F64, in_milliamps: F64, ms: u32) {
  recoveries = F64(ms) / 1000.0 / F64(pack.recovery_seconds)
  @out_milliamps = envelope(@out_milliamps, out_milliamps, recoveries)
  @in_milliamps = envelope(@in_milliamps, in_milliamps, recoveries)
}

// This rises as fast as the quickest pack and fades as slowly as the slowest, so it bounds them
// all.
fn envelope(from: F64, toward: F64, recoveries: F64) -> F64 {
  speed = if toward > from { leeway } else { 1.0 / leeway }
  toward + (from - toward) * (-recoveries * speed).exp()
}

// Returns how many millivolts may still be lost to earlier currents.
pub fn Strain.slow_sag(self, pack: ValidPack, decicelsius: Int?) -> Bounds {
  ohms = most_slow_ohms(pack, decicelsius)
  Bounds { least: -@in_milliamps * ohms, most: @out_milliamps * ohms }
}

// Returns the most millivolts by which the slow sag can change for each milliamp-second.
pub fn fastest_sag(pack: ValidPack, decicelsius: Int?) -> F64 {
  most_slow_ohms(pack, decicelsius) * leeway / F64(pack.recovery_seconds)
}

fn most_slow_ohms(pack: ValidPack, decicelsius: Int?) -> F64 {
  F64(pack.slow_micro_ohms) / 1e6 * resistance_factor(decicelsius).most
}

// Returns the most millivolts by which the rest voltage can change for each milliamp-second.
pub fn steepest_slope(pack: ValidPack) -> F64 {
  var most = 0.0
  for point in 1..curve_points {
    most = max(most, F64(pack.rest_millivolts[point]) - F64(pack.rest_millivolts[point - 1]))
  }

  most * F64(curve_points - 1) / (F64(pack.min_capacity_mah) * 3600.0)
}

// Returns what the curve's voltage may be at the pack's true charge.
pub fn rest_voltage(
  pack: ValidPack,
  strain: Strain,
  millivolts: Int,
  milliamps: Milliamps,
  decicelsius: Int?,
) -> Bounds {
  instant = instant_sag(pack, F64(milliamps), decicelsius)
  slow = strain.slow_sag(pack, decicelsius)

  // The curve itself shifts a little in heat and cold.
  off_curve = F64(pack.voltage_tolerance_millivolts) * if decicelsius is none { 2.0 } else { 1.0 }

  // Current that the sensor misses makes the pack sag too.
  unseen = instant_sag(pack, F64(current_error(pack, milliamps)), decicelsius)
  tolerance = off_curve + unseen.most

  Bounds {
    least: F64(millivolts) + instant.least + slow.least - tolerance,
    most: F64(millivolts) + instant.most + slow.most + tolerance,
  }
}

// Returns the levels at which the curve is within the bounds, or the empty end if they're below
// it. Above it there's no answer, since a charger can hold a part-full pack there.
pub fn levels_at(pack: ValidPack, millivolts: Bounds) -> Range? {
  // No level whose voltage is within the bounds is left out.
  claim every level: Level {
    if is_within(pack, level, millivolts) { result is some(range) and range.has(level) }
  }

  // Each limit is beyond any curve.
  least = millivolts.least.floor().to_int_clamped(0, 2_000_000)
  most = millivolts.most.ceil().to_int_clamped(0, 2_000_000)
  if least > pack.rest_millivolts[curve_points - 1] { return none }

  // A flat stretch has many levels at one voltage, and one more millivolt takes them all in.
  low = level_at(pack, least)
  Range { low, high: max(low, level_at(pack, most + 1)) }
}

// Reads the curve backward, and returns the level at which it first reaches a voltage.
pub fn level_at(pack: ValidPack, millivolts: Int) -> Level {
  claim every level: Level {
    if scaled_voltage(pack, level) >= millivolts * step { result <= level } else { level <= result }
  }

  curve = pack.rest_millivolts
  if millivolts <= curve[0] { return 0 }

  for point in 1..curve_points {
    invariant curve[point - 1] < millivolts

    (below, above) = (curve[point - 1], curve[point])
    if millivolts <= above {
      return (point - 1) * step + (millivolts - below) * step / (above - below)
    }
  }

  full
}

// The curve read forward, as a straight line between each two points. It's in millivolts times
// `step`, so that nothing is rounded.
pub spec fn scaled_voltage(pack: ValidPack, level: Level) -> Int {
  point = min(level / step, curve_points - 2)
  (below, above) = (pack.rest_millivolts[point], pack.rest_millivolts[point + 1])
  below * step + (above - below) * (level - point * step)
}

// Whether the curve's voltage at a level is within the bounds, rounded out to whole millivolts.
pub spec fn is_within(pack: ValidPack, level: Level, millivolts: Bounds) -> Bool {
  down = (scaled_voltage(pack, level) / step).clamp(0, 1_000_000)
  up = scaled_voltage(pack, level).ceil_div(step).clamp(0, 1_000_000)
  millivolts.least.floor() <= F64(down) and F64(up) <= millivolts.most.ceil()
}
