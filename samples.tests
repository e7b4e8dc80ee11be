// Made-up packs, readings and levels that the tests share.

import ./charge { Level, Range, percent }
import ./pack { Pack, ValidPack }
import ./sensors { Reading }

// 48 V of lead-acid, whose voltage rises by 50 mV for each percent of charge.
pub fn lead_acid() -> ValidPack {
  var rest_millivolts = [0; 21]
  for point in 0..21 { rest_millivolts[point] = 46_000 + 250 * point }

  Pack {
    min_capacity_mah: 90_000,
    max_capacity_mah: 100_000,
    min_charge_efficiency_percent: 80,
    rest_millivolts,
    instant_micro_ohms: 30_000,
    slow_micro_ohms: 15_000,
    recovery_seconds: 90,
    max_discharge_milliamps: 90_000,
    max_charge_milliamps: 20_000,
    reading_interval_ms: 1000,
    current_tolerance_milliamps: 200,
    voltage_tolerance_millivolts: 150,
    voltage_noise_millivolts: 50,
    usual_wh_per_km: 50,
    usual_km_per_hour: 20,
  }
}

// The same, but with one voltage from 20% to 80%, as lithium iron phosphate nearly has.
pub fn flat_curve() -> ValidPack {
  var rest_millivolts = [52_000; 21]
  for point in 0..4 {
    rest_millivolts[point] = 48_000 + 1000 * point
    rest_millivolts[20 - point] = 54_000 - 500 * point
  }

  Pack { ..lead_acid(), rest_millivolts }
}

// A second's reading at 25 C.
pub fn reading(milliamps: Int, millivolts: Int) -> Reading {
  Reading { elapsed_ms: 1000, milliamps, millivolts, decicelsius: 250 }
}

pub fn percents(low: Int, high: Int) -> Range { Range { low: low * percent, high: high * percent } }

pub fn nearest_percent(level: Level) -> Int { (level + percent / 2) / percent }
