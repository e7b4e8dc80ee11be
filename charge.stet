// A range that holds the pack's true charge, and how counting the current moves it.

must not panic

import ./pack { ValidPack }

// A level is in billionths of a full pack, which is fine enough to count each reading.
export const full = 1_000_000_000
export const percent = 10_000_000
pub type Level = Int where 0 <= it <= full

// Positive when it flows out of the pack. This leaves room for tolerances around a pack's limits.
pub type Milliamps = Int where -600_000 <= it <= 600_000

pub data Range { low: Level, high: Level } where low <= high

pub const anything = Range { low: 0, high: full }

// Returns where the charge may be after a current between `least` and `most` has flowed for `ms`.
pub fn Range.after(self, pack: ValidPack, least: Milliamps, most: Milliamps, ms: u32) -> Range {
  proved require least <= most

  // Charging losses have the same effect as a larger pack.
  lossy_mah = (pack.max_capacity_mah * 100).ceil_div(pack.min_charge_efficiency_percent)
  most_used = share_rounded_up(most, ms, if most > 0 { pack.min_capacity_mah } else { lossy_mah })
  least_used = if least > 0 {
    -share_rounded_up(-least, ms, pack.max_capacity_mah)
  } else {
    -share_rounded_up(-least, ms, pack.min_capacity_mah)
  }

  Range { low: within_pack(@low - most_used), high: within_pack(@high - least_used) }
}

// The share of a pack, in levels, that a current moves. An hour has 3,600,000 ms, and `full` over
// that is 2,500 / 9.
pub fn share_rounded_up(milliamps: Milliamps, ms: u32, capacity_mah: Int) -> Int {
  proved require 1000 <= capacity_mah <= 200_000_000

  (milliamps * Int(ms) * 2500).ceil_div(9 * capacity_mah)
}

// A pack can't be emptier than empty or fuller than full.
pub fn within_pack(level: Int) -> Level { level.clamp(0, full) }

pub fn Range.width(self) -> Level { @high - @low }

pub fn Range.has(self, level: Int) -> Bool { @low <= level <= @high }
