// A range that holds the pack's true charge, and how counting the current moves it.

must not panic

import ./breaks { Break }
import ./pack { ValidPack }

// A level is in billionths of a full pack, which is fine enough to count each reading.
export const full = 1_000_000_000
export const percent = 10_000_000
pub type Level = Int where 0 <= it <= full

// Positive when it flows out of the pack. This leaves room for tolerances around a pack's limits.
pub type Milliamps = Int where -600_000 <= it <= 600_000

pub data Range { low: Level, high: Level } where low <= high

pub const anything = Range { low: 0, high: full }

// Returns where the charge may be after a current between `least` and `most` has flowed for `ms`.
pub fn Range.after(self, pack: ValidPack, least: Milliamps, most: Milliamps, ms: u32) -> Range {
  proved require least <= most

  claim if least > 0 {
    (@high - result.high) * 9 * pack.min_capacity_mah <= least * Int(ms) * 2500
  } else {
    result.high >= @high
  }

  claim (result.low - @low) * 9 * pack.min_capacity_mah <= max(-most, 0) * Int(ms) * 2500

  claim if least < most and ms > 0 {
    result.width() > @width() or result.low == 0 or result.high == full
  }

  proof least_is_a_bound(pack, least, ms, least, pack.min_capacity_mah, 100)
  proof most_is_a_bound(pack, most, ms, most, pack.min_capacity_mah, 100)

  Range {
    low: within_pack(@low - most_used(pack, most, ms)),
    high: within_pack(@high - least_used(pack, least, ms)),
  }
}

// Returns where the charge may be after a break.
pub fn Range.after_break(self, pack: ValidPack, off: Break) -> Range {
  Range {
    low: within_pack(@low - most_moved(pack, off.most_out_milliamps(pack), off.seconds)),
    high: within_pack(@high + most_moved(pack, off.most_in_milliamps(pack), off.seconds)),
  }
}

// The share of the smallest pack that a current can move, which is at most all of it.
fn most_moved(pack: ValidPack, milliamps: u32, seconds: u32) -> Level {
  spec exact = Int(milliamps) * Int(seconds) * full

  claim result == full or result * pack.min_capacity_mah * 3600 >= exact
  claim (result - 1) * pack.min_capacity_mah * 3600 < exact

  whole = pack.min_capacity_mah * 3600
  (min(Int(milliamps).saturating_mul(seconds), whole) * full).ceil_div(whole)
}

// The most that the level can fall. While charging, it's minus the least that it can rise.
fn most_used(pack: ValidPack, milliamps: Milliamps, ms: u32) -> Int {
  if milliamps > 0 {
    return share_rounded_up(milliamps, ms, pack.min_capacity_mah)
  }

  share_rounded_up(milliamps, ms, lossy_capacity_mah(pack))
}

// Charging losses have the same effect as a larger pack.
fn lossy_capacity_mah(pack: ValidPack) -> Int {
  (pack.max_capacity_mah * 100).ceil_div(pack.min_charge_efficiency_percent)
}

fn least_used(pack: ValidPack, milliamps: Milliamps, ms: u32) -> Int {
  capacity_mah = if milliamps > 0 { pack.max_capacity_mah } else { pack.min_capacity_mah }
  -share_rounded_up(-milliamps, ms, capacity_mah)
}

// The share of a pack, in levels, that a current moves. An hour has 3,600,000 ms, and `full` over
// that is 2,500 / 9.
pub fn share_rounded_up(milliamps: Milliamps, ms: u32, capacity_mah: Int) -> Int {
  proved require 1000 <= capacity_mah <= 200_000_000

  (milliamps * Int(ms) * 2500).ceil_div(9 * capacity_mah)
}

// The share of the smallest pack that a current moves, in whole levels. A negative one moves none.
pub spec fn share_moved(pack: ValidPack, milliamps: Int, ms: Int) -> Int {
  max(milliamps, 0) * ms * full / (pack.min_capacity_mah * 3_600_000)
}

// A pack can't be emptier than empty or fuller than full.
pub fn within_pack(level: Int) -> Level { level.clamp(0, full) }

pub fn Range.width(self) -> Level { @high - @low }

pub fn Range.has(self, level: Int) -> Bool { @low <= level <= @high }

// Counting never loses the truth. Take any level in the range, any current between the bounds and
// any pack that fits the description. The exact level afterward, stopped at empty or full, is in
// the new range. Levels are multiplied by `scale` here, so that nothing is rounded.
pub proof fn counting_keeps_the_truth(
  range: Range,
  pack: ValidPack,
  least: Milliamps,
  most: Milliamps,
  ms: u32,
  level: Level,
  milliamps: Milliamps,
  capacity_mah: Int,
  efficiency: Int,
) {
  require range.low <= level <= range.high, least <= milliamps <= most
  require fits(pack, capacity_mah, efficiency)

  spec exact = level * scale(capacity_mah) - scaled_use(milliamps, ms, efficiency)
  spec after = range.after(pack, least, most, ms)

  claim after.low == 0 or after.low * scale(capacity_mah) <= exact
  claim after.high == full or exact <= after.high * scale(capacity_mah)

  most_is_a_bound(pack, most, ms, milliamps, capacity_mah, efficiency)
  least_is_a_bound(pack, least, ms, milliamps, capacity_mah, efficiency)
}

spec fn fits(pack: ValidPack, capacity_mah: Int, efficiency: Int) -> Bool {
  pack.min_capacity_mah <= capacity_mah <= pack.max_capacity_mah
    and pack.min_charge_efficiency_percent <= efficiency <= 100
}

// A pack's capacity in hundredths of a milliamp-millisecond.
spec fn scale(capacity_mah: Int) -> Int { capacity_mah * 3_600_000 * 100 }

spec fn scaled_use(milliamps: Int, ms: Int, efficiency: Int) -> Int {
  milliamps * ms * (if milliamps < 0 { efficiency } else { 100 }) * full
}

proof fn most_is_a_bound(
  pack: ValidPack,
  most: Milliamps,
  ms: u32,
  milliamps: Milliamps,
  capacity_mah: Int,
  efficiency: Int,
) {
  require milliamps <= most, fits(pack, capacity_mah, efficiency)
  claim most_used(pack, most, ms) * scale(capacity_mah) >= scaled_use(milliamps, ms, efficiency)

  // While charging, the larger pack that stands in for the losses has to be large enough.
  if most <= 0 {
    spec used = most_used(pack, most, ms)
    spec lossy = lossy_capacity_mah(pack)
    prove used <= 0 and used * 9 * lossy >= milliamps * Int(ms) * 2500
    prove lossy * efficiency >= capacity_mah * 100
  }
}

proof fn least_is_a_bound(
  pack: ValidPack,
  least: Milliamps,
  ms: u32,
  milliamps: Milliamps,
  capacity_mah: Int,
  efficiency: Int,
) {
  require least <= milliamps, fits(pack, capacity_mah, efficiency)
  claim least_used(pack, least, ms) * scale(capacity_mah) <= scaled_use(milliamps, ms, efficiency)
}
