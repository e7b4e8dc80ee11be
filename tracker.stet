// The filter. Counting the current moves a range and slowly widens it, and each fix from the
// voltage narrows it again. A fix that's repeated adds nothing, so an error in the curve can't
// average into false confidence.
//
// The needle is the one number that the driver sees. It's always inside the range.

must not panic

import ./breaks { Break }
import ./charge { Level, Milliamps, Range, full, percent, share_moved, share_rounded_up }
import ./pack { ValidPack, current_error }
import ./saved { Saved }
import ./voltmeter { Fix }

// The gauge is `lost` until a fix has set the needle, and then `settling` until the rickshaw drives
// off or has rested. In those phases the needle jumps to each fix, but never within five minutes of
// driving.
pub type Phase = lost | settling | tracking

// How the latest fix compared with the counted range.
pub type Agreement = agrees | voltage_says_less | voltage_says_more

// The needle isn't corrected upward until there has been no load or movement for this long.
pub const rest_ms = 300_000

// Half a minute without a current could hide a hill, and undoes a whole rest. One dropped reading
// doesn't.
const rest_lost_per_blind_ms = 10

// After this long without a current, the needle isn't worth keeping steady.
const lost_ms = 1_800_000

// The needle is corrected by 1% a minute, and sinks by a quarter of that while the current is
// unknown.
const correction_per_ms = percent / 60_000
const sinking_per_ms = correction_per_ms / 4

// A fix leaves this much of the range on each side of the needle. The needle tries to keep further
// from the ends than that, so fixes that disagree with it move it along.
const fix_margin = 2 * percent
const needle_clearance = 4 * percent

// The sensors share wiring, so while another has failed, the current is trusted this much less.
const unchecked_factor = 3

pub type Tracker {
  pub readonly range: Range = charge.anything,
  pub readonly needle: Level = 0,
  pub readonly phase: Phase = :lost,
  pub readonly agreement: Agreement = :agrees,
  pub readonly ms_at_rest: u32 = 0,
  // For this much longer the voltage may be recovering from a drive, so no fix sets the needle.
  pub readonly steady_ms: u32 = 0,
  // It has had a break of five minutes and not driven off since, so the needle may be out of date.
  pub readonly is_stale: Bool = false,
  blind_ms_since_fix: u32 = 0,
}
  claim @range.low <= @needle <= @range.high

pub Tracker is Saved

pub fn Tracker.new() -> Tracker { Tracker {} }

// Allows for a measured current that has flowed for `ms`.
pub fn Tracker.count(edit self, pack: ValidPack, milliamps: Milliamps, ms: u32, is_checked: Bool) {
  proved require -pack.max_charge_milliamps <= milliamps <= pack.max_discharge_milliamps

  claim if milliamps > 0 {
    (old @needle - @needle - 1) * 9 * pack.min_capacity_mah <= milliamps * Int(ms) * 2500
  } else {
    @needle >= old @needle
  }

  claim (@needle - old @needle) * 9 * pack.min_capacity_mah <= max(-milliamps, 0) * Int(ms) * 2500

  // Those bounds come to this, in whole levels.
  claim old @needle - @needle <= share_moved(pack, milliamps, Int(ms)) + 1
  claim @needle - old @needle <= share_moved(pack, -milliamps, Int(ms))

  // The count allows for the described zero error and 2% of the reading, or three times that.
  spec allowed = (pack.current_tolerance_milliamps + milliamps.abs() / 50)
    * if is_checked { 1 } else { 3 }

  claim @range == (old @range).after(pack, milliamps - allowed, milliamps + allowed, ms)

  usual_error = current_error(pack, milliamps)
  error = if is_checked { usual_error } else { usual_error * unchecked_factor }
  @range = @range.after(pack, milliamps - error, milliamps + error, ms)

  used = share_rounded_up(milliamps, ms, (pack.min_capacity_mah + pack.max_capacity_mah) / 2)
  prove if milliamps > 0 {
    (used - 1) * 9 * pack.min_capacity_mah <= milliamps * Int(ms) * 2500
  }

  prove -used * 9 * pack.min_capacity_mah <= max(-milliamps, 0) * Int(ms) * 2500

  @needle = (@needle - used).clamp(@range.low, @range.high)

  is_load = pack.is_load(milliamps)
  @ms_at_rest = if is_load { 0 } else { @ms_at_rest.saturating_add(ms) }
  @steady_ms = @steady_ms.saturating_sub(ms)
  if @ms_at_rest >= rest_ms { @finish_settling() }
  if is_load { @drive_off() }
}

// From here on, no fix sets the needle unless the gauge is lost.
pub fn Tracker.drive_off(edit self) {
  @finish_settling()
  @is_stale = false
}

fn Tracker.finish_settling(edit self) {
  if @phase is :settling { @phase = :tracking }
}

// A stop after a long coast is still a stop in traffic, and not a rest.
pub fn Tracker.end_rest(edit self) { @ms_at_rest = 0 }

// Keeps the needle from jumping until the rickshaw has rested, whatever the phase.
pub fn Tracker.hold_steady(edit self) { (@ms_at_rest, @steady_ms) = (0, rest_ms) }

// Allows for `ms` in which anything within the pack's limits may have flowed.
pub fn Tracker.count_blind(edit self, pack: ValidPack, ms: u32) {
  @range = @range.after(pack, -pack.max_charge_milliamps, pack.max_discharge_milliamps, ms)
  @lose_track(ms)
}

pub fn Tracker.resume(edit self, pack: ValidPack, off: Break) {
  @range = @range.after_break(pack, off)
  if off.kind is :unknown {
    @is_stale = false
    @lose_track(off.ms())
  } else {
    @ms_at_rest = @ms_at_rest.saturating_add(off.ms())
    @steady_ms = @steady_ms.saturating_sub(off.ms())
    if off.ms() >= rest_ms { @is_stale = true }
  }
}

// Goes on from a pack that was full at some time in a break, which may have been as it began.
pub fn Tracker.fill(edit self, pack: ValidPack, off: Break) {
  @range = Range { low: full, high: full }.after_break(pack, off)
  @needle = (@range.low + @range.high) / 2
  @phase = :tracking
  @blind_ms_since_fix = 0
}

// What time without a current does, apart from widening the range.
fn Tracker.lose_track(edit self, ms: u32) {
  @needle = max(@needle - Int(ms) * sinking_per_ms, @range.low)
  @ms_at_rest = u32(max(min(Int(@ms_at_rest), rest_ms) - Int(ms) * rest_lost_per_blind_ms, 0))
  @blind_ms_since_fix = @blind_ms_since_fix.saturating_add(ms)
  if @blind_ms_since_fix >= lost_ms { @phase = :lost }

  // The rickshaw may have been driven unseen. But one long gap means that it was switched off.
  @steady_ms = if ms >= rest_ms { 0 } else { min(@steady_ms.saturating_add(ms), rest_ms) }
}

// Gives up the high end and the needle that lower fixes set, so that `apply` adopts this one.
pub fn Tracker.make_room(edit self, fix: Fix) {
  claim @range.low == old @range.low and @needle >= old @needle

  :within(found, likely) = fix else return
  @range = Range { low: @range.low, high: max(@range.high, found.high) }
  @needle = max(@needle, likely.clamp(found.low, found.high))
}

// When the voltage and the count disagree, either may be wrong. So the range takes in a lower fix
// at once, and a higher one is reported and never adopted.
pub fn Tracker.apply(edit self, fix: Fix) {
  claim if @steady_ms > 0 { @needle == old @needle }

  // While tracking, a fix only moves a needle that it rules out after a break.
  claim if old @phase is :tracking and @needle != old @needle {
    @is_stale and fix is :within(found, _) and not found.has(old @needle)
  }

  // A fix that holds the true charge never takes it out of the range.
  claim every truth: Level {
    if (old @range).has(truth) and fix is :within(found, _) and found.has(truth) {
      @range.has(truth)
    }
  }

  claim @range.high <= old @range.high

  // Whatever the count said, the low end is never left above all of a fix.
  claim if fix is :within(found, _) { @range.low <= found.high } else { @range == old @range }

  // A fix that agrees is used, up to 2% from the needle.
  claim if fix is :within(found, _) and @agreement is :agrees {
    @range.low >= min(found.low, @needle - 2 * percent)
      and @range.high <= max(found.high, @needle + 2 * percent)
  }

  :within(found, likely) = fix else {
    @agreement = :voltage_says_more
    return
  }

  @agreement = compare(found, @range)
  if @agreement is :voltage_says_more { return }

  if @agreement is :voltage_says_less { @range = Range { low: found.low, high: @range.high } }

  is_ruled_out = @is_stale and not found.has(@needle)
  if (@phase is not :tracking or is_ruled_out) and @steady_ms == 0 {
    @needle = likely.clamp(found.low, found.high).clamp(@range.low, @range.high)
    if @phase is :lost { @phase = :settling }
  }

  @blind_ms_since_fix = 0
  if @agreement is :agrees {
    @range = Range {
      low: max(@range.low, min(found.low, @needle - fix_margin)),
      high: min(@range.high, max(found.high, @needle + fix_margin)),
    }
  }
}

fn compare(found: Range, counted: Range) -> Agreement {
  if found.high < counted.low { return :voltage_says_less }
  if found.low > counted.high { :voltage_says_more } else { :agrees }
}

// Eases the needle away from the ends of the range. Call it only while the pack is idle.
pub fn Tracker.correct_needle(edit self, ms: u32) {
  claim @needle >= old @needle - Int(ms) * correction_per_ms
  claim if @ms_at_rest < rest_ms { @needle <= old @needle }

  clearance = min(needle_clearance, @range.width() / 3)
  target = @needle.clamp(@range.low + clearance, @range.high - clearance)
  step = Int(ms) * correction_per_ms
  if target < @needle {
    @needle = max(target, @needle - step)
  } else if @ms_at_rest >= rest_ms {
    @needle = min(target, @needle + step)
  }
}
