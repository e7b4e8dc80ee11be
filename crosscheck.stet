// Catches readings that are possible one by one but can't be true together. Over a few seconds the
// voltage has to mirror the current, whatever the charge is. If it doesn't, a sensor is spiking,
// drifting or stuck, and there's no telling which, so both are doubted for a while:
//
// - A mismatch with earlier readings (history.stet) earns doubt, which then fades with time.
// - A charging current that the voltage doesn't bear out (inflow.stet) earns all there is at once.
// - Either may show that one sensor is stuck. Heavy doubt then doesn't fade until that sensor
//   moves, or the mismatch turns out to have been a glitch in the voltage (glitch.stet).

part glitch, history, inflow

must not panic

import ./breaks { Break }
import ./charge { Level, Milliamps, share_rounded_up }
import ./model { Bounds, Strain }
import ./pack { ValidPack, current_error }
import ./saved { Saved }

// Each second of mismatch earns ten of doubt, up to five minutes. That's enough to bridge the
// steady stretches in which a stuck sensor looks right.
const doubt_per_mismatch = 10
const max_doubt_ms = 300_000

// A mismatch stands for the time since the last voltage, up to this much.
const max_mismatch_ms = 20_000

// This much doubt doesn't fade while a sensor stays stuck.
const heavy_doubt_ms = 60_000

// A sensor that stood still at this value while the other moved.
type Stuck = current(Int) | voltage(Int)

pub type CrossCheck {
  strain: Strain,
  history: History = History {},
  was_mismatch: Bool = false,
  stuck: Stuck? = none,
  glitch: Glitch = Glitch {},
  doubt_ms: u32 = 0,
  // The time since a charging pack's voltage began to rule out the count.
  overcounted_ms: u32? = none,
}

pub CrossCheck is Saved { skip history, overcounted_ms }  // `resume` sets these.

pub fn CrossCheck.new(pack: ValidPack) -> CrossCheck { CrossCheck { strain: Strain.worst(pack) } }

pub fn CrossCheck.is_in_doubt(self) -> Bool { @doubt_ms > 0 }

// Whether a sensor is seriously doubted as stuck, and a reading with these values has none from it.
pub spec fn CrossCheck.awaits_stuck_sensor(self, has_current: Bool, has_voltage: Bool) -> Bool {
  has_value = if @stuck is some(:current(_)) { has_current } else { has_voltage }
  @stuck is not none and @doubt_ms >= heavy_doubt_ms and not has_value
}

// No voltage is compared with one from before a break, but a sensor that was stuck still is.
pub fn CrossCheck.resume(edit self, pack: ValidPack, off: Break) {
  @strain.resume(pack, off)
  if not @holds_doubt() { @doubt_ms = @doubt_ms.saturating_sub(off.ms()) }
  (@history, @overcounted_ms) = (History {}, none)
  if off.kind is not :parked { @glitch.skip(off.ms()) }
}

// Returns whether the reading is a jump, which the one before it can't explain. `is_unused` says
// that the gauge hasn't yet seen a load or a charger, and `low` is the low end of its estimate.
pub fn CrossCheck.add(
  edit self,
  pack: ValidPack,
  ms: u32,
  current: Milliamps?,
  voltage: Int?,
  decicelsius: Int?,
  is_unused: Bool,
  low: Level,
) -> Bool {
  // Serious doubt of a stuck sensor outlasts any reading that has no possible value from it.
  claim if (old self).awaits_stuck_sensor(current is not none, voltage is not none) {
    @stuck == old @stuck and @doubt_ms == old @doubt_ms
  }

  @pass_time(pack, ms, current)
  if not is_unused { @glitch.end_warming() }

  now = Sample.of(current, voltage)
  compared = @history.add(pack, now, @strain, decicelsius)
  is_jump = compared?.is_jump == true
  has_moved = not is_jump and @stuck?.has_moved(current, voltage) == true

  if has_moved or not @holds_doubt() { @doubt_ms = @doubt_ms.saturating_sub(ms) }
  if compared is some(comparison) {
    @earn_doubt(comparison)
    @follow_glitch(pack, comparison, decicelsius)
  }

  false_inflow = if @is_in_doubt() { none } else { @find_false_inflow(pack, now, decicelsius, low) }
  if false_inflow is not none { @doubt_ms = max_doubt_ms }

  is_cleared = has_moved or (compared is not none and @was_only_a_glitch())
  @stuck = false_inflow else compared?.stuck else if is_cleared { none } else { @stuck }
  is_jump
}

fn CrossCheck.pass_time(edit self, pack: ValidPack, ms: u32, current: Milliamps?) {
  @strain.follow(pack, current, ms)
  @overcounted_ms = @overcounted_ms.map(earlier => earlier.saturating_add(ms))

  // Nothing can be compared across an unknown current.
  if current is some(milliamps) {
    @history.age(pack, milliamps, ms)
  } else {
    @history = History {}
    @glitch.skip(ms)
  }
}

fn CrossCheck.holds_doubt(self) -> Bool { @stuck is not none and @doubt_ms >= heavy_doubt_ms }

fn CrossCheck.earn_doubt(edit self, comparison: Comparison) {
  // The way back from a spike isn't held against it a second time.
  @was_mismatch = not comparison.is_match or (comparison.is_jump and not @was_mismatch)
  if @was_mismatch {
    earned_ms = Int(comparison.ms).clamp(1, max_mismatch_ms) * doubt_per_mismatch
    @doubt_ms = u32(min(Int(@doubt_ms) + earned_ms, max_doubt_ms))
  }
}

// A jump that's in doubt says nothing of where the voltage rests.
fn CrossCheck.follow_glitch(edit self, pack: ValidPack, comparison: Comparison, decicelsius: Int?) {
  Comparison { sample, ms, is_jump, is_match, .. } = comparison
  if not @is_in_doubt() or (not is_jump and @glitch.may_be_warming(sample)) {
    @glitch.believe(pack, ms, sample, @strain)
  } else if not is_jump {
    @glitch.doubt(pack, ms, sample, is_match, decicelsius)
  }
}

// A voltage that's stuck is always calm, so only a current can be cleared in this way.
fn CrossCheck.was_only_a_glitch(self) -> Bool { @stuck is some(:current(_)) and @glitch.is_over() }

// A value that's missing or out of range is no change.
fn Stuck.has_moved(self, current: Int?, voltage: Int?) -> Bool {
  match self {
    :current(milliamps) => (current else milliamps) != milliamps
    :voltage(millivolts) => (voltage else millivolts) != millivolts
  }
}
