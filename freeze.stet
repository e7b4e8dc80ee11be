// Catches a current and a voltage that have frozen together, which the cross-check takes for a
// steady pack. A rickshaw can't go on changing its speed while neither of them moves at all.

must not panic

import ./motion { Motion }
import ./pack { ValidPack }
import ./saved { Saved }

// The pack's sensors are frozen if they stay exactly the same through this much driving. A long
// coast can be that steady, but a load can't, so it counts for more.
const frozen_ms = 300_000
const load_weight = 5

pub type Freeze {
  // The latest value that each sensor gave.
  milliamps: Int? = none,
  millivolts: Int? = none,
  motion: Motion = Motion.new(),
  // The weighted driving since either of them changed.
  driven_ms: u32 = 0,
}

pub Freeze is Saved

pub fn Freeze.new() -> Freeze { Freeze {} }

pub fn Freeze.is_frozen(self) -> Bool { @driven_ms >= frozen_ms }

pub fn Freeze.add(
  edit self,
  pack: ValidPack,
  ms: u32,
  milliamps: Int?,
  millivolts: Int?,
  meters_per_hour: Int?,
) {
  moving_ms = @motion.add(pack, ms, meters_per_hour)
  weight: u32 = if pack.is_load(@milliamps else 0) { load_weight } else { 1 }
  @driven_ms = @driven_ms.saturating_add(moving_ms * weight)
  if note_change(edit @milliamps, milliamps) { @driven_ms = 0 }
  if note_change(edit @millivolts, millivolts) { @driven_ms = 0 }
}

pub fn Freeze.resume(edit self) { @motion.resume() }

// Remembers a value, and returns whether it's new. One that's missing shows no sign of life.
fn note_change(edit last: Int?, now: Int?) -> Bool {
  now is not none and replace(edit last, now) != now
}
