// Catches a current and a voltage that have frozen together, which the cross-check takes for a
// steady pack. A rickshaw can't go on changing its speed while neither of them moves at all.

must not panic

import ./pack { ValidPack }
import ./saved { Saved }
import ./speedometer { Speedometer, walking_meters_per_hour }

// The pack's sensors are frozen if they stay exactly the same through this much driving. A long
// coast can be that steady, but a load can't, so it counts for more.
const frozen_ms = 300_000
const load_weight = 5

// A speed that has stood still for longer than this may be stuck itself, and is no evidence. Nor is
// one that has been missing for longer.
const max_steady_ms = 30_000

pub type Freeze {
  // The latest value that each sensor gave. A speed is forgotten once it's no evidence.
  milliamps: Int? = none,
  millivolts: Int? = none,
  meters_per_hour: Int? = none,
  steady_speed_ms: u32 = 0,
  driven_ms: u32 = 0,
  // This one is never given a current, since a frozen one would make true speeds look wild.
  speedometer: Speedometer = Speedometer.new(),
}

pub Freeze is Saved { skip speedometer }  // `resume` sets that.

pub fn Freeze.new() -> Freeze { Freeze {} }

pub fn Freeze.is_frozen(self) -> Bool { @driven_ms >= frozen_ms }

pub fn Freeze.add(
  edit self,
  pack: ValidPack,
  ms: u32,
  milliamps: Int?,
  millivolts: Int?,
  meters_per_hour: Int?,
) {
  moving_ms = @follow_speed(pack, ms, meters_per_hour)
  weight: u32 = if pack.is_load(@milliamps else 0) { load_weight } else { 1 }
  @driven_ms = @driven_ms.saturating_add(moving_ms * weight)
  if note_change(edit @milliamps, milliamps) { @driven_ms = 0 }
  if note_change(edit @millivolts, millivolts) { @driven_ms = 0 }
}

pub fn Freeze.resume(edit self) { (@meters_per_hour, @speedometer) = (none, Speedometer.new()) }

// Returns how much driving a change of speed shows. Only the time between two moving speeds counts,
// so a blip shows none.
fn Freeze.follow_speed(edit self, pack: ValidPack, ms: u32, meters_per_hour: Int?) -> u32 {
  claim result <= max_steady_ms

  gap_ms = @speedometer.last_age_ms.saturating_add(ms)
  _ = @speedometer.add(pack, ms, meters_per_hour, milliamps: none)
  @steady_speed_ms = @steady_speed_ms.saturating_add(ms)
  is_wild = @speedometer.is_in_doubt()
  if is_wild or gap_ms > max_steady_ms { @meters_per_hour = none }

  was_moving = is_moving(@meters_per_hour)
  if is_wild or not note_change(edit @meters_per_hour, meters_per_hour) { return 0 }

  steady_ms = replace(edit @steady_speed_ms, 0)
  if not was_moving { return 0 }

  moving_ms = if is_moving(meters_per_hour) { steady_ms } else { steady_ms.saturating_sub(gap_ms) }
  min(moving_ms, max_steady_ms)
}

fn is_moving(meters_per_hour: Int?) -> Bool { (meters_per_hour else 0) >= walking_meters_per_hour }

// Remembers a value, and returns whether it's new. One that's missing shows no sign of life.
fn note_change(edit last: Int?, now: Int?) -> Bool {
  now is not none and replace(edit last, now) != now
}
