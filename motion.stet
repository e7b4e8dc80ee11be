// Measures how long the rickshaw has surely been driven, from its speeds alone. A speed that
// changes shows that the speedometer is alive, and so vouches for the one before it.

must not panic

import ./pack { ValidPack }
import ./saved { Reader, Saved, Writer }
import ./speedometer { Speedometer, walking_meters_per_hour }

// A speed that has stood still for longer than this may be stuck itself, and is no evidence. Nor is
// one that has been missing for longer.
const max_evidence_ms = 30_000

pub type Motion {
  // The gauge's own speedometer is told the current, and a frozen one makes true speeds look wild
  // to it. This one never is.
  speedometer: Speedometer = Speedometer.new(),
  // The time since a believed speed last differed from the one before it.
  unchanged_ms: u32 = 0,
}

pub fn Motion.new() -> Motion { Motion {} }

// Returns how much driving this reading shows. Only the time between two moving speeds counts, so a
// blip shows none.
pub fn Motion.add(edit self, pack: ValidPack, ms: u32, meters_per_hour: Int?) -> u32 {
  claim result <= max_evidence_ms

  @unchanged_ms = @unchanged_ms.saturating_add(ms)
  @speedometer.pass_time(ms)
  (before, before_age_ms) = (@speed(), @speedometer.last_age_ms)
  @speedometer.judge(pack, ms, meters_per_hour, milliamps: none)
  now = @speed()
  if now is none or now == before { return 0 }

  held_ms = replace(edit @unchanged_ms, 0)
  if not is_moving(before) { return 0 }

  // If it has stopped, that may have been at any time since it was last seen moving.
  unseen_ms = if is_moving(now) { 0 } else { before_age_ms }
  min(held_ms.saturating_sub(unseen_ms), max_evidence_ms)
}

// No speed is compared with one from before a break.
pub fn Motion.resume(edit self) { @speedometer = Speedometer.new() }

// The latest speed, unless it's in doubt or too old to be evidence.
fn Motion.speed(self) -> Int? {
  if @speedometer.is_in_doubt() or @speedometer.last_age_ms > max_evidence_ms { return none }
  @speedometer.last
}

fn is_moving(meters_per_hour: Int?) -> Bool { (meters_per_hour else 0) >= walking_meters_per_hour }

// A record has a place for the speed, though `resume` forgets that with the rest of the
// speedometer.
data SavedMotion is Saved { meters_per_hour: Int?, unchanged_ms: u32 }

pub Motion is Saved {
  spec fn max_size() -> Int { SavedMotion.max_size() }

  fn write(self, edit to: Writer) {
    SavedMotion { meters_per_hour: @speed(), unchanged_ms: @unchanged_ms }.write(edit to)
  }

  fn read(edit from: Reader) -> Motion? {
    Motion { unchanged_ms: (try SavedMotion.read(edit from)).unchanged_ms }
  }
}
