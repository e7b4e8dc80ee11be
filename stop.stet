// What the lights and fans draw at a stop is part of what the road takes, unless the stop turns out
// to be a wait. So it's held back until the rickshaw drives on.

must not panic

import ./saved { Saved }

// A stop of this long is a wait.
pub const wait_ms = 300_000

// No believed current takes more, at any pack's voltage.
pub const max_nano_wh_per_ms = 200_000_000

// A new one is a wait, since no driving came before it.
pub type Stop { ms: Int = wait_ms, held_nano_wh: Int = 0 }
  claim 0 <= @ms <= wait_ms and 0 <= @held_nano_wh <= @ms * max_nano_wh_per_ms

pub Stop is Saved

pub fn Stop.new() -> Stop { Stop {} }

pub fn Stop.is_wait(self) -> Bool { @ms >= wait_ms }

// Takes what a small current drew in `ms`, and returns how much now counts toward the Wh/km.
pub fn Stop.add(edit self, ms: u32, nano_wh: Size, is_driving: Bool) -> Size {
  proved require nano_wh <= min(ms, 20_000) * max_nano_wh_per_ms

  claim result <= 320_000 * max_nano_wh_per_ms

  if is_driving {
    @ms = 0
    return replace(edit @held_nano_wh, 0) + nano_wh
  }

  @ms = min(@ms + Int(ms), wait_ms)
  @held_nano_wh = if @ms < wait_ms { @held_nano_wh + nano_wh } else { 0 }
  0
}
