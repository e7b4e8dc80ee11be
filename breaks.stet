// A time for which the gauge was off, and what may have flowed in it.

must not panic

import ./pack { ValidPack }

// What the firmware knows of a break. `unknown` comes first so that a zero in C promises nothing.
pub type BreakKind =
  // The rickshaw may have been driven or charged, as after a reset on the move.
  | unknown
  // It was neither driven nor charged.
  | parked
  // It wasn't driven.
  | maybe_charged
  // It wasn't driven, and the charger filled the pack at some time during the break.
  | charged

pub data Break { kind: BreakKind, seconds: u32, off_milliamps: u32 }

// This stops at 49 days, which is fine for a timer. What has flowed goes by the seconds.
pub fn Break.ms(self) -> u32 { @seconds.saturating_mul(1000) }

pub fn Break.most_out_milliamps(self, pack: ValidPack) -> u32 {
  if @kind is :unknown { u32(pack.max_discharge_milliamps) } else { @off_milliamps }
}

pub fn Break.most_in_milliamps(self, pack: ValidPack) -> u32 {
  if @kind is :parked { 0 } else { u32(pack.max_charge_milliamps) }
}
