// Tells a passing glitch in the voltage from a current that's stuck. At first they look the same.
// But a stuck current's voltage only comes back between hills, and a parked pack's stays there.

part of crosscheck

// No stop in a working day's driving is this long.
const forgiving_ms = 1_800_000

// One voltage can't vouch for more of that than this, however long it's been since the last.
const max_vouched_ms = 20_000

// After this long without a current, the pack may be anywhere.
const max_blind_ms = 300_000

// A sensor may read low for this long while it warms up. A rise that comes later, with a current
// that never changes, has to be taken for a charger that the current sensor has missed.
const max_warming_ms = 600_000

// The voltages that were believed while an idle current read exactly the same.
data Rest { milliamps: Milliamps, lowest: Int, highest: Int, strain: Strain, age_ms: u32 = 0 }

data Glitch {
  rest: Rest? = none,
  calm_ms: u32 = 0,
  blind_ms: u32 = 0,
  // While there's any of this left, a higher voltage joins those that were believed.
  warming_ms: u32 = max_warming_ms,
}

fn Glitch.is_over(self) -> Bool { @calm_ms >= forgiving_ms }

// Takes a reading that has no current.
fn Glitch.skip(edit self, ms: u32) {
  @blind_ms = @blind_ms.saturating_add(ms)
  if @blind_ms >= max_blind_ms { @rest = none }
}

fn Glitch.end_warming(edit self) { @warming_ms = 0 }

fn Glitch.may_be_warming(self, sample: Sample) -> Bool {
  @warming_ms > 0 and sample.millivolts >= (@rest?.lowest else 0)
}

// Takes a reading that's believed, `ms` after the last one with a voltage.
fn Glitch.believe(edit self, pack: ValidPack, ms: u32, sample: Sample, strain: Strain) {
  (milliamps, millivolts) = (sample.milliamps, sample.millivolts)
  (@calm_ms, @blind_ms) = (0, 0)
  @warming_ms = @warming_ms.saturating_sub(ms)

  if edit @rest is some(rest) and rest.milliamps == milliamps {
    rest.lowest = min(rest.lowest, millivolts)
    rest.highest = max(rest.highest, millivolts)
    rest.strain = strain
    rest.age_ms = rest.age_ms.saturating_add(ms)
  } else if pack.is_idle(milliamps) {
    @rest = Rest { milliamps, lowest: millivolts, highest: millivolts, strain }
  } else {
    @rest = none
  }
}

// Takes one that's in doubt.
fn Glitch.doubt(
  edit self,
  pack: ValidPack,
  ms: u32,
  sample: Sample,
  is_match: Bool,
  decicelsius: Int?,
) {
  @warming_ms = @warming_ms.saturating_sub(ms)
  edit rest = @rest else return
  rest.age_ms = rest.age_ms.saturating_add(ms)
  is_calm = is_match and pack.is_idle(sample.milliamps) and rest.has(pack, sample, decicelsius)
  @calm_ms = if is_calm { @calm_ms.saturating_add(min(ms, max_vouched_ms)) } else { 0 }
}

// Whether a voltage is back among these, allowing for recovery and for what the current has moved.
fn Rest.has(self, pack: ValidPack, sample: Sample, decicelsius: Int?) -> Bool {
  instant = instant_fall(pack, sample.milliamps - @milliamps, decicelsius)
  slow = @strain.slow_sag(pack, decicelsius)
  least = (F64(sample.millivolts) + instant.least - slow.most).to_int_clamped(0, 2_000_000)
  most = (F64(sample.millivolts) + instant.most - slow.least).to_int_clamped(0, 2_000_000)
  used = share_rounded_up(sample.milliamps, @age_ms, pack.min_capacity_mah)

  model.level_at(pack, least) <= model.level_at(pack, @highest) - min(used, 0)
    and model.level_at(pack, most) >= model.level_at(pack, @lowest) - max(used, 0)
}
