// Catches a current that goes on showing a charger that has stopped. If the voltage stepped too
// little to give that away, it mirrors the current from then on, but doesn't rise with the count.

part of crosscheck

// The voltage has to rule out the count for this long, so that a noisy reading can't.
const max_overcounted_ms = 30_000

// Takes a reading that would be believed, and the low end that the count has reached. Returns the
// current as stuck once the voltage has ruled that out for long enough.
fn CrossCheck.find_false_inflow(
  edit self,
  pack: ValidPack,
  now: Sample?,
  decicelsius: Int?,
  low: Level,
) -> Stuck? {
  sample = try now

  // The voltmeter sees to an inflow that counts as idle. That doesn't stop the clock here, or a
  // current that's idle at every other reading would get past both.
  is_inflow = sample.milliamps < 0
  if is_inflow and pack.is_idle(sample.milliamps) { return none }

  is_overcounted = is_inflow and @rules_out(pack, sample, decicelsius, low)
  @overcounted_ms = if is_overcounted { @overcounted_ms else 0 } else { none }
  if (@overcounted_ms else 0) < max_overcounted_ms { return none }

  @overcounted_ms = none
  :current(sample.milliamps)
}

// Whether the low end is above every charge that the voltage allows.
fn CrossCheck.rules_out(
  self,
  pack: ValidPack,
  sample: Sample,
  decicelsius: Int?,
  low: Level,
) -> Bool {
  rest = model.rest_voltage(pack, @strain, sample.millivolts, sample.milliamps, decicelsius)
  model.levels_at(pack, rest) is some(allowed) and allowed.high < low
}
