// Rules that span several readings. Each function gives a real gauge any readings, and is proved to
// return true. Nothing calls them, and the firmware can't.

part of gauge

// **No bounce.** For five minutes after any reading that shows a load, the needle rises only if
// current flows in. The gauge may be new, lost or anything else.
pub fn never_bounces(edit gauge: Gauge, load: Reading, later: [Reading]) -> Bool {
  claim result

  if (load.milliamps else 0) <= gauge.pack.min_capacity_mah / 20 { return true }
  _ = gauge.update(load)

  var ms_left = 300_000
  for reading in later {
    invariant 0 < ms_left <= gauge.tracker.steady_ms
    invariant gauge.tracker.ms_at_rest + ms_left <= 300_000

    ms_left -= Int(reading.elapsed_ms)
    if ms_left <= 0 { return true }

    before = gauge.estimate().charge
    has_risen = gauge.update(reading).charge > before
    if has_risen and (reading.milliamps else 0) >= 0 { return false }
  }

  true
}
