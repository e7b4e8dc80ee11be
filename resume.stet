// Saves a gauge, and carries on from there after the key has been turned off.

part of gauge

import ./breaks { Break, BreakKind }
import ./record { Record, Refusal, blank }

// What a record keeps of an `Estimator`.
data State {
  screen: Screen,
  voltmeter: Voltmeter,
  tracker: Tracker,
  consumption: Consumption,
  // This comes last, where a record from before it was added has zeros.
  withheld: Level,
}

// Returns a record to store until the next start. Call it at any time.
export fn Gauge.save(self) -> Record {
  Estimator { pack, screen, voltmeter, tracker, consumption, withheld, .. } =
    @estimator else return blank
  Record.of(pack, State { screen, voltmeter, tracker, consumption, withheld })
}

// Carries on from a record that was saved `seconds` ago. `off_milliamps` is the most that the
// rickshaw draws while it's off. With no seconds, this makes a new gauge that keeps only the plan.
export fn Gauge.resume(
  pack: Pack,
  record: Record,
  seconds: u32?,
  off_milliamps: u32,
  kind: BreakKind,
) -> Gauge fails Refusal {
  claim if pack.problem() is not none { fails }
  claim if succeeds {
    result.estimator is not none and result.estimate().sensors == no_sensors
  }

  if pack.problem() is some(problem) { fail :bad_pack(problem) }

  State { screen, voltmeter, tracker, consumption, withheld } = record.open<State>(pack)
  var estimator = Estimator { pack, screen, voltmeter, tracker, consumption, withheld }
  estimator.resume(seconds.map(known => Break { kind, seconds: known, off_milliamps }))
  Gauge { estimator }
}

// Allows for a break, or for one whose length isn't known.
fn Estimator.resume(edit self, timed: Break?) {
  spec before = (old self).estimate()

  // **No gain.** The low end and the range on offer are no higher, and the plan is the same.
  claim @estimate().low <= before.low
  claim @advise(0, 0).wh_per_km == (old self).advise(0, 0).wh_per_km
  claim @advise(0, 0).range_meters <= (old self).advise(0, 0).range_meters

  // **Keeps the truth.** Wherever the break could have taken a charge in the range is in it too.
  claim every from: Level, to: Level {
    if before.low <= from <= before.high and could_move(@pack, timed, from, to) {
      @estimate().low <= to <= @estimate().high
    }
  }

  // And neither end moves further than the break could have taken it, but for rounding.
  claim could_move(@pack, timed, before.low, min(@estimate().low + 1, before.low))
  claim could_move(@pack, timed, before.high, max(@estimate().high - 1, before.high))

  claim if timed is some(known) and known.kind is not :unknown {
    @estimate().charge == before.charge and @estimate().phase == before.phase
  }

  // **No bounce.** A break takes no more than its length off the five minutes after a load, and a
  // short one doesn't let the needle jump.
  claim if timed is some(known) {
    @tracker.steady_ms >= min(old @tracker.steady_ms, 300_000) - known.seconds * 1000
      and @tracker.ms_at_rest <= old @tracker.ms_at_rest + known.seconds * 1000
      and (not @tracker.is_stale or old @tracker.is_stale or known.seconds >= 300)
  }

  claim @estimate().sensors == no_sensors and identical(@pack, old @pack)

  off = timed else {
    self = Estimator { ..Estimator.new(@pack), consumption: @consumption.plan_only() }
    return
  }

  saved_low = @estimate().low
  @screen.resume(@pack, off)
  @voltmeter.resume(@pack, off)
  @tracker.resume(@pack, off)
  @consumption.resume(off.ms())
  @sensors = no_sensors

  // So far a charged break has counted as maybe charged. It stays that way if there wasn't time to
  // fill the pack, or if the needle would bounce just after a drive.
  if off.kind is :charged and @estimate().high == full and @tracker.steady_ms == 0 {
    @tracker.fill(@pack, off)
    @withheld = max(@tracker.range.low - noise_allowance - saved_low, 0)
  }
}

// Whether a break that was as the firmware said could move the charge this far. It moves furthest
// in the smallest pack, with no charging losses.
spec fn could_move(pack: ValidPack, timed: Break?, from: Int, to: Int) -> Bool {
  off = timed else return true
  drawn = if off.kind is :unknown { pack.max_discharge_milliamps } else { Int(off.off_milliamps) }
  charged = if off.kind is :parked { 0 } else { pack.max_charge_milliamps }

  -charged * off.seconds * full
    <= (from - to) * pack.min_capacity_mah * 3600
    <= drawn * off.seconds * full
}
