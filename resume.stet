// Saves a gauge, and carries on from there after the key has been turned off.

part of gauge

import ./breaks { Break, BreakKind }
import ./record { Record, Refusal, blank }

// Returns a record to store until the next start. Call it at any time.
export fn Gauge.save(self) -> Record {
  Described { pack, estimator } = @described else return blank
  Record.of(pack, estimator)
}

// Carries on from a record that was saved `seconds` ago. `off_milliamps` is the most that the
// rickshaw draws while it's off. With no seconds, this makes a new gauge that keeps only the plan.
export fn Gauge.resume(
  pack: Pack,
  record: Record,
  seconds: u32?,
  off_milliamps: u32,
  kind: BreakKind,
) -> Gauge fails Refusal {
  claim if pack.problem() is not none { fails }
  claim if succeeds {
    result.described is not none and result.estimate().sensors == no_sensors
  }

  if pack.problem() is some(problem) { fail :bad_pack(problem) }

  var estimator = record.open<Estimator>(pack)
  estimator.resume(pack, seconds.map(known => Break { kind, seconds: known, off_milliamps }))
  Gauge { described: Described { pack, estimator } }
}

// Allows for a break, or for one whose length isn't known.
fn Estimator.resume(edit self, pack: ValidPack, timed: Break?) {
  spec before = (old self).estimate()
  spec is_filled = timed is some(known) and (old self).believes_charger(pack, known)

  // **No gain.** The low end and the range on offer are no higher, and the plan is the same.
  claim @estimate().low <= before.low
  claim @advise(pack, 0, 0).wh_per_km == (old self).advise(pack, 0, 0).wh_per_km
  claim @advise(pack, 0, 0).range_meters <= (old self).advise(pack, 0, 0).range_meters by {
    offers_no_more(pack, self, old self)
  }

  // **Keeps the truth.** Wherever the break could have taken a charge in the range is in it too.
  claim every from: Level, to: Level {
    if before.low <= from <= before.high and could_end_at(pack, timed, from, to) {
      @estimate().low <= to <= @estimate().high
    }
  }

  // That goes for the low end that the first believed current is counted from as well.
  claim every from: Level, to: Level {
    if (is_filled or (old self).counted_low() <= from) and could_end_at(pack, timed, from, to) {
      @counted_low() <= to
    }
  }

  // And neither end moves further than the break could have taken it, but for rounding.
  claim could_move(pack, timed, before.low, min(@estimate().low + 1, before.low))
  claim could_move(pack, timed, before.high, max(@estimate().high - 1, before.high))

  claim if timed is some(known) and known.kind is not :unknown and not is_filled {
    @estimate().charge == before.charge and @estimate().phase == before.phase
  }

  // **Goes on from full.** The low end is no further down than the break could have taken a full
  // pack. No other break leaves a gain for later.
  claim if is_filled {
    @estimate().high == full
      and could_move(pack, timed, full, min(@tracker.range.low + 1, full))
      and @estimate().charge == (@tracker.range.low + full) / 2
      and @estimate().low == min(@counted_low(), before.low)
      and @estimate().phase is :tracking
  } else {
    @counted_low() <= (old self).counted_low() and @withheld <= old @withheld
  }

  // **No bounce.** A break takes no more than its length off the five minutes after a load, and a
  // short one doesn't let the needle jump.
  claim if timed is some(known) {
    @tracker.steady_ms >= min(old @tracker.steady_ms, 300_000) - known.seconds * 1000
      and @tracker.ms_at_rest <= old @tracker.ms_at_rest + known.seconds * 1000
      and (not @tracker.is_stale or old @tracker.is_stale or known.seconds >= 300)
      and (@last_flow == old @last_flow or known.seconds >= 300)
  }

  claim if timed is some(known) and known.seconds * 1000 < old @tracker.steady_ms {
    @estimate().charge <= before.charge
  }

  claim @estimate().sensors == no_sensors

  off = timed else {
    self = Estimator { ..Estimator.new(pack), consumption: @consumption.plan_only() }
    return
  }

  saved_low = @estimate().low
  @screen.resume(pack, off)
  @voltmeter.resume(pack, off)
  @tracker.resume(pack, off)
  @consumption.resume(off.ms())
  @sensors = no_sensors
  if off.ms() >= rest_ms { @last_flow = :no_load }

  // Neither end has moved further than the break could have taken it, and the high end has only
  // reached full if there was time to fill the pack.
  spec widened = @estimate()
  prove could_move(pack, timed, before.low, min(widened.low + 1, before.low))
  prove could_move(pack, timed, before.high, max(widened.high - 1, before.high))
  prove if off.kind is :charged {
    (widened.high == full) == could_fill(pack, off.seconds, before.high)
  }

  // So far a charged break has counted as maybe charged. It stays that way if there wasn't time to
  // fill the pack, or if the needle would bounce just after a drive.
  if off.kind is :charged and @estimate().high == full and @tracker.steady_ms == 0 {
    @tracker.fill(pack, off)
    @withheld = max(@tracker.range.low - noise_allowance - saved_low, 0)

    // The charger's word only narrows the range, and only by what a full pack couldn't have
    // reached.
    prove @estimate().low >= widened.low and @estimate().high == widened.high
    prove every to: Level {
      if could_move(pack, timed, full, to) { @tracker.range.low <= to }
    }

    prove could_move(pack, timed, full, min(@tracker.range.low + 1, full))
  }
}

// Whether the break is a charged one that outlasts the five minutes after a load, and was long
// enough to bring the high end to full.
spec fn Estimator.believes_charger(self, pack: ValidPack, off: Break) -> Bool {
  off.kind is :charged
    and off.seconds * 1000 >= @tracker.steady_ms
    and could_fill(pack, off.seconds, @estimate().high)
}

// Whether the charging limit could fill the smallest pack from this level, but for rounding.
spec fn could_fill(pack: ValidPack, seconds: Int, from: Int) -> Bool {
  (full - from - 1) * pack.min_capacity_mah * 3600 < pack.max_charge_milliamps * seconds * full
}

// Whether a break that was as the firmware said could end at `to`. A charged one passes through a
// full pack.
spec fn could_end_at(pack: ValidPack, timed: Break?, from: Int, to: Int) -> Bool {
  was_full = timed is some(off) and off.kind is :charged
  could_move(pack, timed, from, to) and (not was_full or could_move(pack, timed, full, to))
}

// Whether a break's currents could move the charge this far. It moves furthest in the smallest
// pack, with no charging losses.
spec fn could_move(pack: ValidPack, timed: Break?, from: Int, to: Int) -> Bool {
  off = timed else return true
  drawn = if off.kind is :unknown { pack.max_discharge_milliamps } else { Int(off.off_milliamps) }
  charged = if off.kind is :parked { 0 } else { pack.max_charge_milliamps }

  -charged * off.seconds * full
    <= (from - to) * pack.min_capacity_mah * 3600
    <= drawn * off.seconds * full
}

// With the same plan, a gauge whose low end is no higher and that's no warmer offers no more.
proof fn offers_no_more(pack: ValidPack, after: Estimator, before: Estimator) {
  claim if after.estimate().low <= before.estimate().low
      and after.planning_temperature() <= before.planning_temperature()
      and after.consumption.wh_per_km(pack) == before.consumption.wh_per_km(pack) {
    after.advise(pack, 0, 0).range_meters <= before.advise(pack, 0, 0).range_meters
  }
}
