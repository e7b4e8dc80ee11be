// Saves a gauge, and carries on from there after the key has been turned off.

part of gauge

import ./breaks { Break, BreakKind }
import ./record { Record, Refusal, blank }

// What a record keeps of an `Estimator`.
data State { screen: Screen, voltmeter: Voltmeter, tracker: Tracker, consumption: Consumption }

// Returns a record to store until the next start. Call it at any time.
export fn Gauge.save(self) -> Record {
  Estimator { pack, screen, voltmeter, tracker, consumption, .. } = @estimator else return blank
  Record.of(pack, State { screen, voltmeter, tracker, consumption })
}

// Carries on from a record that was saved `seconds` ago. `off_milliamps` is the most that the
// rickshaw draws while it's off. With no seconds, this makes a new gauge that keeps only the plan.
export fn Gauge.resume(
  pack: Pack,
  record: Record,
  seconds: u32?,
  off_milliamps: u32,
  kind: BreakKind,
) -> Gauge fails Refusal {
  if pack.problem() is some(problem) { fail :bad_pack(problem) }

  State { screen, voltmeter, tracker, consumption } = record.open<State>(pack)
  var estimator = Estimator { pack, screen, voltmeter, tracker, consumption }
  estimator.resume(seconds.map(known => Break { kind, seconds: known, off_milliamps }))
  Gauge { estimator }
}

// Allows for a break, or for one whose length isn't known.
fn Estimator.resume(edit self, timed: Break?) {
  off = timed else {
    self = Estimator { ..Estimator.new(@pack), consumption: @consumption.plan_only() }
    return
  }

  @screen.resume(@pack, off)
  @voltmeter.resume(@pack, off)
  @tracker.resume(@pack, off)
  @consumption.resume(off.ms())
  @sensors = no_sensors
}
