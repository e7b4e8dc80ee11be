// Saves a gauge, and carries on from there after the key has been turned off.

part of gauge

import ./record { Record, Refusal, blank }

// What a record keeps of an `Estimator`.
data State { screen: Screen, voltmeter: Voltmeter, tracker: Tracker, consumption: Consumption }

// Returns a record to store until the next start. Call it at any time.
export fn Gauge.save(self) -> Record {
  Estimator { pack, screen, voltmeter, tracker, consumption, .. } = @estimator else return blank
  Record.of(pack, State { screen, voltmeter, tracker, consumption })
}

// Makes a new gauge that keeps the saved one's planned Wh/km.
export fn Gauge.resume(pack: Pack, record: Record) -> Gauge fails Refusal {
  if pack.problem() is some(problem) { fail :bad_pack(problem) }

  state = record.open<State>(pack)
  Gauge {
    estimator: Estimator { ..Estimator.new(pack), consumption: state.consumption.plan_only() },
  }
}
