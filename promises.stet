// Rules that span several readings. Each function gives a real gauge any readings, and is proved to
// return true. Nothing calls them, and the firmware can't.

part of gauge

// **No bounce.** For five minutes after any reading that shows a load, the needle rises by no more
// than the current shows flowing in. The gauge may be new, lost or anything else. The one exception
// is a load that's beyond the pack's limit, with an ordinary current or none on each side of it.
pub fn never_bounces(
  edit gauge: Estimator,
  pack: ValidPack,
  earlier: Reading?,
  load: Reading,
  later: [Reading],
) -> ProofOnly<Bool> {
  claim result

  is_alone = (load.milliamps else 0) > pack.max_discharge_milliamps
    and is_ordinary(pack, earlier?.milliamps else 0)
    and is_ordinary(pack, later.first()?.milliamps else 0)

  if not pack.is_load(load.milliamps else 0) or is_alone { return proof_only(true) }
  if earlier is some(reading) { _ = gauge.update(pack, reading) }
  _ = gauge.update(pack, load)

  var ms_left = 300_000
  spec var is_steady = true
  for at, reading in later {
    // Every reading so far has kept the rule. The five minutes are still running, or else this
    // reading backs up an overload, and starts them.
    invariant is_steady and 0 < ms_left <= 300_000
    invariant (ms_left <= gauge.tracker.steady_ms and gauge.tracker.ms_at_rest + ms_left <= 300_000)
      or (at == 0
        and gauge.last_flow is :overload
        and not is_ordinary(pack, later.first()?.milliamps else 0))

    ms_left -= Int(reading.elapsed_ms)
    if ms_left <= 0 { break }

    before = gauge.estimate().charge
    rise = gauge.update(pack, reading).charge - before
    prove rise <= share_moved(pack, -(reading.milliamps else 0), Int(reading.elapsed_ms))
    spec inflow = max(-(reading.milliamps else 0), 0) * Int(reading.elapsed_ms)
    spec is_steady = is_steady and rise * pack.min_capacity_mah * 3_600_000 <= inflow * full
  }

  proof_only(is_steady)
}

// Whether a current is no load, and is within the pack's limits.
fn is_ordinary(pack: ValidPack, milliamps: Int) -> Bool {
  not pack.is_load(milliamps)
    and -pack.max_charge_milliamps <= milliamps <= pack.max_discharge_milliamps
}

// **Only driving makes the road look easier.** Whatever the speed reads, the planned Wh/km doesn't
// fall while the rickshaw is parked, charging or coasting, or while its current isn't believed.
pub fn only_a_load_lowers_the_plan(
  edit gauge: Estimator,
  pack: ValidPack,
  reading: Reading,
) -> Bool {
  claim result

  planned = gauge.advise(pack, 0, 0).wh_per_km
  report = gauge.update(pack, reading).sensors
  is_good_load(pack, reading, report) or gauge.advise(pack, 0, 0).wh_per_km >= planned
}

// **A bad speed adds no range.** Until the motor next pulls with a good speed, the planned Wh/km is
// at least what it was when it last did.
pub fn a_bad_speed_never_lowers_the_plan(
  edit gauge: Estimator,
  pack: ValidPack,
  last_good: Reading,
  later: [Reading],
) -> Bool {
  claim result

  first = gauge.update(pack, last_good).sensors
  if not (is_good_load(pack, last_good, first) and first.speed is :good) { return true }

  planned = gauge.advise(pack, 0, 0).wh_per_km
  for reading in later {
    invariant planned
      <= max(gauge.consumption.measured_wh_per_km, (pack.usual_wh_per_km * 3).ceil_div(4))

    report = gauge.update(pack, reading).sensors
    if is_good_load(pack, reading, report) and report.speed is :good { return true }
    if gauge.advise(pack, 0, 0).wh_per_km < planned { return false }
  }

  true
}

type HardWhPerKm = Int where 1 <= it <= 1_000_000

// **Hard going is learned.** After d km in which every reading with a good current and speed shows
// a load of at least `wh_per_km`, the plan is at least d / (d + 5) of that. It doesn't matter what
// came before, or what other readings came between or since.
pub fn hard_going_is_learned(
  edit gauge: Estimator,
  pack: ValidPack,
  wh_per_km: HardWhPerKm,
  readings: [Reading],
) -> ProofOnly<Bool> {
  claim result

  spec span = 5_000_000_000
  spec var microns = 0
  for reading in readings {
    // The recent average has reached its share of the hard going so far, and so the plan has too.
    invariant microns >= 0 and (microns == 0 or gauge.consumption.coasted_microns == 0)
    invariant gauge.consumption.measured.recent_nano_wh * (microns + span)
      >= wh_per_km * span * microns
    invariant gauge.consumption.measured_wh_per_km * (microns + span) >= wh_per_km * microns

    spec before = gauge.consumption.measured
    report = gauge.update(pack, reading).sensors
    if report.current is not :good or report.speed is not :good { continue }
    if not is_good_load(pack, reading, report) { return proof_only(true) }

    microwatts = (reading.milliamps else 0) * pack.rest_millivolts[1]
    meters_per_hour = reading.meters_per_hour else 0
    if microwatts < wh_per_km * meters_per_hour * 1000 { return proof_only(true) }

    spec step = meters_per_hour * Int(reading.elapsed_ms) * 1000 / 3600
    spec used =
      (reading.milliamps else 0) * Int(reading.elapsed_ms) * pack.rest_millivolts[1] / 3600
    prove 0 <= step <= 700_000_000
    prove microwatts * Int(reading.elapsed_ms) >= wh_per_km * step * 3600
    prove used >= wh_per_km * step
    proof gap_closes(
      if microns == 0 { 0 } else { before.recent_nano_wh },
      gauge.consumption.measured.recent_nano_wh,
      wh_per_km,
      microns,
      step,
    )
    spec microns += step
    spec after = gauge.consumption
    prove after.measured_wh_per_km * span >= after.measured.recent_nano_wh
    prove after.measured_wh_per_km * span * (microns + span) >= wh_per_km * span * microns
  }

  planned = gauge.advise(pack, 0, 0).wh_per_km
  proof_only(planned * (microns + span) >= wh_per_km * microns)
}

// One more step of hard going keeps the recent total at its share of `rate`.
proof fn gap_closes(before: Int, after: Int, rate: Int, gone: Int, step: Int) {
  spec span = 5_000_000_000

  require rate >= 0, gone >= 0, 0 <= step <= span
  require before * (gone + span) >= rate * span * gone
  require after >= rate * span or (after - rate * step) * span >= before * (span - step)

  claim after * (gone + step + span) >= rate * span * (gone + step)
}

fn is_good_load(pack: ValidPack, reading: Reading, report: Sensors) -> Bool {
  report.current is :good and pack.is_load(reading.milliamps else 0)
}
