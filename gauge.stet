// Estimates an electric rickshaw's remaining charge, and says whether it covers the next fare.

part promises, resume

must not panic

import ./advice { Advice, Verdict }
import ./charge { Level, full, percent }
import ./consumption { Consumption }
import ./flow { Flow }
import ./pack { BadPack, Pack, ValidPack }
import ./saved { Saved }
import ./sensors { Reading, Screen, Sensors }
import ./speedometer { walking_meters_per_hour }
import ./thermometer { Decicelsius }
import ./tracker { Agreement, Phase, Tracker, rest_ms }
import ./voltmeter { Voltmeter }

// Noise in the current mostly cancels out, but not while the range is stopped at empty or full.
const noise_allowance = percent / 20

// Levels are in billionths of a full pack, so divide by `percent` to show one.
pub data Estimate {
  // The number to show the driver.
  charge: Level,
  // The true charge is between these. The further apart they are, the less the gauge knows.
  low: Level,
  high: Level,
  phase: Phase,
  agreement: Agreement,
  // What became of the latest reading.
  sensors: Sensors,
}

// It holds no pointers and allocates nothing, so it can live in a static variable. One that's just
// zeroed, and that `new` hasn't made, stays lost and offers no range, whatever it's given.
pub type Gauge { described: Described? }

// Zeroed memory reads as none of this.
data Described { pack: ValidPack, estimator: Estimator }

// All that a gauge has learned of its pack. A record holds these fields in this order, so add a new
// one at the end.
type Estimator {
  screen: Screen,
  voltmeter: Voltmeter,
  tracker: Tracker,
  consumption: Consumption,
  sensors: Sensors = no_sensors,
  // What a charged break has added to the low end, which isn't offered until a current is believed.
  withheld: Level = 0,
  last_flow: Flow = :no_load,
}

Estimator is Saved { skip sensors }  // `resume` sets that.

const no_sensors = Sensors {
  current: :missing,
  voltage: :missing,
  temperature: :missing,
  speed: :missing,
}

const unknown = Estimate {
  charge: 0,
  low: 0,
  high: full,
  phase: :lost,
  agreement: :agrees,
  sensors: no_sensors,
}

// Makes a gauge that knows nothing yet. Make a new one when the pack is swapped.
export fn Gauge.new(pack: Pack) -> Gauge fails BadPack {
  claim fails == (pack.problem() is not none)
  claim if succeeds { result.described is not none }

  // The gauge can only find a pack at rest, so it has to know one however far off the sensor's zero
  // is.
  claim every zero: Int {
    if succeeds and -pack.current_tolerance_milliamps <= zero <= pack.current_tolerance_milliamps {
      pack.is_idle(zero) and -pack.max_charge_milliamps <= zero <= pack.max_discharge_milliamps
    }
  }

  // Usual driving is a load however large the pack, if the sensor can tell it from being parked.
  claim every drawn: Int {
    is_usual =
      drawn * pack.rest_millivolts[10] >= pack.usual_wh_per_km * pack.usual_km_per_hour * 1_000_000
    if succeeds and is_usual and pack.current_tolerance_milliamps + 1000 < drawn <= 500_000 {
      pack.is_load(drawn)
    }
  }

  if pack.problem() is some(problem) { fail problem }

  Gauge { described: Described { pack, estimator: Estimator.new(pack) } }
}

// Returns the estimate as of the latest reading.
export fn Gauge.estimate(self) -> Estimate {
  claim result.low <= result.charge <= result.high
  claim if @described is some(described) {
    result == described.estimator.estimate()
  } else {
    result.phase is :lost and (result.low, result.charge, result.high) == (0, 0, full)
  }

  @described?.estimator.estimate() else unknown
}

// Call this at every reading interval, whether the rickshaw is driving, parked or charging, and
// even if no sensor answered. The gauge has no other way to know that time has passed.
export fn Gauge.update(edit self, reading: Reading) -> Estimate {
  claim result == @estimate() and @described?.pack == (old @described)?.pack
  claim if @described is some(described) {
    Estimator.update.calls.size == 1
      and Estimator.update(_, described.pack, reading) returned result
  }

  edit described = @described else return unknown
  described.estimator.update(described.pack, reading)
}

// Says whether to take a fare. `home_meters` is from the drop-off to where the driver can charge.
export fn Gauge.advise(self, trip_meters: u32, home_meters: u32) -> Advice {
  claim (result.verdict is :go) == (trip_meters + home_meters <= result.range_meters)
  claim if @described is some(Described { pack, estimator }) {
    result == estimator.advise(pack, trip_meters, home_meters)
  } else {
    result.range_meters == 0
  }

  if @described is some(Described { pack, estimator }) {
    return estimator.advise(pack, trip_meters, home_meters)
  }

  // The firmware may divide by the Wh/km, so that's never zero.
  verdict: Verdict = if trip_meters == 0 and home_meters == 0 { :go } else { :charge_first }
  Advice { verdict, range_meters: 0, wh_per_km: 1 }
}

fn Estimator.new(pack: ValidPack) -> Estimator {
  Estimator {
    screen: Screen.new(pack),
    voltmeter: Voltmeter.new(pack),
    tracker: Tracker.new(),
    consumption: Consumption.new(pack),
  }
}

fn Estimator.estimate(self) -> Estimate {
  claim result.low <= result.charge <= result.high
  claim result.low <= @tracker.range.low and @tracker.range.high <= result.high

  is_capped = @tracker.agreement is not :voltage_says_more

  Estimate {
    charge: @tracker.needle,
    low: max(@tracker.range.low - noise_allowance - @withheld, 0),
    high: if is_capped { min(@tracker.range.high + noise_allowance, full) } else { full },
    phase: @tracker.phase,
    agreement: @tracker.agreement,
    sensors: @sensors,
  }
}

// The low end with nothing withheld, which is where a believed current is counted from.
spec fn Estimator.counted_low(self) -> Int { max(@tracker.range.low - noise_allowance, 0) }

fn Estimator.update(edit self, pack: ValidPack, reading: Reading) -> Estimate {
  spec before = (old self).estimate()
  spec elapsed = Int(reading.elapsed_ms)
  spec is_counted = result.sensors.current is :good
  spec drawn = reading.milliamps else 0
  spec is_load = pack.is_load(drawn)
  spec is_moving = result.sensors.speed is :good and (reading.meters_per_hour else 0) >= 5000
  spec was_steady = before.phase is :tracking and not old @tracker.is_stale

  claim result == @estimate()
  claim if is_counted { @withheld == 0 and result.low == @counted_low() }

  // **No plunge.** Under load, the needle falls by no more than the share of the smallest pack that
  // was drawn, whatever the voltage does. With no current to go by, it falls by at most 0.25% a
  // minute.
  claim if is_counted and is_load {
    (before.charge - result.charge - 1) * pack.min_capacity_mah * 3_600_000
      <= drawn * elapsed * full
  }

  claim if not is_counted {
    (before.charge - result.charge) * 240_000 <= elapsed * percent
  }

  // While tracking, and for five minutes after driving, corrections add at most 1% a minute to
  // that. Only a break makes an exception, and that ends when the rickshaw drives off.
  claim if not old @tracker.is_stale or (is_counted and is_load) or is_moving {
    not @tracker.is_stale
  }

  claim if is_counted and (was_steady or @tracker.steady_ms > 0) {
    (before.charge - result.charge - 1 - elapsed * 167) * pack.min_capacity_mah * 3_600_000
      <= max(drawn, 0) * elapsed * full
  }

  // **No bounce.** Within five minutes of a load, the needle rises by no more than the share of the
  // smallest pack that flowed in. `never_bounces` puts these together.
  claim if (was_steady or @tracker.steady_ms > 0) and @tracker.ms_at_rest < 300_000 {
    (result.charge - before.charge) * pack.min_capacity_mah * 3_600_000
      <= max(-drawn, 0) * elapsed * full
  }

  claim if is_load or not is_counted { result.charge <= before.charge }
  claim @tracker.ms_at_rest <= old @tracker.ms_at_rest + elapsed
  claim @tracker.steady_ms >= min(old @tracker.steady_ms, 300_000) - elapsed

  // A load that's beyond the pack's limit only starts the five minutes if it isn't alone.
  spec is_alone = drawn > pack.max_discharge_milliamps and old @last_flow is :no_load
  spec flow_now = Flow.of(pack, drawn)

  claim @last_flow == flow_now
  claim if is_alone and not is_moving { @tracker.steady_ms <= old @tracker.steady_ms + elapsed }
  claim if (is_load and not is_alone)
      or (old @last_flow is :overload and flow_now is :impossible)
      or is_moving {
    @tracker.ms_at_rest == 0 and @tracker.steady_ms == 300_000
  }

  claim if before.phase is :tracking and is_counted { result.phase is :tracking }

  // **Knows less.** A reading that's silent, late or impossible is reported. Without a current,
  // both ends move outward. Without a voltage, the range widens unless it has met empty or full.
  claim if reading.milliamps is none { result.sensors.current is :missing }
  claim if reading.millivolts is none { result.sensors.voltage is :missing }
  claim if reading.decicelsius is none { result.sensors.temperature is :missing }
  claim sensors.is_fair_report(pack, reading, result.sensors)

  claim if not is_counted and elapsed > 0 {
    (result.low < before.low or result.low == 0)
      and (result.high > before.high or result.high == full)
  }

  // A charged break doesn't wait for the voltage, so there it widens from the charger's low end.
  spec low_before = if is_counted { (old self).counted_low() } else { before.low }

  claim if result.sensors.voltage is not :good and elapsed > 0 {
    result.high - result.low > before.high - low_before or result.low == 0 or result.high == full
  }

  // In place of a current that isn't believed, it counts anything within the pack's limits.
  claim if not is_counted {
    (least, most) = (-pack.max_charge_milliamps, pack.max_discharge_milliamps)
    @tracker.range == (old @tracker.range).after(pack, least, most, reading.elapsed_ms)
  }

  // A believed current is counted with its error, or three times that if another sensor has failed.
  // Only an idle pack's good voltage can move the range further.
  spec is_checked = result.sensors.voltage is :good and result.sensors.temperature is :good
  spec error = (pack.current_tolerance_milliamps + drawn.abs() / 50)
    * if is_checked { 1 } else { 3 }

  claim if is_counted
      and (is_load
        or drawn < -(pack.min_capacity_mah / 20)
        or result.sensors.voltage is not :good) {
    @tracker.range
      == (old @tracker.range).after(pack, drawn - error, drawn + error, reading.elapsed_ms)
  }

  // Once it has believed a load or a charger, no voltage lifts the high end of the count.
  claim if (is_counted and (is_load or drawn < -pack.current_tolerance_milliamps - 1000))
      or not old @screen.is_unused {
    not @screen.is_unused
  }

  claim if is_counted and not @screen.is_unused {
    @tracker.range.high
      <= (old @tracker.range).after(pack, drawn - error, drawn + error, reading.elapsed_ms).high
  }

  // Advice goes by the last good temperature.
  claim @screen.thermometer.last_good
    == if result.sensors.temperature is :good {
      reading.decicelsius
    } else {
      old @screen.thermometer.last_good
    }

  // **Recent use.** promises.stet shows what this comes to over a drive.
  claim consumption.has_learned(
    pack,
    old @consumption,
    @consumption,
    elapsed,
    if is_counted { reading.milliamps } else { none },
    reading.meters_per_hour,
    result.sensors.speed,
  )

  believed = @screen.check(pack, reading, @estimate().low)
  @sensors = believed.sensors
  ms = reading.elapsed_ms

  if believed.milliamps is some(milliamps) {
    @withheld = 0
    has_others = believed.millivolts is not none and believed.decicelsius is not none
    @tracker.count(pack, milliamps, ms, has_others)
    spec counted = @tracker.needle
    prove (before.charge - counted - 1) * 9 * pack.min_capacity_mah
      <= max(drawn, 0) * elapsed * 2500
    prove (counted - before.charge) * 9 * pack.min_capacity_mah <= max(-drawn, 0) * elapsed * 2500
    if believed.meters_per_hour is some(speed) and speed >= walking_meters_per_hour {
      @tracker.end_rest()
    } else if pack.is_idle(milliamps) {
      @tracker.correct_needle(ms)
    }

    prove (before.charge - @tracker.needle - 1 - elapsed * 167) * pack.min_capacity_mah
      <= (before.charge - counted - 1) * pack.min_capacity_mah
    prove if @tracker.ms_at_rest < 300_000 {
      (@tracker.needle - before.charge) * pack.min_capacity_mah
        <= (counted - before.charge) * pack.min_capacity_mah
    }
  } else {
    @tracker.count_blind(pack, ms)
  }

  // Even a doubted load counts. A doubted speed doesn't, or a stuck one would keep the gauge lost.
  good_speed = if @sensors.speed is :good { reading.meters_per_hour else 0 } else { 0 }
  earlier_flow = replace(edit @last_flow, Flow.of(pack, reading.milliamps else 0))
  if flow.was_worked(earlier_flow, @last_flow) or good_speed >= walking_meters_per_hour {
    @tracker.hold_steady()
  }

  if good_speed > 0 { @tracker.drive_off() }
  if @voltmeter.add(pack, believed) is some(fix) {
    // Until the pack has been used, the range comes from earlier voltages alone.
    if @screen.is_unused and @voltmeter.has_risen() and @tracker.ms_at_rest >= rest_ms {
      @tracker.make_room(fix)
      @voltmeter.forget_lower()
    }

    @tracker.apply(fix)
  }

  @consumption.add(pack, believed, @tracker.needle)
  @estimate()
}

fn Estimator.advise(self, pack: ValidPack, trip_meters: u32, home_meters: u32) -> Advice {
  spec meters = trip_meters + home_meters
  spec needed = meters * result.wh_per_km * 1300 * full
  spec last = @screen.thermometer.last_good else 0
  spec decicelsius = if @sensors.temperature is not :good and last > 0 { 0 } else { last }
  spec held = advice.usable_energy(pack, @estimate().low, decicelsius)

  // **Never short.** `go` means that the low end, in the smallest pack that fits the description
  // and less the reserves, holds 30% more energy than the trip and the ride home would take.
  claim if result.verdict is :go { needed <= held }

  // **No needless refusal.** If it holds a milliamp-hour more than that, the answer is `go`.
  claim if needed + full * pack.rest_millivolts[1] <= held { result.verdict is :go }

  claim result.wh_per_km == @consumption.wh_per_km(pack)
  claim result.wh_per_km * 4 >= pack.usual_wh_per_km * 3
  claim (result.verdict is :go) == (meters <= result.range_meters)

  // Nobody is sent anywhere on a pack that may be empty.
  claim if @estimate().low == 0 and meters > 0 { result.verdict is :charge_first }

  wh_per_km = @consumption.wh_per_km(pack)
  total_meters = Int(trip_meters) + Int(home_meters)
  advice.decide(pack, @estimate().low, @planning_temperature(), wh_per_km, total_meters)
}

// With no thermometer to go by, it plans for freezing, or for the last temperature if that's
// colder.
fn Estimator.planning_temperature(self) -> Decicelsius {
  last = @screen.thermometer.last_good else 0
  if @sensors.temperature is :good { last } else { min(last, 0) }
}
