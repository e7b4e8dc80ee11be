// Estimates an electric rickshaw's remaining charge, and says whether it covers the next fare.

part promises, resume, rules

must not panic

import ./advice { Advice, Verdict }
import ./charge { Level, Range, full, percent, share_moved }
import ./consumption { Consumption }
import ./flow { Flow }
import ./pack { BadPack, Pack, ValidPack }
import ./saved { Saved }
import ./sensors { Believed, Reading, Screen, Sensors }
import ./speedometer { walking_meters_per_hour }
import ./thermometer { Decicelsius }
import ./tracker { Agreement, Phase, Tracker, rest_ms }
import ./voltmeter { Fix, Voltmeter }

// Noise in the current mostly cancels out, but not while the range is stopped at empty or full.
const noise_allowance = percent / 20

// Levels are in billionths of a full pack, so divide by `percent` to show one.
pub data Estimate {
  // The number to show the driver.
  charge: Level,
  // The true charge is between these. The further apart they are, the less the gauge knows.
  low: Level,
  high: Level,
  phase: Phase,
  agreement: Agreement,
  // What became of the latest reading.
  sensors: Sensors,
}

// It holds no pointers and allocates nothing, so it can live in a static variable. One that's just
// zeroed, and that `new` hasn't made, stays lost and offers no range, whatever it's given.
pub type Gauge { described: Described? }

// Zeroed memory reads as none of this.
data Described { pack: ValidPack, estimator: Estimator }

// All that a gauge has learned of its pack. A record holds these fields in this order, so add a new
// one at the end.
type Estimator {
  screen: Screen,
  voltmeter: Voltmeter,
  tracker: Tracker,
  consumption: Consumption,
  sensors: Sensors = no_sensors,
  // What a charged break has added to the low end, which isn't offered until a current is believed.
  withheld: Level = 0,
  last_flow: Flow = :no_load,
}

Estimator is Saved { skip sensors }  // `resume` sets that.

const no_sensors = Sensors {
  current: :missing,
  voltage: :missing,
  temperature: :missing,
  speed: :missing,
}

const unknown = Estimate {
  charge: 0,
  low: 0,
  high: full,
  phase: :lost,
  agreement: :agrees,
  sensors: no_sensors,
}

// Makes a gauge that knows nothing yet. Make a new one when the pack is swapped.
export fn Gauge.new(pack: Pack) -> Gauge fails BadPack {
  claim fails == (pack.problem() is not none)
  claim if succeeds { result.described is not none }

  // The gauge can only find a pack at rest, so it has to know one however far off the sensor's zero
  // is.
  claim every zero: Int {
    if succeeds and -pack.current_tolerance_milliamps <= zero <= pack.current_tolerance_milliamps {
      pack.is_idle(zero) and -pack.max_charge_milliamps <= zero <= pack.max_discharge_milliamps
    }
  }

  // Usual driving is a load however large the pack, if the sensor can tell it from being parked.
  claim every drawn: Int {
    is_usual =
      drawn * pack.rest_millivolts[10] >= pack.usual_wh_per_km * pack.usual_km_per_hour * 1_000_000
    if succeeds and is_usual and pack.current_tolerance_milliamps + 1000 < drawn <= 500_000 {
      pack.is_load(drawn)
    }
  }

  if pack.problem() is some(problem) { fail problem }

  Gauge { described: Described { pack, estimator: Estimator.new(pack) } }
}

// Returns the estimate as of the latest reading.
export fn Gauge.estimate(self) -> Estimate {
  claim result.low <= result.charge <= result.high
  claim if @described is some(described) {
    result == described.estimator.estimate()
  } else {
    result.phase is :lost and (result.low, result.charge, result.high) == (0, 0, full)
  }

  @described?.estimator.estimate() else unknown
}

// Call this at every reading interval, whether the rickshaw is driving, parked or charging, and
// even if no sensor answered. The gauge has no other way to know that time has passed.
export fn Gauge.update(edit self, reading: Reading) -> Estimate {
  claim result == @estimate() and @described?.pack == (old @described)?.pack
  claim if @described is some(described) {
    Estimator.update.calls.size == 1
      and Estimator.update(_, described.pack, reading) returned result
  }

  edit described = @described else return unknown
  described.estimator.update(described.pack, reading)
}

// Says whether to take a fare. `home_meters` is from the drop-off to where the driver can charge.
export fn Gauge.advise(self, trip_meters: u32, home_meters: u32) -> Advice {
  claim (result.verdict is :go) == (trip_meters + home_meters <= result.range_meters)
  claim if @described is some(Described { pack, estimator }) {
    result == estimator.advise(pack, trip_meters, home_meters)
  } else {
    result.range_meters == 0
  }

  if @described is some(Described { pack, estimator }) {
    return estimator.advise(pack, trip_meters, home_meters)
  }

  // The firmware may divide by the Wh/km, so that's never zero.
  verdict: Verdict = if trip_meters == 0 and home_meters == 0 { :go } else { :charge_first }
  Advice { verdict, range_meters: 0, wh_per_km: 1 }
}

fn Estimator.new(pack: ValidPack) -> Estimator {
  Estimator {
    screen: Screen.new(pack),
    voltmeter: Voltmeter.new(pack),
    tracker: Tracker.new(),
    consumption: Consumption.new(pack),
  }
}

fn Estimator.estimate(self) -> Estimate {
  claim result.low <= result.charge <= result.high
  claim result.low <= @tracker.range.low and @tracker.range.high <= result.high

  is_capped = @tracker.agreement is not :voltage_says_more

  Estimate {
    charge: @tracker.needle,
    low: max(@tracker.range.low - noise_allowance - @withheld, 0),
    high: if is_capped { min(@tracker.range.high + noise_allowance, full) } else { full },
    phase: @tracker.phase,
    agreement: @tracker.agreement,
    sensors: @sensors,
  }
}

// The low end with nothing withheld, which is where a believed current is counted from.
spec fn Estimator.counted_low(self) -> Int { max(@tracker.range.low - noise_allowance, 0) }

fn Estimator.update(edit self, pack: ValidPack, reading: Reading) -> Estimate {
  claim result == @estimate() and sensors.is_fair_report(pack, reading, result.sensors)

  // rules.stet says what each of these means.
  claim step(pack, old self, reading, self).has_no_plunge()
  claim step(pack, old self, reading, self).has_no_bounce()
  claim step(pack, old self, reading, self).starts_the_five_minutes()
  claim step(pack, old self, reading, self).waits_the_five_minutes()
  claim step(pack, old self, reading, self).keeps_tracking()
  claim step(pack, old self, reading, self).knows_less()
  claim step(pack, old self, reading, self).counts_the_current()
  claim step(pack, old self, reading, self).is_not_outbid()
  claim step(pack, old self, reading, self).keeps_the_last_good_temperature()
  claim step(pack, old self, reading, self).learns_the_road()

  believed = @screen.check(pack, reading, @estimate().low)
  @sensors = believed.sensors
  @count(pack, believed)
  @note_driving(pack, reading)
  if @voltmeter.add(pack, believed) is some(fix) { @apply(fix) }
  @consumption.add(pack, believed, @tracker.needle)
  @estimate()
}

// Moves the range and the needle by what has flowed, and eases the needle if the pack is at rest.
inline fn Estimator.count(edit self, pack: ValidPack, believed: Believed) {
  proved require -pack.max_charge_milliamps
    <= (believed.milliamps else 0)
    <= pack.max_discharge_milliamps

  // This is the count's part in the rules against a plunge and a bounce.
  spec elapsed = Int(believed.elapsed_ms)

  claim if believed.milliamps is some(drawn) {
    fall = old @tracker.needle - @tracker.needle
    eased = if pack.is_load(drawn) { 0 } else { elapsed * 167 }
    fall <= share_moved(pack, drawn, elapsed) + 1 + eased
      and (@tracker.ms_at_rest >= 300_000 or -fall <= share_moved(pack, -drawn, elapsed))
  }

  ms = believed.elapsed_ms
  milliamps = believed.milliamps else {
    @tracker.count_blind(pack, ms)
    return
  }

  @withheld = 0
  has_others = believed.millivolts is not none and believed.decicelsius is not none
  @tracker.count(pack, milliamps, ms, has_others)
  if (believed.meters_per_hour else 0) >= walking_meters_per_hour {
    @tracker.end_rest()
  } else if pack.is_idle(milliamps) {
    @tracker.correct_needle(ms)
  }
}

// Keeps the needle from jumping while the voltage may be recovering from a drive. Even a doubted
// load counts, unless it's a lone overload. A doubted speed doesn't, or a stuck one would keep the
// gauge lost.
fn Estimator.note_driving(edit self, pack: ValidPack, reading: Reading) {
  good_speed = if @sensors.speed is :good { reading.meters_per_hour else 0 } else { 0 }
  earlier_flow = replace(edit @last_flow, Flow.of(pack, reading.milliamps else 0))
  if flow.was_worked(earlier_flow, @last_flow) or good_speed >= walking_meters_per_hour {
    @tracker.hold_steady()
  }

  if good_speed > 0 { @tracker.drive_off() }
}

fn Estimator.apply(edit self, fix: Fix) {
  if @had_low_start() {
    @tracker.make_room(fix)
    @voltmeter.forget_lower()
  }

  @tracker.apply(fix)
}

// Until the pack has been used, the range comes from earlier voltages alone. So a higher one that
// lasts at rest replaces them.
fn Estimator.had_low_start(self) -> Bool {
  @screen.is_unused and @voltmeter.has_risen() and @tracker.ms_at_rest >= rest_ms
}

fn Estimator.advise(self, pack: ValidPack, trip_meters: u32, home_meters: u32) -> Advice {
  spec meters = trip_meters + home_meters
  spec needed = meters * result.wh_per_km * 1300 * full
  spec last = @screen.thermometer.last_good else 0
  spec decicelsius = if @sensors.temperature is not :good and last > 0 { 0 } else { last }
  spec held = advice.usable_energy(pack, @estimate().low, decicelsius)

  // **Never short.** `go` means that the low end, in the smallest pack that fits the description
  // and less the reserves, holds 30% more energy than the trip and the ride home would take.
  claim if result.verdict is :go { needed <= held }

  // **No needless refusal.** If it holds a milliamp-hour more than that, the answer is `go`.
  claim if needed + full * pack.rest_millivolts[1] <= held { result.verdict is :go }

  claim result.wh_per_km == @consumption.wh_per_km(pack)
  claim result.wh_per_km * 4 >= pack.usual_wh_per_km * 3
  claim (result.verdict is :go) == (meters <= result.range_meters)

  // Nobody is sent anywhere on a pack that may be empty.
  claim if @estimate().low == 0 and meters > 0 { result.verdict is :charge_first }

  wh_per_km = @consumption.wh_per_km(pack)
  total_meters = Int(trip_meters) + Int(home_meters)
  advice.decide(pack, @estimate().low, @planning_temperature(), wh_per_km, total_meters)
}

// With no thermometer to go by, it plans for freezing, or for the last temperature if that's
// colder.
fn Estimator.planning_temperature(self) -> Decicelsius {
  last = @screen.thermometer.last_good else 0
  if @sensors.temperature is :good { last } else { min(last, 0) }
}
