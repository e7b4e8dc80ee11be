// Learns how much energy the rickshaw has been using for each kilometer.

must not panic

import ./charge { Level, full }
import ./pack { ValidPack, curve_points }
import ./saved { Saved }
import ./sensors { Believed, Health }
import ./speedometer { walking_meters_per_hour }
import ./stop { Stop }

// Two averages fade over these distances, and the higher is used. So hard going counts soon, and
// one long descent doesn't make the road ahead look easy.
const recent_mm = 5_000_000
const longer_mm = 25_000_000

// No coast counts for more than 2 km.
const max_coasted_microns = 2_000_000_000

// A total stops here, at more than any pack holds. For the recent one, that's a million Wh/km.
pub const max_nano_wh = 5_000_000_000_000_000

pub type WhPerKm = Int where 1 <= it <= 1 << 32
type NanoWh = Int where 0 <= it <= max_nano_wh
type CoastedMicrons = Int where 0 <= it <= max_coasted_microns

// The energy that was used over each distance. These are integers so that proofs can follow them.
pub data Averages { recent_nano_wh: NanoWh, longer_nano_wh: NanoWh }

pub type Consumption {
  // One pair learns from every reading, with a guessed speed if need be. The other only learns when
  // the speed is good, so that a guess can't wear down what was measured.
  pub readonly overall: Averages,
  pub readonly measured: Averages,
  overall_stop: Stop,
  measured_stop: Stop,
  // A coast only counts once the motor pulls again, since until then it may be a speedometer that
  // has stuck in a parked rickshaw.
  pub readonly coasted_microns: CoastedMicrons = 0,
  // A wait takes the coast back to this. What crept by in it goes with what that drew.
  coasted_before_stop: CoastedMicrons = 0,
  // The figure when the motor last pulled with a good speed. A guessed speed can't undercut it.
  pub readonly measured_wh_per_km: WhPerKm = 1,
}

pub Consumption is Saved

pub fn Consumption.new(pack: ValidPack) -> Consumption {
  nano_wh_per_mm = pack.usual_wh_per_km * 1000
  usual = Averages {
    recent_nano_wh: nano_wh_per_mm * recent_mm,
    longer_nano_wh: nano_wh_per_mm * longer_mm,
  }

  Consumption {
    overall: usual,
    measured: usual,
    overall_stop: Stop.new(),
    measured_stop: Stop.new(),
  }
}

// Returns what has been learned, without the stop or the coast that was under way.
pub fn Consumption.plan_only(self) -> Consumption {
  Consumption {
    overall: @overall,
    measured: @measured,
    overall_stop: Stop.new(),
    measured_stop: Stop.new(),
    measured_wh_per_km: @measured_wh_per_km,
  }
}

// Learns from a reading that was taken with the pack at `level`.
pub fn Consumption.add(edit self, pack: ValidPack, reading: Believed, level: Level) {
  proved require if reading.sensors.speed is :good {
    reading.meters_per_hour is not none
  } else {
    (reading.meters_per_hour else 0) <= pack.usual_km_per_hour * 1000
  }

  claim has_learned(
    pack,
    old self,
    self,
    reading.elapsed_ms,
    reading.milliamps,
    reading.meters_per_hour,
    reading.sensors.speed,
  )

  is_measured = reading.sensors.speed is :good
  if reading.sensors.speed is :wild { @coasted_microns = 0 }
  milliamps = reading.milliamps else 0
  meters_per_hour = reading.meters_per_hour else (pack.usual_km_per_hour * 1000)
  microns = meters_per_hour * Int(reading.elapsed_ms) * 1000 / 3600

  // Nothing is credited for braking, since the next trip may not go downhill.
  nano_wh =
    (max(milliamps, 0) * Int(reading.elapsed_ms) * millivolts_at(pack, level)).ceil_div(3600)

  is_load = pack.is_load(milliamps)
  is_driving = if is_load {
    meters_per_hour > 0
  } else {
    is_measured and meters_per_hour >= walking_meters_per_hour
  }

  // A load counts at once, and a small current once it's known not to be part of a wait.
  small_nano_wh = if is_load { 0 } else { nano_wh }
  overall_small = @overall_stop.add(reading.elapsed_ms, small_nano_wh, is_driving)
  measured_small = if is_measured {
    @measured_stop.add(reading.elapsed_ms, small_nano_wh, is_driving)
  } else {
    @measured_stop.add(reading.elapsed_ms, 0, is_driving: false)
  }

  if is_load {
    coasted_microns = replace(edit @coasted_microns, 0)

    // A guessed speed fades the averages by no more than the usual one would.
    spec furthest = if is_measured {
      microns
    } else {
      pack.usual_km_per_hour * 1000 * Int(reading.elapsed_ms) * 1000 / 3600
    }

    prove microns <= furthest
    prove @overall.recent_nano_wh * microns <= @overall.recent_nano_wh * furthest
    prove nano_wh >= milliamps * Int(reading.elapsed_ms) * pack.rest_millivolts[1] / 3600
    @overall.learn(nano_wh + overall_small, coasted_microns + microns)
    if is_measured {
      @measured.learn(nano_wh + measured_small, coasted_microns + microns)
      @measured_wh_per_km = max(@overall.wh_per_km(), @measured.wh_per_km())
    }
  } else {
    @overall.learn(overall_small, 0)
    @measured.learn(measured_small, 0)
    if is_measured and reading.milliamps is not none {
      @coasted_microns = min(@coasted_microns + microns, max_coasted_microns)
    }
  }

  if is_load or is_driving {
    @coasted_before_stop = @coasted_microns
  } else {
    @forget_creep_in_wait()
  }
}

// A break is part of a stop, but what's drawn in it isn't.
pub fn Consumption.resume(edit self, ms: u32) {
  _ = @overall_stop.add(ms, 0, is_driving: false)
  _ = @measured_stop.add(ms, 0, is_driving: false)
  @forget_creep_in_wait()
}

fn Consumption.forget_creep_in_wait(edit self) {
  if @overall_stop.is_wait() {
    @coasted_microns = min(@coasted_microns, @coasted_before_stop)
  }
}

// What one reading may do to the figure, given the current that was believed and the speed's
// health.
pub spec fn has_learned(
  pack: ValidPack,
  before: Consumption,
  after: Consumption,
  ms: Int,
  milliamps: Int?,
  meters_per_hour: Int?,
  speed: Health,
) -> Bool {
  drawn = milliamps else 0
  coasted = if speed is :wild { 0 } else { before.coasted_microns }

  // A speed that isn't good earns no more distance than the usual one would.
  fastest = if speed is :good { meters_per_hour else 0 } else { pack.usual_km_per_hour * 1000 }
  most_microns = fastest * ms * 1000 / 3600

  // Without a load no average falls, and only a good speed and current add to the coast.
  if not pack.is_load(drawn) {
    is_coast = speed is :good and milliamps is not none

    return has_not_fallen(before.overall, after.overall)
      and has_not_fallen(before.measured, after.measured)
      and after.measured_wh_per_km == before.measured_wh_per_km
      and after.coasted_microns <= coasted + if is_coast { most_microns } else { 0 }
  }

  // Under load, each gains all that was drawn, and fades by no more than the distance gone.
  nano_wh = drawn * ms * pack.rest_millivolts[1] / 3600
  microns = coasted + most_microns

  both_keep_up(before.overall, after.overall, nano_wh, microns)
    and after.coasted_microns == 0
    and if speed is :good {
      both_keep_up(before.measured, after.measured, nano_wh, microns)
        and after.measured_wh_per_km == max(after.overall.wh_per_km(), after.measured.wh_per_km())
    } else {
      after.measured == before.measured and after.measured_wh_per_km == before.measured_wh_per_km
    }
}

spec fn has_not_fallen(before: Averages, after: Averages) -> Bool {
  after.recent_nano_wh >= before.recent_nano_wh and after.longer_nano_wh >= before.longer_nano_wh
}

spec fn both_keep_up(before: Averages, after: Averages, used: Int, microns: Int) -> Bool {
  keeps_up(before.recent_nano_wh, after.recent_nano_wh, used, microns, 5_000_000_000)
    and keeps_up(before.longer_nano_wh, after.longer_nano_wh, used, microns, 25_000_000_000)
}

spec fn keeps_up(before: Int, after: Int, used: Int, microns: Int, span: Int) -> Bool {
  after == max_nano_wh or (after - used) * span >= before * (span - microns)
}

// The rest voltage includes what's lost inside the pack. Advice values charge at the curve's second
// point, so what's used is never valued at less, even while the needle is lost at empty.
fn millivolts_at(pack: ValidPack, level: Level) -> Int {
  pack.rest_millivolts[max((level * (curve_points - 1)).ceil_div(full), 1)]
}

fn Averages.learn(edit self, nano_wh: Size, microns: Size) {
  proved require microns <= recent_mm * 1000

  claim keeps_up(old @recent_nano_wh, @recent_nano_wh, nano_wh, microns, 5_000_000_000)
  claim keeps_up(old @longer_nano_wh, @longer_nano_wh, nano_wh, microns, 25_000_000_000)

  @recent_nano_wh = min(faded(@recent_nano_wh, microns, recent_mm) + nano_wh, max_nano_wh)
  @longer_nano_wh = min(faded(@longer_nano_wh, microns, longer_mm) + nano_wh, max_nano_wh)
}

// Returns what's left of a total for `span_mm` once the share for `microns` has been taken out.
fn faded(total: NanoWh, microns: Size, span_mm: Size) -> NanoWh {
  proved require microns <= span_mm * 1000 and span_mm > 0

  total - total / span_mm * microns / 1000
}

fn Averages.wh_per_km(self) -> WhPerKm {
  // A nanowatt-hour for each micron is a watt-hour for each kilometer.
  claim result * 5_000_000_000 >= @recent_nano_wh and result * 25_000_000_000 >= @longer_nano_wh

  recent = @recent_nano_wh.ceil_div(recent_mm * 1000)
  longer = @longer_nano_wh.ceil_div(longer_mm * 1000)
  max(max(recent, longer), 1)
}

// Returns the figure to plan with. It's at least three quarters of the usual one, since a run with
// no passengers or a speedometer that reads high says little about the next fare.
pub fn Consumption.wh_per_km(self, pack: ValidPack) -> WhPerKm {
  claim result * 4 >= pack.usual_wh_per_km * 3
  claim result * 5_000_000_000 >= @overall.recent_nano_wh
  claim result * 25_000_000_000 >= @overall.longer_nano_wh

  least = (pack.usual_wh_per_km * 3).ceil_div(4)
  max(max(@overall.wh_per_km(), @measured_wh_per_km), least)
}
