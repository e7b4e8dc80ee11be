// Learns how much energy the rickshaw has been using for each kilometer.

must not panic

import ./charge { Level, full }
import ./pack { ValidPack, curve_points }
import ./sensors { Believed }

// Two averages fade over these distances, and the higher is used. So hard going counts soon, and
// one long descent doesn't make the road ahead look easy.
const recent_mm = 5_000_000
const longer_mm = 25_000_000

// No coast counts for more than 2 km.
const max_coasted_microns = 2_000_000_000

// A total stops here, at more than any pack holds. For the recent one, that's a million Wh/km.
pub const max_nano_wh = 5_000_000_000_000_000

pub type WhPerKm = Int where 1 <= it <= 1 << 32
type NanoWh = Int where 0 <= it <= max_nano_wh
type CoastedMicrons = Int where 0 <= it <= max_coasted_microns

pub type Consumption {
  // The energy that was used over each distance. These are integers so that proofs can follow them.
  pub readonly recent_nano_wh: NanoWh,
  pub readonly longer_nano_wh: NanoWh,
  // A coast only counts once the motor pulls again, since until then it may be a speedometer that
  // has stuck in a parked rickshaw.
  pub readonly coasted_microns: CoastedMicrons = 0,
  // The figure when the motor last pulled with a good speed. A guessed speed can't undercut it.
  pub readonly measured_wh_per_km: WhPerKm = 1,
}

pub fn Consumption.new(pack: ValidPack) -> Consumption {
  nano_wh_per_mm = pack.usual_wh_per_km * 1000

  Consumption {
    recent_nano_wh: nano_wh_per_mm * recent_mm,
    longer_nano_wh: nano_wh_per_mm * longer_mm,
  }
}

// Learns from a reading that was taken with the pack at `level`.
pub fn Consumption.add(edit self, pack: ValidPack, reading: Believed, level: Level) {
  is_measured = reading.sensors.speed is :good
  if reading.sensors.speed is :wild { @coasted_microns = 0 }
  milliamps = reading.milliamps else return
  meters_per_hour = reading.meters_per_hour else (pack.usual_km_per_hour * 1000)
  microns = meters_per_hour * Int(reading.elapsed_ms) * 1000 / 3600

  // Nothing is credited for braking, since the next trip may not go downhill.
  nano_wh =
    (max(milliamps, 0) * Int(reading.elapsed_ms) * millivolts_at(pack, level)).ceil_div(3600)

  if pack.is_load(milliamps) {
    coasted_microns = replace(edit @coasted_microns, 0)
    @learn(nano_wh, coasted_microns + microns)
    if is_measured { @measured_wh_per_km = @average_wh_per_km() }
  } else if is_measured and microns > 0 {
    @coasted_microns = min(@coasted_microns + microns, max_coasted_microns)
    @learn(nano_wh, 0)
  }
}

// The rest voltage includes what's lost inside the pack. Advice values charge at the curve's second
// point, so what's used is never valued at less, even while the needle is lost at empty.
fn millivolts_at(pack: ValidPack, level: Level) -> Int {
  pack.rest_millivolts[max((level * (curve_points - 1)).ceil_div(full), 1)]
}

fn Consumption.learn(edit self, nano_wh: Size, microns: Size) {
  proved require microns <= recent_mm * 1000

  @recent_nano_wh = min(faded(@recent_nano_wh, microns, recent_mm) + nano_wh, max_nano_wh)
  @longer_nano_wh = min(faded(@longer_nano_wh, microns, longer_mm) + nano_wh, max_nano_wh)
}

// Returns what's left of a total for `span_mm` once the share for `microns` has been taken out.
fn faded(total: NanoWh, microns: Size, span_mm: Size) -> NanoWh {
  proved require microns <= span_mm * 1000 and span_mm > 0

  total - total / span_mm * microns / 1000
}

fn Consumption.average_wh_per_km(self) -> WhPerKm {
  recent = @recent_nano_wh.ceil_div(recent_mm * 1000)
  longer = @longer_nano_wh.ceil_div(longer_mm * 1000)
  max(max(recent, longer), 1)
}

// Returns the figure to plan with. It's at least three quarters of the usual one, since a run with
// no passengers or a speedometer that reads high says little about the next fare.
pub fn Consumption.wh_per_km(self, pack: ValidPack) -> WhPerKm {
  claim result * 4 >= pack.usual_wh_per_km * 3

  least = (pack.usual_wh_per_km * 3).ceil_div(4)
  max(max(@average_wh_per_km(), @measured_wh_per_km), least)
}
