// Learns how much energy the rickshaw has been using for each kilometer.

must not panic

import ./charge { Level, full }
import ./pack { ValidPack, curve_points }
import ./sensors { Believed }

// Two averages fade over these distances, and the higher is used. So hard going counts soon, and
// one long descent doesn't make the road ahead look easy.
const recent_km = 5.0
const longer_km = 25.0

pub type WhPerKm = Int where 1 <= it <= 1 << 32

pub type Consumption { recent_wh_per_km: F64, longer_wh_per_km: F64 }

pub fn Consumption.new(pack: ValidPack) -> Consumption {
  usual = F64(pack.usual_wh_per_km)
  Consumption { recent_wh_per_km: usual, longer_wh_per_km: usual }
}

// Learns from a reading that was taken with the pack at `level`.
pub fn Consumption.add(edit self, pack: ValidPack, reading: Believed, level: Level) {
  milliamps = reading.milliamps else return
  is_pulling = pack.is_load(milliamps)
  supposed_speed = if is_pulling { pack.usual_km_per_hour * 1000 } else { 0 }
  meters_per_hour = reading.meters_per_hour else supposed_speed
  if meters_per_hour == 0 and not is_pulling { return }

  // The rest voltage includes what's lost inside the pack. Nothing is credited for braking, since
  // the next trip may not go downhill.
  volts = F64(pack.rest_millivolts[(level * (curve_points - 1)).ceil_div(full)]) / 1000.0
  hours = F64(reading.elapsed_ms) / 3_600_000.0
  wh = F64(max(milliamps, 0)) / 1000.0 * volts * hours
  km = F64(meters_per_hour) / 1000.0 * hours
  @recent_wh_per_km += (wh - @recent_wh_per_km * km) / recent_km
  @longer_wh_per_km += (wh - @longer_wh_per_km * km) / longer_km
}

// Returns the figure to plan with. It's at least three quarters of the usual one, since a run with
// no passengers or a speedometer that reads high says little about the next fare.
pub fn Consumption.wh_per_km(self, pack: ValidPack) -> WhPerKm {
  claim result * 4 >= pack.usual_wh_per_km * 3

  least = (pack.usual_wh_per_km * 3).ceil_div(4)

  // No pack holds enough for a meter at the upper limit.
  max(@recent_wh_per_km, @longer_wh_per_km).ceil().to_int_clamped(least, 1 << 32)
}
