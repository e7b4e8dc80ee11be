// Drives a plain pack whose charge is known through generated stretches, at any reading interval.

import ../charge { full }
import ../gauge { Gauge }
import ../pack { Pack }
import ../samples { flat_curve, lead_acid }
import ../sensors { Reading }

type Percent = Int where 0 <= it <= 100
type Amps = Int where -19 <= it <= 89
type Count = Int where 1 <= it <= 200
type Outage = nothing | current | voltage | temperature | every_reading

data Stretch { amps: Amps?, readings: Count, outage: Outage }
type Stretches = List<Stretch> where it.size <= 20

table Interval | ms: u32 {
  fast         | 10
  usual        | 1000
  slow         | 10_000
}

// Each of these says where the true pack is between the least and the most that's described.
data Quirks { capacity: Percent, efficiency: Percent, resistance: Percent, offset: Percent }

fn between(least: F64, most: F64, place: Percent) -> F64 {
  least + (most - least) * F64(place) / 100.0
}

fn rest_millivolts(pack: Pack, share: F64) -> F64 {
  point = (share * 20.0).floor().to_int_clamped(0, 19)
  (below, above) = (F64(pack.rest_millivolts[point]), F64(pack.rest_millivolts[point + 1]))
  below + (above - below) * (share * 20.0 - F64(point))
}

test "the truth stays in the range" (
  is_flat: Bool,
  interval: Interval,
  start: Percent,
  quirks: Quirks,
  stretches: Stretches,
) {
  described = if is_flat { flat_curve() } else { lead_acid() }
  pack = Pack { ..described, reading_interval_ms: Int(interval.ms) }
  seconds = F64(interval.ms) / 1000.0
  amp_seconds = between(90.0, 100.0, quirks.capacity) * 3600.0
  resistance = between(0.5, 2.0, quirks.resistance)
  offset = between(-1.0, 1.0, quirks.offset)
  var gauge = Gauge.new(pack), share = F64(start) / 100.0, slow_sag = 0.0

  for stretch in stretches {
    amps = F64(stretch.amps else 0)
    stored = if amps < 0.0 { between(0.8, 1.0, quirks.efficiency) } else { 1.0 }
    for _ in 0..stretch.readings {
      share = (share - amps * stored * seconds / amp_seconds).clamp(0.0, 1.0)
      slow_sag += (amps * 15.0 * resistance - slow_sag) * (1.0 - (-seconds / 90.0).exp())
      if stretch.outage is :every_reading { continue }

      millivolts = rest_millivolts(pack, share) - amps * 30.0 * resistance - slow_sag
      var reading = Reading {
        elapsed_ms: interval.ms,
        milliamps: (amps * 1000.0 + 190.0 * offset).to_int(),
        millivolts: (millivolts + 100.0 * offset).to_int(),
        decicelsius: 250,
      }

      if stretch.outage is :current { reading.milliamps = none }
      if stretch.outage is :voltage { reading.millivolts = none }
      if stretch.outage is :temperature { reading.decicelsius = none }
      estimate = gauge.update(reading)
      expect F64(estimate.low) <= share * F64(full) <= F64(estimate.high)
    }

    if stretch.outage is :every_reading {
      estimate = gauge.update(Reading { elapsed_ms: interval.ms * u32(stretch.readings) })
      expect F64(estimate.low) <= share * F64(full) <= F64(estimate.high)
    }
  }
}
