// A parked pack's voltage may go wrong for a while, and that mustn't cost the day's fares.

import ../charge { percent }
import ../samples { lead_acid }
import ./rickshaw { Rickshaw, parked }

// Whether the gauge believes its sensors, holds the truth and will take a fare of 20 km.
fn Rickshaw.has_recovered(self) -> Bool {
  estimate = @gauge.estimate()
  (estimate.sensors.current, estimate.sensors.voltage) == (:good, :good)
    and F64(estimate.low) <= @share * F64(100 * percent) <= F64(estimate.high)
    and @gauge.advise(20_000, 0).verdict == :go
}

test "a ten-second dip is forgiven within an hour, though the current never changes" {
  var rickshaw = parked(lead_acid(), 60)
  rickshaw.run(10, 0, 0, off_millivolts: -1000)
  rickshaw.run(3600, 0, 0)
  expect rickshaw.has_recovered()
}
