// The driver turns the key off and on again.

import ../gauge { Gauge }
import ../samples { lead_acid }
import ./rickshaw { after_a_fare }

test "with no clock, a new gauge keeps only the plan" {
  gauge = Gauge.resume(lead_acid(), after_a_fare().gauge.save())
  expect gauge.estimate() == Gauge.new(lead_acid()).estimate()
  expect gauge.advise(0, 0).wh_per_km == 74
}
