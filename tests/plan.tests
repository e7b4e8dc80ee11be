// The planned Wh/km has to follow what the road really takes, in any traffic.

import ../samples { lead_acid }
import ./rickshaw { Rickshaw, parked }

// Crawls for 8 km, with lights and fans that stay on.
fn Rickshaw.jam(edit self, standing_milliamps: Int) {
  for _ in 0..120 {
    @run(20, 20_000, 12_000)
    @run(100, standing_milliamps, 0)
  }
}

test "what a jam's stops draw is in the plan" {
  var rickshaw = parked(lead_acid(), 90)
  rickshaw.jam(4000)
  expect rickshaw.plan() >= 135 and rickshaw.gauge.advise(15_000, 5000).verdict == :charge_first
}

test "so it is with no speedometer" {
  var rickshaw = Rickshaw { ..Rickshaw.new(lead_acid(), 90), has_speedometer: false }
  rickshaw.run(1200, 0, 0)
  rickshaw.jam(4000)
  expect rickshaw.plan() >= 90
}

test "what an hour's wait draws isn't" {
  var rickshaw = parked(lead_acid(), 90)
  rickshaw.run(600, 20_000, 20_000)
  rickshaw.run(3600, 4000, 0)
  rickshaw.run(60, 20_000, 20_000)
  expect rickshaw.plan() <= 53
}
