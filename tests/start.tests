// A new gauge has only the voltage to go by, and its first readings may be wrong.

import ../charge { percent }
import ../samples { lead_acid }
import ./rickshaw { Rickshaw }

// Stands with a current that goes from `flicker` to minus that and back.
fn Rickshaw.stand(edit self, seconds: Int, flicker: Int, off_millivolts: Int = 0) {
  for _ in 0..seconds {
    @run(1, if @seconds % 2 == 0 { flicker } else { -flicker }, 0, off_millivolts)
  }
}

test "four low voltages at the start are replaced by the true one" {
  var rickshaw = Rickshaw.new(lead_acid(), 60)
  flicker = each(10, 0)
  rickshaw.stand(4, flicker, off_millivolts: -4000)
  rickshaw.stand(3600, flicker)

  estimate = rickshaw.gauge.estimate()
  expect 58 * percent <= estimate.charge <= 62 * percent
  expect estimate.low <= 60 * percent <= estimate.high
  expect rickshaw.gauge.advise(20_000, 0).verdict == :go
}
