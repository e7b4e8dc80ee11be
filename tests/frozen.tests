// Steady sensors are only frozen if the rickshaw has really been driven.

import ../samples { lead_acid }
import ../sensors { Reading }
import ./rickshaw { Rickshaw }

// Its current and voltage are true, and never flicker.
fn parked_steadily() -> Rickshaw {
  var rickshaw = Rickshaw {
    ..Rickshaw.new(lead_acid(), 80),
    stuck_milliamps: 0,
    stuck_millivolts: 50_000,
  }

  rickshaw.run(1200, 0, 0)
  rickshaw
}

// Stands with this speed reported, and expects the current and the voltage to be believed.
fn Rickshaw.stand(edit self, seconds: Int, meters_per_hour: Int?) {
  for _ in 0..seconds {
    next = Reading { ..@step(0, 0), meters_per_hour }
    _ = @gauge.update(next)
    expect @has_pair(:good)
  }
}

test "ten false speeds at a stand don't cost a fare" {
  var rickshaw = parked_steadily()
  speed = each(999_000, 8000)
  for _ in 0..10 {
    rickshaw.stand(59, 0)
    rickshaw.stand(1, speed)
  }

  rickshaw.stand(3600, 0)
  expect rickshaw.may_go(45)
}

test "six minutes of real driving show a freeze" {
  var rickshaw = parked_steadily()
  rickshaw.run(360, 20_000, 20_000)
  expect rickshaw.has_pair(:wild)
}
