// A sensor that was found to be stuck stays in doubt until it shows a sign of life.

import ../charge { percent }
import ../samples { lead_acid }
import ../sensors { Reading }
import ./rickshaw { Rickshaw, parked }

// The road takes 40 A and 10 A by turns.
fn hard_milliamps(second: Int) -> Int {
  if second / 30 % 2 == 0 { 40_000 } else { 10_000 }
}

fn Rickshaw.drive_hard(edit self, minutes: Int) {
  for second in 0..minutes * 60 { @run(1, hard_milliamps(second), 20_000) }
}

fn with_stuck_voltage() -> Rickshaw {
  Rickshaw { ..parked(lead_acid(), 90), stuck_millivolts: 50_500 }
}

test "a stuck voltage outlasts one that's missing or out of range, and is believed once it moves" {
  var rickshaw = with_stuck_voltage()
  rickshaw.drive_hard(150)
  rickshaw.run(60, 0, 0)
  if each(false, true) {
    rickshaw.switch_off(600, :parked)
    rickshaw.run(10, 0, 0)
  }

  dropped = Reading { ..rickshaw.step(0, 0), millivolts: each<Int?>(none, 999_000) }
  _ = rickshaw.gauge.update(dropped)
  rickshaw.run(900, 0, 0)
  expect rickshaw.has_pair(:wild) and not rickshaw.may_go(1)

  rickshaw.stuck_millivolts = none
  rickshaw.run(60, 10_000, 10_000)
  rickshaw.run(3600, 0, 0)
  expect rickshaw.has_pair(:good) and rickshaw.holds_the_truth()
  expect (rickshaw.gauge.estimate().charge - 204 * percent / 10).abs() <= 3 * percent
}

test "it's found out and stays so if it's only in every second reading" {
  var rickshaw = with_stuck_voltage()
  for second in 0..=9960 {
    var next = if second < 9000 {
      rickshaw.step(hard_milliamps(second), 20_000)
    } else {
      rickshaw.step(0, 0)
    }

    if second % 2 == 1 { next.millivolts = none }
    _ = rickshaw.gauge.update(next)
  }

  expect rickshaw.has_pair(:wild) and not rickshaw.may_go(1)
}

test "a stuck current outlasts one that's missing on a charger" {
  var rickshaw = Rickshaw { ..parked(lead_acid(), 40), stuck_milliamps: 0 }
  rickshaw.drive_hard(30)
  rickshaw.run(600, 0, 0)
  rickshaw.run(60, -20_000, 0)
  dropped = Reading { ..rickshaw.step(-20_000, 0), milliamps: none }
  _ = rickshaw.gauge.update(dropped)
  rickshaw.run(899, -20_000, 0)
  expect rickshaw.has_pair(:wild) and not rickshaw.may_go(1)
}
