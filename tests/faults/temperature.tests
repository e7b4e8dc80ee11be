// Without a temperature that it can believe, the gauge has to plan for the cold.

import ../../gauge { Gauge }
import ../../samples { lead_acid, reading }
import ../../sensors { Reading }
import ../rickshaw { parked }
import ../steady { hold, rested_at }

test "without a temperature, advice plans for freezing" {
  var gauge = rested_at(lead_acid(), 49_000)
  expect gauge.advise(0, 0).range_meters / 1000 == 33
  _ = gauge.update(Reading { ..reading(0, 49_000), decicelsius: none })
  expect gauge.advise(0, 0).range_meters / 1000 == 25
}

test "a pack that's below freezing is still planned for as such when its thermometer fails" {
  var gauge = Gauge.new(lead_acid())
  frozen = Reading { ..reading(0, 49_000), decicelsius: -150 }
  _ = hold(edit gauge, frozen, 1800)

  // The low end is 56%, and 26% is held back. Each percent goes 640 m.
  expect gauge.advise(0, 0).range_meters / 1000 == 19
  _ = gauge.update(Reading { ..frozen, decicelsius: each<Int?>(none, 300, 900) })
  expect gauge.advise(0, 0).range_meters / 1000 == 19
}

// README.md gives this as a limit.
test "one falsely cold temperature at key-on costs most of the range for ten minutes" {
  var rickshaw = parked(lead_acid(), 60)
  rickshaw.switch_off(28_800, :parked)
  rickshaw.misread(1, 0, 0, next => next.decicelsius = -400)
  rickshaw.run(120, 0, 0)
  expect rickshaw.gauge.estimate().sensors.temperature == :wild
  expect rickshaw.may_go(9) and not rickshaw.may_go(10)

  rickshaw.run(540, 0, 0)
  expect rickshaw.gauge.estimate().sensors.temperature == :good and rickshaw.may_go(30)
}
