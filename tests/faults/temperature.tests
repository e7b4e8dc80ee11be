// Without a temperature that it can believe, the gauge has to plan for the cold.

import ../../gauge { Gauge }
import ../../samples { lead_acid, reading }
import ../../sensors { Reading }
import ../steady { hold, rested_at }

test "without a temperature, advice plans for freezing" {
  var gauge = rested_at(lead_acid(), 49_000)
  expect gauge.advise(0, 0).range_meters / 1000 == 33
  _ = gauge.update(Reading { ..reading(0, 49_000), decicelsius: none })
  expect gauge.advise(0, 0).range_meters / 1000 == 25
}

test "a pack that's below freezing is still planned for as such when its thermometer fails" {
  var gauge = Gauge.new(lead_acid())
  frozen = Reading { ..reading(0, 49_000), decicelsius: -150 }
  _ = hold(edit gauge, frozen, 1800)

  // The low end is 56%, and 26% is held back. Each percent goes 640 m.
  expect gauge.advise(0, 0).range_meters / 1000 == 19
  _ = gauge.update(Reading { ..frozen, decicelsius: each<Int?>(none, 300, 900) })
  expect gauge.advise(0, 0).range_meters / 1000 == 19
}
