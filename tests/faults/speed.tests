// A speed that's wild or missing mustn't make the road look easier.

import ../../samples { reading }
import ../../sensors { Reading }
import ../steady { driven, hold }

test "a speed that's wild on every other reading is reported, and adds no range" {
  (speed, wh_per_km) = each((20_000, 73), (10_000, 123))
  healthy = driven(speed, speed)
  expect healthy.estimate().sensors.speed == :good and healthy.advise(0, 0).wh_per_km == wh_per_km

  wild = driven(speed, each(40_000, 100_000, 500_000))
  expect wild.estimate().sensors.speed == :wild and wild.advise(0, 0) == healthy.advise(0, 0)
}

test "losing the speed doesn't make slow going look easier" {
  var gauge = driven(10_000, 10_000)
  meters_per_hour = each<Int?>(none, -1, 100_000)
  _ = hold(edit gauge, Reading { ..reading(30_000, 48_030), meters_per_hour }, 1800)
  expect gauge.advise(0, 0).wh_per_km == 123
}

test "slow going still looks hard when a lost speed comes back" {
  var gauge = driven(10_000, 10_000)
  _ = hold(edit gauge, reading(30_000, 48_030), 1800)
  _ = gauge.update(Reading { ..reading(30_000, 48_030), meters_per_hour: 10_000 })
  expect gauge.advise(0, 0).wh_per_km == 123
}
