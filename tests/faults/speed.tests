// A speed that's wild or missing mustn't make the road look easier.

import ../../pack { Pack }
import ../../samples { lead_acid, reading }
import ../../sensors { Reading }
import ../rickshaw { Rickshaw, parked }
import ../steady { driven, hold }

test "a speed that's wild on every other reading is reported, and adds no range" {
  (speed, wh_per_km) = each((20_000, 73), (10_000, 123))
  healthy = driven(speed, speed)
  expect healthy.estimate().sensors.speed == :good and healthy.advise(0, 0).wh_per_km == wh_per_km

  wild = driven(speed, each(40_000, 100_000, 500_000))
  expect wild.estimate().sensors.speed == :wild and wild.advise(0, 0) == healthy.advise(0, 0)
}

test "losing the speed doesn't make slow going look easier" {
  var gauge = driven(10_000, 10_000)
  meters_per_hour = each<Int?>(none, -1, 100_000)
  _ = hold(edit gauge, Reading { ..reading(30_000, 48_030), meters_per_hour }, 1800)
  expect gauge.advise(0, 0).wh_per_km == 123
}

test "slow going still looks hard when a lost speed comes back" {
  var gauge = driven(10_000, 10_000)
  _ = hold(edit gauge, reading(30_000, 48_030), 1800)
  _ = gauge.update(Reading { ..reading(30_000, 48_030), meters_per_hour: 10_000 })
  expect gauge.advise(0, 0).wh_per_km == 123
}

// Drives at 20 km/h with the speed in one reading of every `period`.
fn Rickshaw.cruise(edit self, readings: Int, milliamps: Int, period: Int) {
  for _ in 0..readings {
    has_speed = @readings % period == 0
    @misread(1, milliamps, 20_000, next => if not has_speed { next.meters_per_hour = none })
  }
}

// README.md gives this as a limit.
test "a speed that's in one reading in ten is doubted ten times as long after a spike" {
  (period, wild_seconds, good_seconds) = each((10, 540, 660), (1, 50, 70))
  var rickshaw = parked(Pack { ..lead_acid(), reading_interval_ms: 100 }, 90)
  rickshaw.cruise(600, 20_000, period)
  rickshaw.misread(1, 10_000, 20_000, next => next.meters_per_hour = 999_000)

  rickshaw.cruise(wild_seconds * 10, 10_000, period)
  expect rickshaw.gauge.estimate().sensors.speed == :wild
  rickshaw.cruise((good_seconds - wild_seconds) * 10, 10_000, period)
  expect rickshaw.gauge.estimate().sensors.speed == :good
}
