// After a long break, the voltage may show that the needle is out of date.

import ../../breaks { BreakKind }
import ../../charge { full, percent }
import ../../samples { lead_acid }
import ../../sensors { Reading }
import ../rickshaw { Rickshaw, after_a_fare, after_break }

test "a week's drain shows within ten seconds" {
  var rickshaw = Rickshaw { ..after_break(604_800, :parked, 39.9), decicelsius: 100 }
  rickshaw.run(10, 0, 0)
  sensors = rickshaw.gauge.estimate().sensors
  expect [sensors.current, sensors.voltage, sensors.temperature, sensors.speed].all(
    health => health is :good
  )
  expect rickshaw.shows(39.9, within: 0.3) and rickshaw.holds_the_truth()
}

test "a night's charge that isn't reported shows within ten seconds" {
  var rickshaw = after_break(28_800, :maybe_charged, 95.0)
  (saved, now) = (after_a_fare().gauge.estimate(), rickshaw.gauge.estimate())
  expect (saved.low - now.low, now.charge, now.high) == (percent * 8 / 10, saved.charge, full)

  rickshaw.run(10, 0, 0)
  expect rickshaw.shows(95.0, within: 0.3) and rickshaw.gauge.estimate().low >= 75 * percent
  expect rickshaw.gauge.estimate().phase == :tracking
  expect rickshaw.plan() == 74 and rickshaw.may_go(30)
}

test "after a break, a voltage below the range drops the low end" {
  var rickshaw = after_break(600, :parked, 20.0)
  rickshaw.run(10, 0, 0)
  expect rickshaw.gauge.estimate().low <= 20 * percent and not rickshaw.may_go(10)
  expect rickshaw.shows(20.0, within: 0.3)
}

test "after a parked break, a voltage above the range is only reported" {
  var rickshaw = after_break(600, :parked, 95.0)
  rickshaw.run(3600, 0, 0)
  now = rickshaw.gauge.estimate()
  expect rickshaw.shows(58.4, within: 0.3)
    and now.low < 53 * percent
    and now.agreement == :voltage_says_more
}

test "after a break, the needle stays unless the voltage rules it out" {
  var rickshaw = after_break(600, :parked, 56.7)
  rickshaw.run(10, 0, 0)
  expect rickshaw.shows(58.4, within: 0.3)
}

test "the needle only jumps after a break of five minutes in which the rickshaw wasn't driven" {
  (seconds, kind, shown) =
    each<(u32, BreakKind, F64)>((299, :parked, 58.4), (300, :parked, 20.0), (300, :unknown, 57.2))

  var rickshaw = after_break(seconds, kind, 20.0)
  rickshaw.run(10, 0, 0)
  expect rickshaw.shows(shown, within: 0.3)
}

test "the needle doesn't jump once the rickshaw has driven off from a break, or may have" {
  var rickshaw = after_break(28_800, :maybe_charged, 95.0)
  match each(0..3) {
    0 => rickshaw.run(1, 30_000, 0)
    1 => rickshaw.run(1, 0, each(500, 5000))
    else => rickshaw.switch_off(1, :unknown)
  }

  for _ in 0..3600 {
    before = rickshaw.gauge.estimate().charge
    rickshaw.run(1, 0, 0)
    expect rickshaw.gauge.estimate().charge - before <= percent / 60
  }

  expect rickshaw.gauge.estimate().charge >= 93 * percent
}

test "a dropped reading or a second turn of the key doesn't stop the needle's jump after a break" {
  var rickshaw = after_break(28_800, :maybe_charged, 95.0)
  if each(true, false) {
    _ = rickshaw.gauge.update(Reading { elapsed_ms: 1000 })
  } else {
    rickshaw.switch_off(5, :parked)
  }

  rickshaw.run(9, 0, 0)
  expect rickshaw.shows(95.0, within: 0.3)
}

test "a pack that has just come off its charger isn't taken for a fuller one" {
  var rickshaw = Rickshaw { ..after_break(7200, :maybe_charged, 85.0), slow_sag: -300.0 }
  for _ in 0..900 {
    rickshaw.run(1, 0, 0)
    expect rickshaw.holds_the_truth()
  }

  expect 83 * percent <= rickshaw.gauge.estimate().charge <= 87 * percent
}

// README.md gives this as a limit.
test "with no thermometer, a night's charge doesn't show within ten seconds" {
  (decicelsius, shown) = each<(Int?, F64)>((none, 60.0), (250, 99.5))
  var rickshaw = Rickshaw { ..Rickshaw.new(lead_acid(), 60), decicelsius }
  rickshaw.run(1200, 0, 0)
  rickshaw.run(10, 10_000, 10_000)
  rickshaw.run(10, 0, 0)
  rickshaw.switch_off(28_800, :maybe_charged)
  rickshaw.share = 0.995

  rickshaw.run(10, 0, 0)
  expect rickshaw.shows(shown, within: 1.0) and rickshaw.gauge.estimate().high == full
}
