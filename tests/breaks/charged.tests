// The charger says that it filled the pack while the gauge was off.

import ../../breaks { BreakKind }
import ../../charge { percent }
import ../../gauge { Gauge }
import ../../samples { lead_acid, reading }
import ../../sensors { Reading }
import ../rickshaw { Rickshaw, after_a_fare, after_break, parked }

test "a night's charge that the charger reports is on offer after one reading" {
  var rickshaw = after_break(28_800, :charged, 99.5)
  rickshaw.run(1, 0, 0)
  expect rickshaw.estimates(99.6, 99.2, 100.0) and rickshaw.gauge.estimate().phase == :tracking
  expect rickshaw.plan() == 74 and rickshaw.may_go(40) and not rickshaw.may_go(41)
}

test "a night's charge that isn't reported isn't on offer after one reading" {
  var rickshaw = after_break(28_800, :maybe_charged, 99.5)
  rickshaw.run(1, 0, 0)
  expect rickshaw.estimates(58.4, 51.5, 100.0) and not rickshaw.may_go(21)
}

test "a driver who pulls away at once keeps a reported charge" {
  var rickshaw = after_break(28_800, :charged, 99.5)
  rickshaw.run(each(0, 1, 3), 0, 0)
  rickshaw.run(600, 30_000, 20_000)
  rickshaw.run(60, 0, 0)
  expect rickshaw.holds_the_truth() and rickshaw.may_go(35)
  expect rickshaw.shows(93.9, within: 1.0)
}

test "a charged pack may have been draining since the break began" {
  var rickshaw = after_break(604_800, :charged, 90.0)
  rickshaw.run(1, 0, 0)
  expect rickshaw.estimates(91.6, 83.2, 100.0) and rickshaw.may_go(33) and not rickshaw.may_go(34)
}

test "after the longest break, even a charged pack may be empty" {
  var rickshaw = after_break(u32.max_value(), :charged, 0.0)
  rickshaw.run(1, 0, 0)
  expect rickshaw.estimates(50.0, 0.0, 100.0) and not rickshaw.may_go(1)
}

test "a break that's too short to have filled the pack counts as maybe charged" {
  var rickshaw = after_break(5700, :charged, 75.0)
  expect rickshaw.gauge == after_break(5700, :maybe_charged, 75.0).gauge
  rickshaw.run(1, 0, 0)
  expect rickshaw.estimates(58.4, 52.2, 99.5) and not rickshaw.may_go(21)
}

test "a report of a charge is believed after two hours, which could have filled the pack" {
  var rickshaw = after_break(7200, :charged, 100.0)
  rickshaw.run(1, 0, 0)
  expect rickshaw.estimates(99.9, 99.8, 100.0)
}

test "the voltage corrects a false report of a charge" {
  var rickshaw = after_break(28_800, :charged, 60.0)
  rickshaw.run(10, 0, 0)
  expect rickshaw.gauge.estimate().low <= 60 * percent and rickshaw.shows(60.0, within: 2.0)
  expect not rickshaw.may_go(25)
}

test "after pulling away on a false report, the next stop drops the low end and eases the needle" {
  var rickshaw = after_break(28_800, :charged, 60.0)
  rickshaw.run(60, 30_000, 20_000)
  before = rickshaw.gauge.estimate().charge
  rickshaw.run(4, 0, 0)
  expect rickshaw.holds_the_truth() and not rickshaw.may_go(25)

  rickshaw.run(56, 0, 0)
  expect percent / 2 <= before - rickshaw.gauge.estimate().charge <= percent
}

test "a gauge that has had no reading goes on from a full pack after a charged break" {
  var rickshaw = Rickshaw { ..Rickshaw.new(lead_acid(), 0), share: 0.995 }
  rickshaw.switch_off(28_800, :charged)
  rickshaw.run(1, 0, 0)
  expect rickshaw.estimates(99.6, 99.2, 100.0) and rickshaw.gauge.estimate().phase == :tracking
  expect rickshaw.plan() == 50 and rickshaw.may_go(60) and not rickshaw.may_go(61)
}

test "with no clock, a report of a charge makes no difference" {
  var rickshaw = after_a_fare()
  rickshaw.gauge = Gauge.resume(lead_acid(), rickshaw.gauge.save(), none, 90, :charged)
  rickshaw.run(1, 0, 0)
  expect rickshaw.estimates(0.0, 0.0, 100.0) and rickshaw.gauge.estimate().phase == :lost
  expect rickshaw.plan() == 74
}

test "a lost gauge that a charged break has found isn't lost again by one dropped reading" {
  var rickshaw = after_break(3600, :unknown, 99.5)
  expect rickshaw.gauge.estimate().phase == :lost
  rickshaw.switch_off(28_800, :charged)
  expect rickshaw.gauge.update(Reading { elapsed_ms: 1000 }).phase == :tracking
}

test "after a charged break, the low end only rises at the first reading, which needs no voltage" {
  var rickshaw = after_break(28_800, :charged, 99.5)
  expect rickshaw.estimates(99.6, 52.3, 100.0) and not rickshaw.may_go(21)
  _ = rickshaw.gauge.update(Reading { elapsed_ms: 1000, milliamps: 0 })
  expect rickshaw.estimates(99.6, 99.2, 100.0)
}

test "a missing, late or wild current neither raises the low end nor loses a reported charge" {
  var rickshaw = after_break(28_800, :charged, 99.5)
  good = reading(0, 50_975)
  bad = each(
    Reading { elapsed_ms: 1000 },
    Reading { ..good, milliamps: none },
    Reading { ..good, elapsed_ms: 3000 },
    Reading { ..good, milliamps: 400_000 },
  )

  for _ in 0..3 {
    before = rickshaw.gauge.estimate()
    expect rickshaw.gauge.update(bad).low < before.low and not rickshaw.may_go(21)
  }

  rickshaw.run(1, 0, 0)
  expect rickshaw.holds_the_truth() and rickshaw.may_go(39)
}

test "a second turn of the key before any reading neither gains range nor loses a reported charge" {
  var rickshaw = after_break(28_800, :charged, 99.5)
  saved = rickshaw.gauge.estimate()
  rickshaw.switch_off(5, each(BreakKind.all))
  expect rickshaw.gauge.estimate().low <= saved.low
  rickshaw.run(1, 0, 0)
  expect rickshaw.may_go(40)
}

test "a report of a charge within five minutes of a hill doesn't make the needle bounce" {
  (seconds, is_believed) = each<(u32, Bool)>((20, false), (299, false), (300, true))
  var rickshaw = parked(lead_acid(), 98)
  rickshaw.run(5, 70_000, 5000)
  saved = rickshaw.gauge.estimate()
  rickshaw.switch_off(seconds, :charged)
  now = rickshaw.gauge.estimate()
  expect now.high == 100 * percent and (now.charge > saved.charge) == is_believed
}
