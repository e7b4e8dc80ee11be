// A new gauge has only the voltage to go by, and its first readings may be wrong.

import ../charge { percent }
import ../samples { flat_curve, lead_acid }
import ./rickshaw { Rickshaw }

// Stands with a current that goes from `flicker` to minus that and back.
fn Rickshaw.idle(edit self, seconds: Int, flicker: Int, off_millivolts: Int = 0) {
  for _ in 0..seconds {
    @run(1, if @readings % 2 == 0 { flicker } else { -flicker }, 0, off_millivolts)
  }
}

test "four low voltages at the start are replaced by the true one" {
  var rickshaw = Rickshaw.new(lead_acid(), 60)
  flicker = each(10, 0)
  rickshaw.idle(4, flicker, off_millivolts: -4000)
  rickshaw.idle(3600, flicker)

  estimate = rickshaw.gauge.estimate()
  expect 58 * percent <= estimate.charge <= 62 * percent
  expect estimate.low <= 60 * percent <= estimate.high
  expect rickshaw.may_go(20)
}

test "a higher voltage that doesn't last is only reported" {
  var rickshaw = Rickshaw.new(lead_acid(), 30)
  rickshaw.idle(1200, 10)
  for step in 0..100 { rickshaw.idle(1, 10, step * 10) }
  rickshaw.idle(200, 10, 1000)

  estimate = rickshaw.gauge.estimate()
  expect estimate.low <= 30 * percent and estimate.agreement == :voltage_says_more
}

type Percent = Int where 5 <= it <= 100
type LowMillivolts = Int where 1 <= it <= 8000
type Seconds = Int where 1 <= it <= 3600

// The voltage reads low for a while, and either creeps or jumps to the truth.
data BadStart { millivolts: LowMillivolts, seconds: Seconds, creeps: Bool }

test "an hour after any low start, the gauge shows what one with a good start does" (
  start: BadStart,
  charge: Percent,
  is_flat: Bool,
  has_steady_current: Bool,
) {
  pack = if is_flat { flat_curve() } else { lead_acid() }
  var good = Rickshaw.new(pack, charge), bad = Rickshaw.new(pack, charge)

  // Later than this, a jump with a steady current has to be taken for a stuck one on a charger.
  flicker = if has_steady_current and start.seconds < 600 { 0 } else { 10 }
  for second in 0..start.seconds {
    left = if start.creeps { start.seconds - second } else { start.seconds }
    bad.idle(1, flicker, -start.millivolts * left / start.seconds)
  }

  bad.idle(3600, flicker)
  good.idle(bad.readings, flicker)
  (shown, expected) = (bad.gauge.estimate(), good.gauge.estimate())
  expect shown.low <= charge * percent <= shown.high
  expect shown.low >= expected.low - 2 * percent

  // A flat curve says nothing of where in the range the needle should be.
  if not is_flat { expect (shown.charge - expected.charge).abs() <= 2 * percent }
}

type Working = Int where -20_000 <= it <= 90_000 and not -1200 <= it <= 4500
type HighMillivolts = Int where 1000 <= it <= 3000

test "after any load or charger, a higher voltage is only reported" (
  milliamps: Working,
  off_millivolts: HighMillivolts,
) {
  var rickshaw = Rickshaw.new(lead_acid(), 30)
  rickshaw.idle(1200, 10)
  rickshaw.run(1, milliamps, 0)
  rickshaw.idle(3600, 10, off_millivolts)

  estimate = rickshaw.gauge.estimate()
  expect estimate.low <= 30 * percent and estimate.agreement == :voltage_says_more
}

test "a new gauge that's lost on a charger offers what has been put in" {
  var rickshaw = Rickshaw.new(lead_acid(), 30)
  rickshaw.run(7200, -20_000, 0)
  expect rickshaw.gauge.estimate().phase == :lost and rickshaw.holds_the_truth()
  expect rickshaw.may_go(16) and not rickshaw.may_go(17)
}

// README.md gives this as a limit.
test "a new gauge never finds a full pack that rests above its curve" {
  var rickshaw = Rickshaw.new(lead_acid(), 100)
  rickshaw.run(3600, 0, 0, off_millivolts: 1000)
  estimate = rickshaw.gauge.estimate()
  expect estimate.phase == :lost and estimate.agreement == :voltage_says_more
  expect not rickshaw.may_go(1)
}
