import ./samples { lead_acid, percents }

const minute: u32 = 60_000

fn fix(low: Int, likely: Int, high: Int) -> Fix { :within(percents(low, high), likely * percent) }

fn tracking(low: Int, needle: Int, high: Int) -> Tracker {
  Tracker { range: percents(low, high), needle: needle * percent, phase: :tracking }
}

test "the needle jumps to each fix until the rickshaw drives off" {
  var tracker = Tracker.new()
  tracker.apply(fix(40, 50, 90))
  expect tracker.phase == :settling and tracker.needle == 50 * percent
  tracker.apply(fix(50, 60, 95))
  expect tracker.range == percents(50, 90) and tracker.needle == 60 * percent

  tracker.count(lead_acid(), 30_000, 0, true)
  tracker.apply(fix(55, 70, 80))
  expect tracker.phase == :tracking
  expect tracker.range == percents(55, 80) and tracker.needle == 60 * percent
}

test "the needle follows the count" {
  var tracker = tracking(50, 60, 70)
  tracker.count(lead_acid(), 19_000, 60 * minute, true)
  expect tracker.needle == 40 * percent
  expect tracker.range.low == 282_444_444 and tracker.range.high == 515_800_000
}

test "an unchecked current widens the range faster" {
  var checked = tracking(50, 60, 70), unchecked = tracking(50, 60, 70)
  checked.count(lead_acid(), 19_000, minute, true)
  unchecked.count(lead_acid(), 19_000, minute, false)
  expect unchecked.range.low < checked.range.low and unchecked.range.high > checked.range.high
}

test "an unknown current may have been the pack's limit either way" {
  var tracker = tracking(50, 60, 70)
  tracker.count_blind(lead_acid(), 27 * minute)
  expect tracker.range == percents(5, 80) and tracker.phase == :tracking
  expect 53 * percent < tracker.needle < 54 * percent
  tracker.count_blind(lead_acid(), 3 * minute)
  expect tracker.phase == :lost
}

test "repeating a fix adds no confidence" {
  var tracker = tracking(20, 50, 80)
  for _ in 0..1000 { tracker.apply(fix(44, 50, 56)) }
  expect tracker.range == percents(44, 56)
}

test "a lower fix that contradicts the count drops the low end at once" {
  var tracker = tracking(50, 60, 70)
  tracker.apply(fix(20, 25, 30))
  expect tracker.range == percents(20, 70) and tracker.agreement == :voltage_says_less
  expect tracker.needle == 60 * percent
}

test "a higher fix that contradicts the count is never adopted" {
  var tracker = tracking(50, 60, 70)
  higher = each(fix(80, 85, 90), Fix.above_curve)
  for _ in 0..1000 { tracker.apply(higher) }
  expect tracker.range == percents(50, 70) and tracker.agreement == :voltage_says_more
}

test "fixes walk a needle that's too high down by 1% a minute" {
  var tracker = tracking(20, 60, 70)
  for minutes in 1..=40 {
    tracker.apply(fix(20, 30, 40))
    tracker.correct_needle(minute)
    expect tracker.needle / percent == max(60 - minutes, 36)
  }

  expect tracker.range == percents(20, 40)
}

test "a needle that's too low only rises after five minutes' rest" {
  var tracker = tracking(20, 30, 70)
  for minutes in 1..=10 {
    tracker.count(lead_acid(), 0, minute, true)
    tracker.apply(fix(50, 55, 60))
    tracker.correct_needle(minute)
    expect (tracker.needle > 30 * percent) == (minutes >= 5)
  }
}

test "a fix that barely overlaps the range doesn't make the gauge certain" {
  var tracker = Tracker { ..tracking(0, 30, 90), phase: :lost }
  tracker.apply(fix(90, 95, 100))
  expect tracker.range == percents(88, 90)
}
