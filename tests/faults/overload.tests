// A current beyond the pack's limits may be a faulty reading, or a real overload.

import ../../breaks { BreakKind }
import ../../samples { lead_acid }
import ../rickshaw { Rickshaw, parked }

// It was saved after a short drive, and holds `share` the next morning.
fn after_a_night(start: Int, share: F64) -> Rickshaw {
  var rickshaw = parked(lead_acid(), start)
  rickshaw.run(10, 10_000, 10_000)
  rickshaw.run(10, 0, 0)
  rickshaw.switch_off(28_800, :maybe_charged)
  Rickshaw { ..rickshaw, share }
}

test "one impossible current at key-on doesn't hide a night's charge" {
  var rickshaw = after_a_night(15, 0.995)
  rickshaw.misread(1, 0, 0, next => next.milliamps = 999_000)
  rickshaw.run(119, 0, 0)
  expect rickshaw.shows(97.6, within: 1.0)
  expect rickshaw.may_go(53)

  rickshaw.run(600, 20_000, 20_000)
  rickshaw.run(600, 0, 0)
  expect rickshaw.may_go(53)
}

test "one impossible current every four minutes doesn't keep a new gauge lost" {
  var rickshaw = Rickshaw.new(lead_acid(), 80)
  for _ in 0..120 {
    rickshaw.misread(1, 0, 0, next => next.milliamps = 999_000)
    rickshaw.run(239, 0, 0)
  }

  expect rickshaw.may_go(45)
}

fn Rickshaw.expect_no_bounce(edit self, seconds: Int) {
  for _ in 0..seconds {
    before = @gauge.estimate().charge
    @run(1, 0, 0)
    expect @gauge.estimate().charge <= before
  }
}

test "the needle doesn't bounce after a real overload" {
  var rickshaw = if each(true, false) {
    after_a_night(60, 0.6)
  } else {
    Rickshaw.new(lead_acid(), 60)
  }

  rickshaw.has_speedometer = false
  rickshaw.run(60, 95_000, 0)
  rickshaw.expect_no_bounce(240)
}

test "two impossible currents hold the needle, even over a short break, unless both flow in" {
  (first, second, is_held) = each(
    (95_000, 95_000, true),
    (95_000, -25_000, true),
    (-25_000, 95_000, true),
    (-25_000, -25_000, false),
  )

  var rickshaw = Rickshaw.new(lead_acid(), 60)
  rickshaw.misread(1, 0, 0, next => next.milliamps = first)
  if each(false, true) { rickshaw.switch_off(2, each(BreakKind.unknown, :parked)) }
  rickshaw.misread(1, 0, 0, next => next.milliamps = second)
  rickshaw.run(290, 0, 0)
  expect (rickshaw.gauge.estimate().phase == :lost) == is_held
}

test "an impossible current after a night is lone, whatever flowed at key-off" {
  var rickshaw = after_a_night(15, 0.995)
  at_key_off = each(999_000, 10_000)
  rickshaw.misread(1, 0, 0, next => next.milliamps = at_key_off)
  rickshaw.switch_off(28_800, :maybe_charged)
  rickshaw.misread(1, 0, 0, next => next.milliamps = 999_000)
  rickshaw.run(119, 0, 0)
  expect rickshaw.may_go(53)
}

type Impossible = Int where it > 90_000
type Seconds = Int where 1 <= it <= 300

data Blunder { milliamps: Impossible, seconds_until_next: Seconds }
type Blunders = List<Blunder> where it.size <= 5

// A current that flows in is plainly no load.
test "a lone impossible current is wild, and does the same whatever its sign" (
  is_new: Bool,
  blunders: Blunders,
) {
  var out = if is_new { Rickshaw.new(lead_acid(), 80) } else { after_a_night(15, 0.995) }
  var back = copy out
  for Blunder { milliamps, seconds_until_next } in blunders {
    out.misread(1, 0, 0, next => next.milliamps = milliamps)
    back.misread(1, 0, 0, next => next.milliamps = -milliamps)
    expect out.gauge.estimate().sensors.current == :wild
    for _ in 0..seconds_until_next {
      out.run(1, 0, 0)
      back.run(1, 0, 0)
      expect out.gauge.estimate() == back.gauge.estimate()
    }
  }
}
