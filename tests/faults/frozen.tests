// A current and a voltage that both stay the same are frozen, but only if the rickshaw has really
// been driven.

import ../../samples { lead_acid, reading }
import ../../sensors { Reading }
import ../rickshaw { Rickshaw }
import ../steady { IntervalMs, gauge_for, rested_at }

// Its current and voltage are true, and never flicker.
fn parked_steadily() -> Rickshaw {
  var rickshaw = Rickshaw {
    ..Rickshaw.new(lead_acid(), 80),
    stuck_milliamps: 0,
    stuck_millivolts: 50_000,
  }

  rickshaw.run(1200, 0, 0)
  rickshaw
}

// Stands with this speed reported, and expects the current and the voltage to be believed.
fn Rickshaw.report_speed(edit self, seconds: Int, meters_per_hour: Int?) {
  for _ in 0..seconds {
    @misread(1, 0, 0, next => next.meters_per_hour = meters_per_hour)
    expect @has_pair(:good)
  }
}

test "ten false speeds at a stand don't cost a fare" {
  var rickshaw = parked_steadily()
  speed = each(999_000, 8000)
  for _ in 0..10 {
    rickshaw.report_speed(59, 0)
    rickshaw.report_speed(1, speed)
  }

  rickshaw.report_speed(3600, 0)
  expect rickshaw.may_go(45)
}

test "six minutes of real driving show a freeze" {
  var rickshaw = parked_steadily()
  rickshaw.run(360, 20_000, 20_000)
  expect rickshaw.has_pair(:wild)
}

// README.md gives this as a limit.
test "six minutes of a likely speed that changes while parked are taken for a freeze" {
  var rickshaw = parked_steadily()
  rickshaw.run(360, 0, 7000)
  expect rickshaw.has_pair(:wild)

  rickshaw.run(3600, 0, 0)
  expect rickshaw.gauge.estimate().phase == :lost and not rickshaw.may_go(1)
}

test "a speed that changes below walking pace while parked isn't taken for a freeze" {
  var rickshaw = parked_steadily()
  for second in 0..360 { rickshaw.report_speed(1, 3000 + second % 2 * 100) }
  rickshaw.report_speed(3600, 0)
  expect rickshaw.may_go(45)
}

type Speed = Int where 0 <= it <= 130_000
type TooFast = Int where 60_000 < it <= 1_000_000
type Seconds = Int where 1 <= it <= 90
type Seed = Int where 0 <= it <= 1000

type FalseSpeed =
  // One reading, which may be followed by some with no speed.
  | blip(Speed, Seconds?)
  // Over three times the usual speed, and changing.
  | too_fast(TooFast, Seconds)
  // A speed that the rickshaw could have, but never for two readings in a row.
  | erratic(Seed, Seconds)

data Episode { speed: FalseSpeed, standing_seconds: Seconds }
type Episodes = List<Episode> where 1 <= it.size <= 4

test "no number of wild speeds and blips makes steady sensors look frozen" (episodes: Episodes) {
  var rickshaw = parked_steadily()
  for count in 0..400 {
    Episode { speed, standing_seconds } = episodes[count % episodes.size]
    match speed {
      :blip(value, silent_seconds) => {
        rickshaw.report_speed(1, value)
        rickshaw.report_speed(silent_seconds else 0, none)
      }
      :too_fast(value, seconds) => for second in 0..seconds {
        rickshaw.report_speed(1, value + second)
      }
      :erratic(seed, seconds) => for second in 0..seconds {
        rickshaw.report_speed(1, [45_000, 30_000, 15_000][second % 3] + seed)
      }
    }

    rickshaw.report_speed(standing_seconds, 0)
  }
}

type Cruise = Int where 5000 <= it <= 30_000
type PullSeconds = Int where 5 <= it <= 30
type Period = Int where 1 <= it <= 2

// Forgiving too much is the worse fault.
test "a freeze shows within ten minutes of pulling in any traffic, even at one exact speed" (
  cruise: Cruise,
  is_exact: Bool,
  pulling_seconds: PullSeconds,
  standing_seconds: Seconds,
  seconds_between_speeds: Period,
) {
  var rickshaw = parked_steadily()
  for _ in 0..600 / pulling_seconds {
    for second in 0..pulling_seconds + standing_seconds + 1 {
      is_moving = second < pulling_seconds
      (milliamps, speed) = if is_moving { (10_000, cruise) } else { (0, 0) }
      rickshaw.misread(1, milliamps, speed, next => {
        if is_exact { next.meters_per_hour = speed }
        if second % seconds_between_speeds != 0 { next.meters_per_hour = none }
      })
    }
  }

  expect rickshaw.has_pair(:wild)
}

test "a current and a voltage that freeze together aren't believed through hours of driving" {
  var gauge = rested_at(lead_acid(), 49_000)
  for second in 0..4 * 3600 {
    // It stops for 20 seconds in every two minutes.
    meters_per_hour = (second % 120 - 19).clamp(0, 15) * (1400 + second % 3)
    _ = gauge.update(Reading { ..reading(300, 49_000), meters_per_hour })
  }

  expect gauge.estimate().sensors.current == :wild and gauge.estimate().sensors.voltage == :wild
  expect gauge.advise(1000, 0).verdict == :charge_first
}

type Milliamps = Int where -20_000 <= it <= 90_000
type TopSpeed = Int where 10_000 <= it <= 40_000

// Traffic that stops for 20 seconds in every two minutes, as a speedometer in whole km/h shows it.
fn speed_in_traffic(top: TopSpeed, second: Int) -> Int {
  speed = (second % 120 - 19).clamp(0, 15) * (top + second / 10 % 2 * 1000) / 15
  speed / 1000 * 1000
}

test "a current that's stuck at any value is doubted within ten minutes of driving" (
  milliamps: Milliamps,
  top: TopSpeed,
  interval: IntervalMs,
  has_voltage: Bool,
) {
  var gauge = gauge_for(interval)
  for count in 0..900_000 / interval {
    second = count * interval / 1000
    stuck = Reading {
      ..reading(milliamps, 0),
      elapsed_ms: u32(interval),
      millivolts: if has_voltage { 49_000 } else { none },
      meters_per_hour: speed_in_traffic(top, second),
    }

    sensors = gauge.update(stuck).sensors
    if second >= 600 { expect sensors.current == :wild }
  }
}
