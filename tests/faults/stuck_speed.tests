// A stuck speedometer has to be found out, even in stop-and-go traffic, where it's never at odds
// with the motor for long at a time.

import ../../gauge { Gauge }
import ../../samples { lead_acid, reading }
import ../../sensors { Reading }
import ../rickshaw { Rickshaw, parked }
import ../steady { driven, gauge_for, hold, in_percents }

// Drives at 30 A and 20 km/h and stands, by turns, for two hours. That takes 74 Wh/km.
fn after_traffic(turn_seconds: Int, stuck_meters_per_hour: Int?) -> Rickshaw {
  var rickshaw = Rickshaw { ..parked(lead_acid(), 90), stuck_meters_per_hour }
  for second in 0..7200 {
    if second / turn_seconds % 2 == 0 {
      rickshaw.run(1, 30_000, 20_000)
    } else {
      rickshaw.run(1, 0, 0)
    }

    if stuck_meters_per_hour is none { expect rickshaw.gauge.estimate().sensors.speed == :good }
  }

  rickshaw
}

test "a stuck speed is found out, and the plan is what the road took" {
  rickshaw = after_traffic(each(25, 10), each(20_000, 0))
  expect rickshaw.gauge.estimate().sensors.speed == :wild
  expect 70 <= rickshaw.plan() <= 80 and rickshaw.may_go(18) and not rickshaw.may_go(22)
}

test "a healthy speed is believed in stop-and-go traffic" {
  expect after_traffic(each(25, 10), none).plan() == 74
}

test "a speedometer that's dead in traffic doesn't cost the next day's fares" {
  var rickshaw = after_traffic(25, 0)
  rickshaw.run(3600, 20_000, 20_000)
  rickshaw.switch_off(28_800, :charged)
  rickshaw.share = 0.995
  rickshaw.run(10, 0, 0)
  expect rickshaw.may_go(50)
}

type Speed = Int where 0 <= it <= 60_000
type Seconds = Int where 1 <= it <= 40

data Turn { pulling_seconds: Seconds, standing_seconds: Seconds }
type Turns = List<Turn> where 1 <= it.size <= 6

test "in any traffic, a stuck speed is wild once the motor has contradicted it for 30 seconds" (
  stuck: Speed?,
  turns: Turns,
) {
  speed = stuck else 0
  var rickshaw = Rickshaw { ..parked(lead_acid(), 90), stuck_meters_per_hour: speed }
  rickshaw.run(1, 30_000, 20_000)

  var seconds_at_odds = 0
  for count in 0..40 {
    turn = turns[count % turns.size]
    rickshaw.run(turn.pulling_seconds, 30_000, 20_000)
    rickshaw.run(turn.standing_seconds, 0, 0)
    seconds_at_odds += if speed == 0 { turn.pulling_seconds } else { turn.standing_seconds }
    if seconds_at_odds >= 30 { expect rickshaw.gauge.estimate().sensors.speed == :wild }
  }
}

test "a speed that's stuck or wandering while parked adds no range, then or on driving off" {
  var gauge = driven(20_000, 20_000)
  wander = each(0, 500)
  for second in 0..3600 {
    meters_per_hour = 25_000 + second % 2 * wander
    _ = gauge.update(Reading { ..reading(0, 48_930), meters_per_hour })
    expect gauge.advise(0, 0).wh_per_km == 73
  }

  expect gauge.estimate().sensors.speed == :wild
  _ = hold(edit gauge, Reading { ..reading(0, 48_930), meters_per_hour: 0 }, 60)
  off = hold(edit gauge, Reading { ..reading(30_000, 48_030), meters_per_hour: 20_000 }, 10)
  expect off.sensors.speed == :good and gauge.advise(0, 0).wh_per_km == 73
}

test "a speed that's stuck doesn't keep a parked gauge lost" {
  var gauge = Gauge.new(lead_acid())
  (meters_per_hour, seconds) = each((2000, 4), (25_000, 335))
  expect in_percents(hold(edit gauge, Reading { ..reading(0, 49_000), meters_per_hour }, seconds)).1
    == 60
}

test "a speedometer that has died at zero doesn't make the gauge refuse every fare" {
  gauge = driven(0, 0)
  expect gauge.estimate().sensors.speed == :wild
  expect gauge.advise(0, 0).wh_per_km == 73 and gauge.advise(15_000, 5000).verdict == :go
}

type PossibleSpeed = Int where 0 <= it <= 120_000

// Returns the plan after some minutes of drawing 20 A, with a 40-second stop in every two minutes.
fn plan_after(minutes: Int, meters_per_hour: PossibleSpeed?) -> Int {
  var gauge = gauge_for(1000)
  for second in 0..minutes * 60 {
    milliamps = if second % 120 < 80 { 20_000 + second % 2 } else { 300 }
    _ = gauge.update(Reading { elapsed_ms: 1000, milliamps, meters_per_hour })
  }

  gauge.advise(0, 0).wh_per_km
}

test "once a speed is found to be stuck, it's no worse than having none" (stuck: PossibleSpeed) {
  expect plan_after(120, stuck) <= max(plan_after(120, none), plan_after(2, stuck))
}

// README.md gives this as a limit.
test "short loads in a long wait make a true speed of zero wild, until the rickshaw drives on" {
  var rickshaw = parked(lead_acid(), 90)
  rickshaw.run(600, 20_000, 20_000)
  for count in 1..=40 {
    rickshaw.run(200, 0, 0)
    rickshaw.run(1, 6000, 0)
    expect rickshaw.gauge.estimate().sensors.speed == if count <= 30 { :good } else { :wild }
  }

  expect rickshaw.plan() == 51 and rickshaw.may_go(48)
  rickshaw.run(61, 20_000, 20_000)
  expect rickshaw.gauge.estimate().sensors.speed == :good
}
