// In stop-and-go traffic, a stuck speedometer is never at odds with the motor for long at a time.

import ../../samples { lead_acid }
import ../rickshaw { Rickshaw, parked }

// Drives at 30 A and 20 km/h and stands, by turns, for two hours. That takes 74 Wh/km.
fn after_traffic(turn_seconds: Int, stuck_meters_per_hour: Int?) -> Rickshaw {
  var rickshaw = Rickshaw { ..parked(lead_acid(), 90), stuck_meters_per_hour }
  for second in 0..7200 {
    if second / turn_seconds % 2 == 0 {
      rickshaw.run(1, 30_000, 20_000)
    } else {
      rickshaw.run(1, 0, 0)
    }

    if stuck_meters_per_hour is none { expect rickshaw.gauge.estimate().sensors.speed == :good }
  }

  rickshaw
}

test "a stuck speed is found out, and the plan is what the road took" {
  rickshaw = after_traffic(each(25, 10), each(20_000, 0))
  expect rickshaw.gauge.estimate().sensors.speed == :wild
  expect 70 <= rickshaw.plan() <= 80 and rickshaw.may_go(18) and not rickshaw.may_go(22)
}

test "a healthy one is believed" { expect after_traffic(each(25, 10), none).plan() == 74 }

test "a dead one doesn't cost the next day's fares" {
  var rickshaw = after_traffic(25, 0)
  rickshaw.run(3600, 20_000, 20_000)
  rickshaw.switch_off(28_800, :charged)
  rickshaw.share = 0.995
  rickshaw.run(10, 0, 0)
  expect rickshaw.may_go(50)
}

type Speed = Int where 0 <= it <= 60_000
type Seconds = Int where 1 <= it <= 40

data Turn { pulling_seconds: Seconds, standing_seconds: Seconds }
type Turns = List<Turn> where 1 <= it.size <= 6

test "in any traffic, a stuck speed is wild once the motor has contradicted it for 30 seconds" (
  stuck: Speed?,
  turns: Turns,
) {
  speed = stuck else 0
  var rickshaw = Rickshaw { ..parked(lead_acid(), 90), stuck_meters_per_hour: speed }
  rickshaw.run(1, 30_000, 20_000)

  var seconds_at_odds = 0
  for count in 0..40 {
    turn = turns[count % turns.size]
    rickshaw.run(turn.pulling_seconds, 30_000, 20_000)
    rickshaw.run(turn.standing_seconds, 0, 0)
    seconds_at_odds += if speed == 0 { turn.pulling_seconds } else { turn.standing_seconds }
    if seconds_at_odds >= 30 { expect rickshaw.gauge.estimate().sensors.speed == :wild }
  }
}
