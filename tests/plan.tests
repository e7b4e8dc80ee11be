// The planned Wh/km has to follow what the road really takes, in any traffic.

import ../pack { Pack }
import ../samples { lead_acid }
import ../sensors { Reading }
import ./rickshaw { Rickshaw, parked, rest_millivolts }

// Crawls for 8 km, with lights and fans that stay on.
fn Rickshaw.jam(edit self, standing_milliamps: Int) {
  for _ in 0..120 {
    @run(20, 20_000, 12_000)
    @run(100, standing_milliamps, 0)
  }
}

test "what a jam's stops draw is in the plan" {
  var rickshaw = parked(lead_acid(), 90)
  rickshaw.jam(4000)
  expect rickshaw.plan() >= 135 and rickshaw.gauge.advise(15_000, 5000).verdict == :charge_first
}

test "what a jam's stops draw is in the plan even with no speedometer" {
  var rickshaw = Rickshaw { ..Rickshaw.new(lead_acid(), 90), has_speedometer: false }
  rickshaw.run(1200, 0, 0)
  rickshaw.jam(4000)
  expect rickshaw.plan() >= 90
}

test "what a jam's stops draw is in the plan even when the lights and fans come to a load" {
  var rickshaw = parked(Pack { ..lead_acid(), min_capacity_mah: 70_000 }, 90)
  rickshaw.jam(4000)
  expect rickshaw.plan() >= 135 and rickshaw.gauge.advise(10_000, 5000).verdict == :charge_first

  // A wait with them still on doesn't wear that down.
  rickshaw.run(3600, 4000, 0)
  expect 135 <= rickshaw.plan() <= 150
}

test "what an hour's wait draws isn't in the plan" {
  var rickshaw = parked(lead_acid(), 90)
  rickshaw.run(600, 20_000, 20_000)
  rickshaw.run(3600, 4000, 0)
  rickshaw.run(60, 20_000, 20_000)
  expect rickshaw.plan() <= 53
}

test "a large pack's cruise is driving" {
  pack = Pack {
    ..lead_acid(),
    min_capacity_mah: 300_000,
    max_capacity_mah: 330_000,
    usual_wh_per_km: 25,
  }

  var rickshaw = parked(pack, 90)
  rickshaw.run(7200, 14_500, 10_000)
  expect rickshaw.plan() >= 70 and rickshaw.gauge.estimate().sensors.speed == :good
  expect rickshaw.gauge.advise(180_000, 0).verdict == :charge_first
}

test "a large pack's jam and wait are like any other's" {
  var large = parked(Pack { ..pack_of(300), usual_wh_per_km: 25 }, 90)
  large.jam(4000)
  planned = large.plan()
  large.run(3600, 4000, 0)
  large.run(1, 20_000, 12_000)
  expect planned >= 135
    and large.plan() == planned
    and large.gauge.estimate().sensors.speed == :good
}

// Returns the plan after a minute's drive, whatever `stop` does, and a second more of driving.
fn plan_around(stop: fn(edit Rickshaw)) -> Int {
  var rickshaw = parked(lead_acid(), 90)
  rickshaw.run(60, 20_000, 20_000)
  stop(edit rickshaw)
  rickshaw.run(1, 20_000, 12_000)
  rickshaw.plan()
}

test "a stop becomes a wait at five minutes" {
  expect plan_around(rickshaw => rickshaw.run(299, 4000, 0)) == 54
  expect plan_around(rickshaw => rickshaw.run(300, 4000, 0)) == 51
}

test "rolling on with no load ends a stop" {
  plan = plan_around(rickshaw => {
    rickshaw.run(290, 4000, 0)
    rickshaw.run(10, 4000, 6000)
    rickshaw.run(290, 4000, 0)
  })

  expect plan == 57
}

test "a horn, a flickering speed or a gap doesn't cut a wait into stops" {
  between = each("horn", "flicker", "gap")
  plan = plan_around(
    rickshaw => for _ in 0..10 {
      rickshaw.run(200, 4000, 0)
      match between {
        "horn" => rickshaw.run(1, 6000, 0)
        "flicker" => rickshaw.run(20, 4000, 3000)
        else => _ = rickshaw.gauge.update(Reading { elapsed_ms: 100_000 })
      }
    }
  )

  expect plan == 51
}

test "a jam is still planned for when a lost speed comes back" {
  var rickshaw = parked(lead_acid(), 90)
  rickshaw.jam(4000)
  planned = rickshaw.plan()
  rickshaw.has_speedometer = false
  rickshaw.run(1200, 20_000, 20_000)
  rickshaw.has_speedometer = true
  rickshaw.run(1, 20_000, 12_000)
  expect rickshaw.plan() == planned
}

type DrivingSeconds = Int where 1 <= it <= 120
type DrivingMilliamps = Int where 4501 <= it <= 40_000
type Speed = Int where 1000 <= it <= 30_000
type StandingSeconds = Int where 1 <= it <= 600
type SmallMilliamps = Int where 0 <= it <= 4500

// A stop, and the driving that follows it.
data Spell {
  standing_seconds: StandingSeconds,
  standing_milliamps: SmallMilliamps,
  seconds: DrivingSeconds,
  milliamps: DrivingMilliamps,
  meters_per_hour: Speed,
}

type AmpHours = Int where 90 <= it <= 2000

fn pack_of(amp_hours: AmpHours) -> Pack {
  Pack { ..lead_acid(), min_capacity_mah: amp_hours * 1000, max_capacity_mah: amp_hours * 1000 }
}

type Spells = List<Spell> where it.size <= 12

// The rule in plain words: the higher of two averages that fade over 5 and 25 km.
data Road { recent: F64, longer: F64 }

fn Road.add(edit self, wh: F64, km: F64) {
  @recent += (wh - @recent * km) / 5.0
  @longer += (wh - @longer * km) / 25.0
}

fn Rickshaw.wh(self, seconds: Int, milliamps: Int) -> F64 {
  F64(seconds * milliamps) * rest_millivolts(@pack, @share) / 3.6e9
}

// Drives the spells, and returns how far the plan ends up from the rule's, as a share of that.
// Each short stop draws `more_milliamps` too.
fn plan_error(pack: Pack, has_speedometer: Bool, spells: [Spell], more_milliamps: Int = 0) -> F64 {
  usual = F64(pack.usual_wh_per_km)
  var rickshaw = Rickshaw { ..Rickshaw.new(pack, 90), has_speedometer }
  var road = Road { recent: usual, longer: usual }

  // Until it has found the pack, the gauge values charge at the reserve's voltage.
  rickshaw.run(4, 0, 0)
  for at, spell in spells {
    is_short = at > 0 and spell.standing_seconds < 300
    standing_milliamps = spell.standing_milliamps + if is_short { more_milliamps } else { 0 }
    rickshaw.run(spell.standing_seconds, standing_milliamps, 0)
    if is_short {
      road.add(rickshaw.wh(spell.standing_seconds, standing_milliamps), 0.0)
    }

    speed = if has_speedometer { spell.meters_per_hour + 50 } else { pack.usual_km_per_hour * 1000 }
    for _ in 0..spell.seconds {
      rickshaw.run(1, spell.milliamps, spell.meters_per_hour)
      road.add(rickshaw.wh(1, spell.milliamps), F64(speed) / 3.6e6)
    }
  }

  // The plan is rounded up to a whole number.
  expected = max(max(road.recent, road.longer), usual * 0.75)
  plan = F64(rickshaw.plan())
  (expected.clamp(plan - 1.0, plan) - expected) / expected
}

test "the plan is what any traffic took, with its short stops and without its waits" (
  spells: Spells,
  has_speedometer: Bool,
  amp_hours: AmpHours,
) {
  expect plan_error(lead_acid(), has_speedometer, spells).abs() < 0.01
  expect plan_error(pack_of(amp_hours), has_speedometer, spells).abs() < 0.01
}

// A stop then draws up to half of the 20.6 A that usual driving does. More than that with a speed
// of zero has to be taken for a dead speedometer.
type FanMilliamps = Int where 0 <= it <= 5800

test "with a speedometer, the plan is never under what traffic took, though its stops draw a load" (
  spells: Spells,
  more_milliamps: FanMilliamps,
) {
  expect plan_error(lead_acid(), true, spells, more_milliamps) > -0.01
}
