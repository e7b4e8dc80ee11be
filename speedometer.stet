// Catches a speed that the rickshaw can't have had. One that reads high makes the road look easy,
// so while the speedometer is in doubt, the slowest likely speed stands in for it. One that's
// stuck is given up on, or a dead sensor's zero would make the road look harder without end.

must not panic

import ./breaks { Break }
import ./pack { ValidPack, max_km_per_hour }
import ./saved { Saved }
import ./stop { wait_ms }

pub type MetersPerHour = Int where 0 <= it <= max_km_per_hour * 1000

// A parked speedometer may flicker below this.
pub const walking_meters_per_hour = 5000

// Even downhill, a rickshaw doesn't go more than this many times its usual speed.
const max_times_usual = 3

// A speed can rise by 6 km/h for a coarse sensor, and by 6 km/h more each second. It can fall at
// any rate.
const max_step = 6000
const max_gain_per_ms = 6

// A speed is stuck once it has been at odds with the motor for this long in all, without changing.
const stuck_ms = 30_000

// A rickshaw that seems to roll for this long without its motor is more likely parked.
const max_coasting_ms = 300_000

// After this long it's surely parked, since no descent lasts so long.
const parked_ms = 1_800_000

// Doubt lasts for this long after the speed has left the value that caused it.
const full_doubt_ms = 60_000

// An earlier speed stands in for a missing one for this long.
const fresh_ms = 20_000

// What the current says of the motor. A light load is up to half of what usual driving draws.
type Motor = unknown | off | light_load | heavy_load

pub type Speedometer {
  pub readonly last: MetersPerHour? = none,
  pub readonly last_age_ms: u32 = 0,
  // The time since it last showed any movement.
  standing_ms: u32 = wait_ms,
  at_odds_ms: u32 = 0,
  coasting_ms: u32 = 0,
  suspect: MetersPerHour? = none,
  doubt_ms: u32 = 0,
}

pub Speedometer is Saved

pub fn Speedometer.new() -> Speedometer { Speedometer {} }

pub fn Speedometer.is_in_doubt(self) -> Bool { @doubt_ms > 0 }

// Returns the speed to go by, if there is one.
pub fn Speedometer.add(
  edit self,
  pack: ValidPack,
  ms: u32,
  reported: Int?,
  milliamps: Int?,
) -> MetersPerHour? {
  // A speed is either believed as it is, or replaced by one that's no more than usual.
  claim if reported is some(given) and not @is_in_doubt() {
    result == given and given <= 3000 * pack.usual_km_per_hour
  } else {
    (result else 0) <= 1000 * pack.usual_km_per_hour
  }

  // One that has gained more than 6 km/h, and 6 more for each second, is never believed.
  claim if reported is some(given) and old @last is some(last) and last > 0 {
    @is_in_doubt() or given - last <= 6000 + 6 * (old @last_age_ms + ms)
  }

  previous = @last
  @pass_time(ms)
  @judge(pack, ms, reported, milliamps)
  @speed_to_go_by(pack, possible_speed(reported), previous)
}

pub fn Speedometer.resume(edit self, off: Break) { @pass_time(off.ms()) }

pub fn Speedometer.pass_time(edit self, ms: u32) {
  @last_age_ms = @last_age_ms.saturating_add(ms)
  @standing_ms = @standing_ms.saturating_add(ms)
}

// Decides whether a speed is in doubt. Call `pass_time` with the same `ms` first.
pub fn Speedometer.judge(edit self, pack: ValidPack, ms: u32, reported: Int?, milliamps: Int?) {
  speed = possible_speed(reported) else {
    if reported is not none { @doubt_ms = full_doubt_ms }
    return
  }

  motor = Motor.of(pack, milliamps)
  @compare_with_motor(speed, motor, ms)
  if speed > @fastest_likely(pack, motor) {
    // A spike doesn't let off a speed that's stuck. It only becomes the suspect if it stays.
    (@doubt_ms, @suspect) = (full_doubt_ms, @suspect else speed)
  } else if @contradicts_motor(speed) or (@suspect is not none and @last == speed) {
    (@doubt_ms, @suspect) = (full_doubt_ms, speed)
  } else if @suspect != speed {
    @suspect = none
    @doubt_ms = @doubt_ms.saturating_sub(ms)
  }

  (@last, @last_age_ms) = (speed, 0)
}

// Takes the speed that has just been judged, and the one before it.
fn Speedometer.speed_to_go_by(
  self,
  pack: ValidPack,
  now: MetersPerHour?,
  previous: MetersPerHour?,
) -> MetersPerHour? {
  usual = pack.usual_km_per_hour * 1000
  speed = now else {
    if @last_age_ms > fresh_ms { return none }
    return min(try previous, usual)
  }

  if not @is_in_doubt() { return speed }
  if @coasting_ms >= parked_ms { return none }

  before = previous else speed
  is_stuck = speed == before and @suspect == speed
  if not is_stuck { return min(min(speed, before), usual) }

  // A stuck speed says nothing about how fast the rickshaw goes, only that it may be moving.
  if speed >= walking_meters_per_hour { usual } else { none }
}

fn possible_speed(reported: Int?) -> MetersPerHour? { MetersPerHour.of(try reported) }

fn Motor.of(pack: ValidPack, milliamps: Int?) -> Motor {
  current = milliamps else return :unknown
  if not pack.is_load(current) { return :off }
  if current <= pack.usual_milliamps() / 2 { :light_load } else { :heavy_load }
}

fn Speedometer.fastest_likely(self, pack: ValidPack, motor: Motor) -> Int {
  usual = pack.usual_km_per_hour * 1000
  top = usual * max_times_usual
  last = @last else return top

  // Many speedometers read zero until the rickshaw is well under way.
  from = if last == 0 and motor is not :off { usual } else { last }
  min(from + max_step + Int(@last_age_ms) * max_gain_per_ms, top)
}

fn Speedometer.compare_with_motor(edit self, speed: MetersPerHour, motor: Motor, ms: u32) {
  if speed > 0 { @standing_ms = 0 }
  if @last != speed {
    @at_odds_ms = 0
  } else if @is_at_odds(speed, motor) {
    @at_odds_ms = @at_odds_ms.saturating_add(ms)
  }

  if speed > 0 and motor is :off { @coasting_ms = @coasting_ms.saturating_add(ms) }
  if motor is :light_load | :heavy_load { @coasting_ms = 0 }
}

fn Speedometer.is_at_odds(self, speed: MetersPerHour, motor: Motor) -> Bool {
  match motor {
    :unknown => false
    :off => speed > 0
    // At a stop in traffic, a light load is more likely fans than a motor.
    :light_load => speed == 0 and @standing_ms >= wait_ms
    :heavy_load => speed == 0
  }
}

fn Speedometer.contradicts_motor(self, speed: MetersPerHour) -> Bool {
  @at_odds_ms >= stuck_ms or (speed > 0 and @coasting_ms >= max_coasting_ms)
}
