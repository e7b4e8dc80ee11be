// Catches a temperature that the pack can't have had. A pack is too heavy to warm or cool quickly.

must not panic

import ./breaks { Break }
import ./saved { Saved }

pub type Decicelsius = Int where -400 <= it <= 850

// A temperature can change by 3 C, and by a tenth of a degree more each second.
const max_step = 30
const ms_per_decicelsius = 1000

// A thermometer that jumps about will often land within that by chance, so after a jump it has to
// hold still for this many readings.
const doubted_per_jump = 5

pub type Thermometer {
  pub readonly last_good: Decicelsius? = none,
  last_good_age_ms: u32 = 0,
  // The latest temperature in range, even if it wasn't believed.
  latest: Decicelsius? = none,
  doubted_readings: u8 = 0,
  // No temperature in range has come since a break.
  is_waking: Bool = false,
}

pub Thermometer is Saved { skip is_waking }  // `resume` sets that.

pub fn Thermometer.new() -> Thermometer { Thermometer {} }

// Returns the temperature if it's believed.
pub fn Thermometer.add(edit self, ms: u32, reported: Int?) -> Decicelsius? {
  @last_good_age_ms = @last_good_age_ms.saturating_add(ms)
  decicelsius = try Decicelsius.of(try reported)
  previous = replace(edit @latest, decicelsius)
  var has_jumped = is_jump(previous, decicelsius, ms)

  // Over a break it may change by any amount, and the last good one is then too old to go by.
  if replace(edit @is_waking, false) and has_jumped {
    (has_jumped, @last_good_age_ms) = (false, u32.max_value())
  }

  @doubted_readings = if has_jumped {
    doubted_per_jump
  } else {
    @doubted_readings.saturating_sub(1)
  }

  if @doubted_readings > 0 or is_jump(@last_good, decicelsius, @last_good_age_ms) { return none }

  @last_good = decicelsius
  @last_good_age_ms = 0
  decicelsius
}

pub fn Thermometer.resume(edit self, off: Break) {
  @last_good_age_ms = @last_good_age_ms.saturating_add(off.ms())
  @is_waking = true
}

fn is_jump(from: Decicelsius?, to: Decicelsius, ms: u32) -> Bool {
  from is some(earlier) and (to - earlier).abs() > max_step + Int(ms) / ms_per_decicelsius
}
