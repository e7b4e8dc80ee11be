import ./pack { Pack }
import ./samples { lead_acid, nearest_percent, reading }
import ./sensors { Reading, Screen }

fn Voltmeter.read(edit self, next: Reading) -> Fix? {
  var screen = Screen.new(lead_acid())
  @add(lead_acid(), screen.check(lead_acid(), next, low: 0))
}

fn rested() -> Voltmeter {
  Voltmeter { strain: Strain { out_milliamps: 0.0, in_milliamps: 0.0 } }
}

// The ends of the range and the likely level, to the nearest percent.
fn percents_of(fix: Fix?) -> (Int, Int, Int)? {
  :within(range, likely) = try fix else return none
  (nearest_percent(range.low), nearest_percent(likely), nearest_percent(range.high))
}

test "a fix is the average of four idle readings" {
  var voltmeter = rested()
  for millivolts in [48_200, 48_800, 48_600] {
    expect voltmeter.read(reading(0, millivolts)) is none
  }

  expect percents_of(voltmeter.read(reading(0, 48_400))) == (47, 50, 53)
}

test "a load, a charger, a wild reading or a long gap starts the average again" {
  var voltmeter = rested()
  interruption = each(
    reading(30_000, 47_000),
    Reading { elapsed_ms: 1000, milliamps: 30_000 },
    reading(-9000, 49_000),
    reading(0, 0),
    Reading { elapsed_ms: 20_000 },
  )
  for _ in 0..10 {
    for _ in 0..3 { expect voltmeter.read(reading(0, 48_500)) is none }
    expect voltmeter.read(interruption) is none
  }
}

test "a short gap widens the fix by what may have flowed in it" {
  // With no slow sag, the gap leaves nothing else to allow for.
  pack = Pack { ..lead_acid(), slow_micro_ohms: 0 }
  var screen = Screen.new(pack), whole = rested(), broken = rested()
  idle = screen.check(pack, reading(0, 48_500), low: 0)
  for _ in 0..3 {
    expect whole.add(pack, idle) is none and broken.add(pack, idle) is none
  }

  expect broken.add(pack, screen.check(pack, Reading { elapsed_ms: 9000 }, low: 0)) is none

  // Nine seconds at 90 A is a quarter of a percent.
  some(:within(range, likely)) = whole.add(pack, idle) else panic("four readings make a fix")
  widened = Range { low: range.low - percent / 4, high: range.high + percent / 4 }
  expect broken.add(pack, idle) == :within(widened, likely)
}

test "a fix is vague at first and after a gap, since the pack may have just been worked" {
  var voltmeter = Voltmeter.new(lead_acid())
  if each(false, true) {
    voltmeter = rested()
    _ = voltmeter.read(Reading { elapsed_ms: 3_600_000 })
  }

  for _ in 0..3 { _ = voltmeter.read(reading(0, 48_500)) }
  expect percents_of(voltmeter.read(reading(0, 48_500))) == (35, 50, 100)
}

test "a charger's float voltage isn't taken for a charge" {
  var voltmeter = rested()
  for _ in 0..3 { _ = voltmeter.read(reading(-1000, 55_000)) }
  expect voltmeter.read(reading(-1000, 55_000)) == :above_curve
}
