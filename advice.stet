// Decides whether the low end of the estimate covers a distance.

must not panic

import ./charge { Level, full, percent }
import ./consumption { WhPerKm }
import ./pack { ValidPack }
import ./thermometer { Decicelsius }

// `charge_first` comes first so that a zeroed struct in C never says `go`.
pub type Verdict = charge_first | go

pub data Advice {
  verdict: Verdict,
  // The longest trip and ride home together that would get `go`.
  range_meters: Int,
  // The consumption that was planned with, before the margin.
  wh_per_km: Int,
}

// The bottom of the pack is never planned on. This is the curve's second point.
const reserve = 5 * percent

// The next trip may be heavier or steeper than the last ones.
const margin_percent = 30

pub fn decide(
  pack: ValidPack,
  low: Level,
  decicelsius: Decicelsius,
  wh_per_km: WhPerKm,
  meters: Size,
) -> Advice {
  // Both are in billionths of a microwatt-hour. A meter at 1 Wh/km takes a milliwatt-hour.
  spec needed = meters * wh_per_km * 1300 * full
  spec held = usable_energy(pack, low, decicelsius)

  claim if result.verdict is :go { needed <= held }

  // A pack is refused only when it falls short, give or take a milliamp-hour.
  claim if needed + full * pack.rest_millivolts[1] <= held { result.verdict is :go }

  claim (result.verdict is :go) == (meters <= result.range_meters)
  claim result.wh_per_km == wh_per_km

  usable_mah = max(low - reserve - locked_by_cold(decicelsius), 0) * pack.min_capacity_mah / full

  // All that's above the reserve comes out at the reserve's voltage or better.
  usable_micro_wh = usable_mah * pack.rest_millivolts[1]
  micro_wh_per_meter = wh_per_km * 10 * (100 + margin_percent)
  range_meters = usable_micro_wh / micro_wh_per_meter
  Advice {
    verdict: if meters <= range_meters { :go } else { :charge_first },
    range_meters,
    wh_per_km,
  }
}

// What the smallest pack holds at `low`, less 5% and 0.6% for each degree below 20 C. It's in
// billionths of a microwatt-hour.
pub spec fn usable_energy(pack: ValidPack, low: Level, decicelsius: Int) -> Int {
  held_back = 50_000_000 + 600_000 * max(200 - decicelsius, 0)
  max(low - held_back, 0) * pack.min_capacity_mah * pack.rest_millivolts[1]
}

// A cold pack gives out early, by 0.6% of its capacity for each degree below 20 C.
fn locked_by_cold(decicelsius: Decicelsius) -> Level {
  max(200 - decicelsius, 0) * percent * 6 / 100
}
