// Gauges that are given readings as they're written, with no pack behind them.

import ../gauge { Estimate, Gauge }
import ../pack { Pack }
import ../samples { lead_acid, nearest_percent, reading }
import ../sensors { Reading }

// Gives the gauge the same reading for some seconds, and returns its estimate.
pub fn hold(edit gauge: Gauge, steady: Reading, seconds: Int) -> Estimate {
  for _ in 0..seconds { _ = gauge.update(steady) }
  gauge.estimate()
}

pub fn rested_at(pack: Pack, millivolts: Int) -> Gauge {
  var gauge = Gauge.new(pack)
  _ = hold(edit gauge, reading(0, millivolts), 1800)
  gauge
}

// Rests at 80% and then draws 30 A for forty minutes, with speeds that take turns.
pub fn driven(even_speed: Int?, odd_speed: Int?) -> Gauge {
  var gauge = Gauge.new(lead_acid())
  _ = hold(edit gauge, Reading { ..reading(0, 50_000), meters_per_hour: 0 }, 1200)
  for second in 0..2400 {
    meters_per_hour = if second % 2 == 0 { even_speed } else { odd_speed }
    _ = gauge.update(Reading { ..reading(30_000, 49_100 - second * 4 / 9), meters_per_hour })
  }

  gauge
}

// The low end, the needle and the high end, to the nearest percent.
pub fn in_percents(estimate: Estimate) -> (Int, Int, Int) {
  (nearest_percent(estimate.low), nearest_percent(estimate.charge), nearest_percent(estimate.high))
}

pub type IntervalMs = Int where 100 <= it <= 10_000

pub fn gauge_for(reading_interval_ms: IntervalMs) -> Gauge {
  Gauge.new(Pack { ..lead_acid(), reading_interval_ms })
}
