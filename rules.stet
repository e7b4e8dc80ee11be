// What one reading may do to a gauge. `Estimator.update` is proved to keep each of these rules.
// They spell out their own numbers, so that a slip in the code can't change them too.

part of gauge

// One call of `Estimator.update`.
spec data Step { pack: ValidPack, before: Estimator, reading: Reading, after: Estimator }

spec fn step(pack: ValidPack, before: Estimator, reading: Reading, after: Estimator) -> Step {
  Step { pack, before, reading, after }
}

// **No plunge.** Under load, the needle falls by no more than the share of the smallest pack that
// was drawn, whatever the voltage does. With no current to go by, it falls by at most 0.25% a
// minute.
spec fn Step.has_no_plunge(self) -> Bool {
  if not @is_counted() { return @fall() * 240_000 <= @elapsed() * percent }

  // While it's steady, corrections add at most 1% a minute to what was drawn.
  (not @is_load() or @fall() <= @taken() + 1)
    and (not @is_steady() or @fall() <= @taken() + 1 + @elapsed() * 167)
}

// **No bounce.** Within five minutes of a load, the needle rises by no more than the share of the
// smallest pack that flowed in. `never_bounces` puts this together with the next two rules.
spec fn Step.has_no_bounce(self) -> Bool {
  if (@is_load() or not @is_counted()) and @fall() < 0 { return false }

  is_held = @is_steady() and @after.tracker.ms_at_rest < 300_000
  not is_held or -@fall() <= @put_in()
}

// A load or a good speed starts those five minutes. A load that's beyond the pack's limit only does
// if it isn't alone.
spec fn Step.starts_the_five_minutes(self) -> Bool {
  (earlier, now) = (@before.last_flow, Flow.of(@pack, @drawn()))
  is_alone = @drawn() > @pack.max_discharge_milliamps and earlier is :no_load
  is_worked = (@is_load() and not is_alone) or (earlier is :overload and now is :impossible)
  tracker = @after.tracker

  if @after.last_flow != now { return false }
  if is_worked or @is_moving() {
    return tracker.ms_at_rest == 0 and tracker.steady_ms == 300_000
  }

  not is_alone or tracker.steady_ms <= @before.tracker.steady_ms + @elapsed()
}

// They pass no faster than the readings' time does.
spec fn Step.waits_the_five_minutes(self) -> Bool {
  @after.tracker.ms_at_rest <= @before.tracker.ms_at_rest + @elapsed()
    and @after.tracker.steady_ms >= min(@before.tracker.steady_ms, 300_000) - @elapsed()
}

// A gauge with a believed current goes on tracking. Only a break lets its needle jump, and that
// ends when the rickshaw drives off.
spec fn Step.keeps_tracking(self) -> Bool {
  (before, after) = (@before.tracker, @after.tracker)
  has_driven_off = (@is_counted() and @is_load()) or @is_moving()

  if after.is_stale and (has_driven_off or not before.is_stale) { return false }
  before.phase is not :tracking or not @is_counted() or after.phase is :tracking
}

// **Knows less.** Without a current, both ends move outward. Without a voltage, the range widens
// unless it has met empty or full.
spec fn Step.knows_less(self) -> Bool {
  (before, after) = (@before.estimate(), @after.estimate())
  (is_empty, is_full) = (after.low == 0, after.high == full)
  has_spread = (after.low < before.low or is_empty) and (after.high > before.high or is_full)

  // A charged break doesn't wait for the voltage, so there it widens from the charger's low end.
  low_before = if @is_counted() { @before.counted_low() } else { before.low }
  has_widened = after.high - after.low > before.high - low_before or is_empty or is_full

  @elapsed() == 0
    or ((@is_counted() or has_spread) and (@after.sensors.voltage is :good or has_widened))
}

// **Counting.** Only an idle pack's good voltage can move the range further than the current does.
// Once a current is believed, nothing that a charged break gained is withheld.
spec fn Step.counts_the_current(self) -> Bool {
  if not @is_counted() { return @after.tracker.range == @counted_range() }

  is_idle = not @is_load() and @drawn() >= -(@pack.min_capacity_mah / 20)
  may_use_voltage = is_idle and @after.sensors.voltage is :good

  (may_use_voltage or @after.tracker.range == @counted_range())
    and @after.withheld == 0
    and @after.estimate().low == @after.counted_low()
}

// Once it has believed a load or a charger, no voltage lifts the high end of the count.
spec fn Step.is_not_outbid(self) -> Bool {
  is_charger = @drawn() < -@pack.current_tolerance_milliamps - 1000
  shows_use = @is_counted() and (@is_load() or is_charger)

  if @after.screen.is_unused { return @before.screen.is_unused and not shows_use }
  not @is_counted() or @after.tracker.range.high <= @counted_range().high
}

// **Cold.** Advice goes by the last good temperature.
spec fn Step.keeps_the_last_good_temperature(self) -> Bool {
  @after.screen.thermometer.last_good
    == if @after.sensors.temperature is :good {
      @reading.decicelsius
    } else {
      @before.screen.thermometer.last_good
    }
}

// **Recent use.** promises.stet shows what this comes to over a drive.
spec fn Step.learns_the_road(self) -> Bool {
  consumption.has_learned(
    @pack,
    @before.consumption,
    @after.consumption,
    @elapsed(),
    if @is_counted() { @reading.milliamps } else { none },
    @reading.meters_per_hour,
    @after.sensors.speed,
  )
}

// Where counting alone takes the range. A believed current is counted with its error, or three
// times that if another sensor has failed. In place of any other goes anything within the pack's
// limits.
spec fn Step.counted_range(self) -> Range {
  is_checked = @after.sensors.voltage is :good and @after.sensors.temperature is :good
  error = (@pack.current_tolerance_milliamps + @drawn().abs() / 50) * if is_checked { 1 } else { 3 }
  (least, most) = if @is_counted() {
    (@drawn() - error, @drawn() + error)
  } else {
    (-@pack.max_charge_milliamps, @pack.max_discharge_milliamps)
  }

  @before.tracker.range.after(@pack, least, most, @reading.elapsed_ms)
}

spec fn Step.taken(self) -> Int { share_moved(@pack, @drawn(), @elapsed()) }
spec fn Step.put_in(self) -> Int { share_moved(@pack, -@drawn(), @elapsed()) }

// Whether the needle may not jump, as while tracking and for five minutes after driving.
spec fn Step.is_steady(self) -> Bool {
  (@before.tracker.phase is :tracking and not @before.tracker.is_stale)
    or @after.tracker.steady_ms > 0
}

spec fn Step.fall(self) -> Int { @before.estimate().charge - @after.estimate().charge }
spec fn Step.elapsed(self) -> Int { Int(@reading.elapsed_ms) }
spec fn Step.drawn(self) -> Int { @reading.milliamps else 0 }
spec fn Step.is_counted(self) -> Bool { @after.sensors.current is :good }
spec fn Step.is_load(self) -> Bool { @pack.is_load(@drawn()) }

spec fn Step.is_moving(self) -> Bool {
  @after.sensors.speed is :good and (@reading.meters_per_hour else 0) >= 5000
}
