// A static gauge stays zeroed if its description is refused. Only C can make such a one.
#include "battery.h"
#include <stdio.h>
#include <string.h>

static gauge_Gauge gauge;
static int failures;

#define EXPECT(condition) \
  if (!(condition)) failures++, printf("FAILED: %s, of a zeroed gauge\n", #condition)

static void check_estimate(gauge_Estimate estimate) {
  EXPECT(estimate.phase == gauge_Phase_lost && estimate.agreement == gauge_Agreement_agrees);
  EXPECT(estimate.charge == 0 && estimate.low == 0 && estimate.high == gauge_full);
  gauge_Sensors sensors = estimate.sensors;
  EXPECT(sensors.current == gauge_Health_missing && sensors.voltage == gauge_Health_missing);
  EXPECT(sensors.temperature == gauge_Health_missing && sensors.speed == gauge_Health_missing);
}

static void check_knows_nothing(void) {
  check_estimate(gauge_Gauge_estimate(&gauge));
  gauge_Advice advice = gauge_Gauge_advise(&gauge, 1, 0);
  EXPECT(advice.range_meters == 0 && advice.verdict == gauge_Verdict_charge_first);
}

static void check_update(gauge_Reading reading) {
  check_estimate(gauge_Gauge_update(&gauge, &reading));
  check_knows_nothing();
}

// Returns nothing, an extreme or a value that a healthy sensor might give.
static gauge_IntOrNone any_value(uint64_t *seed, double low, double high) {
  const gauge_IntOrNone values[] = {
    {false, 0}, {true, 0}, {true, INT64_MIN}, {true, INT64_MAX}, {true, (int64_t)uniform(seed, low, high)},
  };
  int pick = (int)uniform(seed, 0, 10);
  return values[pick < 4 ? pick : 4];
}

static void check_any_calls(void) {
  static const gauge_Gauge zeroed;
  const uint32_t extremes[] = {0, 1, 1000, UINT32_MAX};
  uint64_t seed = 1;
  for (int i = 0; i < 100000 && failures == 0; i++) {
    gauge_Reading reading = {.elapsed_ms = extremes[i % 4]};
    reading.milliamps = any_value(&seed, -30000, 90000);
    reading.millivolts = any_value(&seed, 0, 60000);
    reading.decicelsius = any_value(&seed, -400, 850);
    reading.meters_per_hour = any_value(&seed, 0, 60000);
    check_update(reading);

    uint32_t trip = extremes[i / 4 % 4], home = extremes[i / 16 % 4];
    gauge_Advice advice = gauge_Gauge_advise(&gauge, trip, home);
    EXPECT(advice.range_meters == 0 && (advice.verdict == gauge_Verdict_go) == (trip == 0 && home == 0));
    EXPECT(memcmp(&gauge, &zeroed, sizeof gauge) == 0);
  }

  gauge_drop_Gauge(&gauge);
}

int main(void) {
  setbuf(stdout, NULL);
  check_knows_nothing();
  check_update((gauge_Reading){
    .elapsed_ms = 1000, .milliamps = {true, 20000}, .millivolts = {true, 48000},
    .decicelsius = {true, 250}, .meters_per_hour = {true, 20000},
  });
  check_any_calls();
  return failures > 0;
}
