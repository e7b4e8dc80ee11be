// A static gauge stays zeroed if its description is refused. Only C can make such a one.
#include "gauge.h"
#include <stdio.h>

static gauge_Gauge gauge;
static int failures;

#define EXPECT(condition) \
  if (!(condition)) failures++, printf("FAILED: %s, of a zeroed gauge\n", #condition)

static void check_estimate(gauge_Estimate estimate) {
  EXPECT(estimate.phase == gauge_Phase_lost && estimate.agreement == gauge_Agreement_agrees);
  EXPECT(estimate.charge == 0 && estimate.low == 0 && estimate.high == gauge_full);
  gauge_Sensors sensors = estimate.sensors;
  EXPECT(sensors.current == gauge_Health_missing && sensors.voltage == gauge_Health_missing);
  EXPECT(sensors.temperature == gauge_Health_missing && sensors.speed == gauge_Health_missing);
}

static void check_knows_nothing(void) {
  check_estimate(gauge_Gauge_estimate(&gauge));
  gauge_Advice advice = gauge_Gauge_advise(&gauge, 1, 0);
  EXPECT(advice.range_meters == 0 && advice.verdict == gauge_Verdict_charge_first);
}

static void check_update(gauge_Reading reading) {
  check_estimate(gauge_Gauge_update(&gauge, &reading));
  check_knows_nothing();
}

int main(void) {
  setbuf(stdout, NULL);
  check_knows_nothing();
  check_update((gauge_Reading){
    .elapsed_ms = 1000, .milliamps = {true, 20000}, .millivolts = {true, 48000},
    .decicelsius = {true, 250}, .meters_per_hour = {true, 20000},
  });
  return failures > 0;
}
