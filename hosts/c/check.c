// Simulates many working days on each pack, and fails if the gauge lets a driver down.
#include "day.h"
#include <math.h>
#include <stdio.h>

#ifndef DAYS
#define DAYS 100
#endif

static int failures;

#define EXPECT(condition) \
  if (!(condition)) failures++, printf("FAILED: %s, on %s day %d\n", #condition, kind->name, seed)

static void check_day(const Kind *kind, int seed, Outcome day) {
  EXPECT(day.times_short == 0);
  EXPECT(day.worst_overclaim <= 0);
  EXPECT(day.worst_underclaim <= 0);
  EXPECT(day.worst_plunge < 0.5);
  EXPECT(day.worst_bounce < 0.01);
}

static void add(Outcome *total, Outcome day) {
  total->fares += day.fares;
  total->charging_stops += day.charging_stops;
  total->times_short += day.times_short;
  total->needless_refusals += day.needless_refusals;
  total->worst_overclaim = fmax(total->worst_overclaim, day.worst_overclaim);
  total->worst_plunge = fmax(total->worst_plunge, day.worst_plunge);
  total->mean_error += day.mean_error / DAYS;
  total->mean_width += day.mean_width / DAYS;
}

int main(void) {
  puts("pack       fares refused needless short  error  width overclaim plunge");
  for (const Kind *kind = kinds; kind < kinds + KIND_COUNT; kind++) {
    Outcome total = {0};
    for (int seed = 1; seed <= DAYS; seed++) {
      Outcome day = simulate_day(kind, seed, false);
      check_day(kind, seed, day);
      add(&total, day);
    }

    printf("%-10s %5d %7d %8d %5d %5.1f%% %5.1f%% %8.1f%% %5.1f%%\n", kind->name, total.fares,
           total.charging_stops, total.needless_refusals, total.times_short, total.mean_error,
           total.mean_width, total.worst_overclaim, total.worst_plunge);

    // A gauge that always said "0 to 100%, charge first" would pass all of the checks above.
    if (total.mean_error > 2 || total.mean_width > 12 || total.needless_refusals > total.fares / 200) {
      failures++;
      printf("FAILED: the gauge is too vague on %s\n", kind->name);
    }
  }

  return failures > 0;
}
