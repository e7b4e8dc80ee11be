// Simulates many working days on a pack for each fault, and fails if the gauge lets a driver down.
#include "day.h"
#include <math.h>
#include <stdio.h>
#include <stdlib.h>

static int failures;

// `subject` says which day or days the condition is about.
#define EXPECT(subject, condition) \
  if (!(condition)) failures++, printf("FAILED: %s, on %s\n", #condition, (subject).text)

typedef struct { char text[80]; } Subject;

// Names a day by the arguments with which the demo prints its diary.
static Subject one_day(const Kind *kind, Fault fault, Habit habit, int seed) {
  Subject subject;
  snprintf(subject.text, sizeof subject.text, "%s %d %s%s", kind->name, seed, fault_names[fault],
           habit == SWITCHES_OFF ? " switches-off" : "");
  return subject;
}

static Subject all_days(const Kind *kind, const char *label) {
  Subject subject;
  snprintf(subject.text, sizeof subject.text, "the totals of %s %s", kind->name, label);
  return subject;
}

static bool is_blinding(Fault fault) {
  return fault == SILENCE || fault == WILD_CURRENT || fault == WILD_VOLTAGE;
}

static bool has_wild_speed(Fault fault) {
  return fault == SPIKING_SPEED || fault == WILD_SPEED || fault == STUCK_SPEED;
}

static bool is_speed_fault(Fault fault) {
  return has_wild_speed(fault) || fault == NO_SPEED || fault == HIGH_SPEED;
}

// A steady false value can look just like a healthy sensor's, until the current changes.
static bool can_pass_for_healthy(Fault fault) {
  return fault == STUCK_CURRENT || fault == STUCK_VOLTAGE || fault == FROZEN || fault == HIGH_VOLTAGE ||
         fault == LOW_VOLTAGE;
}

// These look like a healthy sensor's even then.
static bool is_small_shift(Fault fault) {
  return fault == LOW_CURRENT || fault == HIGH_CURRENT || fault == HIGH_TEMPERATURE;
}

// How far the low end may be above the truth, in percent. For any other fault it's zero. README.md
// gives these figures.
static const double max_overclaim[FAULT_COUNT] = {
  [STUCK_CURRENT] = 6, [STUCK_VOLTAGE] = 8, [HIGH_VOLTAGE] = 8, [LOW_CURRENT] = 4, [FROZEN] = 8,
};

// Sensors that freeze on a charger go on charging through a wait of up to 20 minutes, and then five
// minutes of driving.
static const double max_frozen_charging = 20;

static void check_speed(Subject subject, Fault fault, Outcome day) {
  // A stuck speed only shows once it has been at odds with the motor for half a minute in all.
  if (has_wild_speed(fault)) EXPECT(subject, day.seconds_speed_wild >= (fault == STUCK_SPEED ? 2700 : 3540));

  // Five minutes of real coasting is taken for a fault, as README.md says.
  if (!is_speed_fault(fault) && day.longest_coast < 300) EXPECT(subject, day.seconds_speed_wild == 0);

  // After 5 km of steady going, an average that fades over 5 km has reached 1 / 1.6 of it. Nothing
  // is learned without a current or kept by a restart, and a doubled speed looks like an easy road.
  if (!is_blinding(fault) && fault != RESTART && fault != HIGH_SPEED) EXPECT(subject, day.worst_use < 1.6);
}

// Simulates a day, checks it, and returns how it went.
static Outcome check_day(const Kind *kind, Fault fault, Habit habit, int seed) {
  Subject subject = one_day(kind, fault, habit, seed);
  Outcome day = simulate_day(kind, fault, habit, seed, false);
  EXPECT(subject, day.times_short == 0);
  bool is_frozen_charging = fault == FROZEN && day.fault_began_on_charger;
  EXPECT(subject, day.worst_overclaim <= (is_frozen_charging ? max_frozen_charging : max_overclaim[fault]));
  if (fault == HEALTHY || fault == RESTART || fault == NO_VOLTAGE || fault == NO_TEMPERATURE) {
    EXPECT(subject, day.worst_plunge < 0.5);
    EXPECT(subject, day.worst_bounce < 0.01);
  } else {
    // The needle sinks while the current is unknown, and with no speed, coasting looks like rest.
    EXPECT(subject, day.worst_plunge < 3);
    EXPECT(subject, day.worst_bounce < 1);
  }

  if (can_pass_for_healthy(fault) || is_small_shift(fault)) return day;

  EXPECT(subject, day.worst_underclaim <= 0);
  check_speed(subject, fault, day);
  if (fault == HEALTHY || fault == RESTART || is_speed_fault(fault)) {
    EXPECT(subject, day.seconds_flagged < 60);
  } else {
    EXPECT(subject, day.seconds_flagged >= (fault == SPIKES ? 60 : 3540));
  }

  if (is_blinding(fault)) EXPECT(subject, day.widest_in_fault > day.width_before_fault + 10);
  return day;
}

static void add(Outcome *total, Outcome day, int days) {
  total->fares += day.fares;
  total->charging_stops += day.charging_stops;
  total->times_short += day.times_short;
  total->needless_refusals += day.needless_refusals;
  total->seconds_flagged += day.seconds_flagged;
  total->worst_overclaim = fmax(total->worst_overclaim, day.worst_overclaim);
  total->worst_plunge = fmax(total->worst_plunge, day.worst_plunge);
  total->mean_use += day.mean_use / days;
  total->mean_error += day.mean_error / days;
  total->mean_width += day.mean_width / days;
}

static Outcome check_days(const Kind *kind, Fault fault, Habit habit, int days) {
  Outcome total = {0};
  for (int seed = 1; seed <= days; seed++) add(&total, check_day(kind, fault, habit, seed), days);

  const char *label = habit == SWITCHES_OFF ? "switches-off" : fault_names[fault];
  Subject subject = all_days(kind, label);
  printf("%-10s %-16s %6d %7d %8d %5d %5.1f%% %5.1f%% %8.1f%% %5.1f%%\n", kind->name, label,
         total.fares, total.charging_stops, total.needless_refusals,
         total.times_short, total.mean_error, total.mean_width, total.worst_overclaim,
         total.worst_plunge);

  // A gauge that always said "0 to 100%, charge first" would pass each day's checks.
  if (fault == HEALTHY || is_speed_fault(fault)) {
    EXPECT(subject, total.mean_error <= 2 && total.mean_width <= 12);
    EXPECT(subject, total.needless_refusals <= total.fares / 200);
  }

  // A restart on the move costs at most one refusal, if the next wait is under five minutes.
  if (fault == RESTART) EXPECT(subject, total.needless_refusals <= days / 2);

  EXPECT(subject, 0.8 < total.mean_use && total.mean_use < 1);
  if (can_pass_for_healthy(fault)) EXPECT(subject, total.seconds_flagged > days * 1800);
  return total;
}

// A driver who switches off is held to the same checks, and is refused about as often.
static void check_healthy_days(const Kind *kind, int days) {
  Outcome on = check_days(kind, HEALTHY, STAYS_ON, days), off = check_days(kind, HEALTHY, SWITCHES_OFF, days);
  Subject subject = all_days(kind, "switches-off");
  EXPECT(subject, off.charging_stops <= 1.05 * on.charging_stops && off.fares >= 0.98 * on.fares);
}

// These can begin while the gauge is off, and then fool it by more than `max_overclaim`.
static void check_faults_over_breaks(const Kind *kind, int days) {
  for (Fault fault = HEALTHY; fault < FAULT_COUNT; fault++) {
    if (!can_pass_for_healthy(fault)) continue;
    for (int seed = 1; seed <= days; seed++) {
      Subject subject = one_day(kind, fault, SWITCHES_OFF, seed);
      EXPECT(subject, simulate_day(kind, fault, SWITCHES_OFF, seed, false).times_short == 0);
    }
  }
}

int main(int count, char **arguments) {
  const Kind *kind = count > 1 ? find_kind(arguments[1]) : NULL;
  int days = count > 2 ? atoi(arguments[2]) : 25;
  if (!kind || days < 25 || days > 100000) {
    fputs("usage: check lead-acid|lfp|nmc [DAYS], with 25 to 100000 days for each fault\n", stderr);
    return 2;
  }

  puts("pack       sensors           fares refused needless short  error  width overclaim plunge");
  check_healthy_days(kind, 4 * days);
  for (Fault fault = HEALTHY + 1; fault < FAULT_COUNT; fault++) check_days(kind, fault, STAYS_ON, days);
  check_faults_over_breaks(kind, days);

  // On lead-acid, this day's spikes put the current in doubt for the whole of a hill.
  check_day(kind, SPIKES, STAYS_ON, 54);
  return failures > 0;
}
