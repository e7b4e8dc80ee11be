#include "day.h"
#include "road.h"
#include <math.h>
#include <stdio.h>
#include <stdlib.h>

enum { HOUR = 3600, START_HOUR = 7, SHIFT_HOURS = 12 };

// A driver who has switched off turns the key this long before a wait or a charge ends.
enum { WAKING_SECONDS = 10 };

// The last 5 km are remembered in legs of 100 m.
enum { LEGS = 50, LEG_METERS = 100 };

typedef struct {
  uint64_t seed;
  int seconds, seconds_on;
  Habit habit;
  Battery battery;
  double amps_offset, amps_gain, volts_offset;  // The sensors' own errors.
  Fault fault;
  int fault_start, fault_end;
  gauge_Reading reading_at_fault_start;
  gauge_Gauge gauge;
  gauge_Estimate estimate;
  double meters, leg_wh[LEGS], last_legs_wh, this_leg_wh, stop_wh;
  bool is_leg_doubted;  // Whether the current has been in doubt on the move in this leg.
  int first_clean_leg;  // The one after the last finished leg in which it was.
  int seconds_judged, seconds_stopped, seconds_coasting;
  bool has_restarted;
  Outcome outcome;
} Day;

static double percent(int64_t level) { return (double)level / gauge_percent; }

static gauge_IntOrNone measured(double value) { return (gauge_IntOrNone){true, llround(value)}; }

static double noise(Day *day, double size) {
  return uniform(&day->seed, -size, size) + uniform(&day->seed, -size, size);
}

static bool is_faulty(const Day *day) {
  return day->fault_start <= day->seconds && day->seconds < day->fault_end;
}

static bool is_flagged(gauge_Estimate estimate) {
  gauge_Sensors sensors = estimate.sensors;
  return sensors.current != gauge_Health_good || sensors.voltage != gauge_Health_good ||
         sensors.temperature != gauge_Health_good || estimate.agreement != gauge_Agreement_agrees;
}

static gauge_Reading read_sensors(Day *day, double speed) {
  const Battery *battery = &day->battery;
  gauge_Reading reading = {.elapsed_ms = 1000};
  double amps = battery->amps * day->amps_gain + day->amps_offset + noise(day, 0.3);
  reading.milliamps = measured(1000 * amps);
  reading.millivolts = measured(1000 * (battery->volts + day->volts_offset + noise(day, 0.04)));
  reading.decicelsius = measured(10 * (battery->celsius + noise(day, 0.5)));
  reading.meters_per_hour = measured(3600 * speed);

  if (day->seconds == day->fault_start) day->reading_at_fault_start = reading;
  if (is_faulty(day)) spoil(&reading, day->fault, &day->reading_at_fault_start, &day->seed);
  return reading;
}

// Adds up what's drawn on the move, and at any stop of under five minutes once it has ended.
static void sum_energy(Day *day, double speed) {
  double wh = fmax(day->battery.amps, 0) * battery_rest_volts(&day->battery) / HOUR;
  if (speed == 0) {
    day->stop_wh += wh, day->seconds_stopped++;
    return;
  }

  day->this_leg_wh += wh + (day->meters > 0 && day->seconds_stopped < 300 ? day->stop_wh : 0);
  day->stop_wh = 0, day->seconds_stopped = 0;
}

// Compares the planned Wh/km with a plain sum of what the last 5 km took.
static void judge_plan(Day *day, double speed) {
  sum_energy(day, speed);
  if (speed > 0 && day->estimate.sensors.current == gauge_Health_wild) day->is_leg_doubted = true;
  int leg = (int)(day->meters / LEG_METERS);
  day->meters += speed;
  if ((int)(day->meters / LEG_METERS) > leg) {
    day->last_legs_wh += day->this_leg_wh - day->leg_wh[leg % LEGS];
    day->leg_wh[leg % LEGS] = day->this_leg_wh;
    day->this_leg_wh = 0;
    if (day->is_leg_doubted) day->first_clean_leg = leg + 1;
    day->is_leg_doubted = false;
  }

  if (leg < LEGS) return;
  double wh_per_km = day->last_legs_wh * 1000 / (LEGS * LEG_METERS);
  double use = wh_per_km / gauge_Gauge_advise(&day->gauge, 0, 0).wh_per_km;
  bool is_clean = (int)(day->meters / LEG_METERS) - LEGS >= day->first_clean_leg;
  if (is_clean) day->outcome.worst_use = fmax(day->outcome.worst_use, use);
  day->outcome.mean_use += (use - day->outcome.mean_use) / ++day->seconds_judged;
}

static void time_coast(Day *day, double speed) {
  double clear_load_amps = day->battery.kind->description.min_capacity_mah / 20e3 + 1;
  day->seconds_coasting = day->battery.amps > clear_load_amps ? 0 : day->seconds_coasting + (speed > 0);
  if (day->seconds_coasting > day->outcome.longest_coast) day->outcome.longest_coast = day->seconds_coasting;
}

// This is what firmware does once a second. Then the estimate is compared with the truth.
static void tick(Day *day, double speed) {
  gauge_Reading reading = read_sensors(day, speed);
  day->estimate = gauge_Gauge_update(&day->gauge, &reading);
  day->seconds++, day->seconds_on++;
  judge_plan(day, speed);
  time_coast(day, speed);

  Outcome *outcome = &day->outcome;
  double truth = 100 * day->battery.charge;
  double low = percent(day->estimate.low), high = percent(day->estimate.high);
  outcome->worst_overclaim = fmax(outcome->worst_overclaim, low - truth);
  outcome->worst_underclaim = fmax(outcome->worst_underclaim, truth - high);
  double error = fabs(percent(day->estimate.charge) - truth);
  outcome->mean_error += (error - outcome->mean_error) / day->seconds_on;
  outcome->mean_width += (high - low - outcome->mean_width) / day->seconds_on;
  outcome->seconds_flagged += is_flagged(day->estimate);
  outcome->seconds_speed_wild += day->estimate.sensors.speed == gauge_Health_wild;
  if (day->seconds == day->fault_start) outcome->width_before_fault = high - low;
  if (day->seconds == day->fault_start + 1) outcome->fault_began_on_charger = day->battery.amps < 0;
  if (is_faulty(day)) outcome->widest_in_fault = fmax(outcome->widest_in_fault, high - low);
}

static void start_gauge(Day *day) {
  const Kind *kind = day->battery.kind;
  gauge_GaugeOrBadPack made = gauge_Gauge_new(&kind->description);
  if (made.kind != gauge_GaugeOrBadPack_ok) {
    fprintf(stderr, "The %s pack was refused, with problem %d.\n", kind->name, made.failed);
    exit(1);
  }

  day->gauge = made.ok;
  day->estimate = gauge_Gauge_estimate(&day->gauge);
}

static void resume_gauge(Day *day, const gauge_Record *record, int seconds, gauge_BreakKind kind) {
  gauge_GaugeOrRefusal resumed = gauge_Gauge_resume(
    &day->battery.kind->description, record, (gauge_U32OrNone){true, seconds}, ceil(1000 * STANDBY_AMPS), kind);
  if (resumed.kind != gauge_GaugeOrRefusal_ok) {
    fprintf(stderr, "A record was refused, with problem %d.\n", resumed.failed.kind);
    exit(1);
  }

  day->gauge = resumed.ok;
}

static void draw_standing(Battery *battery, bool is_charging) {
  double taper = fmin((1 - battery->charge) / 0.05, 1);
  battery_draw(battery, is_charging ? -battery->kind->charger_amps * taper : STANDBY_AMPS);
}

// The pack and the random numbers go on just as if the gauge were on, so that the days compare.
static void switch_off(Day *day, int seconds, bool is_charging) {
  gauge_Record record = gauge_Gauge_save(&day->gauge);
  for (int i = 0; i < seconds; i++) {
    draw_standing(&day->battery, is_charging);
    read_sensors(day, 0);
    sum_energy(day, 0);
    day->seconds++;
  }

  resume_gauge(day, &record, seconds, is_charging ? gauge_BreakKind_maybe_charged : gauge_BreakKind_parked);
}

static void stand(Day *day, int seconds, bool is_charging) {
  int seconds_off = day->habit == SWITCHES_OFF ? seconds - WAKING_SECONDS : 0;
  if (seconds_off > 0) switch_off(day, seconds_off, is_charging);
  for (int i = seconds_off; i < seconds; i++) {
    draw_standing(&day->battery, is_charging);
    tick(day, 0);
  }
}

static void park(Day *day, int seconds) { stand(day, seconds, false); }

static void charge(Day *day, int seconds) { stand(day, seconds, true); }

static void drive(Day *day, Ride ride) {
  Outcome *outcome = &day->outcome;
  outcome->km += ride.meters_left / 1000;
  double excess_fall = 0, rise = 0, meters = ride.meters_left;
  while (!ride_is_over(&ride)) {
    double truth_before = day->battery.charge;
    ride_step(&ride, &day->battery);
    bool is_restart_due = day->fault == RESTART && day->seconds >= day->fault_start && !day->has_restarted;
    if (is_restart_due && ride.speed > 2) {
      start_gauge(day);
      day->has_restarted = true;
    }

    gauge_Estimate before = day->estimate;
    tick(day, ride.speed);
    bool has_set_off = ride.meters_left < meters;
    if (!has_set_off) continue;

    double change = percent(day->estimate.charge - before.charge);
    double true_change = 100 * (day->battery.charge - truth_before);
    excess_fall = ride.speed > 0 ? excess_fall + true_change - change : 0;
    rise = ride.speed > 0 ? 0 : rise + change;
    outcome->worst_plunge = fmax(outcome->worst_plunge, excess_fall);
    outcome->worst_bounce = fmax(outcome->worst_bounce, rise);
  }
}

// Tries a fare and the ride home on a copy of the battery, and returns what's usable afterward.
static double left_after(Battery battery, Ride fare, Ride home) {
  while (!ride_is_over(&fare)) ride_step(&fare, &battery);
  while (!ride_is_over(&home)) ride_step(&home, &battery);
  return battery.charge == 0 ? -1 : battery_usable(&battery);
}

static void write_diary(const Day *day, Ride fare, Ride home, gauge_Advice advice) {
  printf("%02d:%02d %4.0f%% %5.0f%% (%3.0f to %3.0f) %6d %5.1f km %4.1f + %3.1f km  %s%s\n",
         START_HOUR + day->seconds / HOUR, day->seconds / 60 % 60, 100 * day->battery.charge,
         percent(day->estimate.charge), percent(day->estimate.low), percent(day->estimate.high),
         (int)advice.wh_per_km, advice.range_meters / 1000.0, fare.meters_left / 1000,
         home.meters_left / 1000, advice.verdict == gauge_Verdict_go ? "go" : "CHARGE FIRST",
         is_flagged(day->estimate) ? " (doubts its sensors)" : "");
}

static Day begin_day(const Kind *kind, Fault fault, Habit habit, uint64_t seed) {
  Day day = {.seed = seed, .fault = fault, .habit = habit};
  double charge = fmin(uniform(&day.seed, 0.4, 1.4), 1), celsius = uniform(&day.seed, 0, 42);
  day.battery = battery_new(kind, charge, celsius, &day.seed);
  day.amps_offset = uniform(&day.seed, -0.15, 0.15);
  day.amps_gain = uniform(&day.seed, 0.985, 1.015);
  day.volts_offset = uniform(&day.seed, -0.02, 0.02);
  day.fault_start = fault == NO_SPEED ? 0 : (int)uniform(&day.seed, HOUR, 9 * HOUR);
  day.fault_end = day.fault_start + (fault == NO_SPEED ? 24 * HOUR : HOUR);
  start_gauge(&day);
  return day;
}

Outcome simulate_day(const Kind *kind, Fault fault, Habit habit, uint64_t seed, bool has_diary) {
  Day day = begin_day(kind, fault, habit, seed);
  if (has_diary) {
    printf("A %s pack of %.0f Ah, at %.0f C.\n", kind->name, day.battery.capacity_ah, day.battery.celsius);
    puts("time   true  gauge (low to high) Wh/km    range  fare + home   advice");
  }

  Ride way_home = ride_new(0, 0, &day.seed);
  while (day.seconds < SHIFT_HOURS * HOUR) {
    park(&day, (int)uniform(&day.seed, 60, 1200));
    double fare_meters = uniform(&day.seed, 1000, 9000), home_meters = uniform(&day.seed, 500, 6000);
    int passengers = (int)uniform(&day.seed, 1, 5);
    Ride fare = ride_new(fare_meters, passengers, &day.seed);
    Ride home = ride_new(home_meters, 0, &day.seed);

    gauge_Advice advice = gauge_Gauge_advise(&day.gauge, ceil(fare_meters), ceil(home_meters));
    if (has_diary) write_diary(&day, fare, home, advice);
    double spare = left_after(day.battery, fare, home);
    if (advice.verdict == gauge_Verdict_go) {
      day.outcome.fares++;
      day.outcome.times_short += spare <= 0;
      drive(&day, fare);
      way_home = home;
    } else {
      day.outcome.charging_stops++;
      day.outcome.needless_refusals += spare > 0.4;
      drive(&day, way_home);
      charge(&day, 2 * HOUR);
      way_home = ride_new(0, 0, &day.seed);
    }
  }

  return day.outcome;
}
