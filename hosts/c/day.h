// A working day: a driver who takes every fare that the gauge allows, and charges when it says to.
#ifndef DAY_H
#define DAY_H
#include "fault.h"

// Whether the driver turns the key off at every wait, and for charging.
typedef enum { STAYS_ON, SWITCHES_OFF } Habit;

// Charges are in percent of a full pack.
typedef struct {
  int fares, charging_stops;
  int times_short;         // Fares that were allowed, but wouldn't have left enough to get home.
  int needless_refusals;   // Fares that were refused with over 40% to spare after the ride home.
  double km;
  double worst_overclaim;  // The furthest that the low end was above the truth.
  double worst_underclaim; // The furthest that the high end was below it.
  double worst_plunge;     // The most that the needle fell beyond the truth between two stops.
  double worst_bounce;     // The most that it rose at a stop in traffic.
  // What the last 5 km truly took for each kilometer, as a multiple of the planned Wh/km. The worst
  // leaves out any 5 km in which the current was in doubt, since the gauge learns nothing then.
  double worst_use, mean_use;
  double mean_error, mean_width;
  double width_before_fault, widest_in_fault;
  bool fault_began_on_charger;
  int seconds_flagged;     // How long the gauge said that something was wrong with the pack's readings.
  int seconds_speed_wild;  // How long it said so of the speed.
  int longest_coast;       // The most seconds that the rickshaw rolled between two clear loads.
} Outcome;

// The seed chooses the pack's quirks, the weather, the fares and when the fault strikes. It lasts
// for an hour, except that a missing speedometer is missing all day. The habit changes none of those.
Outcome simulate_day(const Kind *kind, Fault fault, Habit habit, uint64_t seed, bool has_diary);

#endif
