// Made-up batteries whose true charge is known. They're deliberately not the gauge's model: each has
// two slow sags, hysteresis, wear, a bent curve and a temperature law of its own.
#ifndef BATTERY_H
#define BATTERY_H
#include "gauge.h"

typedef struct {
  const char *name;
  gauge_Pack description;  // What the firmware tells the gauge.
  double hysteresis_volts;
  double charger_amps;
} Kind;

enum { KIND_COUNT = 3 };
extern const Kind kinds[KIND_COUNT];

// Returns the kind with this name, or NULL.
const Kind *find_kind(const char *name);

typedef struct {
  const Kind *kind;
  double capacity_ah, efficiency, resistance_factor, recovery_seconds, bend_volts;
  double charge;  // From 0 to 1.
  double celsius, amps, volts;
  double slow_sag_volts[2], hysteresis_volts;
} Battery;

// Returns a number from low to high, and advances the seed.
double uniform(uint64_t *seed, double low, double high);

// Returns a rested battery that fits the kind's description, but isn't exactly like it.
Battery battery_new(const Kind *kind, double charge, double celsius, uint64_t *seed);

// Draws a current for one second. A negative one charges.
void battery_draw(Battery *battery, double amps);

// Returns the voltage that the battery would have once rested.
double battery_rest_volts(const Battery *battery);

// Returns the share of a full pack that can still be drawn, which is less in the cold.
double battery_usable(const Battery *battery);

#endif
