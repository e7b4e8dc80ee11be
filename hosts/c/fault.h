// Ways in which the sensors go wrong.
#ifndef FAULT_H
#define FAULT_H
#include "battery.h"

typedef enum {
  HEALTHY, NO_SPEED, SILENCE, NO_VOLTAGE, NO_TEMPERATURE, SPIKES, WILD_CURRENT, WILD_VOLTAGE,
  STUCK_CURRENT, STUCK_VOLTAGE, HIGH_VOLTAGE, SPIKING_SPEED, WILD_SPEED, STUCK_SPEED, HIGH_SPEED,
  LOW_VOLTAGE, LOW_CURRENT, HIGH_CURRENT, WILD_TEMPERATURE, HIGH_TEMPERATURE,
  FROZEN,   // The current and the voltage both stick.
  RESTART,  // The sensors are healthy, but the firmware makes a new gauge on the move.
  FAULT_COUNT
} Fault;

extern const char *const fault_names[FAULT_COUNT];

// Spoils a reading. `first` is the reading at the moment when the fault began.
void spoil(gauge_Reading *reading, Fault fault, const gauge_Reading *first, uint64_t *seed);

#endif
