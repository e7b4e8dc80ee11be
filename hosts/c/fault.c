#include "fault.h"

const char *const fault_names[FAULT_COUNT] = {
  "healthy", "no-speed", "silence", "no-voltage", "no-temperature", "spikes", "wild-current",
  "wild-voltage", "stuck-current", "stuck-voltage", "high-voltage", "spiking-speed", "wild-speed",
  "stuck-speed", "high-speed", "low-voltage", "low-current", "high-current", "wild-temperature",
  "high-temperature", "frozen", "restart",
};

// The wild values here are mostly ones that a pack could have, which makes them hard to spot.
void spoil(gauge_Reading *reading, Fault fault, const gauge_Reading *first, uint64_t *seed) {
  int64_t *milliamps = &reading->milliamps.value, *millivolts = &reading->millivolts.value;
  int64_t *meters_per_hour = &reading->meters_per_hour.value;
  switch (fault) {
    case HEALTHY: case RESTART: case FAULT_COUNT: break;
    case NO_SPEED: reading->meters_per_hour.is_some = false; break;
    case SILENCE: *reading = (gauge_Reading){.elapsed_ms = reading->elapsed_ms}; break;
    case NO_VOLTAGE: reading->millivolts.is_some = false; break;
    case NO_TEMPERATURE: reading->decicelsius.is_some = false; break;
    case SPIKES:
      if (uniform(seed, 0, 1) < 0.005) *milliamps += uniform(seed, -100000, 100000);
      if (uniform(seed, 0, 1) < 0.005) *millivolts += uniform(seed, -20000, 20000);
      if (uniform(seed, 0, 1) < 0.005) reading->decicelsius.value += uniform(seed, -600, 600);
      break;
    case WILD_CURRENT: *milliamps = uniform(seed, -30000, 30000); break;
    case WILD_VOLTAGE: *millivolts += uniform(seed, -3000, 3000); break;
    case STUCK_CURRENT: *milliamps = first->milliamps.value; break;
    case STUCK_VOLTAGE: *millivolts = first->millivolts.value; break;
    case HIGH_VOLTAGE: *millivolts += 1500; break;
    case SPIKING_SPEED: if (uniform(seed, 0, 1) < 0.5) *meters_per_hour = 100000; break;
    case WILD_SPEED: *meters_per_hour = uniform(seed, 0, 50000); break;
    case STUCK_SPEED: *meters_per_hour = 25000; break;
    case HIGH_SPEED: *meters_per_hour *= 2; break;
    case LOW_VOLTAGE: *millivolts -= 1500; break;
    case LOW_CURRENT: *milliamps -= 3000; break;
    case HIGH_CURRENT: *milliamps += 3000; break;
    case WILD_TEMPERATURE: reading->decicelsius.value = uniform(seed, -100, 600); break;
    case HIGH_TEMPERATURE: reading->decicelsius.value += 200; break;
    case FROZEN: *milliamps = first->milliamps.value, *millivolts = first->millivolts.value; break;
  }
}
