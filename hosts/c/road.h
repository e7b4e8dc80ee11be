// A rickshaw on a made-up road, with traffic, hills and stops.
#ifndef ROAD_H
#define ROAD_H
#include "battery.h"

typedef struct {
  uint64_t seed;
  double kilograms, meters_left;
  double speed;  // In meters a second.

  // The present stretch, which ends at a stop.
  double stretch_meters_left, grade, cruising_speed;
  int stop_seconds_left;
} Ride;

Ride ride_new(double meters, int passengers, uint64_t *seed);

bool ride_is_over(const Ride *ride);

// Moves on by one second, and draws what that takes from the battery.
void ride_step(Ride *ride, Battery *battery);

// What the lights and the controller draw while the motor is off.
#define STANDBY_AMPS 0.3

#endif
