#include "road.h"
#include <math.h>

static const double MAX_MOTOR_AMPS = 80, DRIVE_EFFICIENCY = 0.75;

Ride ride_new(double meters, int passengers, uint64_t *seed) {
  return (Ride){
    .seed = (uint64_t)uniform(seed, 0, 1e15),
    .kilograms = 400 + 65 * passengers,
    .meters_left = meters,
  };
}

bool ride_is_over(const Ride *ride) { return ride->meters_left <= 0; }

static void begin_stretch(Ride *ride) {
  bool is_hill = uniform(&ride->seed, 0, 1) < 0.2;
  ride->grade = uniform(&ride->seed, -1, 1) * (is_hill ? 0.07 : 0.01);
  ride->stretch_meters_left = uniform(&ride->seed, 150, 900);
  ride->cruising_speed = uniform(&ride->seed, 4, 7);
  ride->stop_seconds_left = (int)uniform(&ride->seed, 3, 60);
  ride->speed = 0;
}

void ride_step(Ride *ride, Battery *battery) {
  if (ride->stretch_meters_left <= 0) begin_stretch(ride);
  if (ride->stop_seconds_left > 0) {
    ride->stop_seconds_left--;
    battery_draw(battery, STANDBY_AMPS);
    return;
  }

  // Rolling, climbing and drag, and then whatever acceleration the motor has left.
  double newtons = ride->kilograms * 9.81 * (0.012 + ride->grade) + 0.7 * ride->speed * ride->speed;
  double amps_per_newton = fmax(ride->speed, 1) / DRIVE_EFFICIENCY / battery->volts;
  double wanted = fmin(ride->cruising_speed - ride->speed, 0.6) + uniform(&ride->seed, -0.03, 0.03);
  double acceleration = fmin(wanted, (MAX_MOTOR_AMPS / amps_per_newton - newtons) / ride->kilograms);
  double motor_amps = (newtons + ride->kilograms * acceleration) * amps_per_newton;
  battery_draw(battery, fmax(motor_amps, 0) + STANDBY_AMPS);

  ride->speed += acceleration;
  ride->meters_left -= ride->speed;
  ride->stretch_meters_left -= ride->speed;
}
