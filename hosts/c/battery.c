#include "battery.h"
#include <math.h>
#include <string.h>

#define VEHICLE                                                                      \
  .max_discharge_milliamps = 90000, .max_charge_milliamps = 30000,                   \
  .reading_interval_ms = 1000, .current_tolerance_milliamps = 200,                   \
  .voltage_tolerance_millivolts = 160, .voltage_noise_millivolts = 60,               \
  .usual_wh_per_km = 45, .usual_km_per_hour = 18

const Kind kinds[KIND_COUNT] = {
  {"lead-acid",
   {.min_capacity_mah = 85000, .max_capacity_mah = 100000, .min_charge_efficiency_percent = 80,
    .rest_millivolts = {{45600, 45950, 46280, 46590, 46880, 47160, 47430, 47700, 47960, 48220, 48480,
                         48730, 48980, 49230, 49480, 49720, 49960, 50200, 50440, 50680, 50920}},
    .instant_micro_ohms = 30000, .slow_micro_ohms = 15000, .recovery_seconds = 90, VEHICLE},
   0.03, 15},
  {"lfp",  // Lithium iron phosphate, whose curve is nearly flat.
   {.min_capacity_mah = 72000, .max_capacity_mah = 80000, .min_charge_efficiency_percent = 97,
    .rest_millivolts = {{44000, 49800, 51200, 51500, 51900, 52200, 52450, 52600, 52640, 52670, 52700,
                         52740, 52820, 53050, 53220, 53260, 53290, 53320, 53360, 53450, 55200}},
    .instant_micro_ohms = 16000, .slow_micro_ohms = 8000, .recovery_seconds = 45, VEHICLE},
   0.06, 25},
  {"nmc",  // Lithium nickel manganese cobalt.
   {.min_capacity_mah = 54000, .max_capacity_mah = 62000, .min_charge_efficiency_percent = 97,
    .rest_millivolts = {{42000, 46900, 48300, 49000, 49700, 50250, 50650, 51000, 51350, 51750, 52300,
                         52950, 53650, 54300, 54900, 55500, 56150, 56750, 57250, 57800, 58600}},
    .instant_micro_ohms = 28000, .slow_micro_ohms = 14000, .recovery_seconds = 40, VEHICLE},
   0.03, 20},
};

const Kind *find_kind(const char *name) {
  for (int i = 0; i < KIND_COUNT; i++) {
    if (strcmp(name, kinds[i].name) == 0) return &kinds[i];
  }

  return NULL;
}

double uniform(uint64_t *seed, double low, double high) {
  uint64_t bits = *seed += 0x9e3779b97f4a7c15;  // SplitMix64, so that a day repeats on any machine.
  bits = (bits ^ bits >> 30) * 0xbf58476d1ce4e5b9;
  bits = (bits ^ bits >> 27) * 0x94d049bb133111eb;
  return low + (high - low) * ldexp((double)((bits ^ bits >> 31) >> 11), -53);
}

Battery battery_new(const Kind *kind, double charge, double celsius, uint64_t *seed) {
  const gauge_Pack *pack = &kind->description;
  Battery battery = {.kind = kind, .charge = charge, .celsius = celsius};
  battery.capacity_ah = uniform(seed, pack->min_capacity_mah, pack->max_capacity_mah) / 1000;
  battery.efficiency = uniform(seed, pack->min_charge_efficiency_percent, 100) / 100;
  battery.resistance_factor = uniform(seed, 0.7, 1.5);
  battery.recovery_seconds = pack->recovery_seconds * uniform(seed, 0.8, 1.25);
  battery.bend_volts = uniform(seed, -0.03, 0.03);
  battery_draw(&battery, 0);
  return battery;
}

double battery_rest_volts(const Battery *battery) {
  const int64_t *curve = battery->kind->description.rest_millivolts.data;
  double position = battery->charge * (gauge_curve_points - 1);
  int point = (int)fmin(position, gauge_curve_points - 2);
  double millivolts = curve[point] + (curve[point + 1] - curve[point]) * (position - point);
  return millivolts / 1000 + battery->bend_volts * sin(9 * battery->charge);
}

void battery_draw(Battery *battery, double amps) {
  const gauge_Pack *pack = &battery->kind->description;
  double used = amps * (amps < 0 ? battery->efficiency : 1) / 3600 / battery->capacity_ah;
  battery->charge = fmin(fmax(battery->charge - used, 0), 1);
  battery->amps = amps;

  double drift = copysign(battery->kind->hysteresis_volts, -amps) - battery->hysteresis_volts;
  battery->hysteresis_volts += drift * fabs(used) / 0.03;

  double arrhenius = exp(2200 * (1 / (273.15 + battery->celsius) - 1 / 298.15));
  double sag_per_micro_ohm = amps / 1e6 * battery->resistance_factor * arrhenius;
  battery->volts = battery_rest_volts(battery) + battery->hysteresis_volts;
  battery->volts -= sag_per_micro_ohm * pack->instant_micro_ohms;
  for (int i = 0; i < 2; i++) {
    double settled = sag_per_micro_ohm * pack->slow_micro_ohms / 2;
    double seconds = battery->recovery_seconds * (i == 0 ? 0.4 : 1.6);
    battery->slow_sag_volts[i] += (settled - battery->slow_sag_volts[i]) * (1 - exp(-1 / seconds));
    battery->volts -= battery->slow_sag_volts[i];
  }
}

double battery_usable(const Battery *battery) {
  return battery->charge - 0.005 * fmax(25 - battery->celsius, 0);
}
