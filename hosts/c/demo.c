// Prints the diary of one simulated day.
#include "day.h"
#include <stdio.h>
#include <stdlib.h>
#include <string.h>

static int usage(void) {
  fputs("usage: demo [lead-acid|lfp|nmc] [SEED] [FAULT] [switches-off]\nFAULT is one of:", stderr);
  for (int i = 0; i < FAULT_COUNT; i++) fprintf(stderr, " %s", fault_names[i]);
  fputs("\n", stderr);
  return 2;
}

int main(int count, char **arguments) {
  const Kind *kind = count > 1 ? find_kind(arguments[1]) : &kinds[0];
  char *end = "";
  uint64_t seed = count > 2 ? strtoull(arguments[2], &end, 10) : 1;
  Fault fault = HEALTHY;
  while (count > 3 && fault < FAULT_COUNT && strcmp(arguments[3], fault_names[fault]) != 0) fault++;
  Habit habit = count == 5 && strcmp(arguments[4], "switches-off") == 0 ? SWITCHES_OFF : STAYS_ON;
  if (!kind || *end || fault == FAULT_COUNT || (count > 4 && habit == STAYS_ON)) return usage();

  Outcome outcome = simulate_day(kind, fault, habit, seed, true);
  printf("Fares: %d. Distance: %.0f km. Charging stops: %d. Times left short: %d.\n", outcome.fares,
         outcome.km, outcome.charging_stops, outcome.times_short);
}
