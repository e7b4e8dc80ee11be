// Prints the diary of one simulated day.
#include "day.h"
#include <stdio.h>
#include <stdlib.h>
#include <string.h>

static int usage(void) {
  fputs("usage: demo [lead-acid|lfp|nmc] [SEED]\n", stderr);
  return 2;
}

int main(int count, char **arguments) {
  const Kind *kind = count > 1 ? NULL : &kinds[0];
  for (int i = 0; count > 1 && i < KIND_COUNT; i++) {
    if (strcmp(arguments[1], kinds[i].name) == 0) kind = &kinds[i];
  }

  char *end = "";
  uint64_t seed = count > 2 ? strtoull(arguments[2], &end, 10) : 1;
  if (!kind || *end || count > 3) return usage();

  Outcome outcome = simulate_day(kind, seed, true);
  printf("Fares: %d. Distance: %.0f km. Charging stops: %d. Times left short: %d.\n", outcome.fares,
         outcome.km, outcome.charging_stops, outcome.times_short);
}
