// Measures processor time and memory. It asks glibc what memory is in use.
#ifndef COST_H
#define COST_H

#include <malloc.h>
#include <stdio.h>
#include <time.h>

typedef struct { double seconds, megabytes; } Cost;

static Cost lap_start;

static inline double seconds_used(void) { return (double)clock() / CLOCKS_PER_SEC; }

// This can be slow, so it's called outside the time that a lap counts.
static inline double megabytes_used(void) {
  struct mallinfo2 info = mallinfo2();
  return (double)(info.uordblks + info.hblkhd) / 1e6;
}

static inline void start_lap(void) {
  lap_start.megabytes = megabytes_used();
  lap_start.seconds = seconds_used();
}

static inline Cost lap_cost(void) {
  double seconds = seconds_used() - lap_start.seconds;
  return (Cost){seconds, megabytes_used() - lap_start.megabytes};
}

// Prints and returns what the lap has cost, and starts the next.
static inline Cost lap(const char *what) {
  Cost cost = lap_cost();
  printf("  %-44s %8.2f ms %8.2f MB\n", what, 1000 * cost.seconds, cost.megabytes);
  start_lap();
  return cost;
}

#endif
