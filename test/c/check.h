// What the C tests have in common.

#pragma once

#include "stockpile.h"

#include <stdio.h>
#include <stdlib.h>
#include <time.h>

#define CHECK(condition)                                              \
  do {                                                                \
    if (!(condition)) {                                               \
      fprintf(stderr, "%s:%d: %s\n", __FILE__, __LINE__, #condition); \
      exit(1);                                                        \
    }                                                                 \
  } while (0)

static inline int64_t gold_ug(const stockpile_Estimate *estimate) {
  CHECK(estimate->gold_ug.high == 0 && estimate->gold_ug.low <= INT64_MAX);
  return (int64_t)estimate->gold_ug.low;
}

static inline void tip_and_cancel(stockpile_Yard *yard, stockpile_Tip tip) {
  CHECK(stockpile_Yard_record_tip(yard, &tip).kind == stockpile_NothingOrProblem_ok);
  stockpile_EstimateOrProblem cancelled = stockpile_Yard_cancel_tip(yard, tip.load, tip.load);
  CHECK(cancelled.kind == stockpile_EstimateOrProblem_ok && cancelled.ok.untested_kg == tip.kg);
}

// Ends a line with the processor time since the last call.
static inline void print_time(void) {
  static clock_t last;
  clock_t now = clock();
  printf(": %.1f s\n", (double)(now - last) / CLOCKS_PER_SEC);
  last = now;
}
