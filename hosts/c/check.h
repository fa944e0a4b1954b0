// What the C tests have in common.

#pragma once

#include "stockpile.h"

#include <stdio.h>
#include <stdlib.h>

#define CHECK(condition)                                              \
  do {                                                                \
    if (!(condition)) {                                               \
      fprintf(stderr, "%s:%d: %s\n", __FILE__, __LINE__, #condition); \
      exit(1);                                                        \
    }                                                                 \
  } while (0)

static inline int64_t gold_ug(const stockpile_Estimate *estimate) {
  CHECK(estimate->gold_ug.high == 0 && estimate->gold_ug.low <= INT64_MAX);
  return (int64_t)estimate->gold_ug.low;
}
