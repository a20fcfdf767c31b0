// Numbers that look random, but are the same in each run.
#pragma once
#include <stdint.h>

static inline int between(int low, int high) {
  static uint64_t state;
  state = state * 6364136223846793005u + 1442695040888963407u;
  return low + (int)((state >> 33) % (uint64_t)(high - low + 1));
}
