#pragma once

#include <cstdio>
#include <cstdlib>

#include "stitcher.hpp"

#define CHECK(...)                                                                   \
  do {                                                                               \
    if (!(__VA_ARGS__)) {                                                            \
      std::fprintf(stderr, "%s:%d: failed: %s\n", __FILE__, __LINE__, #__VA_ARGS__); \
      std::exit(1);                                                                  \
    }                                                                                \
  } while (false)

inline parcels::Ring rectangle(int64_t west, int64_t south, int64_t east, int64_t north) {
  return {{west, south}, {east, south}, {east, north}, {west, north}};
}
