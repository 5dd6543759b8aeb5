// A whole map, for the tests that build one before they push it.
#pragma once

#include <algorithm>
#include <utility>
#include <vector>

#include "stitcher.hpp"

using Parcel = std::vector<parcels::Ring>;
using Map = std::vector<Parcel>;

// Returns the parcels' indexes, in the order to push them.
inline std::vector<size_t> order_from_west(const Map &map) {
  std::vector<std::pair<int64_t, size_t>> starts;
  for (size_t index = 0; index < map.size(); index++) {
    int64_t west = map[index][0][0].x;
    for (const parcels::Ring &ring : map[index]) {
      for (parcels::Corner corner : ring) west = std::min(west, corner.x);
    }
    starts.emplace_back(west, index);
  }
  std::ranges::sort(starts);

  std::vector<size_t> order;
  for (auto [west, index] : starts) order.push_back(index);
  return order;
}
