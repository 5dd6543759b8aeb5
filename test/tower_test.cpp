// Shows that the memory for the flats of a tower grows in step with their number.
#include <algorithm>
#include <random>

#include "check.hpp"
#include "counting.hpp"

using namespace parcels;

// A square 1,000 wide, with a corner every 100.
static Ring footprint(int64_t west) {
  Ring ring;
  for (int64_t at = 0; at < 1000; at += 100) ring.push_back({west + at, 0});
  for (int64_t at = 0; at < 1000; at += 100) ring.push_back({west + 1000, at});
  for (int64_t at = 1000; at > 0; at -= 100) ring.push_back({west + at, 1000});
  for (int64_t at = 1000; at > 0; at -= 100) ring.push_back({west, at});
  return ring;
}

static void test_tower(size_t flats, int64_t slack) {
  most_held = held;
  Stitcher stitcher(5, slack);
  for (size_t id = 1; id <= flats; id++) (void)stitcher.push(id, {footprint(0)});
  Report report = stitcher.finish();
  CHECK(most_held < 40'000'000);

  CHECK(report.conflicts().size() == 40 && report.boundaries().empty() && report.seams().empty());
  for (const Conflict &conflict : report.conflicts()) {
    CHECK(conflict.kind == stitcher_ConflictKind_overlap);
    CHECK(std::minmax({conflict.left.size, conflict.right.size}) == std::pair(size_t(0), flats));
  }

  CHECK(report.retired().size() == flats);
  for (const Retired &parcel : report.retired()) CHECK(parcel.neighbors.size == 0);
}

// Returns the most that a block of towers takes. Each flat's ring starts anywhere and runs either
// way, and it may have a garage of its own. The towers may adjoin, or be a little out either way.
static size_t most_for_block(int64_t flats, uint64_t seed) {
  std::mt19937_64 random(seed);
  int64_t towers = 1 + seed % 3, spacing = 999 + random() % 3, slack = 2 * (random() % 2), id = 0;
  bool has_garages = random() % 2;

  // A report isn't counted, since every flat has a seam with every flat of the next tower.
  size_t most = 0;
  auto measure = [&](auto call) {
    most_held = held;
    size_t with_report = (call(), held);  // The report lives until this statement ends.
    most = std::max(most, most_held - (with_report - held));
  };

  Stitcher stitcher(5, slack);
  for (int64_t west = 0; west < towers * spacing; west += spacing) {
    for (int64_t flat = 0; flat < flats; flat++) {
      std::vector<Ring> rings = {footprint(west)};
      std::ranges::rotate(rings[0], rings[0].begin() + random() % rings[0].size());
      if (random() % 2) std::ranges::reverse(rings[0]);
      if (has_garages) {
        rings.push_back(rectangle(west + 900, -20 * flat - 40, west + 1100, -20 * flat - 20));
      }
      measure([&] { return stitcher.push(id++, rings); });
    }
  }

  // These lots retire the last tower, and outlast it.
  for (int64_t x = towers * spacing; x < towers * spacing + 200; x += 20) {
    measure([&] { return stitcher.push(id++, {rectangle(x, 0, x + 20, 500)}); });
  }
  measure([&] { return stitcher.finish(); });
  return most;
}

static void test_blocks_of_towers() {
  for (uint64_t seed = 0; seed < 12; seed++) {
    CHECK(most_for_block(64, seed) < 5 * most_for_block(16, seed));
  }
}

int main() {
  stitcher_use_allocator(&counting);
  test_blocks_of_towers();
  test_tower(800, 0);
  test_tower(800, 2);
  CHECK(held == 0);
}
