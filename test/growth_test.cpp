// Checks that an awkward shape takes about as long for each corner as a plain grid does. The maps
// are large enough for work that grows with the square of their size to stand out.
#include <algorithm>
#include <ctime>

#include "check.hpp"

using namespace parcels;

using Parcel = std::vector<Ring>;
using Map = std::vector<Parcel>;

static int64_t west_of(const Parcel &parcel) {
  int64_t west = parcel[0][0].x;
  for (const Ring &ring : parcel) west = std::min(west, std::ranges::min(ring, {}, &Corner::x).x);
  return west;
}

// This is the processor's time, which other work on the machine hardly changes.
static double time_per_corner(const Map &map) {
  std::vector<std::pair<int64_t, size_t>> order;
  size_t corners = 0;
  for (size_t id = 0; id < map.size(); id++) {
    order.emplace_back(west_of(map[id]), id);
    for (const Ring &ring : map[id]) corners += ring.size();
  }
  std::ranges::sort(order);

  std::clock_t start = std::clock();
  Stitcher stitcher(2);
  for (auto [west, id] : order) (void)stitcher.push(id, map[id]);
  (void)stitcher.finish();
  return double(std::clock() - start) / corners;
}

static Map grid(int64_t side) {
  Map map;
  for (int64_t x = 0; x < 10 * side; x += 10) {
    for (int64_t y = 0; y < 10 * side; y += 10) map.push_back({rectangle(x, y, x + 10, y + 10)});
  }
  return map;
}

static void check_speed(const char *name, const Map &map) {
  static const double plain = time_per_corner(grid(300));
  double ratio = time_per_corner(map) / plain;
  std::printf("%-16s %5.1f times a grid's time for each corner\n", name, ratio);
  CHECK(ratio < 10);
}

// A road in the shape of a T. Its stem has lots along one side, and a corner at each of theirs.
static Map junction(int64_t lots) {
  int64_t end = 10 * lots + 10;
  Ring road = {{10, end}, {0, end}, {0, -end}, {10, -end}, {10, -10}, {end, -10}};
  for (int64_t x = end; x > 0; x -= 10) road.push_back({x, 0});

  Map map = {{road}};
  for (int64_t x = 10; x < end; x += 10) map.push_back({rectangle(x, 0, x + 10, 50)});
  return map;
}

int main() {
  check_speed("junction", junction(100'000));
}
