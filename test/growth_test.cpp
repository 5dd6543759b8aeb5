// Checks that an awkward shape takes about as long for each corner as a plain grid does. The maps
// are large enough for work that grows with the square of their size to stand out.
#include <ctime>
#include <random>

#include "check.hpp"
#include "maps.hpp"

using namespace parcels;

// This is the processor's time, which other work on the machine hardly changes.
static double time_per_corner(const Map &map) {
  std::vector<size_t> order = order_from_west(map);
  size_t corners = 0;
  for (const Parcel &parcel : map) {
    for (const Ring &ring : parcel) corners += ring.size();
  }

  std::clock_t start = std::clock();
  Stitcher stitcher(2);
  for (size_t id : order) (void)stitcher.push(id, map[id]);
  (void)stitcher.finish();
  return double(std::clock() - start) / corners;
}

static Map grid(int64_t side) {
  Map map;
  for (int64_t x = 0; x < 10 * side; x += 10) {
    for (int64_t y = 0; y < 10 * side; y += 10) map.push_back({rectangle(x, y, x + 10, y + 10)});
  }
  return map;
}

static void turn_left(Map &map) {
  for (Parcel &parcel : map) {
    for (Ring &ring : parcel) {
      for (Corner &corner : ring) corner = {-corner.y, corner.x};
    }
  }
}

// Tries the map each way up, since no direction may be the slow one.
static void check_speed(const char *name, Map map) {
  static const double plain = time_per_corner(grid(300));
  for (int angle = 0; angle < 360; angle += 90) {
    double ratio = time_per_corner(map) / plain;
    std::printf("%-16s turned by %3d: %5.1f times a grid's time\n", name, angle, ratio);
    CHECK(ratio < 10);
    turn_left(map);
  }
}

// A road in the shape of a T. Its stem has lots along one side, and a corner at each of theirs.
static Map junction(int64_t lots, int64_t setback) {
  int64_t end = 10 * lots + 10;
  Ring road = {{10, end}, {0, end}, {0, -end}, {10, -end}, {10, -10}, {end, -10}};
  for (int64_t x = end; x > 0; x -= 10) road.push_back({x, 0});

  Map map = {{road}};
  for (int64_t x = 10; x < end; x += 10) map.push_back({rectangle(x, setback, x + 10, 50)});
  return map;
}

static Map row_of_holes(int64_t holes) {
  int64_t end = 10 * holes;
  Parcel estate = {rectangle(-10, -end, end, end)};
  for (int64_t x = 0; x < end; x += 10) estate.push_back(rectangle(x, 0, x + 5, 5));
  return {estate};
}

// One parcel of long, narrow strips that lie side by side, and don't all end level.
static Map strips(int64_t count) {
  Parcel holding;
  for (int64_t y = 0; y < 20 * count; y += 20) {
    holding.push_back(rectangle(0, y, 100 * count + y * 7919 % 997, y + 10));
  }
  return {holding};
}

// One parcel of several fields in a row. Each has strips of random lengths, which may run either
// way, and may be about as long as the field is wide, or far longer.
static Map fields(std::mt19937_64 &random) {
  Parcel holding;
  int64_t west = 0;
  for (int field = 1 + random() % 3; field > 0; field--) {
    int64_t width = 400'000, length = width << random() % 12, raggedness = length >> random() % 12;
    bool runs_east = random() % 2;
    for (int64_t at = 0; at < width; at += 20) {
      int64_t start = random() % raggedness, end = start + length + random() % raggedness;
      holding.push_back(runs_east ? rectangle(west + start, at, west + end, at + 10)
                                  : rectangle(west + at, start, west + at + 10, end));
    }
    west += runs_east ? length + 2 * raggedness : width;
  }
  return {holding};
}

int main() {
  std::mt19937_64 random(1);
  for (int i = 0; i < 5; i++) check_speed("random fields", fields(random));
  check_speed("strips", strips(20'000));
  check_speed("row of holes", row_of_holes(40'000));
  check_speed("junction", junction(100'000, 0));
  check_speed("lots on the road", junction(100'000, -1));
  check_speed("lots set back", junction(100'000, 1));
}
