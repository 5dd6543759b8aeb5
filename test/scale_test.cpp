// Runs large maps of awkward shapes through the built library, checks what comes back, and prints
// how long each took, checks included. An argument multiplies the size of the two meshes.
#include <algorithm>
#include <chrono>
#include <cmath>
#include <ctime>
#include <tuple>

#include "check.hpp"
#include "maps.hpp"
#include "mesh.hpp"

using namespace parcels;

// Keeps totals for one map, in place of its output.
class Run {
 public:
  Run(const char *name, int64_t tolerance, int64_t slack = 0)
      : name_(name), stitcher_(tolerance, slack) {}

  void push(const std::vector<Ring> &rings) { push(parcels, rings); }

  void push(int64_t id, const std::vector<Ring> &rings) {
    parcels++;
    for (const Ring &ring : rings) {
      for (size_t i = 0; i < ring.size(); i++) {
        balance_ += fingerprint(id, ring[i], ring[(i + 1) % ring.size()]);
      }
    }
    count(stitcher_.push(id, rings));
    most_active = std::max(most_active, stitcher_.active_count());
  }

  void push_and_take_back(const std::vector<Ring> &rings) {
    count(stitcher_.push(parcels, rings));
    stitcher_.take_back(parcels);
  }

  void finish() {
    count(stitcher_.finish());
    CHECK(balance_ == 0 && retired_ == parcels);
    std::chrono::duration<double> time = std::chrono::steady_clock::now() - start_;
    std::printf("%-16s %9lld parcels, at most %6lld active, %6.2f s\n", name_, (long long)parcels,
                (long long)most_active, time.count());
  }

  int64_t parcels = 0, most_active = 0, boundaries = 0, seams = 0, neighbors = 0;
  int64_t conflicts[5] = {};
  const Mesh *mesh = nullptr;  // If there is one, it checks each piece.

 private:
  // An edge's fingerprint is the sum of its pieces', so one that's lost, repeated or moved shows.
  template <class Point>
  static uint64_t fingerprint(int64_t id, Point a, Point b) {
    if (std::tie(b.x, b.y) < std::tie(a.x, a.y)) std::swap(a, b);
    uint64_t length = std::abs(b.x - a.x) + std::abs(b.y - a.y);
    return mix(mix(id, b.x), b.y) - mix(mix(id, a.x), a.y) + mix(id, 1) * length;
  }

  void count(const Report &report) {
    auto settle = [&](int64_t id, Segment piece) {
      balance_ -= fingerprint(id, piece.from, piece.to);
    };
    for (const Boundary &boundary : report.boundaries()) {
      boundaries++;
      if (mesh) mesh->check(boundary);
      settle(boundary.left, boundary.piece);
      settle(boundary.right, boundary.piece);
    }
    seams += report.seams().size();
    for (const Conflict &conflict : report.conflicts()) {
      conflicts[conflict.kind]++;
      if (mesh) mesh->check(conflict);
      for (int64_t id : ids(conflict.left)) settle(id, conflict.piece);
      for (int64_t id : ids(conflict.right)) settle(id, conflict.piece);
    }
    for (const Retired &parcel : report.retired()) {
      retired_++;
      neighbors += parcel.neighbors.size;
    }
  }

  const char *name_;
  Stitcher stitcher_;
  uint64_t balance_ = 0;
  int64_t retired_ = 0;
  std::chrono::steady_clock::time_point start_ = std::chrono::steady_clock::now();
};

static void check_sound(const Run &run, int64_t neighbor_pairs) {
  CHECK(run.neighbors == 2 * neighbor_pairs);
  CHECK(run.conflicts[stitcher_ConflictKind_crossing] == 0);
  CHECK(run.conflicts[stitcher_ConflictKind_overlap] == 0);
  CHECK(run.conflicts[stitcher_ConflictKind_gap] == 0);
}

// In a map that fits exactly, the boundaries can be counted too.
static void check_exact(const Run &run, int64_t boundaries, int64_t neighbor_pairs) {
  CHECK(run.boundaries == boundaries);
  check_sound(run, neighbor_pairs);
}

static void test_mesh(int64_t columns, int64_t rows, bool is_sloppy) {
  Mesh mesh{columns, rows, is_sloppy};
  Run run(is_sloppy ? "sloppy mesh" : "clean mesh", Mesh::tolerance);
  run.mesh = &mesh;
  for (int64_t column = 0; column < columns; column++) {
    Map cells;
    for (int64_t row = 0; row < rows; row++) cells.push_back({mesh.ring(mesh.id_of(column, row))});
    for (size_t row : order_from_west(cells)) run.push(mesh.id_of(column, row), cells[row]);
  }
  run.finish();

  CHECK(run.most_active <= 2 * rows);
  if (is_sloppy) {
    // Every kind of piece turns up but rounding, which needs a slack.
    CHECK(run.boundaries > 0 && run.conflicts[stitcher_ConflictKind_rounding] == 0);
    CHECK(run.conflicts[stitcher_ConflictKind_crossing] > 0);
    CHECK(run.conflicts[stitcher_ConflictKind_overlap] > 0);
    CHECK(run.conflicts[stitcher_ConflictKind_gap] > 0);
    CHECK(run.conflicts[stitcher_ConflictKind_unmatched] > 0);
  } else {
    CHECK(run.conflicts[stitcher_ConflictKind_unmatched] == 2 * (columns + rows));
    int64_t inner_edges = 2 * columns * rows - columns - rows;
    check_exact(run, inner_edges, inner_edges);
  }
}

// One diagonal edge, whose bounds take in every lot.
static void test_road(int64_t lots) {
  Run run("diagonal road", 2);
  run.push({{{0, 0}, {10 * lots, 10 * lots}, {10 * lots, 10 * lots + 50}, {0, 50}}});
  for (int64_t x = 0; x < 10 * lots; x += 10) {
    run.push({{{x, x}, {x + 10, x + 10}, {x + 10, x - 90}, {x, x - 100}}});
  }
  run.finish();
  CHECK(run.most_active <= 3);
  check_exact(run, 2 * lots - 1, 2 * lots - 1);
}

static void test_river(int64_t bends, bool runs_north) {
  Run run(runs_north ? "northward river" : "eastward river", 2);
  for (int64_t bank : {-1000, 1000}) {
    Ring ring = {{10 * bends, bank}, {0, bank}};
    for (int64_t i = 0; i <= bends; i++) ring.push_back({10 * i, i % 2 * 7});
    if (runs_north) {
      for (Corner &corner : ring) std::swap(corner.x, corner.y);
    }
    run.push({ring});
  }
  run.finish();
  check_exact(run, bends, 1);
}

static void test_enclaves(int64_t side) {
  Run run("enclaves", 2);
  std::vector<Ring> estate = {rectangle(-10, -10, 10 * side, 10 * side)};
  for (int64_t x = 0; x < 10 * side; x += 10) {
    for (int64_t y = 0; y < 10 * side; y += 10) estate.push_back(rectangle(x, y, x + 5, y + 5));
  }
  run.push(estate);
  for (size_t i = 1; i < estate.size(); i++) run.push({estate[i]});
  run.finish();
  check_exact(run, 4 * side * side, side * side);
}

// Every lot is active at once, beside a road that has a corner at each of theirs.
static void test_column(int64_t lots) {
  Run run("one column", 2);
  Ring road = {{0, 10 * lots}, {0, 0}};
  for (int64_t y = 0; y <= 10 * lots; y += 10) road.push_back({10, y});
  run.push({road});
  for (int64_t y = 0; y < 10 * lots; y += 10) run.push({rectangle(10, y, 20, y + 10)});
  run.finish();
  check_exact(run, 2 * lots - 1, 2 * lots - 1);
}

// Every lot is active at once, and is corrected, so a take-back mustn't read the whole strip.
static void test_corrected_column(int64_t lots) {
  std::clock_t start = std::clock();
  Run run("corrected column", 2);
  for (int64_t y = 0; y < 10 * lots; y += 10) {
    run.push_and_take_back({rectangle(1, y - 1, 10, y + 10)});
    run.push({rectangle(0, y, 10, y + 10)});
  }
  run.finish();
  CHECK(std::clock() - start < 10 * CLOCKS_PER_SEC);
  check_exact(run, lots - 1, lots - 1);
}

static Ring turned(Ring ring, double degrees, int64_t scale = 1) {
  double sin = std::sin(degrees * M_PI / 180), cos = std::cos(degrees * M_PI / 180);
  for (Corner &corner : ring) {
    double x = corner.x * scale, y = corner.y * scale;
    corner = {std::llround(x * cos - y * sin), std::llround(x * sin + y * cos)};
  }
  return ring;
}

// The map has no faults until it's turned and rounded, so a slack of 2 should leave it with none.
static void check_rounded(const char *name, const std::vector<Ring> &lots, double degrees,
                          int64_t scale, int64_t neighbor_pairs) {
  Map map;
  for (const Ring &lot : lots) map.push_back({turned(lot, degrees, scale)});
  std::vector<size_t> order = order_from_west(map);

  std::clock_t start = std::clock();
  Run run(name, 5, 2);
  for (size_t id : order) run.push(id, map[id]);
  run.finish();
  CHECK(std::clock() - start < 10 * CLOCKS_PER_SEC);
  CHECK(run.seams > 0 && run.conflicts[stitcher_ConflictKind_rounding] > 0);
  check_sound(run, neighbor_pairs);
}

// The lots are laid like bricks, so each has corners in the middle of its neighbors' edges.
static void test_turned_town(int64_t columns, int64_t rows) {
  std::vector<Ring> town;
  for (int64_t row = 0; row < rows; row++) {
    for (int64_t x = row % 2 * 40; x < 100 * columns; x += 100) {
      town.push_back(rectangle(x, 70 * row, x + 100, 70 * row + 70));
    }
  }
  check_rounded("turned town", town, 17, 1, rows * (columns - 1) + (rows - 1) * (2 * columns - 1));
}

// The road has one edge for all the lots on one side, and for one field's many edges on the other.
static void test_turned_road(int64_t lots, double degrees, int64_t scale) {
  Ring field = {{30 * lots, -500}, {0, -500}};
  for (int64_t x = 0; x <= 30 * lots; x += 30) field.push_back({x, -50});

  std::vector<Ring> map = {rectangle(0, -50, 30 * lots, 0), field};
  for (int64_t x = 0; x < 30 * lots; x += 30) map.push_back(rectangle(x, 0, x + 30, 100));
  check_rounded("turned road", map, degrees, scale, 2 * lots);
}

// One bank has an extra corner in each reach, so the two graze each other all the way. Neither is a
// plain shape, so land that both claim is sought at every corner.
static void test_turned_river(int64_t bends) {
  Ring north = {{40 * bends, 1000}, {0, 1000}}, south = {{40 * bends, -1000}, {0, -1000}};
  for (int64_t i = 0; i <= bends; i++) {
    north.push_back({40 * i, i % 2 * 20});
    south.push_back(north.back());
    if (i < bends) south.push_back({40 * i + 20, 10});
  }
  check_rounded("turned river", {north, south}, 17, 1, 1);
}

int main(int argc, char **argv) {
  int64_t columns = 250 * (argc > 1 ? std::atoll(argv[1]) : 1);
  test_mesh(columns, 2000, false);
  test_mesh(columns, 2000, true);
  test_road(200'000);
  test_river(200'000, false);
  test_river(200'000, true);
  test_enclaves(200);
  test_column(200'000);
  test_corrected_column(200'000);
  test_turned_town(300, 300);
  test_turned_river(100'000);
  test_turned_road(100'000, 17, 1);
  test_turned_road(100'000, 45, 1);
  test_turned_road(100'000, 110, 10'000'000);
}
