// Counts the bytes that the library holds, to show that nothing is kept for a retired parcel.
#include <algorithm>
#include <cstddef>
#include <cstring>
#include <random>

#include "check.hpp"

using namespace parcels;

static size_t held = 0, most_held = 0;

struct alignas(std::max_align_t) Header {
  size_t size;
};

static void *resize(void *block, size_t size) {
  Header *header = block ? static_cast<Header *>(block) - 1 : nullptr;
  held += size - (header ? header->size : 0);
  most_held = std::max(most_held, held);
  header = static_cast<Header *>(std::realloc(header, sizeof(Header) + size));
  CHECK(header);
  header->size = size;
  return header + 1;
}

static void release(void *block) {
  if (!block) return;
  Header *header = static_cast<Header *>(block) - 1;
  held -= header->size;
  std::free(header);
}

static const stitcher_Allocator counting = {
    [](size_t size) { return resize(nullptr, size); },
    [](size_t size) { return std::memset(resize(nullptr, size), 0, size); },
    resize,
    release,
};

static bool is_refused(Stitcher &stitcher, int64_t id, const Ring &ring) {
  try {
    (void)stitcher.push(id, {ring});
    return false;
  } catch (const Refused &) {
    return true;
  }
}

// A column 100 wide that adjoins the last one, and has every kind of piece and of refusal.
static void push_column(Stitcher &stitcher, int64_t column) {
  int64_t x = 100 * column, id = 10 * column;
  Ring comb = {{x + 100, 200}, {x, 200}};
  for (int64_t tooth = 0; tooth <= 20; tooth++) comb.push_back({x + 5 * tooth, 250 + tooth % 2});

  Ring plot = {{18, 13}, {12, 18}, {5, 16}, {3, 8}, {9, 3}, {16, 5}};
  Ring plot_again = {{16, 16}, {8, 18}, {3, 12}, {5, 5}, {13, 3}, {18, 9}};
  for (Ring *ring : {&plot, &plot_again}) {
    for (Corner &corner : *ring) corner = {x + 70 + corner.x, 300 + corner.y};
  }

  for (const auto &rings : std::vector<std::vector<Ring>>{
           {rectangle(x, 0, x + 100, 100), rectangle(x + 10, 10, x + 20, 20)},
           {rectangle(x, 101, x + 100, 200)},
           {comb},
           {rectangle(x + 10, 10, x + 20, 20)},
           {rectangle(x + 30, 30, x + 40, 40)},
           {rectangle(x + 50, 90, x + 60, 110)},
           {rectangle(x + 70, -50, x + 80, 0)},
           {plot},
           {plot_again},
       }) {
    (void)stitcher.push(id++, rings);
  }

  CHECK(is_refused(stitcher, id, rectangle(x, 0, x + 1, 1)));
  CHECK(is_refused(stitcher, id - 1, rectangle(x + 90, 0, x + 91, 1)));
  CHECK(is_refused(stitcher, id, {{x + 90, 0}, {x + 94, 4}, {x + 94, 0}, {x + 90, 4}}));
}

// Every column is alike, so the whole stream may take no more than its first few columns did.
static void test_long_stream(int64_t columns, bool is_enclosed, int64_t slack = 0) {
  Stitcher stitcher(2, slack);
  if (is_enclosed) {
    // This stays active throughout, and meets every parcel, though none comes near its edges.
    (void)stitcher.push(-1, {rectangle(-1000, -1000, 100 * columns + 1000, 1000)});
  }

  most_held = held;
  for (int64_t column = 0; column < 10; column++) push_column(stitcher, column);
  size_t early = held, early_most = most_held;
  for (int64_t column = 10; column < columns; column++) push_column(stitcher, column);
  CHECK(early > 0 && held == early && most_held == early_most);

  (void)stitcher.finish();
  CHECK(held == 0);
}

// A road has to remember the lots beside it, but only until it's retired.
static void test_road(int64_t lots) {
  Stitcher stitcher(2);
  (void)stitcher.push(0, {rectangle(0, 0, 10 * lots, 10)});
  for (int64_t lot = 1; lot <= lots; lot++) {
    (void)stitcher.push(lot, {rectangle(10 * lot - 10, 10, 10 * lot, 20)});
  }
  CHECK(held < size_t(lots) * 500);

  (void)stitcher.push(-1, {rectangle(20 * lots, 0, 20 * lots + 1, 1)});
  CHECK(held < 10'000);
}

static void test_taking_back(int64_t times) {
  Stitcher stitcher(2);
  push_column(stitcher, 0);
  size_t early = 0;
  for (int64_t id = 100; id < 100 + times; id++) {
    (void)stitcher.push(id, {rectangle(90, 0, 200, 100)});
    stitcher.take_back(id);
    if (early == 0) early = held;
    CHECK(held == early);
  }
}

// A square 1,000 wide, with a corner every 100.
static Ring footprint(int64_t west) {
  Ring ring;
  for (int64_t at = 0; at < 1000; at += 100) ring.push_back({west + at, 0});
  for (int64_t at = 0; at < 1000; at += 100) ring.push_back({west + 1000, at});
  for (int64_t at = 1000; at > 0; at -= 100) ring.push_back({west + at, 1000});
  for (int64_t at = 1000; at > 0; at -= 100) ring.push_back({west, at});
  return ring;
}

static void test_tower(size_t flats, int64_t slack) {
  most_held = held;
  Stitcher stitcher(5, slack);
  for (size_t id = 1; id <= flats; id++) (void)stitcher.push(id, {footprint(0)});
  Report report = stitcher.finish();
  CHECK(most_held < 40'000'000);

  CHECK(report.conflicts().size() == 40 && report.boundaries().empty() && report.seams().empty());
  for (const Conflict &conflict : report.conflicts()) {
    CHECK(conflict.kind == stitcher_ConflictKind_overlap);
    CHECK(std::minmax({conflict.left.size, conflict.right.size}) == std::pair(size_t(0), flats));
  }

  CHECK(report.retired().size() == flats);
  for (const Retired &parcel : report.retired()) CHECK(parcel.neighbors.size == 0);
}

// Returns the most that a block of towers takes. Each flat's ring starts anywhere and runs either
// way, and it may have a garage of its own. The towers may adjoin, or be a little out either way.
static size_t most_for_block(int64_t flats, uint64_t seed) {
  std::mt19937_64 random(seed);
  int64_t towers = 1 + seed % 3, spacing = 999 + random() % 3, slack = 2 * (random() % 2), id = 0;
  bool has_garages = random() % 2;

  // A report isn't counted, since every flat has a seam with every flat of the next tower.
  size_t most = 0;
  auto measure = [&](auto call) {
    most_held = held;
    size_t with_report = (call(), held);  // The report lives until this statement ends.
    most = std::max(most, most_held - (with_report - held));
  };

  Stitcher stitcher(5, slack);
  for (int64_t west = 0; west < towers * spacing; west += spacing) {
    for (int64_t flat = 0; flat < flats; flat++) {
      std::vector<Ring> rings = {footprint(west)};
      std::ranges::rotate(rings[0], rings[0].begin() + random() % rings[0].size());
      if (random() % 2) std::ranges::reverse(rings[0]);
      if (has_garages) {
        rings.push_back(rectangle(west + 900, -20 * flat - 40, west + 1100, -20 * flat - 20));
      }
      measure([&] { return stitcher.push(id++, rings); });
    }
  }

  // These lots retire the last tower, and outlast it.
  for (int64_t x = towers * spacing; x < towers * spacing + 200; x += 20) {
    measure([&] { return stitcher.push(id++, {rectangle(x, 0, x + 20, 500)}); });
  }
  measure([&] { return stitcher.finish(); });
  return most;
}

static void test_blocks_of_towers() {
  for (uint64_t seed = 0; seed < 12; seed++) {
    CHECK(most_for_block(64, seed) < 5 * most_for_block(16, seed));
  }
}

int main() {
  stitcher_use_allocator(&counting);
  test_long_stream(5000, false);
  test_long_stream(5000, true);
  test_long_stream(5000, false, 2);
  test_long_stream(5000, true, 2);
  test_road(20'000);
  test_taking_back(1000);
  test_blocks_of_towers();
  test_tower(800, 0);
  test_tower(800, 2);
  CHECK(held == 0);
}
