// Counts the bytes that the library holds, to show that nothing is kept for a retired parcel.
#include "check.hpp"
#include "counting.hpp"

using namespace parcels;

static bool is_refused(Stitcher &stitcher, int64_t id, const Ring &ring) {
  try {
    (void)stitcher.push(id, {ring});
    return false;
  } catch (const Refused &) {
    return true;
  }
}

// A column 100 wide that adjoins the last one, and has every kind of piece and of refusal.
static void push_column(Stitcher &stitcher, int64_t column) {
  int64_t x = 100 * column, id = 10 * column;
  Ring comb = {{x + 100, 200}, {x, 200}};
  for (int64_t tooth = 0; tooth <= 20; tooth++) comb.push_back({x + 5 * tooth, 250 + tooth % 2});

  Ring plot = {{18, 13}, {12, 18}, {5, 16}, {3, 8}, {9, 3}, {16, 5}};
  Ring plot_again = {{16, 16}, {8, 18}, {3, 12}, {5, 5}, {13, 3}, {18, 9}};
  for (Ring *ring : {&plot, &plot_again}) {
    for (Corner &corner : *ring) corner = {x + 70 + corner.x, 300 + corner.y};
  }

  for (const auto &rings : std::vector<std::vector<Ring>>{
           {rectangle(x, 0, x + 100, 100), rectangle(x + 10, 10, x + 20, 20)},
           {rectangle(x, 101, x + 100, 200)},
           {comb},
           {rectangle(x + 10, 10, x + 20, 20)},
           {rectangle(x + 30, 30, x + 40, 40)},
           {rectangle(x + 50, 90, x + 60, 110)},
           {rectangle(x + 70, -50, x + 80, 0)},
           {plot},
           {plot_again},
       }) {
    (void)stitcher.push(id++, rings);
  }

  CHECK(is_refused(stitcher, id, rectangle(x, 0, x + 1, 1)));
  CHECK(is_refused(stitcher, id - 1, rectangle(x + 90, 0, x + 91, 1)));
  CHECK(is_refused(stitcher, id, {{x + 90, 0}, {x + 94, 4}, {x + 94, 0}, {x + 90, 4}}));
}

// Every column is alike, so the whole stream may take no more than its first few columns did.
static void test_long_stream(int64_t columns, bool is_enclosed, int64_t slack = 0) {
  Stitcher stitcher(2, slack);
  if (is_enclosed) {
    // This stays active throughout, and meets every parcel, though none comes near its edges.
    (void)stitcher.push(-1, {rectangle(-1000, -1000, 100 * columns + 1000, 1000)});
  }

  most_held = held;
  for (int64_t column = 0; column < 10; column++) push_column(stitcher, column);
  size_t early = held, early_most = most_held;
  for (int64_t column = 10; column < columns; column++) push_column(stitcher, column);
  CHECK(early > 0 && held == early && most_held == early_most);

  (void)stitcher.finish();
  CHECK(held == 0);
}

// A road has to remember the lots beside it, but only until it's retired.
static void test_road(int64_t lots) {
  Stitcher stitcher(2);
  (void)stitcher.push(0, {rectangle(0, 0, 10 * lots, 10)});
  for (int64_t lot = 1; lot <= lots; lot++) {
    (void)stitcher.push(lot, {rectangle(10 * lot - 10, 10, 10 * lot, 20)});
  }
  CHECK(held < size_t(lots) * 500);

  (void)stitcher.push(-1, {rectangle(20 * lots, 0, 20 * lots + 1, 1)});
  CHECK(held < 10'000);
}

static void test_taking_back(int64_t times) {
  Stitcher stitcher(2);
  push_column(stitcher, 0);
  size_t early = 0;
  for (int64_t id = 100; id < 100 + times; id++) {
    (void)stitcher.push(id, {rectangle(90, 0, 200, 100)});
    stitcher.take_back(id);
    if (early == 0) early = held;
    CHECK(held == early);
  }
}

int main() {
  stitcher_use_allocator(&counting);
  test_long_stream(5000, false);
  test_long_stream(5000, true);
  test_long_stream(5000, false, 2);
  test_long_stream(5000, true, 2);
  test_road(20'000);
  test_taking_back(1000);
  CHECK(held == 0);
}
