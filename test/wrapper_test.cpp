// Tests what crosses between C++ and the library: values, refusals and ownership.
#include <limits>
#include <thread>

#include "check.hpp"

using namespace parcels;

template <class Error, class Call>
static Error thrown(Call call) {
  try {
    (void)call();
  } catch (const Error &error) {
    return error;
  }
  CHECK(!"nothing was thrown");
}

static void test_reports() {
  Stitcher stitcher(0);
  (void)stitcher.push(-7, {rectangle(0, 0, 4, 4)});
  (void)stitcher.push(8, {rectangle(4, 0, 8, 4)});
  Report report = stitcher.push(9, {rectangle(6, 1, 7, 2)});
  CHECK(stitcher.active_count() == 2);
  CHECK(report.boundaries().size() == 1 && report.conflicts().size() == 3);

  const Boundary &boundary = report.boundaries()[0];
  CHECK(boundary.left == -7 && boundary.right == 8);
  CHECK(boundary.piece.from.x == 4 && boundary.piece.from.y == 0 && boundary.piece.to.y == 4);
  CHECK(report.retired().size() == 1 && report.retired()[0].id == -7);
  CHECK(ids(report.retired()[0].neighbors).size() == 1);
  CHECK(ids(report.retired()[0].neighbors)[0] == 8);

  report = stitcher.finish();
  CHECK(report.conflicts()[0].kind == stitcher_ConflictKind_overlap);
  CHECK(ids(report.conflicts()[0].others)[0] == 8);
}

static void test_seams() {
  Stitcher stitcher(5, 2);
  (void)stitcher.push(1, {rectangle(0, 0, 100, 100)});
  (void)stitcher.push(2, {rectangle(102, 0, 200, 100)});
  Report report = stitcher.finish();
  CHECK(report.seams().size() == 1);

  const Seam &seam = report.seams()[0];
  CHECK(seam.left == 1 && seam.right == 2);
  CHECK(seam.segment.from.x == 100 && seam.segment.from.y == 0 && seam.segment.to.y == 100);
}

static void test_refusals() {
  Stitcher stitcher(0);
  (void)stitcher.push(1, {rectangle(5, 0, 9, 4)});
  auto refusal = [&](int64_t id, std::vector<Ring> rings) {
    return thrown<Refused>([&] { return stitcher.push(id, rings); }).reason;
  };

  const int64_t huge = std::numeric_limits<int64_t>::max();
  CHECK(refusal(2, {rectangle(4, 4, 9, 8)}).kind == stitcher_Refusal_out_of_order);
  CHECK(refusal(2, {rectangle(4, 4, 9, 8)}).out_of_order == 5);
  CHECK(refusal(1, {rectangle(5, 4, 9, 8)}).kind == stitcher_Refusal_duplicate_id);
  CHECK(refusal(2, {rectangle(5, 4, huge, 8)}).out_of_range.x == huge);
  CHECK(refusal(2, {}).kind == stitcher_Refusal_too_few_corners);
  CHECK(refusal(2, {Ring{}}).kind == stitcher_Refusal_too_few_corners);
  CHECK(refusal(2, {{{5, 5}, {9, 9}, {9, 5}, {5, 9}}}).kind == stitcher_Refusal_self_intersecting);
  CHECK(stitcher.active_count() == 1);

  thrown<std::invalid_argument>([] { return Stitcher(-1); });
  thrown<std::invalid_argument>([] { return Stitcher(5, 6); });
}

static void test_taking_back() {
  Stitcher stitcher(0);
  auto refusal = [&](int64_t id) {
    return thrown<Refused>([&] { stitcher.take_back(id); }).reason;
  };

  CHECK(refusal(1).kind == stitcher_Refusal_nothing_to_take_back);
  (void)stitcher.push(1, {rectangle(0, 0, 4, 4)});
  (void)stitcher.push(-2, {rectangle(9, 0, 12, 4)});
  CHECK(refusal(1).kind == stitcher_Refusal_not_the_last && refusal(1).not_the_last == -2);
  stitcher.take_back(-2);
  CHECK(stitcher.active_count() == 0);

  auto near = thrown<Refused>([&] { return stitcher.push(2, {rectangle(4, 0, 8, 4)}); }).reason;
  CHECK(near.kind == stitcher_Refusal_near_retired && near.near_retired == 5);

  (void)stitcher.push(2, {rectangle(5, 0, 8, 4)});
  (void)stitcher.finish();
  thrown<std::logic_error>([&] { stitcher.take_back(2); });
}

// The sanitizer reports anything here that's leaked or freed twice.
static void test_ownership() {
  Stitcher first(0), abandoned(0);
  (void)first.push(1, {rectangle(0, 0, 4, 4)});
  (void)abandoned.push(1, {rectangle(0, 0, 4, 4)});

  Stitcher second = std::move(first);
  thrown<std::logic_error>([&] { return first.finish(); });
  Report report = second.finish();
  Report moved = std::move(report);
  CHECK(moved.conflicts().size() == 4 && report.conflicts().empty());
  thrown<std::logic_error>([&] { return second.push(2, {rectangle(4, 0, 8, 4)}); });
}

static void test_a_stitcher_on_each_thread() {
  std::vector<std::jthread> threads;
  for (int i = 0; i < 4; i++) {
    threads.emplace_back([] {
      Stitcher stitcher(0);
      size_t boundaries = 0;
      for (int x = 0; x < 2000; x++) {
        Report report = stitcher.push(x, {rectangle(x, 0, x + 1, 1)});
        boundaries += report.boundaries().size();
      }
      Report rest = stitcher.finish();
      CHECK(boundaries + rest.boundaries().size() == 1999);
    });
  }
}

int main() {
  test_reports();
  test_seams();
  test_refusals();
  test_taking_back();
  test_ownership();
  test_a_stitcher_on_each_thread();
}
