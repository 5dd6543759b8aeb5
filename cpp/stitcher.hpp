// The library for C++20. This adds ownership and exceptions to the generated stitcher.h, which
// documents each record's fields.
#pragma once

#include <cstdint>
#include <span>
#include <stdexcept>
#include <string>
#include <utility>
#include <vector>

// The generated types are otherwise hidden, and g++ warns about each class that holds one.
#ifndef STET_HIDES_NOTHING
#define STET_HIDES_NOTHING
#endif
#include "stitcher.h"

namespace parcels {

using Corner = stitcher_Corner;
using Ring = std::vector<Corner>;
using Segment = stitcher_Segment;
using Boundary = stitcher_Boundary;
using Seam = stitcher_Seam;
using Conflict = stitcher_Conflict;
using Retired = stitcher_Retired;

// Reads a list of ids, such as a parcel's neighbors. It lasts as long as its Report.
inline std::span<const std::int64_t> ids(const stitcher_IntList &list) {
  return {list.data, list.size};
}

// What one call has settled.
class Report {
 public:
  Report(Report &&other) noexcept
      : raw_(std::exchange(other.raw_, {})), is_owner_(std::exchange(other.is_owner_, false)) {}
  Report &operator=(Report &&other) noexcept {
    std::swap(raw_, other.raw_);
    std::swap(is_owner_, other.is_owner_);
    return *this;
  }
  ~Report() {
    if (is_owner_) stitcher_drop_Report(&raw_);
  }

  std::span<const Boundary> boundaries() const & {
    return {raw_.boundaries.data, raw_.boundaries.size};
  }
  std::span<const Seam> seams() const & { return {raw_.seams.data, raw_.seams.size}; }
  std::span<const Conflict> conflicts() const & {
    return {raw_.conflicts.data, raw_.conflicts.size};
  }
  std::span<const Retired> retired() const & {
    return {raw_.retired.data, raw_.retired.size};
  }

  // A loop over `stitcher.finish().boundaries()` would read a Report that's already freed.
  void boundaries() const && = delete;
  void seams() const && = delete;
  void conflicts() const && = delete;
  void retired() const && = delete;

 private:
  friend class Stitcher;
  explicit Report(stitcher_Report raw) : raw_(raw) {}

  stitcher_Report raw_;
  bool is_owner_ = true;
};

// A parcel or a take-back was refused. The Stitcher is as it was, and the stream can go on.
class Refused : public std::runtime_error {
 public:
  explicit Refused(stitcher_Refusal refusal) : runtime_error(describe(refusal)), reason(refusal) {}

  stitcher_Refusal reason;

 private:
  static std::string describe(const stitcher_Refusal &refusal) {
    auto text = [](auto point) {
      return "(" + std::to_string(point.x) + ", " + std::to_string(point.y) + ")";
    };

    switch (refusal.kind) {
      case stitcher_Refusal_out_of_order:
        return "it's out of order, since it reaches west of x = " +
               std::to_string(refusal.out_of_order);
      case stitcher_Refusal_duplicate_id:
        return "an active parcel has the same id";
      case stitcher_Refusal_out_of_range:
        return "its corner " + text(refusal.out_of_range) + " is beyond 10^18";
      case stitcher_Refusal_too_few_corners:
        return "it needs a ring, and three corners in each";
      case stitcher_Refusal_self_intersecting:
        return "it crosses or retraces itself between " + text(refusal.self_intersecting.from) +
               " and " + text(refusal.self_intersecting.to);
      case stitcher_Refusal_near_retired:
        return "it reaches west of x = " + std::to_string(refusal.near_retired) +
               ", so it could come near a parcel that's already retired";
      case stitcher_Refusal_nothing_to_take_back:
        return "there's no parcel that can be taken back";
      case stitcher_Refusal_not_the_last:
        return "only the last parcel can be taken back, and its id is " +
               std::to_string(refusal.not_the_last);
    }
    throw std::logic_error("stitcher.hpp is older than the library");
  }
};

// One pass over a map. Use each Stitcher from one thread at a time.
class Stitcher {
 public:
  // The tolerance is the widest gap to report as one, and the slack is the most to put down to
  // rounding.
  explicit Stitcher(std::int64_t tolerance, std::int64_t slack = 0)
      : state_(stitcher_Stitcher_new(tolerance, slack)) {
    if (!state_.is_some) {
      throw std::invalid_argument(
          "the tolerance has to be from 0 to 10^18, and the slack from 0 to the tolerance");
    }
  }

  Stitcher(Stitcher &&other) noexcept : state_(std::exchange(other.state_, {})) {}
  Stitcher &operator=(Stitcher &&other) noexcept {
    std::swap(state_, other.state_);
    return *this;
  }
  ~Stitcher() {
    if (state_.is_some) stitcher_drop_Stitcher(&state_.value);
  }

  // Adds the next parcel, and returns what that settles about earlier ones. Throws Refused.
  [[nodiscard]] Report push(std::int64_t id, const std::vector<Ring> &rings) {
    require_open();

    // With a capacity of 0, the library only reads a list.
    std::vector<stitcher_CornerList> lists;
    lists.reserve(rings.size());
    for (const Ring &ring : rings) {
      lists.push_back({const_cast<Corner *>(ring.data()), ring.size(), 0});
    }

    auto result = stitcher_Stitcher_push(&state_.value, id, {lists.data(), lists.size()});
    if (result.kind == stitcher_ReportOrRefusal_failed) throw Refused(result.failed);
    return Report(result.ok);
  }

  // Takes back the last parcel that was accepted. The Report from its push still stands. Throws
  // Refused.
  void take_back(std::int64_t id) {
    require_open();
    auto result = stitcher_Stitcher_take_back(&state_.value, id);
    if (result.kind == stitcher_NothingOrRefusal_failed) throw Refused(result.failed);
  }

  // Ends the stream, and returns all that's left to report.
  [[nodiscard]] Report finish() {
    require_open();
    state_.is_some = false;
    return Report(stitcher_Stitcher_finish({&state_.value}));
  }

  // Returns how many parcels have been accepted, and not yet retired or taken back.
  std::int64_t active_count() const {
    return state_.is_some ? stitcher_Stitcher_active_count(&state_.value) : 0;
  }

 private:
  void require_open() const {
    if (!state_.is_some) throw std::logic_error("this Stitcher has been finished or moved");
  }

  stitcher_StitcherOrNone state_;
};

}  // namespace parcels
