// A warped grid of parcels, which works out for itself what each of its pieces should be called.
#pragma once

#include <algorithm>
#include <optional>
#include <tuple>

#include "check.hpp"

inline uint64_t mix(uint64_t a, uint64_t b) {
  uint64_t hash = (a ^ (a >> 29)) * 0x9e3779b97f4a7c15 + b;
  hash = (hash ^ (hash >> 32)) * 0xd6e8feb86659fd93;
  return hash ^ (hash >> 32);
}

// Cells are about 1000 wide. If the mesh is sloppy, each has its own idea of where its corners are,
// which is less than 3 from its neighbors'. So any open ground inside the mesh is a gap.
struct Mesh {
  static constexpr int64_t tolerance = 5;
  int64_t columns, rows;
  bool is_sloppy;

  int64_t id_of(int64_t column, int64_t row) const { return column * rows + row; }

  // The ring runs counterclockwise, and its first edge is the southern one.
  parcels::Ring ring(int64_t id) const {
    int64_t column = id / rows, row = id % rows;
    parcels::Ring ring = rectangle(column, row, column + 1, row + 1);
    for (parcels::Corner &corner : ring) {
      uint64_t warp = mix(corner.x, corner.y);
      uint64_t slip = is_sloppy ? mix(warp, mix(column, row)) : 0;
      corner = {corner.x * 1000 + int64_t(warp % 300 + slip % 3),
                corner.y * 1000 + int64_t(warp / 300 % 300 + slip / 3 % 3)};
    }
    return ring;
  }

  void check(const parcels::Boundary &boundary) const {
    Facts facts = facts_about(boundary.piece, boundary.left);
    CHECK(facts.left == Ids{boundary.left} && facts.right == Ids{boundary.right});
    CHECK(facts.invaded.empty());
  }

  void check(const parcels::Conflict &conflict) const {
    auto left = parcels::ids(conflict.left), right = parcels::ids(conflict.right);
    auto others = parcels::ids(conflict.others), facing = parcels::ids(conflict.facing);
    int64_t owner = left.empty() ? right[0] : left[0];
    Facts facts = facts_about(conflict.piece, owner);
    CHECK(std::ranges::equal(left, facts.left) && std::ranges::equal(right, facts.right));

    if (!facts.invaded.empty() || left.size() > 1 || right.size() > 1) {
      CHECK(conflict.kind ==
            (facts.is_crossed ? stitcher_ConflictKind_crossing : stitcher_ConflictKind_overlap));
      CHECK(std::ranges::equal(others, facts.invaded));
      if (!left.empty() && !right.empty()) return;
    } else {
      CHECK(left.size() + right.size() == 1);
      bool is_gap = conflict.kind == stitcher_ConflictKind_gap;
      CHECK(is_gap || conflict.kind == stitcher_ConflictKind_unmatched);
      CHECK(is_gap == !others.empty() && std::ranges::equal(others, facing));
    }

    // A stub beyond the end of the opposite edge, or a neighbor's corner that juts out at the rim,
    // may or may not leave a strip. Every other piece has just one right answer.
    auto [from, to] = conflict.piece;
    if (std::abs(to.x - from.x) + std::abs(to.y - from.y) <= tolerance) return;
    if (std::optional<int64_t> opposite = across(conflict.piece, owner)) {
      CHECK(std::ranges::count(facing, *opposite) == 1 ||
            std::ranges::count(facts.invaded, *opposite) == 1);
    } else {
      for (int64_t other : facing) CHECK(juts_past(other, conflict.piece, !left.empty()));
    }
  }

 private:
  using Ids = std::vector<int64_t>;

  struct Facts {
    Ids left, right, invaded;
    bool is_crossed = false;
  };

  // Returns 1 if c is to the left of the line from a to b, 0 if it's on it, and otherwise -1.
  static int side(auto a, auto b, auto c) {
    int64_t area = (b.x - a.x) * (c.y - a.y) - (b.y - a.y) * (c.x - a.x);
    return (area > 0) - (area < 0);
  }

  static bool holds(auto a, auto b, auto c) {
    return side(a, b, c) == 0 && (c.x - a.x) * (c.x - b.x) + (c.y - a.y) * (c.y - b.y) <= 0;
  }

  // Asks each of the cells around the owner, which are all convex.
  Facts facts_about(parcels::Segment piece, int64_t owner) const {
    auto [from, to] = piece;
    Facts facts;
    for (int64_t column = owner / rows - 1; column <= owner / rows + 1; column++) {
      for (int64_t row = owner % rows - 1; row <= owner % rows + 1; row++) {
        if (column < 0 || column >= columns || row < 0 || row >= rows) continue;

        int64_t id = id_of(column, row);
        parcels::Ring corners = ring(id);
        bool is_crossed = false, has_middle = true;
        for (size_t i = 0; i < 4; i++) {
          parcels::Corner a = corners[i], b = corners[(i + 1) % 4];
          if (holds(a, b, from) && holds(a, b, to)) {
            (std::tie(a.x, a.y) < std::tie(b.x, b.y) ? facts.left : facts.right).push_back(id);
          }
          is_crossed |=
              side(a, b, from) * side(a, b, to) < 0 && side(from, to, a) * side(from, to, b) < 0;
          has_middle &= side(parcels::Corner{2 * a.x, 2 * a.y}, parcels::Corner{2 * b.x, 2 * b.y},
                             parcels::Corner{from.x + to.x, from.y + to.y}) > 0;
        }
        if (is_crossed || has_middle) facts.invaded.push_back(id);
        facts.is_crossed |= is_crossed;
      }
    }
    return facts;
  }

  // Returns the cell that the grid has across from the owner's piece, unless that's on the rim.
  std::optional<int64_t> across(parcels::Segment piece, int64_t owner) const {
    parcels::Ring corners = ring(owner);
    size_t edge = 0;
    while (!holds(corners[edge], corners[(edge + 1) % 4], piece.from) ||
           !holds(corners[edge], corners[(edge + 1) % 4], piece.to)) {
      edge++;
    }
    int64_t column = owner / rows + (edge == 1) - (edge == 3);
    int64_t row = owner % rows + (edge == 2) - (edge == 0);
    if (column < 0 || column >= columns || row < 0 || row >= rows) return std::nullopt;
    return id_of(column, row);
  }

  // Returns true if the cell has a corner on the piece's open side, beside one of the piece's ends.
  bool juts_past(int64_t id, parcels::Segment piece, bool is_open_on_right) const {
    return std::ranges::any_of(ring(id), [&](parcels::Corner corner) {
      auto is_beside = [&](auto end) {
        return std::abs(corner.x - end.x) <= tolerance && std::abs(corner.y - end.y) <= tolerance;
      };
      return side(piece.from, piece.to, corner) == (is_open_on_right ? -1 : 1) &&
             (is_beside(piece.from) || is_beside(piece.to));
    });
  }
};
