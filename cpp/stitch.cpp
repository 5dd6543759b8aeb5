// A small caller, which stands in for the registry's job. It reads a parcel from each line of its
// input, as an id and then each corner's x and y, with a semicolon between rings. A line such as
// `undo 7` takes back the last parcel.
//
// It exits with 1 if it had to leave out a line, and with 2 if it couldn't do its job.
#include <charconv>
#include <iostream>
#include <sstream>

#include "stitcher.hpp"

namespace {

int64_t parse_number(const std::string &word) {
  int64_t number = 0;
  const char *end = word.data() + word.size();
  auto [stop, error] = std::from_chars(word.data(), end, number);
  if (error != std::errc() || stop != end) {
    throw std::invalid_argument("\"" + word + "\" isn't a whole number of 64 bits");
  }
  return number;
}

parcels::Ring parse_ring(const std::string &text) {
  std::istringstream words(text);
  parcels::Ring ring;
  for (std::string x, y; words >> x;) {
    if (!(words >> y)) throw std::invalid_argument("a corner has no y");
    ring.push_back({parse_number(x), parse_number(y)});
  }
  return ring;
}

const char *kind_name(stitcher_ConflictKind kind) {
  switch (kind) {
    case stitcher_ConflictKind_crossing: return "crossing";
    case stitcher_ConflictKind_overlap: return "overlap";
    case stitcher_ConflictKind_gap: return "gap";
    case stitcher_ConflictKind_unmatched: return "unmatched";
    case stitcher_ConflictKind_rounding: return "rounding";
  }
  throw std::logic_error("stitch.cpp is older than the library");
}

void print_piece(const char *kind, const parcels::Segment &piece) {
  std::cout << kind << " (" << piece.from.x << ' ' << piece.from.y << ") (" << piece.to.x << ' '
            << piece.to.y << ')';
}

// Prints nothing for an empty list.
void print_ids(const char *label, const stitcher_IntList &list) {
  if (list.size > 0) std::cout << ' ' << label;
  for (int64_t id : parcels::ids(list)) std::cout << ' ' << id;
}

void print(const parcels::Report &report) {
  for (const parcels::Boundary &boundary : report.boundaries()) {
    print_piece("boundary", boundary.piece);
    std::cout << " left " << boundary.left << " right " << boundary.right << '\n';
  }

  for (const parcels::Seam &seam : report.seams()) {
    print_piece("seam", seam.segment);
    std::cout << " left " << seam.left << " right " << seam.right << '\n';
  }

  for (const parcels::Conflict &conflict : report.conflicts()) {
    print_piece(kind_name(conflict.kind), conflict.piece);
    print_ids("left", conflict.left);
    print_ids("right", conflict.right);
    print_ids("with", conflict.others);
    if (conflict.kind != stitcher_ConflictKind_gap) print_ids("facing", conflict.facing);
    std::cout << '\n';
  }

  for (const parcels::Retired &parcel : report.retired()) {
    std::cout << "parcel " << parcel.id;
    print_ids("neighbors", parcel.neighbors);
    std::cout << '\n';
  }
}

void run_line(parcels::Stitcher &stitcher, const std::string &line) {
  std::istringstream fields(line);
  std::string id;
  if (!(fields >> id) || id[0] == '#') return;

  if (id == "undo") {
    std::string extra;
    if (!(fields >> id) || fields >> extra) {
      throw std::invalid_argument("undo takes exactly one id");
    }
    stitcher.take_back(parse_number(id));
    return;
  }

  std::vector<parcels::Ring> rings;
  for (std::string ring; std::getline(fields, ring, ';');) rings.push_back(parse_ring(ring));
  print(stitcher.push(parse_number(id), rings));
}

int stitch(int64_t tolerance, int64_t slack) {
  parcels::Stitcher stitcher(tolerance, slack);
  int status = 0;
  int64_t line_number = 0;
  for (std::string line; std::getline(std::cin, line);) {
    line_number++;
    try {
      run_line(stitcher, line);
    } catch (const parcels::Refused &refused) {
      std::cerr << "line " << line_number << " was refused: " << refused.what() << '\n';
      status = 1;
    } catch (const std::invalid_argument &error) {
      std::cerr << "line " << line_number << " can't be read: " << error.what() << '\n';
      status = 1;
    }
  }

  if (std::cin.bad()) throw std::runtime_error("the input couldn't be read");
  print(stitcher.finish());
  if (!std::cout.flush()) throw std::runtime_error("the output couldn't be written");
  return status;
}

}  // namespace

int main(int argc, char **argv) {
  if (argc != 2 && argc != 3) {
    std::cerr << "usage: stitch TOLERANCE [SLACK] < PARCELS\n";
    return 2;
  }

  std::ios::sync_with_stdio(false);
  std::cin.tie(nullptr);
  try {
    return stitch(parse_number(argv[1]), argc == 3 ? parse_number(argv[2]) : 0);
  } catch (const std::exception &error) {
    std::cerr << "stitch: " << error.what() << '\n';
    return 2;
  }
}
