import ./samples { segment }

// The east edge of a parcel, so open ground is to its east.
const wall = segment(0, 0, 0, 100)

test "a gap may be as wide as the tolerance, and no wider" {
  expect is_gap_between(wall, segment(3, 100, 3, 0), 3)
  expect not is_gap_between(wall, segment(3, 100, 3, 0), 2)
  expect is_gap_between(wall, segment(3, 60, 3, 40), 3)
  expect is_gap_between(wall, segment(3, 900, 3, -900), 3)
}

test "a slanting gap is measured straight across, exactly, at any scale" {
  scale = each(1, 1000, 10_000_000_000_000_000)
  piece = segment(0, 0, 30 * scale, 40 * scale)
  edge = segment(31 * scale, 33 * scale, 7 * scale, scale)
  expect is_gap_between(piece, edge, 5 * scale) and not is_gap_between(piece, edge, 5 * scale - 1)
}

test "edges that are back to back, end to end or on one line have no gap" {
  expect not is_gap_between(wall, segment(-1, 100, -1, 0), 5)
  expect not is_gap_between(wall, segment(1, 0, 1, 100), 5)
  expect not is_gap_between(wall, segment(1, 200, 1, 100), 5)
  expect not is_gap_between(wall, segment(0, 100, 0, 0), 5)
}

test "a sliver is a gap, but a notch is one only if all of it is narrow" {
  expect is_gap_between(wall, segment(10, 100, 0, 0), 2)
  expect not is_gap_between(wall, segment(11, 100, 0, 0), 2)
  expect is_gap_between(wall, segment(2, 2, 0, 0), 2)
  expect not is_gap_between(wall, segment(10, 100, 3, 0), 2)
}

test "a strip may poke in by the slack at one end, if it's wider than that at the other" {
  expect is_gap_between(wall, segment(3, 60, -2, 40), 5, slack: 2)
  expect is_gap_between(wall, segment(-2, 60, 3, 40), 5, slack: 2)
  expect not is_gap_between(wall, segment(3, 60, -3, 40), 5, slack: 2)
  expect not is_gap_between(wall, segment(2, 60, -2, 40), 5, slack: 2)
  expect not is_gap_between(wall, segment(6, 60, -2, 40), 5, slack: 2)
  expect is_gap_between(wall, segment(8, 100, -2, 0), 5, slack: 2)
  expect not is_gap_between(wall, segment(3, 60, -1, 40), 5)
}

test "a short piece may face an edge at a slant, if all of it is within the tolerance" {
  step = segment(0, 0, 0, 1)
  expect is_gap_between(step, segment(3, 5, 3, 4), 5)
    and is_gap_between(step, segment(3, -3, 3, -9), 5)
  expect not is_gap_between(step, segment(3, 6, 3, 5), 5)
  expect not is_gap_between(step, segment(-3, 5, -3, 4), 5)
  expect not is_gap_between(step, segment(3, 4, 3, 5), 5)
  expect not is_gap_between(step, segment(0, 3, 0, 2), 5)
  expect not is_gap_between(step, segment(-1, 3, 1, 1), 5)
}

test "the quick test passes over an edge that's only within a diagonal's bounds" {
  diagonal = segment(0, 0, 1000, 1000)
  limits = Limits { tolerance: 5, slack: 0 }
  expect not may_meet(diagonal, segment(900, 20, 900, 10), limits)
  expect may_meet(diagonal, segment(505, 500, 405, 400), limits)
}

test "the quick test keeps an edge that runs the same way only if it's within the slack" {
  limits = Limits { tolerance: 5, slack: 2 }
  expect may_meet(wall, segment(2, 0, 2, 100), limits)
  expect not may_meet(wall, segment(3, 0, 3, 100), limits)
}
