import random
import ./geometry { max_coordinate }
import ./samples { point, rectangle, ring, segment }

fn segments(rings: [List<Corner>]) -> Set<Segment> {
  Set.of(Outline(rings).sections.map(section => section.segment))
}

test "the parcel is on the left of each section, whichever way its ring runs" {
  expected = Set.of([segment(0, 0, 4, 0), segment(4, 0, 0, 3), segment(0, 3, 0, 0)])
  expect segments([ring([0, 0, 4, 0, 0, 3])]) == expected
  expect segments([ring([4, 0, 0, 0, 0, 3])]) == expected
  expect segments([ring([0, 3, 4, 0, 4, 0, 0, 0, 0, 3])]) == expected
}

test "a ring inside another is a hole, and one inside that is an island" {
  outline = Outline([rectangle(2, 2, 8, 8), rectangle(4, 4, 6, 6), rectangle(0, 0, 10, 10)])
  bottoms = [segment(0, 0, 10, 0), segment(8, 2, 2, 2), segment(4, 4, 6, 4)]
  expect bottoms.all(bottom => outline.sections.any(section => section.segment == bottom))
  expect outline.covers_if_nudged(point(1, 1)) and outline.covers_if_nudged(point(5, 5))
  expect not outline.covers_if_nudged(point(3, 3))
}

test "a hole may touch the rim, which is then cut there" {
  sections = segments([rectangle(0, 0, 10, 10), ring([5, 0, 7, 3, 3, 3])])
  expect sections.has_all(Set.of([segment(0, 0, 5, 0), segment(5, 0, 10, 0), segment(7, 3, 5, 0)]))
}

test "a section that's cut keeps its whole edge, whichever way its ring runs" {
  rim = rectangle(0, 0, 10, 10)
  sections = Outline([each(rim, rim.reversed()), ring([5, 0, 7, 3, 3, 3])]).sections
  expect sections.filter(section => section.edge != section.segment).map(section => section.edge)
    == [segment(0, 0, 10, 0), segment(0, 0, 10, 0)]
}

test "an outline needs three corners in each ring" {
  expect Outline([]) fails :too_few_corners
  expect Outline([rectangle(0, 0, 4, 4), []]) fails :too_few_corners
  expect Outline([ring([0, 0, 4, 4, 4, 4, 0, 0])]) fails :too_few_corners
}

test "a coordinate beyond the limit is refused" {
  far = max_coordinate
  expect Outline([rectangle(-far, -far, far, far)]) succeeds
  expect Outline([rectangle(0, 0, far + 1, 1)]) fails :out_of_range(Corner { y: 0, .. })
  expect Outline([rectangle(0, Int.min_value(), 1, 1)]) fails :out_of_range(_)
}

test "a point is placed correctly next to the limits" {
  far = max_coordinate
  outline = Outline([rectangle(-far, -far, far, far)])
  expect outline.covers_if_nudged(point(each(-far, 0, far - 1), each(-far, 0, far - 1)))
  expect not outline.covers_if_nudged(point(far, 0)) and not outline.covers_if_nudged(point(0, far))
}

test "an outline that crosses or retraces itself is refused" {
  bow_tie = ring([0, 0, 4, 4, 4, 0, 0, 4])
  bow_tie_with_corners = ring([0, 0, 2, 2, 4, 4, 4, 0, 2, 2, 0, 4])
  bow_tie_with_one_corner = ring([0, 0, 4, 4, 4, 0, 2, 2, 0, 4])
  spike = ring([0, 0, 4, 0, 6, 0, 4, 0, 4, 4])
  flat = ring([0, 0, 2, 0, 4, 0])
  for flawed in [bow_tie, bow_tie_with_corners, bow_tie_with_one_corner, spike, flat] {
    expect Outline([flawed]) fails :self_intersecting(_)
  }

  for second in [rectangle(0, 0, 4, 4), rectangle(2, 2, 6, 6), ring([4, 1, 6, 2, 4, 3, 2, 2])] {
    expect Outline([rectangle(0, 0, 4, 4), second]) fails :self_intersecting(_)
  }
}

// The outline is large enough to have a tree, so the way out depends on where the point is.
test "a point among many holes is placed correctly, even next to the limits" (seed: u32) {
  var rng = random.new(seed)
  places = [-max_coordinate, 0, max_coordinate - 31]
  (west, south) = (places[rng.below(3)], places[rng.below(3)])
  has_hole = List.filled_by(100, _ => rng.chance(0.3))
  var rings = [rectangle(west, south, west + 31, south + 31)].list()
  for cell in 0..100 {
    (x, y) = (west + cell / 10 * 3 + 1, south + cell % 10 * 3 + 1)
    if has_hole[cell] { rings.push(rectangle(x, y, x + 2, y + 2)) }
  }

  outline = Outline(rings)
  for _ in 0..100 {
    (x, y) = (rng.below(31), rng.below(31))
    is_in_hole = x % 3 > 0 and y % 3 > 0 and has_hole[x / 3 * 10 + y / 3]
    expect outline.covers_if_nudged(point(west + x, south + y)) == not is_in_hole
  }
}
