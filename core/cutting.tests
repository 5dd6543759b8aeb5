import ./samples { point, segment }

test "an edge is cut in order, and once at a corner that's repeated" {
  expect cut(segment(9, 6, 0, 0), [point(3, 2), point(6, 4), point(3, 2)])
    == [segment(9, 6, 6, 4), segment(6, 4, 3, 2), segment(3, 2, 0, 0)]
}

test "corners that are at an edge's ends, beyond them or beside it leave it whole" {
  edge = segment(0, 0, 9, 6)
  expect cut(edge, [point(0, 0), point(9, 6), point(12, 8), point(4, 3)]) == [edge]
}
