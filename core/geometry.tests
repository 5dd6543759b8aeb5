import ./samples { point, segment }

const far = max_coordinate

test "a segment holds its ends and the points between them" {
  diagonal = segment(0, 0, 6, 4)
  expect diagonal.holds(point(0, 0)) and diagonal.holds(point(3, 2)) and diagonal.holds(point(6, 4))
  expect not diagonal.holds(point(9, 6)) and not diagonal.holds(point(2, 1))
  expect diagonal.is_cut_by(point(3, 2)) and not diagonal.is_cut_by(point(6, 4))
}

test "sides are exact across the whole range of coordinates" {
  longest = segment(-far, -far, far, far - 1)
  expect longest.side_of(point(far - 1, far - 2)) == :right
  expect longest.side_of(point(1 - far, 1 - far)) == :left
  expect segment(-far, far, far, -far).side_of(point(1, -1)) == :on
}

test "segments that only touch don't cross" {
  base = segment(0, 0, 4, 0)
  expect base.crosses(segment(1, -1, 2, 2))
  expect not base.crosses(segment(2, 0, 2, 2)) and not base.crosses(segment(4, -1, 4, 1))
  expect not base.crosses(segment(1, 0, 6, 0)) and not base.crosses(segment(5, -1, 5, 1))
}

test "a common corner isn't a shared stretch" {
  base = segment(0, 0, 4, 4)
  expect base.shares_stretch_with(segment(6, 6, 3, 3))
  expect base.shares_stretch_with(segment(-1, -1, 5, 5))
  expect not base.shares_stretch_with(segment(4, 4, 6, 6))
  expect not base.shares_stretch_with(segment(0, 1, 4, 5))
}
