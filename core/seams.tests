import ./geometry { max_coordinate }
import ./samples { segment }

// The east edge of a parcel.
const wall = segment(0, 0, 0, 100)

test "a seam takes the corners that are within the slack, and the western if both are" {
  expect seam_between(wall, segment(2, 100, 2, 0), 2) == wall
  expect seam_between(wall, segment(-2, 100, 1, 0), 2) == segment(0, 0, -2, 100)
  expect seam_between(wall, segment(1, 60, 2, 40), 2) == segment(2, 40, 1, 60)
  expect seam_between(wall, segment(1, 900, 1, 50), 2) == segment(1, 50, 0, 100)
}

test "it takes the southern corner if neither is further west" {
  expect seam_between(wall, segment(1, 100, 0, -1), 2) == segment(0, -1, 0, 100)
  expect seam_between(wall, segment(1, 100, 0, 1), 2) == wall
}

test "both ends have to be within the slack" {
  expect seam_between(wall, segment(3, 100, 3, 0), 2) is none
  expect seam_between(wall, segment(3, 100, 0, 0), 2) is none
  expect seam_between(wall, segment(0, 100, -3, 0), 2) is none
}

test "a seam is longer than twice the slack" {
  expect seam_between(wall, segment(1, 54, 1, 50), 2) is none
  expect seam_between(wall, segment(0, 54, 1, 50), 2) == segment(1, 50, 0, 54)
}

test "edges that run the same way, or are on one line, have no seam" {
  expect seam_between(wall, segment(1, 0, 1, 100), 2) is none
  expect seam_between(wall, segment(0, 100, 0, 0), 2) is none
}

test "the slack is measured exactly, up to the limits of the coordinates" {
  scale = each(1, 1000, 10_000_000_000_000_000)
  ours = segment(0, 0, 30 * scale, 40 * scale)
  theirs = segment(31 * scale, 33 * scale, 7 * scale, scale)
  expect seam_between(ours, theirs, 5 * scale) == theirs.reversed()
  expect seam_between(ours, theirs, 5 * scale - 1) is none

  far = max_coordinate
  diagonal = segment(-far, -far, far, far)
  expect seam_between(diagonal, segment(far, far - 1, -far, -far), far) is not none
}

test "edges on one line match if they run opposite ways, and share more than twice the slack" {
  expect match_on_one_line(wall, segment(0, 100, 0, 0), 2)
  expect match_on_one_line(wall, segment(0, 200, 0, 95), 2)
  expect match_on_one_line(wall, segment(0, 5, 0, -50), 2)
  expect not match_on_one_line(wall, segment(0, 200, 0, 96), 2)
  expect not match_on_one_line(wall, segment(0, 54, 0, 50), 2)
  expect not match_on_one_line(wall, segment(0, 300, 0, 200), 2)
  expect not match_on_one_line(wall, wall, 2)
  expect not match_on_one_line(wall, segment(0, 100, 0, 0), 0)
}
