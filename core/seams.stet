// Decides whether two edges differ only by rounding. Each has its own parcel on its left.

must only panic explicitly

import ./distances { are_within, is_within }
import ./geometry { Distance, Point, Segment }

// Returns the seam if the two match. It runs our way, and against theirs.
pub fn seam_between(ours: Segment, theirs: Segment, slack: Distance) -> Segment? {
  // With no slack, the rules below could only match edges that are on one line.
  if slack == 0 or not ours.is_opposed_to(theirs) { return none }
  if ours.offset(theirs.from) == 0 and ours.offset(theirs.to) == 0 { return none }

  from = try chosen_corner(ours, theirs, slack)
  to = try chosen_corner(theirs, ours, slack)
  if are_within(from, to, 2 * slack) { none } else { Segment { from, to } }
}

// Chooses between one edge's start and the other's end.
fn chosen_corner(starting: Segment, ending: Segment, slack: Distance) -> Point? {
  (start, end) = (starting.from, ending.to)
  match (is_within(start, ending, slack), is_within(end, starting, slack)) {
    (true, true) => if start.is_before(end) { start } else { end }
    (true, false) => start
    (false, true) => end
    (false, false) => none
  }
}
