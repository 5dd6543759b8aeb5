// Decides whether two edges differ only by rounding. Each has its own parcel on its left.

part proofs/seams

must only panic explicitly

import ./distances { are_within, is_within }
import ./geometry { Distance, Point, Segment }
import ./lines
import ./reach
import ./whole_edges { is_by }

// Returns the seam if the two match, and aren't on one line. It runs our way, and against theirs.
pub fn seam_between(ours: Segment, theirs: Segment, slack: Distance) -> Segment? {
  claim result == seam_of(ours, theirs, slack)

  // A seam keeps within the slack of both edges, is longer than twice that, and makes up no corner.
  claim if result is some(seam) {
    seam.length_squared() > 4 * slack * slack and every end in [seam.from, seam.to] {
      reach.is_within(end, ours, slack)
        and reach.is_within(end, theirs, slack)
        and [ours.from, ours.to, theirs.from, theirs.to].has(end)
    }
  }

  // Each parcel is on the side of the seam that it's on of its own edge.
  claim if result is some(seam) {
    seam.is_opposed_to(theirs) and seam.reversed().is_opposed_to(ours)
  }

  proof none_without_slack(ours, theirs)
  proof runs_our_way(ours, theirs, slack)

  // With no slack, the rules below could only match edges that are on one line.
  if slack == 0 or not ours.is_opposed_to(theirs) { return none }
  if ours.offset(theirs.from) == 0 and ours.offset(theirs.to) == 0 { return none }

  from = try chosen_corner(ours, theirs, slack)
  to = try chosen_corner(theirs, ours, slack)
  if are_within(from, to, 2 * slack) { none } else { Segment { from, to } }
}

// Returns true if the two run opposite ways on one line, and share more than twice the slack. They
// match too, but have a boundary in place of a seam.
pub fn match_on_one_line(ours: Segment, theirs: Segment, slack: Distance) -> Bool {
  if slack == 0 or not ours.is_opposed_to(theirs) or not ours.shares_stretch_with(theirs) {
    return false
  }

  from = if theirs.holds(ours.from) { ours.from } else { theirs.to }
  to = if theirs.holds(ours.to) { ours.to } else { theirs.from }
  not are_within(from, to, 2 * slack)
}

// The rule for seams. Our start is paired with their end, and our end with their start.
pub spec fn seam_of(ours: Segment, theirs: Segment, slack: Distance) -> Segment? {
  opaque
  from = corner_of(ours.from, theirs, theirs.to, ours, slack) else return none
  to = corner_of(ours.to, theirs, theirs.from, ours, slack) else return none
  if ours.is_opposed_to(theirs)
      and (ours.offset(theirs.from) != 0 or ours.offset(theirs.to) != 0)
      and from.squared_distance(to) > 4 * slack * slack {
    Segment { from, to }
  } else {
    none
  }
}

// Of two corners, it's the first from the west that's within the slack of the edge across from it.
spec fn corner_of(
  a: Point,
  across_a: Segment,
  b: Point,
  across_b: Segment,
  slack: Distance,
) -> Point? {
  (has_a, has_b) = (reach.is_within(a, across_a, slack), reach.is_within(b, across_b, slack))
  if has_a and (not has_b or (a.x, a.y) <= (b.x, b.y)) { a } else if has_b { b } else { none }
}

// Chooses between one edge's start and the other's end.
fn chosen_corner(starting: Segment, ending: Segment, slack: Distance) -> Point? {
  (start, end) = (starting.from, ending.to)
  match (is_within(start, ending, slack), is_within(end, starting, slack)) {
    (true, true) => if start.is_before(end) { start } else { end }
    (true, false) => start
    (false, true) => end
    (false, false) => none
  }
}
