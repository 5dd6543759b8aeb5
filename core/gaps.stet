// Decides whether two edges are suspiciously close. Each has its own parcel on its left.

part proofs/gaps

must only panic explicitly

import ./distances { is_within }
import ./geometry { Distance, Limits, Point, Segment, Side }
import ./reach { are_near, come_within }

// A wedge is a sliver if it widens by no more than 1 in this many.
const sliver_ratio = 10

// A corner is never taken for a right angle if it's out by more than 1 in this many.
const square_ratio = 3

// Returns true if the two face each other across a narrow strip of open ground.
pub fn is_gap_between(
  piece: Segment,
  edge: Segment,
  tolerance: Distance,
  slack: Distance = 0,
) -> Bool {
  claim if result {
    piece.is_opposed_to(edge) and come_within(piece, edge, tolerance)
  }

  // Ground of an even width is always a gap, if it's no wider than the tolerance.
  claim if is_even_strip(piece, edge, tolerance) { result }

  if not piece.is_opposed_to(edge) { return false }
  if piece.is_alongside(edge) {
    is_gap_straight_across(piece, edge, tolerance, slack)
  } else {
    is_gap_at_a_slant(piece, edge, tolerance)
  }
}

// The edge runs back along the piece's open side, parallel to it and within the tolerance.
spec fn is_even_strip(piece: Segment, edge: Segment, tolerance: Distance) -> Bool {
  width = -piece.offset(edge.from)
  piece.offset(edge.to) == -width
    and width > 0
    and width * width <= tolerance * tolerance * piece.length_squared()
    and max(piece.progress(edge.to), 0) < min(piece.progress(edge.from), piece.length_squared())
}

// The strip has to be within the tolerance at both of its ends, or at one if it's a sliver. One end
// alone would make a gap of every notch where two parcels part at a corner.
fn is_gap_straight_across(
  piece: Segment,
  edge: Segment,
  tolerance: Distance,
  slack: Distance,
) -> Bool {
  claim if result { come_within(piece, edge, tolerance) }
  claim if is_even_strip(piece, edge, tolerance) { result }

  proof strip_is_even_from_both_sides(piece, edge, tolerance)
  (start, end) = ends_of_strip(piece, edge)
  if not is_open_between(start, end) and not opens_from_a_poke(piece, edge, start, end, slack) {
    return false
  }

  proof reach.corners_are_within(piece, edge, tolerance)
  (a, b) = (piece.direction(), edge.direction())
  if sliver_ratio * a.cross(b).abs() <= a.dot(b).abs() {
    start.is_within(tolerance) or end.is_within(tolerance)
  } else {
    start.is_within(tolerance) and end.is_within(tolerance)
  }
}

// The strip runs as far as the two are alongside each other.
fn ends_of_strip(piece: Segment, edge: Segment) -> (End, End) {
  start = if piece.progress(edge.to) >= 0 {
    End { corner: edge.to, across: piece }
  } else {
    End { corner: piece.from, across: edge }
  }

  end = if piece.progress(edge.from) <= piece.length_squared() {
    End { corner: edge.from, across: piece }
  } else {
    End { corner: piece.to, across: edge }
  }

  (start, end)
}

// An end that pokes in by no more than the slack counts as touching, if the other end is wider than
// rounding would leave it.
fn opens_from_a_poke(piece: Segment, edge: Segment, start: End, end: End, slack: Distance) -> Bool {
  opens_out = (start.only_pokes_in(slack) and end.is_wider_than(slack))
    or (end.only_pokes_in(slack) and start.is_wider_than(slack))
  opens_out and not may_be_square(piece, edge, slack)
}

// Returns true if the two are so near a right angle that rounding may be all that opposes them. A
// sound town has such corners wherever one lot juts out past the next.
fn may_be_square(a: Segment, b: Segment, slack: Distance) -> Bool {
  slant = a.direction().dot(b.direction()).abs()
  slant <= a.margin(slack) + b.margin(slack)
    and square_ratio * slant <= a.direction().cross(b.direction()).abs()
}

// When a jagged boundary slips, a piece that's shorter than the slip has nothing straight across
// from it. It's a gap if each is in front of the other, and all of the piece is within the
// tolerance.
fn is_gap_at_a_slant(piece: Segment, edge: Segment, tolerance: Distance) -> Bool {
  claim if result { come_within(piece, edge, tolerance) }

  proof reach.corners_are_within(piece, edge, tolerance)
  (start, end) = (End { corner: piece.from, across: edge }, End { corner: piece.to, across: edge })
  is_open_between(start, end)
    and is_open_between(
      End { corner: edge.to, across: piece },
      End { corner: edge.from, across: piece },
    )
    and start.is_within(tolerance)
    and end.is_within(tolerance)
}

fn is_open_between(start: End, end: End) -> Bool {
  (start.side(), end.side()) is not (:left, _) | (_, :left) | (:on, :on)
}

// An end of the strip between two segments, where one of them has a corner.
data End { corner: Point, across: Segment }

fn End.side(self) -> Side { @across.side_of(@corner) }

fn End.is_within(self, distance: Distance) -> Bool {
  claim result == reach.is_within(@corner, @across, distance)

  is_within(@corner, @across, distance)
}

fn End.only_pokes_in(self, slack: Distance) -> Bool { @side() is :left and @is_within(slack) }
fn End.is_wider_than(self, slack: Distance) -> Bool { @side() is :right and not @is_within(slack) }

// A quick test, which is true of any two edges that come within the slack or have a gap between
// them, and of few others. Their bounds aren't enough, since a long diagonal edge's take in whole
// districts.
pub fn may_meet(a: Segment, b: Segment, limits: Limits) -> Bool {
  claim if are_near(a, b, limits) { result }

  distance = if a.is_opposed_to(b) { limits.tolerance } else { limits.slack }
  proof reach.bounds_are_within(a, b, distance)
  a.bounds().grown(distance).touches(b.bounds())
    and not is_clear_of(a, b, distance)
    and not is_clear_of(b, a, distance)
}

// Returns true only if the segment is all on one side of the line, and out of reach of it.
fn is_clear_of(line: Segment, segment: Segment, distance: Distance) -> Bool {
  claim if result { not come_within(line, segment, distance) }

  proof reach.offsets_are_within(line, segment, distance)
  margin = line.margin(distance)
  (first, second) = (line.offset(segment.from), line.offset(segment.to))
  min(first, second) > margin or max(first, second) < -margin
}
