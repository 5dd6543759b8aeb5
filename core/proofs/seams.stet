part of seams

// With no slack, both corners are on both edges, so those are on one line.
pub proof fn none_without_slack(ours: Segment, theirs: Segment) {
  claim seam_of(ours, theirs, 0) is none

  if seam_of(ours, theirs, 0) is some(seam) {
    on_line(seam.from, ours)
    on_line(seam.to, ours)  // Both of its ends are on both lines.
    on_line(seam.from, theirs)
    on_line(seam.to, theirs)
    lines.same_line(ours, seam, theirs.from)
    lines.same_line(ours, seam, theirs.to)
    lines.same_line(theirs, seam, theirs.from)
  }
}

// Edges have no seam unless they're opposed, nor if one holds all of the other.
pub proof fn none_unless_apart(ours: Segment, theirs: Segment, slack: Distance) {
  claim if not ours.is_opposed_to(theirs) or (theirs.holds(ours.from) and theirs.holds(ours.to)) {
    seam_of(ours, theirs, slack) is none
  }

  lines.same_line(theirs, ours, theirs.from)
}

proof fn on_line(point: Point, segment: Segment) {
  claim if reach.is_within(point, segment, 0) { segment.offset(point) == 0 }

  // Beyond one end, the point could only be that end.
  prove if segment.from.squared_distance(point) <= 0 { point == segment.from }

  // The same goes for the other one.
  prove if segment.to.squared_distance(point) <= 0 { point == segment.to }
}

// Both parcels find the same seam, whichever is retired first.
pub proof fn seam_is_mutual(a: Segment, b: Segment, slack: Distance) {
  claim seam_of(b, a, slack) == seam_of(a, b, slack).map(seam => seam.reversed())

  if a.is_opposed_to(b) {
    lines.same_line(a, b, a.from)
    lines.same_line(b, a, b.from)
  }
}

pub proof fn seam_is_at_corners(ours: Segment, theirs: Segment, slack: Distance) {
  claim if seam_of(ours, theirs, slack) is some(seam) {
    seam.from != seam.to
      and (seam.from == ours.from or seam.from == theirs.to)
      and (seam.to == ours.to or seam.to == theirs.from)
      and (is_by(ours.from, theirs, slack) or is_by(theirs.to, ours, slack))
  }
}

pub proof fn ends_are_by_both(ours: Segment, theirs: Segment, slack: Distance) {
  claim if seam_of(ours, theirs, slack) is some(seam) {
    every end in [seam.from, seam.to] {
      [ours.from, ours.to, theirs.from, theirs.to].has(end)
        and is_by(end, ours, slack)
        and is_by(end, theirs, slack)
    }
  }
}

proof fn runs_our_way(ours: Segment, theirs: Segment, slack: Distance) {
  claim if seam_of(ours, theirs, slack) is some(seam) {
    seam.is_opposed_to(theirs) and seam.reversed().is_opposed_to(ours)
  }

  if seam_of(ours, theirs, slack) is some(seam) {
    leads_away(ours, seam.to, slack)
    reach.either_way_is_within(seam.from, ours, slack)
    reach.either_way_is_within(seam.to, theirs, slack)
    leads_away(ours.reversed(), seam.from, slack)
    leads_away(theirs.reversed(), seam.to, slack)
  }
}

// A point that's near a segment, but not near its start, is ahead of its start.
proof fn leads_away(segment: Segment, point: Point, slack: Distance) {
  claim if reach.is_within(point, segment, slack) {
    segment.progress(point) > 0 or segment.from.squared_distance(point) <= slack * slack
  }
}
