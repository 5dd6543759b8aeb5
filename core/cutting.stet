// Cuts an edge into pieces.

part proofs/cutting

import ./geometry { Point, Segment }
import ./lines
import ./stretches { lies_on, times_covered }

// The piece is a stretch of the edge, and runs the same way.
pub spec fn is_stretch_of(piece: Segment, edge: Segment) -> Bool {
  edge.holds(piece.from)
    and edge.holds(piece.to)
    and edge.from.steps_to(piece.from) < edge.from.steps_to(piece.to)
}

pub spec fn avoids(stretch: Segment, corners: [Point]) -> Bool {
  stretch.from != stretch.to and every corner in corners { not stretch.is_cut_by(corner) }
}

// It leads from one corner or end of the edge to the very next.
pub spec fn is_piece_of(piece: Segment, edge: Segment, corners: [Point]) -> Bool {
  is_stretch_of(piece, edge)
    and (piece.from == edge.from or corners.has(piece.from))
    and (piece.to == edge.to or corners.has(piece.to))
    and every corner in corners { not piece.is_cut_by(corner) }
}

// Cuts the edge at each of the corners that lies on it, and returns the pieces in order.
pub fn cut(edge: Segment, corners: [Point]) -> List<Segment> {
  // The pieces lead from one end of the edge to the other without a break,
  claim result.size > 0 and result[0].from == edge.from and result[result.size - 1].to == edge.to
  claim every at in 1..result.size { result[at - 1].to == result[at].from }

  // and they join only at corners that lie on it.
  claim every at in 1..result.size {
    corners.has(result[at].from) and edge.is_cut_by(result[at].from)
  }

  // Each piece leads further along the edge, so no stretch is covered twice.
  claim if edge.from != edge.to {
    every piece in result {
      edge.from.steps_to(piece.from) < edge.from.steps_to(piece.to)
    }
  }

  // No corner is passed over.
  claim if edge.from != edge.to {
    every piece in result { is_piece_of(piece, edge, corners) }
  }

  // A stretch with no corner inside it is on one piece if it's on the edge, and otherwise on none.
  claim every stretch: Segment {
    if avoids(stretch, corners) {
      times_covered(stretch, result) == if lies_on(stretch, edge) { 1 } else { 0 }
    }
  }

  var stops = corners.filter(corner => edge.is_cut_by(corner))
  stops.sort_by(stop => edge.from.steps_to(stop))

  var pieces = List<Segment>(), from = edge.from
  for at, stop in stops {
    invariant from == edge.from or (edge.is_cut_by(from) and corners.has(from))
    invariant every earlier in stops[..at] {
      edge.from.steps_to(earlier) <= edge.from.steps_to(from)
    }

    invariant every stretch: Segment {
      if avoids(stretch, corners) {
        times_covered(stretch, pieces)
            + (if lies_on(stretch, Segment { from, to: edge.to }) { 1 } else { 0 })
          == if lies_on(stretch, edge) { 1 } else { 0 }
      }
    }

    invariant every piece in pieces { is_piece_of(piece, edge, corners) }

    if edge.from.steps_to(stop) == edge.from.steps_to(from) { continue }
    prove every other in stops {
      edge.from.steps_to(other) <= edge.from.steps_to(from)
        or edge.from.steps_to(stop) <= edge.from.steps_to(other)
    }

    proof next_piece(Segment { from, to: stop }, edge, corners)
    proof rest_is_split(edge, from, stop, corners)
    pieces.push(Segment { from, to: stop })
    from = stop
  }

  proof if edge.from != edge.to { next_piece(Segment { from, to: edge.to }, edge, corners) }
  pieces.push(Segment { from, to: edge.to })
  pieces
}

// Wherever one of the two edges could be cut on the other, the other is cut too.
pub spec fn knows_corners_of(
  edge: Segment,
  corners: [Point],
  other: Segment,
  other_corners: [Point],
) -> Bool {
  every corner in other_corners + [other.from, other.to] {
    if edge.is_cut_by(corner) and other.holds(corner) { corners.has(corner) }
  }
}

// Two edges cut a stretch that they share into the very same pieces.
pub proof fn shared_stretch_is_cut_alike(
  a: Segment,
  a_corners: [Point],
  b: Segment,
  b_corners: [Point],
) {
  require a.from != a.to, b.from != b.to
  require knows_corners_of(a, a_corners, b, b_corners), knows_corners_of(b, b_corners, a, a_corners)
  claim every ours in cut(a, a_corners) {
    every theirs in cut(b, b_corners) {
      if ours.shares_stretch_with(theirs) { ours == theirs or ours == theirs.reversed() }
    }
  }

  // No piece is left partly on the other edge, and partly off it.
  claim every ours in cut(a, a_corners) {
    if ours.shares_stretch_with(b) { b.holds(ours.from) and b.holds(ours.to) }
  }

  prove every ours: Segment {
    if is_piece_of(ours, a, a_corners) and ours.shares_stretch_with(b) {
      b.holds(ours.from) and b.holds(ours.to)
    }
  } by {
    cut_of_stretch(ours, a, b.from)
    cut_of_stretch(ours, a, b.to)
    uncut_stretch_is_held(ours, b)
  }

  prove every ours: Segment {
    every theirs: Segment {
      if is_piece_of(ours, a, a_corners)
          and is_piece_of(theirs, b, b_corners)
          and ours.shares_stretch_with(theirs) {
        ours == theirs or ours == theirs.reversed()
      }
    }
  } by {
    cut_of_stretch(ours, a, theirs.from)
    cut_of_stretch(ours, a, theirs.to)
    cut_of_stretch(theirs, b, ours.from)
    cut_of_stretch(theirs, b, ours.to)
    uncut_stretches_are_equal(ours, theirs)
  }
}
