// Cuts an edge into pieces.

import ./geometry { Point, Segment }

// Cuts the edge at each of the corners that lies on it, and returns the pieces in order.
pub fn cut(edge: Segment, corners: [Point]) -> List<Segment> {
  // The pieces lead from one end of the edge to the other without a break,
  claim result.size > 0 and result[0].from == edge.from and result[result.size - 1].to == edge.to
  claim every at in 1..result.size { result[at - 1].to == result[at].from }

  // and they join only at corners that lie on it.
  claim every at in 1..result.size {
    corners.has(result[at].from) and edge.is_cut_by(result[at].from)
  }

  // Each piece leads further along the edge, so no stretch is covered twice.
  claim if edge.from != edge.to {
    every piece in result {
      edge.from.steps_to(piece.from) < edge.from.steps_to(piece.to)
    }
  }

  var stops = corners.filter(corner => edge.is_cut_by(corner))
  stops.sort_by(stop => edge.from.steps_to(stop))

  var pieces = List<Segment>(), from = edge.from
  for at, stop in stops {
    invariant every later in stops[at..] { edge.from.steps_to(from) <= edge.from.steps_to(later) }
    invariant from == edge.from or edge.is_cut_by(from)

    if edge.from.steps_to(stop) == edge.from.steps_to(from) { continue }
    pieces.push(Segment { from, to: stop })
    from = stop
  }

  pieces.push(Segment { from, to: edge.to })
  pieces
}
