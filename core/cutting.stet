// Cuts an edge into pieces.

import ./geometry { Point, Segment }

// Cuts the edge at each of the corners that lies on it, and returns the pieces in order.
pub fn cut(edge: Segment, corners: [Point]) -> List<Segment> {
  var stops = corners.filter(corner => edge.is_cut_by(corner))
  stops.sort_by(stop => edge.progress(stop))

  var pieces = List<Segment>(), from = edge.from
  for stop in stops {
    if stop == from { continue }
    pieces.push(Segment { from, to: stop })
    from = stop
  }

  pieces.push(Segment { from, to: edge.to })
  pieces
}
