part of cutting

proof fn uncut_stretches_are_equal(a: Segment, b: Segment) {
  claim if a.shares_stretch_with(b)
      and not a.is_cut_by(b.from)
      and not a.is_cut_by(b.to)
      and not b.is_cut_by(a.from)
      and not b.is_cut_by(a.to) {
    a == b or a == b.reversed()
  }

  uncut_stretch_is_held(a, b)
}

pub proof fn uncut_stretch_is_held(a: Segment, b: Segment) {
  claim if a.shares_stretch_with(b) and not a.is_cut_by(b.from) and not a.is_cut_by(b.to) {
    b.holds(a.from) and b.holds(a.to)
  }

  if a.shares_stretch_with(b) {
    prove a.from != a.to and b.from != b.to
    lines.same_line(a, b, a.from)
    lines.same_line(a, b, a.to)
    lines.same_order(a, a.from, b.from)
    lines.same_order(a, a.from, b.to)
    lines.same_order(a, b.from, a.to)
    lines.same_order(a, b.to, a.to)
    lines.same_order(a, b.from, b.to)
    prove a.progress(a.from) == 0 and a.progress(a.to) == a.length_squared()
    prove a.is_cut_by(b.from) == (0 < a.progress(b.from) < a.length_squared())
    prove a.is_cut_by(b.to) == (0 < a.progress(b.to) < a.length_squared())
  }
}

pub proof fn cut_of_stretch(piece: Segment, edge: Segment, point: Point) {
  claim if is_stretch_of(piece, edge) and piece.is_cut_by(point) {
    edge.is_cut_by(point)
      and edge.from.steps_to(piece.from) < edge.from.steps_to(point) < edge.from.steps_to(piece.to)
  }

  lines.same_line(edge, piece, point)
  lines.same_order(edge, piece.from, piece.to)
}

proof fn next_piece(piece: Segment, edge: Segment, corners: [Point]) {
  claim every corner in corners {
    if is_stretch_of(piece, edge) and piece.is_cut_by(corner) {
      edge.is_cut_by(corner)
        and edge.from.steps_to(piece.from)
          < edge.from.steps_to(corner)
          < edge.from.steps_to(piece.to)
    }
  } by {
    cut_of_stretch(piece, edge, corner)
  }
}

proof fn rest_is_split(edge: Segment, from: Point, stop: Point, corners: [Point]) {
  require edge.holds(from), edge.is_cut_by(stop), corners.has(stop)
  require edge.from.steps_to(from) < edge.from.steps_to(stop)
  claim every stretch: Segment {
    if avoids(stretch, corners) {
      lies_on(stretch, Segment { from, to: edge.to })
          == (lies_on(stretch, Segment { from, to: stop })
            or lies_on(stretch, Segment { from: stop, to: edge.to }))
        and not (lies_on(stretch, Segment { from, to: stop })
          and lies_on(stretch, Segment { from: stop, to: edge.to }))
    }
  } by {
    stretches.split_covers_once(stretch, Segment { from, to: edge.to }, stop)
  }

  lines.holds_between(edge, Segment { from, to: edge.to }, stop)
  lines.same_order(edge, from, stop)
}
