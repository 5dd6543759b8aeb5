part of gaps

proof fn strip_is_even_from_both_sides(piece: Segment, edge: Segment, tolerance: Distance) {
  claim if is_even_strip(piece, edge, tolerance) {
    piece.direction().cross(edge.direction()) == 0
      and edge.offset(piece.from) < 0
      and edge.offset(piece.to) < 0
  }

  claim if is_even_strip(piece, edge, tolerance) {
    if piece.progress(edge.to) >= 0 {
      reach.is_within(edge.to, piece, tolerance)
    } else {
      reach.is_within(piece.from, edge, tolerance)
    }
  }

  if is_even_strip(piece, edge, tolerance) {
    // The edge is `span / length` times as long as the piece.
    (length, width) = (piece.length_squared(), -piece.offset(edge.from))
    span = piece.progress(edge.from) - piece.progress(edge.to)
    prove piece.direction().cross(edge.direction()) == 0
    prove edge.offset(piece.from) * length == -width * span
    if piece.progress(edge.to) >= 0 {
      prove piece.from.squared_distance(edge.to) * length
        == width * width + piece.progress(edge.to) * piece.progress(edge.to)
    } else {
      scaled_strip(
        length,
        span,
        width,
        piece.progress(edge.from),
        edge.length_squared(),
        edge.offset(piece.from),
        edge.progress(piece.from),
        tolerance * tolerance,
      )
    }
  }
}

proof fn scaled_strip(
  length: Int,
  span: Int,
  width: Int,
  far: Int,
  other_length: Int,
  offset: Int,
  progress: Int,
  limit: Int,
) {
  require length > 0, 0 < far < span, width * width <= limit * length
  require offset * length == -width * span,
    other_length * length == span * span,
    progress * length == far * span
  claim 0 < progress < other_length and offset * offset <= limit * other_length

  prove offset * offset * (length * length) == width * width * (span * span)
  prove limit * other_length * (length * length) == limit * length * (span * span)
}
