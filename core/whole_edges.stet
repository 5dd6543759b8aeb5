// How the sections that an edge is cut into make it up again. This is only for proofs.

import ./cutting { is_stretch_of }
import ./geometry { Distance, Limits, Point, Segment }
import ./lines
import ./outline { Section }
import ./reach { are_near, is_within }

// It's `is_within`, with the arithmetic kept out of the proofs that only pass it along.
pub spec fn is_by(point: Point, segment: Segment, distance: Distance) -> Bool {
  opaque
  is_within(point, segment, distance)
}

pub proof fn corner_is_near(a: Segment, b: Segment, limits: Limits) {
  claim if is_by(a.from, b, limits.slack) or is_by(b.to, a, limits.slack) { are_near(a, b, limits) }

  reach.corners_are_within(a, b, limits.slack)
  reach.within_more(a, b, limits.slack, limits.tolerance)
}

// Some section has each end of the edge, and whatever is near the edge is as near to a section.
pub spec fn is_made_of(edge: Segment, sections: [Section]) -> Bool {
  (any section in sections { section.edge == edge and section.segment.from == edge.from })
    and (any section in sections { section.edge == edge and section.segment.to == edge.to })
    and every point: Point {
      every distance: Distance {
        if is_by(point, edge, distance) {
          any section in sections {
            section.edge == edge and is_by(point, section.segment, distance)
          }
        }
      }
    }
}

pub spec fn are_whole(sections: [Section]) -> Bool {
  opaque
  every section in sections { is_made_of(section.edge, sections) }
}

pub proof fn uncut_are_whole(sections: [Section]) {
  require every section in sections { section.edge == section.segment }
  claim are_whole(sections)
}

// The sections are those that were there, and more. Where rings start makes no difference.
pub proof fn both_are_whole(was: [Section], more: [Section], now: [Section]) {
  require are_whole(was), are_whole(more), now.size == was.size + more.size, was.is_prefix_of(now)
  require every at in 0..more.size {
    now[was.size + at].segment == more[at].segment and now[was.size + at].edge == more[at].edge
  }

  claim are_whole(now)

  prove every section in more { is_made_of(section.edge, now) }
}

pub proof fn pieces_are_whole(edge: Segment, pieces: [Segment]) {
  require pieces.size > 0, pieces[0].from == edge.from, pieces[pieces.size - 1].to == edge.to
  require every at in 1..pieces.size { pieces[at - 1].to == pieces[at].from }
  require every piece in pieces { is_stretch_of(piece, edge) }
  claim are_whole(pieces.map(segment => Section { segment, edge }))

  prove every point: Point {
    every distance: Distance {
      if is_by(point, edge, distance) {
        any piece in pieces { is_by(point, piece, distance) }
      }
    }
  } by {
    some_piece_is_by(edge, pieces, pieces.size - 1, point, distance)
  }

  prove is_made_of(edge, pieces.map(segment => Section { segment, edge }))
}

// The nearest piece is the last one that begins before the point.
proof fn some_piece_is_by(
  edge: Segment,
  pieces: [Segment],
  last: Int,
  point: Point,
  distance: Distance,
) {
  require 0 <= last < pieces.size, pieces[0].from == edge.from
  require every at in 1..pieces.size { pieces[at - 1].to == pieces[at].from }
  require every piece in pieces { is_stretch_of(piece, edge) }
  require pieces[last].to == edge.to or edge.progress(point) <= edge.progress(pieces[last].to)
  decreases last
  claim if is_by(point, edge, distance) {
    any piece in pieces { is_by(point, piece, distance) }
  }

  if last == 0 or edge.progress(pieces[last].from) <= edge.progress(point) {
    piece_is_by(edge, pieces[last], point, distance)
  } else {
    some_piece_is_by(edge, pieces, last - 1, point, distance)
  }
}

proof fn piece_is_by(edge: Segment, piece: Segment, point: Point, distance: Distance) {
  require is_stretch_of(piece, edge)
  require piece.from == edge.from or edge.progress(piece.from) <= edge.progress(point)
  require piece.to == edge.to or edge.progress(point) <= edge.progress(piece.to)
  claim if is_by(point, edge, distance) { is_by(point, piece, distance) }

  lines.same_order(edge, piece.from, piece.to)
  stretch_is_by(edge, edge, point, distance)
  stretch_is_by(edge, piece, point, distance)
}

// A point is by a stretch of a line if it's near enough to the line, and not too far past an end.
pub proof fn stretch_is_by(line: Segment, stretch: Segment, point: Point, distance: Distance) {
  spec start = line.progress(stretch.from)
  spec end = line.progress(stretch.to)
  spec beyond = max(max(start - line.progress(point), line.progress(point) - end), 0)

  require line.from != line.to,
    line.offset(stretch.from) == 0,
    line.offset(stretch.to) == 0,
    start < end

  claim is_by(point, stretch, distance)
    == (line.offset(point) * line.offset(point) + beyond * beyond
      <= distance * distance * line.length_squared())

  measures_agree(line, stretch, point)
  same_distance(
    stretch,
    point,
    line.length_squared(),
    line.offset(point),
    line.progress(point),
    start,
    end,
    distance,
  )
}

// The segment is a stretch of a line, from `start` to `end`. The point is `along` that line and
// `offset` from it. All of those are times the line's length, whose square is `length`.
spec fn is_measured(
  segment: Segment,
  point: Point,
  length: Int,
  offset: Int,
  along: Int,
  start: Int,
  end: Int,
) -> Bool {
  segment.progress(point) * length == (along - start) * (end - start)
    and segment.offset(point) * length == offset * (end - start)
    and segment.length_squared() * length == (end - start) * (end - start)
    and segment.from.squared_distance(point) * length
      == offset * offset + (along - start) * (along - start)
    and segment.to.squared_distance(point) * length
      == offset * offset + (along - end) * (along - end)
}

proof fn measures_agree(line: Segment, stretch: Segment, point: Point) {
  require line.offset(stretch.from) == 0, line.offset(stretch.to) == 0
  claim is_measured(
    stretch,
    point,
    line.length_squared(),
    line.offset(point),
    line.progress(point),
    line.progress(stretch.from),
    line.progress(stretch.to),
  )
}

proof fn same_distance(
  segment: Segment,
  point: Point,
  length: Int,
  offset: Int,
  along: Int,
  start: Int,
  end: Int,
  distance: Distance,
) {
  require length > 0, start < end, is_measured(segment, point, length, offset, along, start, end)

  spec beyond = max(max(start - along, along - end), 0)
  claim is_by(point, segment, distance)
    == (offset * offset + beyond * beyond <= distance * distance * length)

  (progress, size, aside) =
    (segment.progress(point), segment.length_squared(), segment.offset(point))
  scaled_alike(
    progress,
    size,
    aside,
    length,
    along - start,
    end - start,
    offset,
    distance * distance,
  )
}

proof fn scaled_alike(
  progress: Int,
  size: Int,
  aside: Int,
  length: Int,
  along: Int,
  span: Int,
  offset: Int,
  limit: Int,
) {
  require length > 0, span > 0
  require progress * length == along * span,
    size * length == span * span,
    aside * length == offset * span
  claim (progress <= 0) == (along <= 0) and (progress >= size) == (along >= span)
  claim (aside * aside <= limit * size) == (offset * offset <= limit * length)

  prove aside * aside * (length * length) == offset * offset * (span * span)
}

pub proof fn reversed_are_whole(forward: [Section], backward: [Section]) {
  require are_whole(forward), backward == forward.reversed().map(section => section.reversed())
  claim are_whole(backward)

  prove every section in forward { is_made_of(section.edge.reversed(), backward) } by {
    reversed_is_made_of(section.edge, forward, backward)
  }
}

proof fn reversed_is_made_of(edge: Segment, forward: [Section], backward: [Section]) {
  require is_made_of(edge, forward), every section in forward { backward.has(section.reversed()) }
  claim is_made_of(edge.reversed(), backward)

  prove every point: Point {
    every distance: Distance {
      if is_by(point, edge.reversed(), distance) {
        any section in backward {
          section.edge == edge.reversed() and is_by(point, section.segment, distance)
        }
      }
    }
  } by {
    reach.either_way_is_within(point, edge, distance)
  }
}
