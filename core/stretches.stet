// Words for counting how often a stretch of line is covered. This is only for proofs.

import ./geometry { Point, Segment }
import ./lines

// The stretch is part of the edge, whichever way it runs.
pub spec fn lies_on(stretch: Segment, edge: Segment) -> Bool {
  edge.holds(stretch.from) and edge.holds(stretch.to)
}

pub spec fn times_covered(stretch: Segment, edges: [Segment]) -> Int {
  edges.count(edge => lies_on(stretch, edge))
}

pub spec fn has_corner(edges: [Segment], point: Point) -> Bool {
  any edge in edges { edge.from == point }
}

// The stretch is more than a point, and has none of the corners between its ends.
pub spec fn is_uncut(stretch: Segment, edges: [Segment]) -> Bool {
  stretch.from != stretch.to and every edge in edges { not stretch.is_cut_by(edge.from) }
}

// Each edge has a length, and ends where another begins. No corner is in the middle of an edge, and
// no stretch is on two edges.
pub spec fn is_clean(edges: [Segment]) -> Bool {
  (every edge in edges { is_uncut(edge, edges) and has_corner(edges, edge.to) })
    and every stretch: Segment {
      if is_uncut(stretch, edges) { times_covered(stretch, edges) <= 1 }
    }
}

// If an edge is split in two, a stretch of it is on just one part, unless it was split too.
pub proof fn split_covers_once(stretch: Segment, edge: Segment, point: Point) {
  spec on_first = lies_on(stretch, Segment { from: edge.from, to: point })
  spec on_second = lies_on(stretch, Segment { from: point, to: edge.to })
  claim if stretch.from != stretch.to and edge.is_cut_by(point) and not stretch.is_cut_by(point) {
    lies_on(stretch, edge) == (on_first or on_second) and not (on_first and on_second)
  }

  (first, second) = (Segment { from: edge.from, to: point }, Segment { from: point, to: edge.to })
  lines.holds_between(edge, first, stretch.from)
  lines.holds_between(edge, first, stretch.to)
  lines.holds_between(edge, second, stretch.from)
  lines.holds_between(edge, second, stretch.to)
  lines.same_place(edge, stretch.from, point)
  lines.holds_between(edge, stretch, point)
  lines.same_place(edge, stretch.from, stretch.to)
}

pub proof fn stretch_of_piece(stretch: Segment, piece: Segment, edge: Segment) {
  claim if lies_on(stretch, piece) and lies_on(piece, edge) { lies_on(stretch, edge) }

  lines.holds_between(edge, piece, stretch.from)
  lines.holds_between(edge, piece, stretch.to)
}

pub proof fn common_stretch_is_shared(stretch: Segment, a: Segment, b: Segment) {
  claim if stretch.from != stretch.to and lies_on(stretch, a) and lies_on(stretch, b) {
    a.shares_stretch_with(b)
  }

  if stretch.from != stretch.to and lies_on(stretch, a) and lies_on(stretch, b) {
    lines.same_line(a, stretch, b.from)
    lines.same_line(b, stretch, b.from)
    lines.same_line(a, stretch, b.to)
    lines.holds_between(a, b, stretch.from)
    lines.holds_between(a, b, stretch.to)
    lines.same_place(a, stretch.from, stretch.to)
  }
}

// With the lemma above, this says that to share a stretch is to have two points in common.
pub proof fn shared_stretch_is_common(a: Segment, b: Segment) {
  spec ends = [a.from, a.to, b.from, b.to]
  claim if a.shares_stretch_with(b) {
    any from in ends {
      any to in ends {
        from != to and lies_on(Segment { from, to }, a) and lies_on(Segment { from, to }, b)
      }
    }
  }

  if a.shares_stretch_with(b) {
    prove a.from != a.to and a.progress(a.from) == 0 and a.progress(a.to) == a.length_squared()
    (near, far) = if a.progress(b.from) < a.progress(b.to) {
      (b.from, b.to)
    } else {
      (b.to, b.from)
    }

    from = if a.progress(near) > 0 { near } else { a.from }
    to = if a.progress(far) < a.length_squared() { far } else { a.to }
    lines.holds_between(a, b, from)
    lines.holds_between(a, b, to)
    prove from != to and lies_on(Segment { from, to }, a) and lies_on(Segment { from, to }, b)
  }
}
