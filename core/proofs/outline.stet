part of outline

proof fn collision_is_found(edges: [Segment], i: Int, j: Int) {
  require 0 <= i < edges.size, 0 <= j < edges.size, i != j
  require edges[i].from != edges[i].to, edges[j].from != edges[j].to

  spec a = edges[i]
  spec b = edges[j]
  claim if a.crosses(b)
      or a.shares_stretch_with(b)
      or (b.from != a.to and a.holds(b.from))
      or b.is_cut_by(a.from) {
    has_collision(edges, a)
  }

  stretches.common_stretch_is_shared(a, a, b)
  stretches.common_stretch_is_shared(b, a, b)
}

// No other edge covers any stretch of this one.
spec fn is_alone(edge: Segment, edges: [Segment]) -> Bool {
  every stretch: Segment {
    if stretch.from != stretch.to and lies_on(stretch, edge) { times_covered(stretch, edges) <= 1 }
  }
}

// The points are corners of the outline, and include each one that's in the middle of the edge.
spec fn are_touches(points: [Point], edge: Segment, edges: [Segment]) -> Bool {
  (every point in points { has_corner(edges, point) }) and every other in edges {
    if edge.is_cut_by(other.from) { points.has(other.from) }
  }
}

// Some of the outline's edges are done, and have become these sections.
spec fn is_done(sections: [Segment], done: [Segment], edges: [Segment]) -> Bool {
  opaque
  (every section in sections {
    is_uncut(section, edges) and has_corner(edges, section.from) and has_corner(edges, section.to)
  })
    and (every edge in done { has_corner(sections, edge.from) and is_alone(edge, edges) })
    and every stretch: Segment {
      if is_uncut(stretch, edges) {
        times_covered(stretch, sections) == times_covered(stretch, done)
      }
    }
}

proof fn unshared_is_alone(edges: [Segment], index: Int) {
  require 0 <= index < edges.size
  require every at in 0..edges.size {
    if at != index and edges[at].bounds().touches(edges[index].bounds()) {
      not edges[index].shares_stretch_with(edges[at])
    }
  }

  claim is_alone(edges[index], edges)

  prove every stretch: Segment {
    if stretch.from != stretch.to and lies_on(stretch, edges[index]) {
      times_covered(stretch, edges) <= 1
    }
  } by {
    prove every at in 0..edges.size { at == index or not lies_on(stretch, edges[at]) } by {
      stretches.common_stretch_is_shared(stretch, edges[index], edges[at])
    }
  }
}

proof fn edge_is_done(pieces: [Segment], edge: Segment, touches: [Point], edges: [Segment]) {
  require is_alone(edge, edges), are_touches(touches, edge, edges)
  require has_corner(edges, edge.from), has_corner(edges, edge.to), has_corner(pieces, edge.from)
  require every piece in pieces { is_piece_of(piece, edge, touches) }
  require every stretch: Segment {
    if avoids(stretch, touches) {
      times_covered(stretch, pieces) == if lies_on(stretch, edge) { 1 } else { 0 }
    }
  }

  claim is_done(pieces, [edge], edges)

  prove every piece in pieces {
    every other in edges { not piece.is_cut_by(other.from) }
  } by {
    cutting.cut_of_stretch(piece, edge, other.from)
  }

  prove every stretch: Segment {
    if is_uncut(stretch, edges) { avoids(stretch, touches) }
  }
}

proof fn both_are_done(
  sections: [Segment],
  done: [Segment],
  more: [Segment],
  also: [Segment],
  edges: [Segment],
) {
  require is_done(sections, done, edges), is_done(more, also, edges)
  claim is_done(sections + more, done + also, edges)
}

proof fn reversed_is_done(
  forward: [Segment],
  backward: [Segment],
  ring: [Segment],
  edges: [Segment],
) {
  require is_done(forward, ring, edges), is_closed(ring)
  require every edge in ring {
    any piece in forward { piece.to == edge.to }
  }

  require backward == forward.reversed().map(piece => piece.reversed())
  claim is_done(backward, ring, edges)

  prove every piece in forward { backward.has(piece.reversed()) }
  prove every piece in backward { forward.has(piece.reversed()) }
  prove every stretch: Segment {
    times_covered(stretch, backward) == times_covered(stretch, forward)
  }
}

proof fn all_done(sections: [Segment], edges: [Segment]) {
  require is_done(sections, edges, edges)
  claim is_outline_of(sections, edges)

  prove every point: Point { has_corner(sections, point) == has_corner(edges, point) }
  prove every stretch: Segment { is_uncut(stretch, sections) == is_uncut(stretch, edges) }
}
