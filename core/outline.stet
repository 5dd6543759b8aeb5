// Checks a parcel's rings, and turns them into sections that all have the parcel on their left.

part proofs/outline

import ./bounds_tree { BoundsTree, Search }
import ./cutting { avoids, cut, is_piece_of }
import ./geometry { Bounds, Coordinate, Point, Segment }
import ./given_rings {
  are_in_range, collide, edges_of, first_edges, has_collision, has_flaw, is_closed, is_in_range,
  is_outline_of, point_at, ring_is_closed,
}
import ./refusal { Corner, Refusal }
import ./stretches { has_corner, is_clean, is_uncut, lies_on, times_covered }
import ./whole_edges { are_whole }

// An *edge* is a line that was pushed. It's one section, or several if the outline touches itself
// there. A section runs the way that its edge does, and begins where the one before it ended,
// unless it starts a ring.
pub data Section { segment: Segment, edge: Segment, starts_ring: Bool = false }

pub fn Section.starts_edge(self) -> Bool { @segment.from == @edge.from }

pub fn Section.reversed(self) -> Section {
  Section { ..self, segment: @segment.reversed(), edge: @edge.reversed() }
}

pub spec fn segments_of(sections: [Section]) -> [Segment] {
  sections.map(section => section.segment)
}

// Two of an outline's sections only ever meet at an end of both.
pub type Outline {
  pub readonly sections: List<Section>,
  pub readonly bounds: Bounds,
  tree: BoundsTree,
}
  claim @bounds.west <= @bounds.east and @bounds.south <= @bounds.north
  claim every section in @sections { @bounds.contains(section.segment.bounds()) }
  claim any section in @sections {
    max(section.segment.from.x, section.segment.to.x) == @bounds.east
  }
  claim @tree.rectangles == @sections.map(section => section.segment.bounds())

// The rings may come in any order, and run either way. The parcel is whatever is inside an odd
// number of them, so a ring inside another is a hole, and one outside it is a separate part.
pub fn Outline.new(rings: [List<Corner>]) -> Outline fails Refusal {
  claim never fails :out_of_order(_)
  claim if fails refusal { has_flaw(rings, refusal) }

  // The sections have the corners that the rings have, and cover just what their edges cover.
  spec edges = edges_of(rings)
  claim if succeeds { are_in_range(rings) }
  claim if succeeds { is_outline_of(segments_of(result.sections), edges) }
  claim if succeeds { are_whole(result.sections) }

  if rings.is_empty() { fail :too_few_corners }

  var drawn_sections = List<Section>(), ring_ends = List<Size>()
  for at, ring in rings {
    invariant segments_of(drawn_sections) == edges_of(rings[..at]) and are_in_range(rings[..at])
    invariant every earlier in 0..at { ring_ends[earlier] == edges_of(rings[..earlier + 1]).size }

    add_ring(edit drawn_sections, ring)
    ring_ends.push(drawn_sections.size)
  }

  drawn = Outline.of_sections(drawn_sections)
  var sections = List<Section>(), ring_start: Size = 0
  for at, ring_end in ring_ends {
    invariant ring_start == edges_of(rings[..at]).size and ring_start <= edges.size

    proof ring_is_closed(rings, at)
    ring = drawn.oriented_ring(ring_start, ring_end)
    spec before = sections
    for index, section in ring {
      invariant segments_of(sections) == segments_of(before) + segments_of(ring)[..index]

      sections.push(Section { ..section, starts_ring: index == 0 })
    }

    proof whole_edges.both_are_whole(before, ring, sections)
    proof both_are_done(
      segments_of(before),
      edges[..ring_start],
      segments_of(ring),
      edges[ring_start..ring_end],
      edges,
    )
    ring_start = ring_end
  }

  proof all_done(segments_of(sections), edges)
  Outline.of_sections(sections)
}

// A corner that's repeated at once, such as a last one that closes the ring, adds no edge.
fn add_ring(edit sections: List<Section>, ring: [Corner]) fails Refusal {
  claim if fails refusal {
    has_flaw([ring], refusal) and refusal is not :self_intersecting(_)
  }

  claim if succeeds {
    segments_of(sections) == segments_of(old sections) + first_edges(ring, ring.size)
      and every corner in ring { is_in_range(corner) }
  }

  claim every section in sections {
    (old sections).has(section) or section.segment.from != section.segment.to
  }

  start = sections.size
  var from = checked_point(ring.first() else fail :too_few_corners)
  for index in 1..=ring.size {
    invariant from == point_at(ring[index - 1])
    invariant every corner in ring[..index] { is_in_range(corner) }
    invariant segments_of(sections) == segments_of(old sections) + first_edges(ring, index - 1)
    invariant every section in sections {
      (old sections).has(section) or section.segment.from != section.segment.to
    }

    to = checked_point(ring[if index < ring.size { index } else { 0 }])
    if to == from { continue }
    edge = Segment { from, to }
    sections.push(Section { segment: edge, edge, starts_ring: sections.size == start })
    from = to
  }

  if sections.size - start < 3 { fail :too_few_corners }
}

fn checked_point(corner: Corner) -> Point fails Refusal {
  x = Coordinate.of(corner.x) else fail :out_of_range(corner)
  y = Coordinate.of(corner.y) else fail :out_of_range(corner)
  Point { x, y }
}

fn Outline.of_sections(take sections: List<Section>) -> Outline {
  claim result.sections == old sections

  var bounds = sections[0].segment.bounds()
  for section in sections { bounds = bounds.union(section.segment.bounds()) }
  tree = BoundsTree(sections.map(section => section.segment.bounds()))
  Outline { sections, bounds, tree }
}

// Returns a ring's sections, cut wherever the outline touches them, with the parcel on their left.
fn Outline.oriented_ring(self, start: Size, end: Size) -> List<Section> fails Refusal {
  proved require every section in @sections { section.segment.from != section.segment.to }
  spec edges = segments_of(@sections)
  proved require start <= end <= edges.size and is_closed(edges[start..end])
  claim if fails refusal {
    refusal is :self_intersecting(edge) and has_collision(edges, edge)
  }

  claim if succeeds { is_done(segments_of(result), edges[start..end], edges) }
  claim if succeeds { are_whole(result) }

  var ring = List<Section>(), is_parcel_on_left = false
  for index in start..end {
    invariant is_done(segments_of(ring), edges[start..index], edges) and are_whole(ring)
    invariant every edge in edges[start..index] {
      any piece in segments_of(ring) { piece.to == edge.to }
    }

    edge = @sections[index].segment
    touches = @touches_on(index)
    pieces = cut(edge, touches)
    prove edges[start..end][index - start] == edge and has_corner(edges, edge.to)
    proof edge_is_done(pieces, edge, touches, edges)
    proof both_are_done(segments_of(ring), edges[start..index], pieces, [edge], edges)
    spec before = ring
    spec added = pieces.map(segment => Section { segment, edge })
    for at, piece in pieces {
      invariant ring == before + added[..at]

      if ring.is_empty() {
        is_parcel_on_left = @is_inside_on_left(piece)
      } else if piece.from != edge.from or touches.has(edge.from) {
        // If the inside changes sides at a touch, the outline has crossed itself at a corner.
        if @is_inside_on_left(piece) != is_parcel_on_left { fail :self_intersecting(edge) }
      }

      ring.push(Section { segment: piece, edge })
    }

    prove segments_of(ring) == segments_of(before) + pieces
    proof whole_edges.pieces_are_whole(edge, pieces)
    proof whole_edges.both_are_whole(before, added, ring)
  }

  if not is_parcel_on_left {
    spec forward = ring
    ring.reverse()
    for edit section in ring { section = section.reversed() }
    proof whole_edges.reversed_are_whole(forward, ring)
    proof reversed_is_done(segments_of(forward), segments_of(ring), edges[start..end], edges)
  }

  ring
}

// Returns the points where another part of the outline touches an edge, apart from at its far end.
fn Outline.touches_on(self, index: Size) -> List<Point> fails Refusal {
  proved require every section in @sections { section.segment.from != section.segment.to }
  spec own = @sections[index].segment
  claim if fails refusal { refusal == :self_intersecting(own) }
  spec edges = segments_of(@sections)
  claim if fails or not result.is_empty() { has_collision(edges, own) }
  claim if succeeds { is_alone(own, edges) and are_touches(result, own, edges) }

  edge = @sections[index].segment
  var touches = List<Point>()
  for other_index in @sections_in(edge.bounds()) {
    invariant every point in touches { has_corner(edges, point) }
    invariant every at in 0..edges.size {
      if at != index
          and edges[at].bounds().touches(edge.bounds())
          and not _rest.remaining().has(at) {
        not edge.shares_stretch_with(edges[at])
          and if edge.is_cut_by(edges[at].from) { touches.has(edges[at].from) }
      }
    }

    if other_index == index { continue }

    other = @sections[other_index].segment
    proof collision_is_found(edges, index, other_index)
    if edge.crosses(other) or edge.shares_stretch_with(other) { fail :self_intersecting(edge) }

    if other.from != edge.to and edge.holds(other.from) { touches.push(other.from) }
    if other.is_cut_by(edge.from) { touches.push(edge.from) }
  }

  proof unshared_is_alone(edges, index)
  touches
}

// The piece is part of this outline, and nothing touches it between its ends.
fn Outline.is_inside_on_left(self, piece: Segment) -> Bool {
  var is_inside_if_nudged = @covers_if_nudged(piece.from)
  for index in @sections_in(piece.bounds()) {
    section = @sections[index].segment
    if section.holds(piece.from) and piece.crosses_if_nudged(section) {
      is_inside_if_nudged = not is_inside_if_nudged
    }
  }

  is_inside_if_nudged == piece.is_nudge_leftward()
}

// Returns true if the point, once it's nudged, is inside the parcel.
pub fn Outline.covers_if_nudged(self, point: Point) -> Bool {
  if not (@bounds.west <= point.x < @bounds.east and @bounds.south <= point.y < @bounds.north) {
    return false
  }

  // Any ray will do, but even the shortest could run the length of a road, and meet all its edges.
  rays = ways_out(@bounds, point)
  areas = [rays[0].bounds(), rays[1].bounds(), rays[2].bounds(), rays[3].bounds()]
  ray = rays[@tree.quickest(areas)]
  var is_inside = false
  for index in @sections_in(ray.bounds()) {
    if ray.crosses_if_nudged(@sections[index].segment) { is_inside = not is_inside }
  }

  is_inside
}

// Returns a ray in each direction, to a point that's outside the bounds once it's nudged. If the
// limit of the coordinates leaves no room to the west or the south, that ray leads the other way.
fn ways_out(bounds: Bounds, point: Point) -> [Segment; 4] {
  south = Coordinate.of(bounds.south - 1) else bounds.north
  west = Coordinate.of(bounds.west - 1) else bounds.east
  [
    Segment { from: point, to: Point { ..point, y: bounds.north } },
    Segment { from: point, to: Point { ..point, x: bounds.east } },
    Segment { from: point, to: Point { ..point, y: south } },
    Segment { from: point, to: Point { ..point, x: west } },
  ]
}

// Yields the index of each section whose bounds touch the area.
pub fn Outline.sections_in(self, area: Bounds) -> Search {
  claim every index: Int {
    result.remaining().has(index)
      == (0 <= index < @sections.size and @sections[index].segment.bounds().touches(area))
  }

  @tree.touching(area)
}
