// What the caller's rings mean, and what can be wrong with them. This is only for proofs.

import ./geometry { Point, Segment, max_coordinate }
import ./reach { touch }
import ./refusal { Corner, Refusal }
import ./stretches { has_corner, is_clean, is_uncut, times_covered }

pub spec fn is_in_range(corner: Corner) -> Bool {
  -max_coordinate <= corner.x <= max_coordinate and -max_coordinate <= corner.y <= max_coordinate
}

pub spec fn are_in_range(rings: [List<Corner>]) -> Bool {
  every ring in rings {
    every corner in ring { is_in_range(corner) }
  }
}

// It's the same place, for any corner that's in range.
pub spec fn point_at(corner: Corner) -> Point {
  Point {
    x: max(-max_coordinate, min(corner.x, max_coordinate)),
    y: max(-max_coordinate, min(corner.y, max_coordinate)),
  }
}

// The edges that lead from the ring's first corners to the next ones. A repeat adds no edge.
pub spec fn first_edges(ring: [Corner], count: Int) -> [Segment] {
  decreases count
  claim if 0 <= count <= ring.size and ring.size > 0 {
    leads(result, point_at(ring[0]), point_at(ring[if count < ring.size { count } else { 0 }]))
  }

  claim every edge in result {
    any corner in ring { point_at(corner) == edge.from }
  }

  if count <= 0 or count > ring.size { return [] }
  (from, to) =
    (point_at(ring[count - 1]), point_at(ring[if count < ring.size { count } else { 0 }]))
  first_edges(ring, count - 1) + if from == to { [] } else { [Segment { from, to }] }
}

spec fn leads(edges: [Segment], from: Point, to: Point) -> Bool {
  if edges.is_empty() { return from == to }
  edges[0].from == from
    and edges[edges.size - 1].to == to
    and every at in 1..edges.size { edges[at - 1].to == edges[at].from }
}

// Each edge has one after it, and one before it.
pub spec fn is_closed(ring: [Segment]) -> Bool {
  every edge in ring {
    has_corner(ring, edge.to) and any other in ring { other.to == edge.from }
  }
}

pub spec fn edges_of(rings: [List<Corner>]) -> [Segment] {
  rings.flat_map(ring => first_edges(ring, ring.size))
}

// The two have more in common than a corner where one leads into the other.
pub spec fn collide(a: Segment, b: Segment) -> Bool {
  a.shares_stretch_with(b) or (touch(a, b) and a.to != b.from and b.to != a.from)
}

pub spec fn has_collision(edges: [Segment], edge: Segment) -> Bool {
  any i in 0..edges.size {
    edges[i] == edge and any j in 0..edges.size { j != i and collide(edge, edges[j]) }
  }
}

// The rings really do have the flaw that the refusal names.
pub spec fn has_flaw(rings: [List<Corner>], refusal: Refusal) -> Bool {
  match refusal {
    :out_of_range(corner) => not is_in_range(corner) and any ring in rings { ring.has(corner) }
    :too_few_corners => rings.is_empty()
      or any ring in rings { first_edges(ring, ring.size).size < 3 }
    :self_intersecting(edge) => has_collision(edges_of(rings), edge)
    :out_of_order(_) | :duplicate_id | :near_retired(_) => false
    :nothing_to_take_back | :not_the_last(_) => false
  }
}

// The sections have the same corners as the edges, and cover just what they cover.
pub spec fn is_outline_of(sections: [Segment], edges: [Segment]) -> Bool {
  is_clean(sections)
    and (every point: Point { has_corner(sections, point) == has_corner(edges, point) })
    and every stretch: Segment {
      if is_uncut(stretch, edges) {
        times_covered(stretch, sections) == times_covered(stretch, edges)
      }
    }
}

pub proof fn ring_is_closed(rings: [List<Corner>], at: Int) {
  require 0 <= at < rings.size

  spec start = edges_of(rings[..at]).size
  spec end = edges_of(rings[..at + 1]).size
  claim start <= end <= edges_of(rings).size and is_closed(edges_of(rings)[start..end])
}
