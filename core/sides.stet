// What the caller's rings mean, and what can be wrong with them. This is only for proofs.

import ./cover { has_corner, is_clean, is_uncut, times_covered }
import ./geometry { Point, Segment, max_coordinate }
import ./reach { touch }
import ./refusal { Corner, Refusal }

pub spec fn is_in_range(corner: Corner) -> Bool {
  -max_coordinate <= corner.x <= max_coordinate and -max_coordinate <= corner.y <= max_coordinate
}

pub spec fn are_in_range(rings: [List<Corner>]) -> Bool {
  every ring in rings {
    every corner in ring { is_in_range(corner) }
  }
}

// It's the same place, for any corner that's in range.
pub spec fn point_at(corner: Corner) -> Point {
  Point {
    x: max(-max_coordinate, min(corner.x, max_coordinate)),
    y: max(-max_coordinate, min(corner.y, max_coordinate)),
  }
}

// The sides that lead from the ring's first corners to the next ones. A repeat adds no side.
pub spec fn first_sides(ring: [Corner], count: Int) -> [Segment] {
  decreases count
  claim if 0 <= count <= ring.size and ring.size > 0 {
    leads(result, point_at(ring[0]), point_at(ring[if count < ring.size { count } else { 0 }]))
  }

  claim every side in result {
    any corner in ring { point_at(corner) == side.from }
  }

  if count <= 0 or count > ring.size { return [] }
  (from, to) =
    (point_at(ring[count - 1]), point_at(ring[if count < ring.size { count } else { 0 }]))
  first_sides(ring, count - 1) + if from == to { [] } else { [Segment { from, to }] }
}

spec fn leads(sides: [Segment], from: Point, to: Point) -> Bool {
  if sides.is_empty() { return from == to }
  sides[0].from == from
    and sides[sides.size - 1].to == to
    and every at in 1..sides.size { sides[at - 1].to == sides[at].from }
}

// Each side has one after it, and one before it.
pub spec fn is_closed(ring: [Segment]) -> Bool {
  every side in ring {
    has_corner(ring, side.to) and any other in ring { other.to == side.from }
  }
}

pub spec fn sides_of(rings: [List<Corner>]) -> [Segment] {
  rings.flat_map(ring => first_sides(ring, ring.size))
}

// The two have more in common than a corner where one leads into the other.
pub spec fn collide(a: Segment, b: Segment) -> Bool {
  a.shares_stretch_with(b) or (touch(a, b) and a.to != b.from and b.to != a.from)
}

pub spec fn has_collision(sides: [Segment], side: Segment) -> Bool {
  any i in 0..sides.size {
    sides[i] == side and any j in 0..sides.size { j != i and collide(side, sides[j]) }
  }
}

// The rings really do have the flaw that the refusal names.
pub spec fn has_flaw(rings: [List<Corner>], refusal: Refusal) -> Bool {
  match refusal {
    :out_of_range(corner) => not is_in_range(corner) and any ring in rings { ring.has(corner) }
    :too_few_corners => rings.is_empty()
      or any ring in rings { first_sides(ring, ring.size).size < 3 }
    :self_intersecting(side) => has_collision(sides_of(rings), side)
    :out_of_order(_) | :duplicate_id | :near_retired(_) => false
    :nothing_to_take_back | :not_the_last(_) => false
  }
}

// The sections have the same corners as the sides, and cover just what they cover.
pub spec fn is_outline_of(sections: [Segment], sides: [Segment]) -> Bool {
  is_clean(sections)
    and (every point: Point { has_corner(sections, point) == has_corner(sides, point) })
    and every stretch: Segment {
      if is_uncut(stretch, sides) {
        times_covered(stretch, sections) == times_covered(stretch, sides)
      }
    }
}

pub proof fn ring_is_closed(rings: [List<Corner>], at: Int) {
  require 0 <= at < rings.size

  spec start = sides_of(rings[..at]).size
  spec end = sides_of(rings[..at + 1]).size
  claim start <= end <= sides_of(rings).size and is_closed(sides_of(rings)[start..end])
}
