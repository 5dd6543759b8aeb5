// What the caller's rings mean, and what can be wrong with them. This is only for proofs.

import ./geometry { Point, Segment, max_coordinate }
import ./reach { touch }
import ./refusal { Corner, Refusal }

pub spec fn is_in_range(corner: Corner) -> Bool {
  -max_coordinate <= corner.x <= max_coordinate and -max_coordinate <= corner.y <= max_coordinate
}

// It's the same place, for any corner that's in range.
pub spec fn point_at(corner: Corner) -> Point {
  Point {
    x: max(-max_coordinate, min(corner.x, max_coordinate)),
    y: max(-max_coordinate, min(corner.y, max_coordinate)),
  }
}

// The sides that lead from the ring's first corners to the next ones. A repeat adds no side.
pub spec fn first_sides(ring: [Corner], count: Int) -> [Segment] {
  decreases count

  if count <= 0 or count > ring.size { return [] }
  (from, to) =
    (point_at(ring[count - 1]), point_at(ring[if count < ring.size { count } else { 0 }]))
  first_sides(ring, count - 1) + if from == to { [] } else { [Segment { from, to }] }
}

pub spec fn sides_of(rings: [List<Corner>]) -> [Segment] {
  rings.flat_map(ring => first_sides(ring, ring.size))
}

// The two have more in common than a corner where one leads into the other.
pub spec fn collide(a: Segment, b: Segment) -> Bool {
  a.shares_stretch_with(b) or (touch(a, b) and a.to != b.from and b.to != a.from)
}

pub spec fn has_collision(sides: [Segment], side: Segment) -> Bool {
  any i in 0..sides.size {
    sides[i] == side and any j in 0..sides.size { j != i and collide(side, sides[j]) }
  }
}

// The rings really do have the flaw that the refusal names.
pub spec fn has_flaw(rings: [List<Corner>], refusal: Refusal) -> Bool {
  match refusal {
    :out_of_range(corner) => not is_in_range(corner) and any ring in rings { ring.has(corner) }
    :too_few_corners => rings.is_empty()
      or any ring in rings { first_sides(ring, ring.size).size < 3 }
    :self_intersecting(side) => has_collision(sides_of(rings), side)
    :out_of_order(_) | :duplicate_id => false
  }
}
