// What it means for two segments to come near each other. This is only for proofs. Each filter that
// passes over far edges is proved to keep all that are near, and each edge that could matter to a
// piece is proved to be near.

import ./geometry { Distance, Limits, Point, Segment }

// A direction to look along, in which each point has a position.
pub spec data Axis { x: Int, y: Int }

pub spec fn Axis.position(self, point: Point) -> Int { @x * point.x + @y * point.y }

pub spec fn Axis.low(self, segment: Segment) -> Int {
  min(@position(segment.from), @position(segment.to))
}

pub spec fn Axis.high(self, segment: Segment) -> Int {
  max(@position(segment.from), @position(segment.to))
}

// The most that a position changes if a point moves by up to the distance, in both x and y.
pub spec fn Axis.margin(self, distance: Int) -> Int { distance * (max(@x, -@x) + max(@y, -@y)) }

pub spec fn Axis.keeps_apart(self, a: Segment, b: Segment, distance: Int) -> Bool {
  @high(a) + @margin(distance) < @low(b) or @high(b) + @margin(distance) < @low(a)
}

// Whichever way you look at them, there's no more than the distance between the two.
pub spec fn come_within(a: Segment, b: Segment, distance: Int) -> Bool {
  opaque
  every axis: Axis { not axis.keeps_apart(a, b, distance) }
}

// Only edges that run opposite ways can have a gap between them. Others only matter if they're
// within the slack.
pub spec fn are_near(a: Segment, b: Segment, limits: Limits) -> Bool {
  come_within(a, b, if a.is_opposed_to(b) { limits.tolerance } else { limits.slack })
}

// The point is within the distance of the segment, as the crow flies.
pub spec fn is_within(point: Point, segment: Segment, distance: Int) -> Bool {
  if segment.progress(point) <= 0 {
    segment.from.squared_distance(point) <= distance * distance
  } else if segment.progress(point) >= segment.length_squared() {
    segment.to.squared_distance(point) <= distance * distance
  } else {
    segment.offset(point) * segment.offset(point) <= distance * distance * segment.length_squared()
  }
}

// The two have a point in common, which needn't be a whole number.
pub spec fn touch(a: Segment, b: Segment) -> Bool {
  a.crosses(b) or a.holds(b.from) or a.holds(b.to) or b.holds(a.from) or b.holds(a.to)
}

pub proof fn held_point_is_between(segment: Segment, point: Point, axis: Axis) {
  claim if segment.holds(point) {
    axis.low(segment) <= axis.position(point) <= axis.high(segment)
  }

  if segment.holds(point) and segment.from != segment.to {
    (start, end) = (axis.position(segment.from), axis.position(segment.to))
    prove (axis.position(point) - start) * segment.length_squared()
      == (end - start) * segment.progress(point)
  }
}

// Each has an end on or to the left of the other's line, and one on or to the right of it.
spec fn straddle(a: Segment, b: Segment) -> Bool {
  min(a.offset(b.from), a.offset(b.to)) <= 0 <= max(a.offset(b.from), a.offset(b.to))
    and min(b.offset(a.from), b.offset(a.to)) <= 0 <= max(b.offset(a.from), b.offset(a.to))
    and a.offset(b.from) != a.offset(b.to)
}

proof fn straddling_overlaps(a: Segment, b: Segment, axis: Axis) {
  require straddle(a, b)
  claim axis.low(b) <= axis.high(a) and axis.low(a) <= axis.high(b)

  (a_from, a_to, b_from, b_to) =
    (b.offset(a.from), b.offset(a.to), a.offset(b.from), a.offset(b.to))

  // The point where the lines meet is a weighted mean of either segment's ends.
  prove b_from * axis.position(b.to) - b_to * axis.position(b.from)
    == a_to * axis.position(a.from) - a_from * axis.position(a.to)
  if b_from > b_to {
    means_overlap(
      a_to,
      axis.position(a.from),
      -a_from,
      axis.position(a.to),
      -b_to,
      axis.position(b.from),
      b_from,
      axis.position(b.to),
    )
  } else {
    means_overlap(
      -a_to,
      axis.position(a.from),
      a_from,
      axis.position(a.to),
      b_to,
      axis.position(b.from),
      -b_from,
      axis.position(b.to),
    )
  }
}

proof fn means_overlap(i: Int, p: Int, j: Int, q: Int, k: Int, r: Int, l: Int, s: Int) {
  require i >= 0, j >= 0, k >= 0, l >= 0, i + j == k + l, i + j > 0, i * p + j * q == k * r + l * s
  claim min(r, s) <= max(p, q) and min(p, q) <= max(r, s)
}

proof fn touching_is_within(a: Segment, b: Segment, distance: Int) {
  require distance >= 0
  claim if touch(a, b) or a.crosses_if_nudged(b) { come_within(a, b, distance) }

  prove every axis: Axis {
    if touch(a, b) or a.crosses_if_nudged(b) { not axis.keeps_apart(a, b, distance) }
  } by {
    if a.crosses(b) or a.crosses_if_nudged(b) {
      straddling_overlaps(a, b, axis)
    } else {
      held_point_is_between(a, b.from, axis)
    }
  }
}

pub proof fn touching_is_near(a: Segment, b: Segment, limits: Limits) {
  claim if touch(a, b) or a.crosses_if_nudged(b) { are_near(a, b, limits) }

  touching_is_within(a, b, if a.is_opposed_to(b) { limits.tolerance } else { limits.slack })
}

pub proof fn near_bounds_touch(a: Segment, b: Segment, limits: Limits) {
  claim are_near(a, b, limits) == are_near(b, a, limits)
  claim if are_near(a, b, limits) { a.bounds().grown(limits.tolerance).touches(b.bounds()) }

  distance = if a.is_opposed_to(b) { limits.tolerance } else { limits.slack }
  bounds_are_within(a, b, distance)
}

pub proof fn within_is_mutual(a: Segment, b: Segment, distance: Int) {
  claim come_within(a, b, distance) == come_within(b, a, distance)
}

pub proof fn within_more(a: Segment, b: Segment, distance: Int, more: Int) {
  require distance <= more
  claim if come_within(a, b, distance) { come_within(a, b, more) }
}

pub proof fn either_way_is_within(point: Point, segment: Segment, distance: Distance) {
  claim is_within(point, segment.reversed(), distance) == is_within(point, segment, distance)
}

// What's near a piece is near the edge that it was cut from.
pub proof fn edge_is_within(edge: Segment, piece: Segment, other: Segment, distance: Int) {
  require edge.holds(piece.from), edge.holds(piece.to), come_within(piece, other, distance)
  claim come_within(edge, other, distance)

  prove every axis: Axis { not axis.keeps_apart(edge, other, distance) } by {
    held_point_is_between(edge, piece.from, axis)
  }
}

pub proof fn bounds_are_within(a: Segment, b: Segment, distance: Distance) {
  claim if come_within(a, b, distance) { a.bounds().grown(distance).touches(b.bounds()) }

  if come_within(a, b, distance) {
    prove not Axis { x: 1, y: 0 }.keeps_apart(a, b, distance)
    prove not Axis { x: 0, y: 1 }.keeps_apart(a, b, distance)
  }
}

pub proof fn offsets_are_within(line: Segment, other: Segment, distance: Distance) {
  claim if come_within(line, other, distance) {
    min(line.offset(other.from), line.offset(other.to)) <= line.margin(distance)
      and max(line.offset(other.from), line.offset(other.to)) >= -line.margin(distance)
  }

  axis = Axis { x: line.from.y - line.to.y, y: line.to.x - line.from.x }
  prove if come_within(line, other, distance) { not axis.keeps_apart(line, other, distance) }
  prove axis.margin(distance) == line.margin(distance)
  prove every point: Point {
    line.offset(point) == axis.position(point) - axis.position(line.from)
  }

  prove axis.position(line.to) == axis.position(line.from)
}

pub proof fn shadows_are_within(line: Segment, piece: Segment, other: Segment, distance: Distance) {
  require come_within(piece, other, distance)
  claim min(line.progress(other.from), line.progress(other.to))
    <= max(line.progress(piece.from), line.progress(piece.to)) + line.margin(distance)
  claim max(line.progress(other.from), line.progress(other.to))
    >= min(line.progress(piece.from), line.progress(piece.to)) - line.margin(distance)

  axis = Axis { x: line.to.x - line.from.x, y: line.to.y - line.from.y }
  prove not axis.keeps_apart(piece, other, distance)
}

pub proof fn corners_are_within(a: Segment, b: Segment, distance: Distance) {
  spec is_close = is_within(a.from, b, distance)
    or is_within(a.to, b, distance)
    or is_within(b.from, a, distance)
    or is_within(b.to, a, distance)
  claim if is_close { come_within(a, b, distance) }

  prove every axis: Axis {
    if is_close { not axis.keeps_apart(a, b, distance) }
  } by {
    close_point_is_between(b, a.from, distance, axis)
    close_point_is_between(b, a.to, distance, axis)
    close_point_is_between(a, b.from, distance, axis)
    close_point_is_between(a, b.to, distance, axis)
  }
}

proof fn close_point_is_between(segment: Segment, point: Point, distance: Distance, axis: Axis) {
  claim if is_within(point, segment, distance) {
    axis.low(segment) - axis.margin(distance)
      <= axis.position(point)
      <= axis.high(segment) + axis.margin(distance)
  }

  (progress, length) = (segment.progress(point), segment.length_squared())
  if is_within(point, segment, distance) {
    if progress <= 0 {
      move_is_in_margin(point.x - segment.from.x, point.y - segment.from.y, distance, axis)
    } else if progress >= length {
      move_is_in_margin(point.x - segment.to.x, point.y - segment.to.y, distance, axis)
    } else {
      // The way to the point leads along the segment, and then off it at a right angle by (x, y).
      // Both are scaled by `length`.
      (start, end, offset) =
        (axis.position(segment.from), axis.position(segment.to), segment.offset(point))
      (x, y) = ((segment.from.y - segment.to.y) * offset, (segment.to.x - segment.from.x) * offset)
      prove x * x + y * y == offset * offset * length
      move_is_in_margin(x, y, distance * length, axis)
      prove (axis.position(point) - start) * length
        == (end - start) * progress + axis.x * x + axis.y * y
      prove axis.margin(distance * length) == axis.margin(distance) * length
    }
  }
}

proof fn move_is_in_margin(x: Int, y: Int, distance: Int, axis: Axis) {
  require distance >= 0, x * x + y * y <= distance * distance
  claim -axis.margin(distance) <= axis.x * x + axis.y * y <= axis.margin(distance)

  prove -distance <= x <= distance and -distance <= y <= distance
}
