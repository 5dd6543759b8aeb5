// Says exactly whether a point is within some distance of a segment or its line.

must only panic explicitly

import big { Nat }
import ./geometry { Point, Segment, max_coordinate }
import ./reach

// This is up to twice a Distance, as twice the slack may be.
pub type Radius = Int where 0 <= it <= 2 * max_coordinate

pub fn is_within(point: Point, segment: Segment, radius: Radius) -> Bool {
  claim result == reach.is_within(point, segment, radius)

  progress = segment.progress(point)
  if progress <= 0 { return are_within(segment.from, point, radius) }
  if progress >= segment.length_squared() { return are_within(segment.to, point, radius) }
  is_near_line(point, segment, radius)
}

pub fn are_within(a: Point, b: Point, radius: Radius) -> Bool {
  claim result == (a.squared_distance(b) <= radius * radius)

  Segment { from: a, to: b }.length_squared() <= i128(radius) * radius
}

// The line goes on beyond the segment's ends.
pub fn is_near_line(point: Point, line: Segment, radius: Radius) -> Bool {
  claim result
    == (line.offset(point) * line.offset(point) <= radius * radius * line.length_squared())

  (offset, limit, length_squared) =
    (line.offset(point).abs(), i128(radius) * radius, line.length_squared())
  if offset.checked_mul(offset) is some(actual)
      and limit.checked_mul(length_squared) is some(allowed) {
    return actual <= allowed
  }

  wide(offset).mul(wide(offset)).compare(wide(limit).mul(wide(length_squared))) <= 0
}

fn wide(number: i128) -> Nat {
  require number >= 0
  claim result.value() == number

  Nat.from_limbs([u64.wrap(number), u64(number >> 64)])
}
