// Exact geometry on whole numbers. x grows to the east, and y to the north.

must not panic

// The limit is what lets a product of two differences fit in 128 bits, so that nothing is rounded.
pub const max_coordinate = 1_000_000_000_000_000_000

pub type Coordinate = Int where -max_coordinate <= it <= max_coordinate
pub type Distance = Int where 0 <= it <= max_coordinate
type Difference = Int where -2 * max_coordinate <= it <= 2 * max_coordinate

// The tolerance is the widest gap to report as one, and the slack is the most to put down to
// rounding.
pub data Limits { tolerance: Distance, slack: Distance } where slack <= tolerance

pub data Point { x: Coordinate, y: Coordinate }

// Orders points from west to east, and then from south to north.
pub fn Point.is_before(self, other: Point) -> Bool {
  claim result == ((@x, @y) < (other.x, other.y))

  @x < other.x or (@x == other.x and @y < other.y)
}

// Returns the distance along the grid's lines.
pub fn Point.steps_to(self, other: Point) -> Int {
  claim result == max(@x, other.x) - min(@x, other.x) + max(@y, other.y) - min(@y, other.y)

  (other.x - @x).abs() + (other.y - @y).abs()
}

pub spec fn Point.squared_distance(self, other: Point) -> Int {
  (other.x - @x) * (other.x - @x) + (other.y - @y) * (other.y - @y)
}

pub data Vector { x: Difference, y: Difference }

fn Point.vector_to(self, other: Point) -> Vector { Vector { x: other.x - @x, y: other.y - @y } }

pub fn Vector.cross(self, other: Vector) -> i128 { i128(@x) * other.y - i128(@y) * other.x }
pub fn Vector.dot(self, other: Vector) -> i128 { i128(@x) * other.x + i128(@y) * other.y }

// A rectangle that includes its rim.
pub data Bounds { west: Coordinate, south: Coordinate, east: Coordinate, north: Coordinate }

pub fn Point.bounds(self) -> Bounds { Bounds { west: @x, south: @y, east: @x, north: @y } }

pub fn Bounds.touches(self, other: Bounds) -> Bool {
  @west <= other.east and other.west <= @east and @south <= other.north and other.south <= @north
}

pub spec fn Bounds.contains(self, other: Bounds) -> Bool {
  @west <= other.west and other.east <= @east and @south <= other.south and other.north <= @north
}

pub fn Bounds.union(self, other: Bounds) -> Bounds {
  Bounds {
    west: min(@west, other.west),
    south: min(@south, other.south),
    east: max(@east, other.east),
    north: max(@north, other.north),
  }
}

// A rectangle touches the result exactly if it touches both, even if they don't touch each other.
pub fn Bounds.intersection(self, other: Bounds) -> Bounds {
  Bounds {
    west: max(@west, other.west),
    south: max(@south, other.south),
    east: min(@east, other.east),
    north: min(@north, other.north),
  }
}

// The result stops at the limits, since there's nothing to find beyond them.
pub fn Bounds.grown(self, margin: Distance) -> Bounds {
  Bounds {
    west: max(@west - margin, -max_coordinate),
    south: max(@south - margin, -max_coordinate),
    east: min(@east + margin, max_coordinate),
    north: min(@north + margin, max_coordinate),
  }
}

// Where a point lies, for someone who walks along a segment's line.
pub type Side = left | on | right

pub data Segment { from: Point, to: Point }

pub fn Segment.direction(self) -> Vector { @from.vector_to(@to) }

pub fn Segment.length_squared(self) -> i128 {
  claim result == @from.squared_distance(@to)

  @direction().dot(@direction())
}

pub fn Segment.reversed(self) -> Segment {
  claim result.from == @to and result.to == @from

  Segment { from: @to, to: @from }
}

pub fn Segment.bounds(self) -> Bounds {
  Bounds {
    west: min(@from.x, @to.x),
    south: min(@from.y, @to.y),
    east: max(@from.x, @to.x),
    north: max(@from.y, @to.y),
  }
}

// Returns how far the point is to the left of the line, times the segment's length.
pub fn Segment.offset(self, point: Point) -> i128 {
  // That's twice the triangle's signed area, by the shoelace formula.
  claim result
    == @from.x * (@to.y - point.y) + @to.x * (point.y - @from.y) + point.x * (@from.y - @to.y)

  @direction().cross(@from.vector_to(point))
}

// Returns how far along the line the point is, times the segment's length.
pub fn Segment.progress(self, point: Point) -> i128 {
  // That's the law of cosines.
  claim 2 * result
    == @from.squared_distance(@to) + @from.squared_distance(point) - @to.squared_distance(point)

  @direction().dot(@from.vector_to(point))
}

// Returns a limit on how much an offset or a progress can change within the distance. It's no less
// than the distance times the segment's length.
pub fn Segment.margin(self, distance: Distance) -> i128 { i128(distance) * @from.steps_to(@to) }

pub fn Segment.side_of(self, point: Point) -> Side {
  offset = @offset(point)
  if offset > 0 { :left } else if offset < 0 { :right } else { :on }
}

// Returns true if the point is on the segment, which includes its ends.
pub fn Segment.holds(self, point: Point) -> Bool {
  claim if @from != @to {
    result == (@offset(point) == 0 and 0 <= @progress(point) <= @length_squared())
  }

  proof between_on_line(@to.x - @from.x, @to.y - @from.y, point.x - @from.x, point.y - @from.y)
  bounds = @bounds()
  bounds.west <= point.x <= bounds.east
    and bounds.south <= point.y <= bounds.north
    and @offset(point) == 0
}

// A point (x, y) on the line through (dx, dy) is within its bounds exactly if it's level with it.
proof fn between_on_line(dx: Int, dy: Int, x: Int, y: Int) {
  spec progress = dx * x + dy * y
  spec length = dx * dx + dy * dy
  claim if dx * y == dy * x and (dx != 0 or dy != 0) {
    (min(0, dx) <= x <= max(0, dx) and min(0, dy) <= y <= max(0, dy)) == (0 <= progress <= length)
  }

  if dx * y == dy * x and (dx != 0 or dy != 0) {
    // The point is the same fraction of the way along the line as it is along each axis.
    prove progress * dx == x * length and progress * dy == y * length
  }
}

// Returns true if the point is on the segment, and isn't one of its ends.
pub fn Segment.is_cut_by(self, point: Point) -> Bool {
  // It's on the line, with one end before it and the other after it.
  claim result
    == (@offset(point) == 0
      and ((@from.is_before(point) and point.is_before(@to))
        or (@to.is_before(point) and point.is_before(@from))))

  point != @from and point != @to and @holds(point)
}

// Returns true if the two pass through each other, at a point that isn't an end of either.
pub fn Segment.crosses(self, other: Segment) -> Bool {
  claim result
    == (@offset(other.from) * @offset(other.to) < 0 and other.offset(@from) * other.offset(@to) < 0)

  @separates_ends_of(other) and other.separates_ends_of(self)
}

pub fn Segment.separates_ends_of(self, other: Segment) -> Bool {
  (@side_of(other.from), @side_of(other.to)) is (:left, :right) | (:right, :left)
}

// Returns true if the two have a point in common, which needn't be a whole number.
pub fn Segment.touches(self, other: Segment) -> Bool {
  @crosses(other)
    or @holds(other.from)
    or @holds(other.to)
    or other.holds(@from)
    or other.holds(@to)
}

// Returns true if the two have more than one point in common.
pub fn Segment.shares_stretch_with(self, other: Segment) -> Bool {
  @offset(other.from) == 0 and @offset(other.to) == 0 and @is_alongside(other)
}

// Returns true if the two directions are more than a right angle apart.
pub fn Segment.is_opposed_to(self, other: Segment) -> Bool {
  // The other leads backward along this line.
  claim result == (@progress(other.to) < @progress(other.from))

  // If this is a stretch of the other, just one of the two runs from west to east.
  claim if @from != @to and other.holds(@from) and other.holds(@to) {
    result == (@from.is_before(@to) != other.from.is_before(other.to))
  }

  @direction().dot(other.direction()) < 0
}

// Returns true if the other's shadow on this line covers more than one point of this segment.
pub fn Segment.is_alongside(self, other: Segment) -> Bool {
  (first, second) = (@progress(other.from), @progress(other.to))
  max(min(first, second), 0) < min(max(first, second), @length_squared())
}

// To *nudge* something is to move it, in thought only, a tiny way east and a far tinier way north.
// A nudged point is on no edge, so it's plainly inside a parcel or outside it, and a nudged segment
// goes from one to the other exactly where it crosses an edge.

// Returns true if a nudge takes a point that's on this line to the left of it.
pub fn Segment.is_nudge_leftward(self) -> Bool {
  @to.y < @from.y or (@to.y == @from.y and @to.x > @from.x)
}

// Returns true if this segment, once it's nudged, crosses the other.
pub fn Segment.crosses_if_nudged(self, other: Segment) -> Bool {
  @separates(other, tie_goes_left: not @is_nudge_leftward())
    and other.separates(self, tie_goes_left: other.is_nudge_leftward())
}

fn Segment.separates(self, other: Segment, tie_goes_left: Bool) -> Bool {
  least_left = if tie_goes_left { 0 } else { 1 }
  (@offset(other.from) >= least_left) != (@offset(other.to) >= least_left)
}
