// Facts about points that lie on one line. This is only for proofs.

import ./geometry { Point, Segment }

// A stretch of a line has the same points on its own line.
pub proof fn same_line(line: Segment, stretch: Segment, point: Point) {
  claim if line.from != line.to
      and stretch.from != stretch.to
      and line.offset(stretch.from) == 0
      and line.offset(stretch.to) == 0 {
    (stretch.offset(point) == 0) == (line.offset(point) == 0)
  }

  if line.offset(stretch.from) == 0 and line.offset(stretch.to) == 0 {
    prove stretch.offset(point) * (line.to.x - line.from.x)
      == line.offset(point) * (stretch.to.x - stretch.from.x)
    prove stretch.offset(point) * (line.to.y - line.from.y)
      == line.offset(point) * (stretch.to.y - stretch.from.y)
  }
}

// Between two points of a line, x and y move just as they do along the line, or just the other way.
pub proof fn same_order(line: Segment, a: Point, b: Point) {
  spec advance = line.progress(b) - line.progress(a)
  claim if line.from != line.to and line.offset(a) == 0 and line.offset(b) == 0 {
    has_sign_of_product(b.x - a.x, line.to.x - line.from.x, advance)
      and has_sign_of_product(b.y - a.y, line.to.y - line.from.y, advance)
  }

  if line.from != line.to and line.offset(a) == 0 and line.offset(b) == 0 {
    signs(b.x - a.x, line.length_squared(), line.to.x - line.from.x, advance)
    signs(b.y - a.y, line.length_squared(), line.to.y - line.from.y, advance)
  }
}

// Progress along a line tells its points apart.
pub proof fn same_place(line: Segment, a: Point, b: Point) {
  claim if line.from != line.to and line.offset(a) == 0 and line.offset(b) == 0 {
    (a == b) == (line.progress(a) == line.progress(b))
  }
}

// A stretch of a line holds just the points of the line that are between its ends.
pub proof fn holds_between(line: Segment, stretch: Segment, point: Point) {
  spec low = min(line.progress(stretch.from), line.progress(stretch.to))
  spec high = max(line.progress(stretch.from), line.progress(stretch.to))
  claim if line.from != line.to
      and line.offset(stretch.from) == 0
      and line.offset(stretch.to) == 0 {
    stretch.holds(point) == (line.offset(point) == 0 and low <= line.progress(point) <= high)
  }

  same_line(line, stretch, point)
  same_order(line, stretch.from, point)
  same_order(line, point, stretch.to)
}

// A stretch that runs the way that its line does puts any two points in the same order.
pub proof fn same_direction(line: Segment, stretch: Segment, a: Point, b: Point) {
  require line.offset(stretch.from) == 0, line.offset(stretch.to) == 0
  require line.progress(stretch.from) < line.progress(stretch.to)
  claim (stretch.progress(a) < stretch.progress(b)) == (line.progress(a) < line.progress(b))

  advance = line.progress(stretch.to) - line.progress(stretch.from)
  prove line.length_squared() > 0
  signs(
    stretch.progress(b) - stretch.progress(a),
    line.length_squared(),
    line.progress(b) - line.progress(a),
    advance,
  )
}

pub spec fn has_sign_of_product(value: Int, a: Int, b: Int) -> Bool {
  if a == 0 or b == 0 { value == 0 } else if (a > 0) == (b > 0) { value > 0 } else { value < 0 }
}

proof fn signs(value: Int, scale: Int, a: Int, b: Int) {
  require scale > 0, value * scale == a * b
  claim has_sign_of_product(value, a, b)
}
