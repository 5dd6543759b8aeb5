// Short ways to write shapes in tests.

import ./geometry { Point, Segment }

pub fn point(x: Int, y: Int) -> Point { Point { x, y } }

pub fn segment(from_x: Int, from_y: Int, to_x: Int, to_y: Int) -> Segment {
  Segment { from: point(from_x, from_y), to: point(to_x, to_y) }
}
