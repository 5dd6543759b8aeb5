// Short ways to write shapes in tests.

import random
import ./geometry { Bounds, Point, Segment }
import ./refusal { Corner }

pub fn point(x: Int, y: Int) -> Point { Point { x, y } }

pub fn segment(from_x: Int, from_y: Int, to_x: Int, to_y: Int) -> Segment {
  Segment { from: point(from_x, from_y), to: point(to_x, to_y) }
}

// Returns a rectangle near the origin, which is more often small than large.
pub fn random_bounds(edit rng: random.Rng) -> Bounds {
  (west, south) = (rng.between(-50, 50), rng.between(-50, 50))
  max_size = 1 << rng.below(8)
  Bounds { west, south, east: west + rng.below(max_size), north: south + rng.below(max_size) }
}

// Makes a ring from each corner's x and y in turn.
pub fn ring(numbers: [Int]) -> List<Corner> {
  List.filled_by(numbers.size / 2, index => Corner {
    x: numbers[2 * index],
    y: numbers[2 * index + 1],
  })
}

pub fn rectangle(west: Int, south: Int, east: Int, north: Int) -> List<Corner> {
  ring([west, south, east, south, east, north, west, north])
}
