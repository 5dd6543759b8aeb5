import random { Rng }
import ./distances { is_within }
import ./samples { point, segment }

const base = segment(0, 0, 100, 0)

fn span(start: Int, end: Int) -> Span {
  Span { start: Position(start, 100), end: Position(end, 100) }
}

fn is_span(found: Span?, start: Int, end: Int) -> Bool {
  actual = found else return false
  Cover.by_one_of([actual]).holds(span(start, end))
    and Cover.by_one_of([span(start, end)]).holds(actual)
}

test "a span reaches around the edge's ends, and stops at the piece's" {
  expect is_span(span_near(base, segment(60, 3, 40, 3), 5), 36, 64)
  expect is_span(span_near(base, segment(900, 5, 40, 5), 5), 40, 100)
  expect is_span(span_near(base, segment(50, -9, 50, 9), 5), 45, 55)
  expect is_span(span_near(base, segment(-10, -80, 110, 80), 4), 45, 55)
  expect span_near(base, segment(60, 6, 40, 6), 5) is none
  expect span_near(base, segment(106, -9, 106, 9), 5) is none
}

test "a span may be just one point" {
  expect is_span(span_near(base, segment(50, 5, 50, 9), 5), 50, 50)
  expect is_span(span_near(base, segment(103, 4, 109, 9), 5), 100, 100)
}

test "spans that touch cover a stretch between them, though no one of them does" {
  spans = [span(50, 80), span(10, 20), span(0, 50), span(81, 100)].list()
  expect Cover.by_all_of(spans).holds(span(0, 80)) and Cover.by_all_of(spans).holds(span(81, 90))
  expect not Cover.by_all_of(spans).holds(span(70, 90))
  expect Cover.by_one_of(spans).holds(span(15, 50))
  expect not Cover.by_one_of(spans).holds(span(49, 51))
  expect not Cover.by_all_of([]).holds(span(0, 0))
}

// The piece is a number of equal steps, so each stop is a whole point that can be asked directly.
test "a span holds just the points that are within the radius, at any size" (seed: u64) {
  var rng = random.new(seed)
  for _ in 0..20 {
    (size, steps) = (1 << rng.below(54), rng.between(1, 12))
    (dx, dy) = (rng.between(-size, size), rng.between(1, size))
    (radius, piece) = (rng.below(7), segment(0, 0, steps * dx, steps * dy))
    [from, to] = List.filled_by(2, _ => {
      at = rng.between(-2, steps + 2)
      point(at * dx + rng.between(-6, 6), at * dy + rng.between(-6, 6))
    }) else panic("two ends")

    if from == to { continue }
    edge = Segment { from, to }
    cover = Cover.by_one_of([span_near(piece, edge, radius)].filter_map(found => found))
    for step in 0..=steps {
      expect cover.holds(Span { start: Position(step, steps), end: Position(step, steps) })
        == is_within(point(step * dx, step * dy), edge, radius)
    }
  }
}
