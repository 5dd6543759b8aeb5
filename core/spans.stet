// Works out which part of a piece is near an edge, and what several such parts cover.

must only panic explicitly

import ./distances { Radius, is_near_line }
import ./geometry { Point, Segment }
import ./positions { Position, Root }

// An unbroken part of a piece or of its line. It includes its ends, and may be just one point.
pub data Span { start: Position, end: Position }

pub const whole_piece = Span { start: Position(0, 1), end: Position(1, 1) }

fn earlier(a: Position, b: Position) -> Position {
  if b.is_before(a) { b } else { a }
}

fn later(a: Position, b: Position) -> Position {
  if a.is_before(b) { b } else { a }
}

fn Span.clipped_to(self, other: Span) -> Span? {
  (start, end) = (later(@start, other.start), earlier(@end, other.end))
  if end.is_before(start) { none } else { Span { start, end } }
}

// Returns where the piece's line meets the edge's, unless they're parallel.
pub fn meeting_place(piece: Segment, edge: Segment) -> Position? {
  rate = edge.direction().cross(piece.direction())
  if rate == 0 { none } else { zero_of(edge.offset(piece.from), rate) }
}

// Returns where a quantity is 0, if it has this value at the piece's start, and grows at this rate.
fn zero_of(value: i128, rate: i128) -> Position {
  require rate != 0, value > i128.min_value(), rate > i128.min_value()

  if rate > 0 { Position(-value, rate) } else { Position(value, -rate) }
}

// Returns the part of the piece that's within the radius of the edge. That ground is a disk around
// each end and a rectangle between them. It's convex, so the piece only passes through it once.
pub fn span_near(piece: Segment, edge: Segment, radius: Radius) -> Span? {
  require piece.length_squared() > 0

  var hull: Span? = none
  for part in [
    span_in_disk(piece, edge.from, radius),
    span_in_disk(piece, edge.to, radius),
    span_in_rectangle(piece, edge, radius),
  ] {
    span = part else continue
    so_far = hull else span
    hull = Span { start: earlier(so_far.start, span.start), end: later(so_far.end, span.end) }
  }

  (try hull).clipped_to(whole_piece)
}

fn span_in_disk(piece: Segment, center: Point, radius: Radius) -> Span? {
  require piece.length_squared() > 0

  if not is_near_line(center, piece, radius) { return none }

  length_squared = piece.length_squared()
  root = Root { sign: 1, radius, length_squared, offset: piece.offset(center) }
  span_around(Position(piece.progress(center), length_squared), root)
}

// Returns none for a parallel line, which passes through both disks if it meets the rectangle.
fn span_in_rectangle(piece: Segment, edge: Segment, radius: Radius) -> Span? {
  length_squared = edge.length_squared()
  root = Root { sign: 1, radius, length_squared, offset: 0 }
  near_line = span_around(try meeting_place(piece, edge), root)

  (progress, rate) = (edge.progress(piece.from), edge.direction().dot(piece.direction()))
  if rate == 0 {
    return if 0 <= progress <= length_squared { near_line } else { none }
  }

  (first, second) = (zero_of(progress, rate), zero_of(progress - length_squared, rate))
  near_line.clipped_to(Span { start: earlier(first, second), end: later(first, second) })
}

// It reaches as far each way as the root, over the middle's divisor.
fn span_around(middle: Position, root: Root) -> Span {
  Span {
    start: Position(middle.whole, middle.divisor, Root { ..root, sign: -1 }),
    end: Position(middle.whole, middle.divisor, root),
  }
}

// Spans whose starts and ends are both in order, so that one search finds any that holds a stretch.
pub type Cover { spans: List<Span> }

// It holds a stretch if any one of the spans does.
pub fn Cover.by_one_of(take spans: List<Span>) -> Cover {
  spans.sort_with((a, b) => a.start.is_before(b.start))
  var outermost = List<Span>()
  for span in spans {
    if outermost.last() is some(last) and not last.end.is_before(span.end) { continue }
    outermost.push(span)
  }

  Cover { spans: outermost }
}

// It holds a stretch if the spans do between them.
pub fn Cover.by_all_of(take spans: List<Span>) -> Cover {
  var joined = List<Span>()
  for span in Cover.by_one_of(spans).spans {
    if edit joined.last() is some(last) and not last.end.is_before(span.start) {
      last.end = span.end
    } else {
      joined.push(span)
    }
  }

  Cover { spans: joined }
}

pub fn Cover.holds(self, stretch: Span) -> Bool {
  begun = @spans.partition_point(span => not stretch.start.is_before(span.start))
  @spans[..begun].last() is some(span) and not span.end.is_before(stretch.end)
}
