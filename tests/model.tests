// A slow, plain stitcher that sees the whole map at once. It shares no code with the library, and
// is only right for coordinates of two digits.

import ./slack_model {
  all_disputes, comes_within, grazes, is_all_near, seam_of, share_long_stretch,
}

pub type Spot = (Int, Int)
pub type Line = (Spot, Spot)
pub data Lot { id: Int, rings: List<List<Spot>> }

// A boundary, a conflict or a seam.
pub data Verdict {
  line: Line,
  kind: Text,
  left: List<Int>,
  right: List<Int>,
  others: List<Int>,
  facing: List<Int> = [],
}

pub fn Lot.corners(self) -> List<Spot> { @rings.flatten() }

pub fn Lot.west(self) -> Int {
  @corners().map(spot => spot.0).min() else panic("no corners")
}

pub fn Lot.east(self) -> Int {
  @corners().map(spot => spot.0).max() else panic("no corners")
}

pub fn Lot.edges(self) -> List<Line> { @rings.flat_map(ring => ring_edges(ring)) }

fn ring_edges(ring: [Spot]) -> List<Line> {
  List.filled_by(ring.size, at => (ring[at], ring[(at + 1) % ring.size])).filter(((a, b)) => a != b)
}

pub fn turn(line: Line, spot: Spot) -> Int {
  ((ax, ay), (bx, by)) = line
  (bx - ax) * (spot.1 - ay) - (by - ay) * (spot.0 - ax)
}

pub fn along(line: Line, spot: Spot) -> Int {
  ((ax, ay), (bx, by)) = line
  (bx - ax) * (spot.0 - ax) + (by - ay) * (spot.1 - ay)
}

fn is_on(line: Line, spot: Spot) -> Bool {
  turn(line, spot) == 0 and min(line.0, line.1) <= spot <= max(line.0, line.1)
}

pub fn is_crossing(a: Line, b: Line) -> Bool {
  turn(a, b.0).sign() * turn(a, b.1).sign() < 0 and turn(b, a.0).sign() * turn(b, a.1).sign() < 0
}

// Returns the pieces, each of which runs the way that the edge does.
fn split(edge: Line, corners: [Spot]) -> List<Line> {
  var stops = corners.filter(spot => is_on(edge, spot)).sorted_by(spot => along(edge, spot))
  stops.dedup()
  List.filled_by(stops.size - 1, at => (stops[at], stops[at + 1]))
}

pub fn forward(line: Line) -> Line { (min(line.0, line.1), max(line.0, line.1)) }

pub const zoom = 100_000

// The spot is in units of 1/zoom.
pub fn Lot.covers(self, spot: Spot) -> Bool {
  crossings = @edges().count(((a, b)) => {
    (low, high) = if a.1 < b.1 { (a, b) } else { (b, a) }
    rising = ((low.0 * zoom, low.1 * zoom), (high.0 * zoom, high.1 * zoom))
    low.1 * zoom <= spot.1 < high.1 * zoom and turn(rising, spot) > 0
  })

  crossings % 2 == 1
}

// Tries a spot that's just to the left of the line's middle.
pub fn Lot.is_left_of(self, line: Line) -> Bool {
  ((ax, ay), (bx, by)) = line
  @covers(((ax + bx) * zoom / 2 - (by - ay), (ay + by) * zoom / 2 + (bx - ax)))
}

// Returns the edges as they were pushed, each with the lot on its left.
pub fn Lot.directed_edges(self) -> List<Line> {
  corners = @corners()
  @rings.flat_map(ring => {
    edges = ring_edges(ring)
    if @is_left_of(split(edges[0], corners)[0]) { edges } else { edges.map(((a, b)) => (b, a)) }
  })
}

// Returns those edges, cut wherever the lot touches itself.
pub fn Lot.cut_edges(self) -> List<Line> {
  corners = @corners()
  @directed_edges().flat_map(edge => split(edge, corners))
}

pub fn Lot.is_valid(self) -> Bool {
  edges = @edges()
  corners = @corners()
  pieces = edges.flat_map(edge => split(edge, corners)).map(piece => forward(piece))
  @rings.all(ring => ring_edges(ring).size >= 3)
    and not edges.any(a => edges.any(b => is_crossing(a, b)))
    and Set.of(pieces).size == pieces.size
    and @rings.all(ring => {
      sides =
        ring_edges(ring).flat_map(edge => split(edge, corners)).map(piece => @is_left_of(piece))
      Set.of(sides).size == 1
    })
}

// Returns a verdict for each distinct piece, in the order of their ends.
pub fn judge_all(lots: [Lot], tolerance: Int, slack: Int) -> List<Verdict> {
  corners = lots.flat_map(lot => lot.corners())
  var lines = lots.flat_map(lot => lot.edges()).flat_map(edge => split(forward(edge), corners))
  lines.sort()
  lines.dedup()
  disputes = if slack > 0 { all_disputes(lots, slack) } else { [] }
  lines.map(line => {
    disputed = disputes.filter(((edge, _)) => is_on(edge, line.0) and is_on(edge, line.1))
    judge(line, lots, tolerance, slack, disputed.map(((_, id)) => id))
  })
}

fn Lot.has_piece(self, line: Line) -> Bool {
  @edges().any(edge => is_on(edge, line.0) and is_on(edge, line.1))
}

// Returns the edge that the piece was cut from, if it has just one owner.
fn sole_edge(line: Line, lots: [Lot]) -> Line? {
  [owner] = lots.filter(lot => lot.has_piece(line)) else return none
  copy owner.directed_edges().first_where(edge => is_on(edge, line.0) and is_on(edge, line.1))
}

fn Lot.mates_for(self, own_edge: Line?, slack: Int) -> List<Line> {
  ours = own_edge else return []
  @directed_edges()
    .filter(edge => seam_of(ours, edge, slack) is not none or share_long_stretch(ours, edge, slack))
}

// The piece can't graze the disputed parcels.
fn judge(line: Line, lots: [Lot], tolerance: Int, slack: Int, disputed: [Int]) -> Verdict {
  own_edge = if slack > 0 { sole_edge(line, lots) } else { none }
  var verdict = Verdict { line, kind: "boundary", left: [], right: [], others: [] }
  var is_crossed = false
  for lot in lots.sorted_by(lot => lot.id) {
    if lot.has_piece(line) {
      if lot.is_left_of(line) { verdict.left.push(lot.id) } else { verdict.right.push(lot.id) }
    } else if slack > 0
        and not disputed.has(lot.id)
        and grazes(line, lot, lot.mates_for(own_edge, slack), slack) {
      continue
    } else if lot.edges().any(edge => is_crossing(edge, line)) {
      is_crossed = true
      verdict.others.push(lot.id)
    } else if lot.is_left_of(line) {
      verdict.others.push(lot.id)
    }
  }

  owners = verdict.left + verdict.right
  if verdict.left.is_empty() or verdict.right.is_empty() {
    piece = if verdict.right.is_empty() { line } else { (line.1, line.0) }
    across = lots.filter(lot => {
      not owners.has(lot.id) and lot.faces(piece, tolerance, slack, lot.mates_for(own_edge, slack))
    })

    verdict.facing = Set.of(across.map(lot => lot.id)).keys().sorted()
  }

  if is_crossed {
    verdict.kind = "crossing"
  } else if verdict.others.size > 0 or verdict.left.size > 1 or verdict.right.size > 1 {
    verdict.kind = "overlap"
  } else if owners.size == 1 {
    verdict.others = verdict.facing
    verdict.kind = if verdict.others.is_empty() { "unmatched" } else { "gap" }

    strangers = lots.filter(lot => not lot.has_piece(line))
    if is_all_near(
      line,
      0.0,
      1.0,
      strangers.flat_map(lot => lot.mates_for(own_edge, slack)),
      2 * slack,
    ) {
      near = strangers.filter(lot => comes_within(lot.mates_for(own_edge, slack), line, 2 * slack))
      verdict = Verdict {
        ..verdict,
        kind: "rounding",
        others: near.map(lot => lot.id).sorted(),
        facing: [],
      }
    }
  }

  verdict.others.dedup()
  verdict
}

fn Lot.faces(self, piece: Line, tolerance: Int, slack: Int, mates: [Line]) -> Bool {
  unmated = @edges().filter(edge => not mates.has(edge) and not mates.has((edge.1, edge.0)))
  unmated.flat_map(edge => split(edge, @corners())).any(edge => {
    is_gap(piece, if @is_left_of(edge) { edge } else { (edge.1, edge.0) }, tolerance, slack)
  })
}

// Both have their lots on their left.
fn is_gap(piece: Line, edge: Line, tolerance: Int, slack: Int) -> Bool {
  (near, far, length) = (along(piece, edge.1), along(piece, edge.0), along(piece, piece.1))
  if near >= far { return false }
  if far <= 0 or near >= length {
    return is_in_front(piece, edge)
      and is_in_front(edge, piece)
      and is_near(edge, piece.0, tolerance)
      and is_near(edge, piece.1, tolerance)
  }

  ends = [
    if near < 0 { (edge, piece.0) } else { (piece, edge.1) },
    if far > length { (edge, piece.1) } else { (piece, edge.0) },
  ]

  (slant, rise) = (far - near, (turn(piece, edge.0) - turn(piece, edge.1)).abs())
  steps = [piece, edge].sum(((a, b)) => (a.0 - b.0).abs() + (a.1 - b.1).abs())
  may_poke = (3 * slant > rise or slant > slack * steps)
    and ends.any(((line, spot)) => turn(line, spot) < 0 and not is_near(line, spot, slack))

  poking = ends.filter(((line, spot)) => turn(line, spot) > 0)
  is_open = poking.all(((line, spot)) => may_poke and is_near(line, spot, slack))
    and ends.any(((line, spot)) => turn(line, spot) < 0)

  is_sliver = 10 * rise <= slant
  narrow_ends = ends.count(((line, spot)) => is_near(line, spot, tolerance))
  is_open and narrow_ends >= if is_sliver { 1 } else { 2 }
}

fn is_in_front(line: Line, other: Line) -> Bool {
  turns = [turn(line, other.0), turn(line, other.1)]
  turns.all(each => each <= 0) and turns.sum() < 0
}

pub fn is_near(line: Line, spot: Spot, tolerance: Int) -> Bool {
  // The nearest spot on the line is step/steps of the way along it.
  ((ax, ay), (bx, by)) = line
  steps = along(line, line.1)
  step = along(line, spot).clamp(0, steps)
  dx = (spot.0 - ax) * steps - (bx - ax) * step
  dy = (spot.1 - ay) * steps - (by - ay) * step
  dx * dx + dy * dy <= (tolerance * steps).pow(2)
}

// A lot elsewhere may have the same id, if it's wholly to the east or the west of this one.
pub fn Lot.neighbors(self, verdicts: [Verdict]) -> List<Int> {
  (west, east) = (@west(), @east())
  var ids = Set<Int>()
  for verdict in verdicts.filter(verdict => west <= verdict.line.0.0 <= east) {
    if verdict.left.has(@id) { ids.extend(verdict.right) }
    if verdict.right.has(@id) { ids.extend(verdict.left) }
  }

  ids.keys().sorted()
}
