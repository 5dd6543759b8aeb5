// The model's rules for slack, as README.md and NOTES.md give them. It shares no code with the
// library.

import ./model { Line, Lot, Spot, Verdict, along, forward, is_crossing, is_near, turn }

fn direction(line: Line) -> Spot { (line.1.0 - line.0.0, line.1.1 - line.0.1) }

fn dot(a: Line, b: Line) -> Int {
  direction(a).0 * direction(b).0 + direction(a).1 * direction(b).1
}

// Returns the seam if the edges match. Each has its lot on its left.
pub fn seam_of(a: Line, b: Line, slack: Int) -> Line? {
  if dot(a, b) >= 0 or (turn(a, b.0) == 0 and turn(a, b.1) == 0) { return none }

  pairs = [[(a.0, b), (b.1, a)], [(a.1, b), (b.0, a)]]
  corners = pairs.filter_map(pair => {
    pair.filter(((spot, other)) => is_near(other, spot, slack)).map(((spot, _)) => spot).min()
  })

  [first, second] = corners else return none
  if along((first, second), second) > 4 * slack * slack { forward((first, second)) } else { none }
}

// Returns true if the edges run opposite ways on one line, and share more than twice the slack.
pub fn share_long_stretch(a: Line, b: Line, slack: Int) -> Bool {
  (first, last) = (max(forward(a).0, forward(b).0), min(forward(a).1, forward(b).1))
  dot(a, b) < 0
    and turn(a, b.0) == 0
    and turn(a, b.1) == 0
    and first < last
    and along((first, last), last) > 4 * slack * slack
}

// Returns true if the lots share the edge from its far side, wherever it's beside the seam. That
// can only change at a corner, so a spot just past each one is tried.
fn is_shared_along(seam: Line, edge: Line, lots: [Lot]) -> Bool {
  sharers = lots
    .flat_map(lot => lot.directed_edges())
    .filter(each => turn(edge, each.0) == 0 and turn(edge, each.1) == 0)
  ends = [seam.0, seam.1].map(end => along(edge, end).clamp(0, dot(edge, edge))).sorted()
  ([ends[0]] + sharers.map(each => along(edge, each.0))).all(at => {
    at < ends[0]
      or at >= ends[1]
      or sharers.any(each => along(edge, each.1) <= at < along(edge, each.0))
  })
}

// Returns the seams that have this lot on their left.
fn seams_left_of(lot: Lot, other: Lot, lots: [Lot], slack: Int) -> List<Verdict> {
  (edges, other_edges) = (lot.directed_edges(), other.directed_edges())
  var seams = List<Verdict>()
  for edge in edges {
    for other_edge in other_edges {
      if seam_of(edge, other_edge, slack) is some(line) and dot(line, edge) > 0 {
        thirds = lots.filter(third => third != lot and third != other)
        if [edge, other_edge].any(each => is_shared_along(line, each, thirds)) { continue }

        seams.push(Verdict { line, kind: "seam", left: [lot.id], right: [other.id], others: [] })
      }
    }
  }

  seams
}

pub fn all_seams(lots: [Lot], slack: Int) -> List<Verdict> {
  lots.flat_map(lot => {
    lots.filter(other => other != lot).flat_map(other => seams_left_of(lot, other, lots, slack))
  })
}

pub fn seam_neighbors(lot: Lot, lots: [Lot], slack: Int) -> List<Int> {
  lots
    .filter(other => {
      other != lot
        and not (
          seams_left_of(lot, other, lots, slack) + seams_left_of(other, lot, lots, slack)
        ).is_empty()
    })
    .map(other => other.id)
}

// A fraction of the way along a line.
data Part { above: Int, below: Int }

fn Part.value(self) -> F64 { F64(@above) / F64(@below) }

pub fn grazes(line: Line, lot: Lot, mates: [Line], slack: Int) -> Bool {
  crossings = lot.edges().filter(edge => is_crossing(edge, line)).map(edge => {
    Part { above: turn(edge, line.0), below: turn(edge, line.0) - turn(edge, line.1) }
  })

  ends = [Part { above: 0, below: 1 }, Part { above: 1, below: 1 }]
  stops = (crossings + ends).sorted_by(part => part.value())
  for at in 1..stops.size {
    (first, last) = (stops[at - 1], stops[at])
    (from, to) = (first.value(), last.value())
    if not finely_covers(lot, fine_spot(line, (from + to) / 2.0)) { continue }
    if is_all_near(line, from, to, mates, slack) { continue }

    above = i128(last.above * first.below - first.above * last.below)
    below = i128(first.below * last.below)
    is_short = above * above * dot(line, line) <= below * below * 4 * slack * slack
    is_by_one_edge = lot.edges().any(edge => is_all_near(line, from, to, [edge], slack))
    if stops.size == 2 or not is_short or not is_by_one_edge { return false }
  }

  true
}

pub fn comes_within(edges: [Line], line: Line, distance: Int) -> Bool {
  edges.any(edge => {
    is_crossing(edge, line)
      or [(line, edge.0), (line, edge.1), (edge, line.0), (edge, line.1)].any(
        ((from, to)) => is_near(from, to, distance)
      )
  })
}

// Returns true if each point between two fractions of the way along the line is near some edge.
// Floats find the places where that could change, and a spot between each two is tried exactly.
pub fn is_all_near(line: Line, from: F64, to: F64, edges: [Line], distance: Int) -> Bool {
  changes = edges.flat_map(edge => places_at(distance, edge, line)).filter(at => from < at < to)
  stops = (changes + [from, to]).sorted_by(at => at)
  for at in 1..stops.size {
    if stops[at] - stops[at - 1] < 1e-11 { continue }
    spot = fine_spot(line, (stops[at - 1] + stops[at]) / 2.0)
    if not edges.any(edge => is_finely_near(edge, spot, distance)) { return false }
  }

  true
}

// Returns where the line is just that far from an end of the edge, or from the edge's own line.
fn places_at(distance: Int, edge: Line, line: Line) -> List<F64> {
  (first, growth) = (turn(edge, line.0), turn(edge, line.1) - turn(edge, line.0))
  from_ends = [edge.0, edge.1].flat_map(end => {
    away = (end, line.0)
    roots(dot(line, line), dot(line, away), dot(away, away) - distance.pow(2))
  })

  from_ends + roots(growth.pow(2), first * growth, first.pow(2) - distance.pow(2) * dot(edge, edge))
}

// Solves a t² + 2 b t + c = 0.
fn roots(a: Int, b: Int, c: Int) -> List<F64> {
  if a == 0 or b * b < a * c { return [] }
  [-1.0, 1.0].map(sign => (sign * F64(b * b - a * c).sqrt() - F64(b)) / F64(a))
}

// A fine spot is in units of 1/fine.
const fine = 1 << 42

fn fine_spot(line: Line, at: F64) -> Spot {
  steps = (at * F64(fine)).to_int() else panic("it's off the line")
  (line.0.0 * fine + direction(line).0 * steps, line.0.1 * fine + direction(line).1 * steps)
}

fn is_finely_near(edge: Line, spot: Spot, distance: Int) -> Bool {
  ((dx, dy), limit) = (direction(edge), i128(distance * fine) * (distance * fine))
  ways = [edge.0, edge.1].map(end => (i128(spot.0 - end.0 * fine), i128(spot.1 - end.1 * fine)))
  (x, y) = ways[0]
  (ahead, aside) = (x * dx + y * dy, x * dy - y * dx)
  ways.any(way => way.0 * way.0 + way.1 * way.1 <= limit)
    or (0 <= ahead <= dot(edge, edge) * fine and aside * aside <= limit * dot(edge, edge))
}

fn finely_covers(lot: Lot, spot: Spot) -> Bool {
  crossings = lot.edges().count(((a, b)) => {
    (low, high) = if a.1 < b.1 { (a, b) } else { (b, a) }
    (x, y) = (spot.0 - low.0 * fine, spot.1 - low.1 * fine)
    y >= 0 and spot.1 < high.1 * fine and (high.0 - low.0) * y > (high.1 - low.1) * x
  })

  crossings % 2 == 1
}

// Returns each edge that can't graze some lot, with that lot's id. This follows the rule for
// disputes in NOTES.md, and tests/land.tests asks whether those edges are enough.
pub fn all_disputes(lots: [Lot], slack: Int) -> List<(Line, Int)> {
  var disputes = List<(Line, Int)>()
  for at, a in lots {
    for b in lots[..at] {
      ways = disputed_ways(a, b, slack)
      if ways.is_empty() or a.cut_edges().any(edge => b.cut_edges().has(edge)) { continue }
      other_ways = disputed_ways(b, a, slack)
      if other_ways.is_empty() { continue }

      for (lot, other) in [(a, b), (b, a)] {
        on_a_way = lot.cut_edges().filter(edge => comes_within(ways + other_ways, edge, 0))
        disputes.extend(on_a_way.map(edge => (edge, other.id)))
      }
    }
  }

  disputes
}

fn disputed_ways(lot: Lot, other: Lot, slack: Int) -> List<Line> {
  edges = lot.cut_edges()
  (west, south) = (lot.west(), edges.map(edge => edge.0.1).min() else panic("no corners"))
  middle = (
    west + edges.sum(edge => edge.0.0 - west) / (edges.size * slack) * slack,
    south + edges.sum(edge => edge.0.1 - south) / (edges.size * slack) * slack,
  )

  is_heart = edges.all(
    edge => turn(edge, middle) > 0 and turn(edge, middle).pow(2) > slack * slack * dot(edge, edge)
  )
  if is_heart and not claims(other, middle) { return [] }

  edges.filter_map(((corner, _)) => {
    spots =
      List.filled_by(49, at => (corner.0 + (at / 7 - 3) * slack, corner.1 + (at % 7 - 3) * slack))
    spots
      .first_where(spot => {
        claims(other, spot)
          and claims(lot, spot)
          and not edges.any(edge => is_near(edge, spot, slack))
      })
      .map(spot => (corner, spot))
  })
}

// A spot that's on an edge goes with the land just east of it, or else just north.
fn claims(lot: Lot, spot: Spot) -> Bool {
  finely_covers(lot, (spot.0 * fine + 1000, spot.1 * fine + 1))
}
