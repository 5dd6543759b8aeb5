// The model's rules for slack, written from the ticket's words. It shares no code with the library.

import ./model { Line, Lot, Spot, Verdict, along, forward, is_near, turn }

fn direction(line: Line) -> Spot { (line.1.0 - line.0.0, line.1.1 - line.0.1) }

fn dot(a: Line, b: Line) -> Int {
  direction(a).0 * direction(b).0 + direction(a).1 * direction(b).1
}

// Returns the seam if the edges match. Each has its lot on its left.
pub fn seam_of(a: Line, b: Line, slack: Int) -> Line? {
  if dot(a, b) >= 0 or (turn(a, b.0) == 0 and turn(a, b.1) == 0) { return none }

  pairs = [[(a.0, b), (b.1, a)], [(a.1, b), (b.0, a)]]
  corners = pairs.filter_map(pair => {
    pair.filter(((spot, other)) => is_near(other, spot, slack)).map(((spot, _)) => spot).min()
  })

  [first, second] = corners else return none
  if along((first, second), second) > 4 * slack * slack { forward((first, second)) } else { none }
}

// Returns the seams that have this lot on their left.
fn seams_left_of(lot: Lot, other: Lot, slack: Int) -> List<Verdict> {
  (edges, other_edges) = (lot.directed_edges(), other.directed_edges())
  var seams = List<Verdict>()
  for edge in edges {
    for other_edge in other_edges {
      if seam_of(edge, other_edge, slack) is some(line) and dot(line, edge) > 0 {
        seams.push(Verdict { line, kind: "seam", left: [lot.id], right: [other.id], others: [] })
      }
    }
  }

  seams
}

pub fn all_seams(lots: [Lot], slack: Int) -> List<Verdict> {
  lots.flat_map(lot => {
    lots.filter(other => other != lot).flat_map(other => seams_left_of(lot, other, slack))
  })
}

pub fn seam_neighbors(lot: Lot, lots: [Lot], slack: Int) -> List<Int> {
  lots
    .filter(other => other != lot and not all_seams([lot, other], slack).is_empty())
    .map(other => other.id)
}
