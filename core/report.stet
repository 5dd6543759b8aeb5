// What the caller is told. Each piece runs from west to east, or from south to north if it's
// upright, and its left and right are as seen along that way.

import ./geometry { Segment }
import ./stretches { lies_on, times_covered }

// A piece that two parcels agree on, with one of them on each side.
pub data Boundary { piece: Segment, left: Int, right: Int }

// Where two parcels' edges differ only by rounding. It runs as a piece would, between two of their
// corners, but it needn't lie on either edge. Their pieces are reported as well.
pub data Seam { segment: Segment, left: Int, right: Int }

// A piece that's more than one of these counts as the first, but rounding comes before a gap.
pub type ConflictKind =
  // Another parcel's edge passes through the piece.
  | crossing
  // The piece runs inside another parcel, or more than one parcel has it on the same side.
  | overlap
  // No parcel has the other side of the piece, but another's edge is suspiciously close.
  | gap
  // Nothing is across from it. It's on the rim of the map, or a parcel is missing.
  | unmatched
  // It would be a gap or unmatched, but all of it is within twice the slack of edges that match its
  // own. This is last so that the others keep their numbers in C.
  | rounding

// A piece that isn't a boundary. Each list of ids is in ascending order.
pub data Conflict {
  kind: ConflictKind,
  piece: Segment,
  left: List<Int>,   // The parcels that have this piece in their outline, and lie to its left.
  right: List<Int>,  // The same, to its right.
  // For a gap, the parcels across it, and for rounding, those whose matching edges are near it.
  // Otherwise, those whose land the piece runs through, and doesn't only graze.
  others: List<Int>,
  // The parcels that it faces across a gap, whatever its kind. A crossing can have a gap too.
  facing: List<Int>,
}

pub spec fn Conflict.is_open(self) -> Bool { @left.is_empty() or @right.is_empty() }
pub spec fn Conflict.has_owner(self, id: Int) -> Bool { @left.has(id) or @right.has(id) }

// A parcel whose pieces have all been reported. Its neighbors are in ascending order.
pub data Retired { id: Int, neighbors: List<Int> }

// What one call has settled.
pub data Report {
  boundaries: List<Boundary> = [],
  conflicts: List<Conflict> = [],
  retired: List<Retired> = [],
  seams: List<Seam> = [],
}

pub spec fn Report.pieces(self) -> [Segment] {
  @boundaries.map(boundary => boundary.piece) + @conflicts.map(conflict => conflict.piece)
}

pub spec fn Report.retires(self, id: Int) -> Bool {
  any parcel in @retired { parcel.id == id }
}

// What's known about one piece. Left and right are as seen along the piece, whichever way it runs.
pub data Findings {
  left: List<Int> = [],
  right: List<Int> = [],
  crossed: List<Int> = [],   // The parcels that have an edge through it.
  inside: List<Int> = [],    // The parcels that it sets out into.
  facing: List<Int> = [],    // The parcels across a gap from it.
  rounding: List<Int> = [],  // The parcels that it only differs from by rounding.
}

pub fn Findings.clear(edit self) {
  @left.clear()
  @right.clear()
  @crossed.clear()
  @inside.clear()
  @facing.clear()
  @rounding.clear()
}

pub fn Findings.has_one_owner(self) -> Bool { @left.size + @right.size == 1 }
pub fn Findings.is_on_other_land(self) -> Bool { not @crossed.is_empty() or not @inside.is_empty() }

pub fn Report.add(edit self, piece: Segment, findings: Findings) {
  // The piece is added once, with the same ends, and nothing else changes.
  spec boundary_count = old @boundaries.size
  spec conflict_count = old @conflicts.size
  claim @boundaries.size + @conflicts.size == boundary_count + conflict_count + 1
  claim (old @boundaries).is_prefix_of(@boundaries) and (old @conflicts).is_prefix_of(@conflicts)
  claim @retired == old @retired and @seams == old @seams
  claim every added in @boundaries[boundary_count..] {
    added.piece == piece or added.piece == piece.reversed()
  }

  claim every added in @conflicts[conflict_count..] {
    added.piece == piece or added.piece == piece.reversed()
  }

  claim every stretch: Segment {
    times_covered(stretch, @pieces())
      == times_covered(stretch, (old self).pieces()) + if lies_on(stretch, piece) { 1 } else { 0 }
  }

  claim every each in @pieces() {
    (old self).pieces().has(each) or each == piece or each == piece.reversed()
  }

  // It's a boundary exactly if one parcel is on each side, and no other disputes it.
  claim (@boundaries.size > boundary_count)
    == (findings.left.size == 1
      and findings.right.size == 1
      and findings.crossed.is_empty()
      and findings.inside.is_empty())
  claim every added in @boundaries[boundary_count..] {
    (added.piece == piece and [added.left] == findings.left and [added.right] == findings.right)
      or (added.piece == piece.reversed()
        and [added.left] == findings.right
        and [added.right] == findings.left)
  }

  // A conflict has the same owners, and keeps every gap that was found.
  claim every added in @conflicts[conflict_count..] {
    added.is_open() == (findings.left.is_empty() or findings.right.is_empty()) and every id: Int {
      added.has_owner(id) == (findings.left.has(id) or findings.right.has(id))
        and added.facing.has(id) == findings.facing.has(id)
    }
  }

  claim every added in @conflicts[conflict_count..] {
    (added.kind is :rounding)
      == (findings.left.size <= 1
        and findings.right.size <= 1
        and not findings.is_on_other_land()
        and not findings.rounding.is_empty())
  }

  is_forward = piece.from.is_before(piece.to)
  forward = if is_forward { piece } else { piece.reversed() }
  left = if is_forward { findings.left[..] } else { findings.right[..] }
  right = if is_forward { findings.right[..] } else { findings.left[..] }

  if findings.conflict_kind() is some(kind) {
    others = match kind {
      :crossing | :overlap => id_list(findings.crossed + findings.inside)
      :gap | :unmatched => id_list(findings.facing)
      :rounding => id_list(findings.rounding)
    }

    @conflicts.push(Conflict {
      kind,
      piece: forward,
      left: id_list(left),
      right: id_list(right),
      others,
      facing: id_list(findings.facing),
    })
  } else {
    @boundaries.push(Boundary { piece: forward, left: left[0], right: right[0] })
  }
}

// Returns none for a boundary.
fn Findings.conflict_kind(self) -> ConflictKind? {
  if not @crossed.is_empty() { return :crossing }
  if not @inside.is_empty() or @left.size > 1 or @right.size > 1 { return :overlap }
  if @left.size == 1 and @right.size == 1 { return none }
  if not @rounding.is_empty() { return :rounding }
  if @facing.is_empty() { :unmatched } else { :gap }
}

// Returns the ids in ascending order, without repeats.
pub fn id_list(ids: [Int]) -> List<Int> {
  claim every id: Int { result.has(id) == ids.has(id) }
  claim result.is_empty() == ids.is_empty()

  var list = ids.sorted()
  list.dedup()
  list
}
