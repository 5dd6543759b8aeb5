// Walks around a retiring parcel's outline, and finds out what's on and around each piece.

import ./cutting { cut }
import ./gaps { is_gap_between }
import ./geometry { Distance, Segment }
import ./report { Findings, Report, Retired, id_list }

// Another parcel's edge that comes near one of ours. That parcel is on the segment's left.
pub data Contact { own_edge: Size, parcel: Int, segment: Segment, is_retired: Bool }

pub type Walk {
  pub readonly id: Int,
  tolerance: Distance,
  neighbors: List<Int> = [],
  inside: Set<Int> = Set(),  // The parcels that the walker, who is nudged, is now inside.

  // These are about the current piece, and are only kept so that their memory is reused.
  findings: Findings = Findings {},
  passed_later: List<Int> = [],
}

pub fn Walk.new(id: Int, tolerance: Distance) -> Walk { Walk { id, tolerance } }

// Moves to a new ring, whose start is inside no parcel until `enter` says so.
pub fn Walk.start_ring(edit self) { @inside.clear() }
pub fn Walk.enter(edit self, parcel: Int) { @inside.add(parcel) }

pub fn Walk.finish(take self) -> Retired { Retired { id: @id, neighbors: id_list(@neighbors) } }

pub fn Walk.follow_edge(edit self, edge: Segment, edit contacts: [Contact], edit report: Report) {
  if not contacts.any(contact => edge.is_cut_by(contact.segment.from)) {
    return @follow_piece(edge, contacts, edit report)
  }

  // A road's edge can have thousands of contacts, so each piece only gets those that are beside
  // it, or within the tolerance of being so.
  margin = edge.margin(@tolerance)
  contacts.sort_by(contact => contact.span(edge).0)
  var nearby = List<Contact>(), next = 0
  for piece in cut(edge, contacts.map(contact => contact.segment.from)) {
    (low, high) = (edge.progress(piece.from) - margin, edge.progress(piece.to) + margin)
    nearby.retain(contact => contact.span(edge).1 >= low)
    while next < contacts.size and contacts[next].span(edge).0 <= high {
      nearby.push(contacts[next])
      next += 1
    }

    @follow_piece(piece, nearby, edit report)
  }
}

// Returns where the contact's shadow on the edge's line begins and ends.
fn Contact.span(self, edge: Segment) -> (i128, i128) {
  (first, second) = (edge.progress(@segment.from), edge.progress(@segment.to))
  (min(first, second), max(first, second))
}

fn Walk.follow_piece(edit self, piece: Segment, nearby: [Contact], edit report: Report) {
  // It finds a neighbor exactly where two different points of the piece, its ends, are on an edge
  // that runs the other way. One common corner is never enough.
  claim every id: Int {
    @neighbors.has(id)
      == ((old @neighbors).has(id) or any contact in nearby {
        contact.parcel == id
          and piece.from != piece.to
          and contact.segment.holds(piece.from)
          and contact.segment.holds(piece.to)
          and piece.is_opposed_to(contact.segment)
      })
  }

  // It reports the piece once, unless a retired parcel that has it has done so.
  spec was_reported = any contact in nearby {
    contact.is_retired and contact.segment.holds(piece.from) and contact.segment.holds(piece.to)
  }

  claim report.boundaries.size + report.conflicts.size
    == old (report.boundaries.size + report.conflicts.size) + if was_reported { 0 } else { 1 }

  claim every added in report.boundaries[old report.boundaries.size..] {
    added.piece == piece or added.piece == piece.reversed()
  }

  claim every added in report.conflicts[old report.conflicts.size..] {
    added.piece == piece or added.piece == piece.reversed()
  }

  @findings.clear()
  @findings.left.push(@id)
  var is_reported = false
  for contact in nearby {
    if not contact.segment.holds(piece.from) or not contact.segment.holds(piece.to) { continue }

    // All who have the piece cut it alike, so the first of them to retire reports it for all.
    if contact.is_retired { is_reported = true }
    edit side = if piece.is_opposed_to(contact.segment) { @findings.right } else { @findings.left }
    side.push(contact.parcel)
  }

  @neighbors.extend(@findings.right)
  @pass_edges(piece, nearby)
  if is_reported { return }

  if @findings.right.is_empty() {
    for contact in nearby {
      if is_gap_between(piece, contact.segment, @tolerance) {
        @findings.facing.push(contact.parcel)
      }
    }
  }

  report.add(piece, @findings)
}

// Takes the walker to the piece's far end, and notes whose land that leads through. No corner is
// on the piece between its ends, so once the walker is past the edges that meet its start, only an
// edge that crosses the piece can change that.
fn Walk.pass_edges(edit self, piece: Segment, nearby: [Contact]) {
  @passed_later.clear()
  for contact in nearby {
    if not piece.crosses_if_nudged(contact.segment) { continue }

    if contact.segment.holds(piece.from) {
      toggle(edit @inside, contact.parcel)
    } else {
      @passed_later.push(contact.parcel)
      if piece.crosses(contact.segment) { @findings.crossed.push(contact.parcel) }
    }
  }

  for parcel in @inside {
    if not @findings.left.has(parcel) and not @findings.right.has(parcel) {
      @findings.inside.push(parcel)
    }
  }

  for parcel in @passed_later { toggle(edit @inside, parcel) }
}

fn toggle(edit set: Set<Int>, id: Int) {
  if not set.swap_remove(id) { set.add(id) }
}
