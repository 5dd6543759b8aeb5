// An active parcel, and how its edges are settled when it's retired.
//
// Two parcels meet once, as the first of them is retired. Each notes the other's edges that come
// near its own, so the one that stays doesn't need the other's outline again.

import ./cutting { cut }
import ./gaps { is_gap_between, may_meet }
import ./geometry { Distance, Segment }
import ./outline { Outline }
import ./report { Findings, Report, Retired, id_list }

// Another parcel's edge that comes near one of ours. That parcel is on the segment's left.
data Contact { own_edge: Size, parcel: Int, segment: Segment, is_retired: Bool }

// One of our rings starts inside another parcel, if it's nudged. The contacts show where it leaves.
data Enclosure { own_edge: Size, parcel: Int }

pub type Parcel {
  pub readonly id: Int,
  pub readonly outline: Outline,
  contacts: List<Contact> = [],
  enclosures: List<Enclosure> = [],
}

pub fn Parcel.new(id: Int, take outline: Outline) -> Parcel { Parcel { id, outline } }

// Compares this parcel, which is about to be retired, with one that's still active.
pub fn Parcel.meet(edit self, edit other: Parcel, tolerance: Distance) {
  @note_rings_inside(other)
  other.note_rings_inside(self)

  @outline.each_edge_in(other.outline.bounds.grown(tolerance), own_edge => {
    ours = @outline.edges[own_edge].segment
    other.outline.each_edge_in(ours.bounds().grown(tolerance), other_edge => {
      theirs = other.outline.edges[other_edge].segment
      if not may_meet(ours, theirs, tolerance) { return }

      @contacts.push(Contact { own_edge, parcel: other.id, segment: theirs, is_retired: false })
      other.contacts.push(Contact {
        own_edge: other_edge,
        parcel: @id,
        segment: ours,
        is_retired: true,
      })
    })
  })
}

fn Parcel.note_rings_inside(edit self, other: Parcel) {
  @outline.each_edge_in(other.outline.bounds, own_edge => {
    edge = @outline.edges[own_edge]
    if edge.starts_ring and other.outline.covers_if_nudged(edge.segment.from) {
      @enclosures.push(Enclosure { own_edge, parcel: other.id })
    }
  })
}

// Reports the parcel's neighbors, and each of its pieces that no earlier parcel has reported. It
// has to have met every parcel that's near it.
pub fn Parcel.retire(take self, tolerance: Distance, edit report: Report) {
  @contacts.sort_by_int(contact => contact.own_edge)
  @enclosures.sort_by_int(enclosure => enclosure.own_edge)

  var walk = Walk { id: @id, tolerance }, next_contact = 0, next_enclosure = 0
  for index, edge in @outline.edges {
    if edge.starts_ring { walk.inside.clear() }
    while @enclosures.get(next_enclosure) is some(enclosure) and enclosure.own_edge == index {
      walk.inside.add(enclosure.parcel)
      next_enclosure += 1
    }

    first_contact = next_contact
    while @contacts.get(next_contact)?.own_edge == index { next_contact += 1 }
    walk.follow_edge(edge.segment, edit @contacts[first_contact..next_contact], edit report)
  }

  report.retired.push(Retired { id: @id, neighbors: id_list(walk.neighbors) })
}

// A walk around one parcel's outline, a piece at a time.
type Walk {
  id: Int,
  tolerance: Distance,
  neighbors: List<Int> = [],
  inside: Set<Int> = Set(),  // The parcels that the walker, who is nudged, is now inside.
}

fn Walk.follow_edge(edit self, edge: Segment, edit contacts: [Contact], edit report: Report) {
  // A road's edge can have thousands of contacts, so each piece only gets those beside it.
  contacts.sort_by(contact => contact.span(edge).0)
  var nearby = List<Contact>(), next = 0
  for piece in cut(edge, contacts.map(contact => contact.segment.from)) {
    nearby.retain(contact => contact.span(edge).1 >= edge.progress(piece.from))
    while next < contacts.size and contacts[next].span(edge).0 <= edge.progress(piece.to) {
      nearby.push(contacts[next])
      next += 1
    }

    @follow_piece(piece, nearby, edit report)
  }
}

// Returns where the contact's shadow on the edge's line begins and ends.
fn Contact.span(self, edge: Segment) -> (i128, i128) {
  (first, second) = (edge.progress(@segment.from), edge.progress(@segment.to))
  (min(first, second), max(first, second))
}

fn Walk.follow_piece(edit self, piece: Segment, nearby: [Contact], edit report: Report) {
  var findings = Findings { left: [@id] }, is_reported = false
  for contact in nearby {
    if piece.shares_stretch_with(contact.segment) {
      // All who have the piece cut it alike, so the first of them to retire reports it for all.
      if contact.is_retired { is_reported = true }
      edit side = if piece.is_opposed_to(contact.segment) { findings.right } else { findings.left }
      side.push(contact.parcel)
    } else if piece.crosses(contact.segment) {
      findings.crossed.push(contact.parcel)
    }
  }

  if findings.right.is_empty() {
    for contact in nearby {
      if is_gap_between(piece, contact.segment, @tolerance) { findings.facing.push(contact.parcel) }
    }
  }

  // No corner is on the piece between its ends. So once the walker is past the edges that meet its
  // start, only an edge that crosses the piece can change which parcels it's inside.
  @pass_edges(piece, nearby, at_start: true)
  for parcel in @inside {
    if not findings.left.has(parcel) and not findings.right.has(parcel) {
      findings.inside.push(parcel)
    }
  }

  @pass_edges(piece, nearby, at_start: false)
  @neighbors.extend(findings.right)
  if not is_reported { report.add(piece, findings) }
}

// Steps over the edges that meet the piece at its start, or else over all the others.
fn Walk.pass_edges(edit self, piece: Segment, nearby: [Contact], at_start: Bool) {
  for contact in nearby {
    if contact.segment.holds(piece.from) == at_start and piece.crosses_if_nudged(contact.segment) {
      if not @inside.swap_remove(contact.parcel) { @inside.add(contact.parcel) }
    }
  }
}
