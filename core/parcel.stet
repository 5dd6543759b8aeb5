// An active parcel, and how its edges are settled when it's retired.
//
// Two parcels meet once, as the first of them is retired. Each notes the other's edges that come
// near its own, so the one that stays doesn't need the other's outline again.

import ./cutting { cut }
import ./geometry { Segment }
import ./outline { Outline }
import ./report { Findings, Report, Retired, id_list }

// Another parcel's edge that comes near one of ours. That parcel is on the segment's left.
data Contact { own_edge: Size, parcel: Int, segment: Segment, is_retired: Bool }

pub type Parcel { pub readonly id: Int, pub readonly outline: Outline, contacts: List<Contact> }

pub fn Parcel.new(id: Int, take outline: Outline) -> Parcel { Parcel { id, outline, contacts: [] } }

// Compares this parcel, which is about to be retired, with one that's still active.
pub fn Parcel.meet(edit self, edit other: Parcel) {
  @outline.each_edge_in(other.outline.bounds, own_edge => {
    ours = @outline.edges[own_edge].segment
    other.outline.each_edge_in(ours.bounds(), other_edge => {
      theirs = other.outline.edges[other_edge].segment
      @contacts.push(Contact { own_edge, parcel: other.id, segment: theirs, is_retired: false })
      other.contacts.push(Contact {
        own_edge: other_edge,
        parcel: @id,
        segment: ours,
        is_retired: true,
      })
    })
  })
}

// Reports the parcel's neighbors, and each of its pieces that no earlier parcel has reported. It
// has to have met every parcel that's near it.
pub fn Parcel.retire(take self, edit report: Report) {
  var contacts = take @contacts
  contacts.sort_by_int(contact => contact.own_edge)

  var walk = Walk { id: @id }, start = 0
  for index, edge in @outline.edges {
    end = start + contacts[start..].partition_point(contact => contact.own_edge == index)
    walk.follow_edge(edge.segment, edit contacts[start..end], edit report)
    start = end
  }

  report.retired.push(Retired { id: @id, neighbors: id_list(walk.neighbors) })
}

// A walk around one parcel's outline, a piece at a time.
type Walk { id: Int, neighbors: List<Int> = [] }

fn Walk.follow_edge(edit self, edge: Segment, edit contacts: [Contact], edit report: Report) {
  // A road's edge can have thousands of contacts, so a piece only gets those that are level with
  // it.
  contacts.sort_by(contact => contact.span(edge).0)
  var nearby = List<Contact>(), next = 0
  for piece in cut(edge, contacts.map(contact => contact.segment.from)) {
    nearby.retain(contact => contact.span(edge).1 >= edge.progress(piece.from))
    while next < contacts.size and contacts[next].span(edge).0 <= edge.progress(piece.to) {
      nearby.push(contacts[next])
      next += 1
    }

    @follow_piece(piece, nearby, edit report)
  }
}

// Returns where the contact's shadow on the edge's line begins and ends.
fn Contact.span(self, edge: Segment) -> (i128, i128) {
  (first, second) = (edge.progress(@segment.from), edge.progress(@segment.to))
  (min(first, second), max(first, second))
}

fn Walk.follow_piece(edit self, piece: Segment, nearby: [Contact], edit report: Report) {
  var findings = Findings { left: [@id] }, is_reported = false
  for contact in nearby {
    if not piece.shares_stretch_with(contact.segment) { continue }

    // All who have the piece cut it alike, so the first of them to retire reports it for all.
    if contact.is_retired { is_reported = true }
    if piece.is_opposed_to(contact.segment) {
      findings.right.push(contact.parcel)
    } else {
      findings.left.push(contact.parcel)
    }
  }

  @neighbors.extend(findings.right)
  if not is_reported { report.add(piece, findings) }
}
