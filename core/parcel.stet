// An active parcel, and how its edges are settled when it's retired.
//
// Two parcels meet once, as the first of them is retired. Each notes the other's edges that come
// near its own, so the one that stays doesn't need the other's outline again.

import ./gaps { may_meet }
import ./geometry { Distance }
import ./outline { Outline }
import ./report { Report }
import ./walk { Contact, Walk }

// One of our rings starts inside another parcel, if it's nudged. The contacts show where it leaves.
data Enclosure { own_edge: Size, parcel: Int }

pub type Parcel {
  pub readonly id: Int,
  pub readonly outline: Outline,
  contacts: List<Contact> = [],
  enclosures: List<Enclosure> = [],
}

pub fn Parcel.new(id: Int, take outline: Outline) -> Parcel { Parcel { id, outline } }

// Compares this parcel, which is about to be retired, with one that's still active.
pub fn Parcel.meet(edit self, edit other: Parcel, tolerance: Distance) {
  @note_rings_inside(other)
  other.note_rings_inside(self)

  for own_edge in @outline.edges_in(other.outline.bounds.grown(tolerance)) {
    ours = @outline.edges[own_edge].segment
    for other_edge in other.outline.edges_in(ours.bounds().grown(tolerance)) {
      theirs = other.outline.edges[other_edge].segment
      if not may_meet(ours, theirs, tolerance) { continue }

      @contacts.push(Contact { own_edge, parcel: other.id, segment: theirs, is_retired: false })
      other.contacts.push(Contact {
        own_edge: other_edge,
        parcel: @id,
        segment: ours,
        is_retired: true,
      })
    }
  }
}

fn Parcel.note_rings_inside(edit self, other: Parcel) {
  for own_edge in @outline.edges_in(other.outline.bounds) {
    edge = @outline.edges[own_edge]
    if edge.starts_ring and other.outline.covers_if_nudged(edge.segment.from) {
      @enclosures.push(Enclosure { own_edge, parcel: other.id })
    }
  }
}

// Reports the parcel's neighbors, and each of its pieces that no earlier parcel has reported. It
// has to have met every parcel that's near it.
pub fn Parcel.retire(take self, tolerance: Distance, edit report: Report) {
  claim report.retired.size == old report.retired.size + 1
    and (old report.retired).is_prefix_of(report.retired)
  claim report.retired[old report.retired.size].id == old @id

  @contacts.sort_by_int(contact => contact.own_edge)
  @enclosures.sort_by_int(enclosure => enclosure.own_edge)

  var walk = Walk(@id, tolerance), next_contact = 0, next_enclosure = 0
  for index, edge in @outline.edges {
    invariant report.retired == old report.retired and walk.id == @id

    if edge.starts_ring { walk.start_ring() }
    while @enclosures.get(next_enclosure) is some(enclosure) and enclosure.own_edge == index {
      walk.enter(enclosure.parcel)
      next_enclosure += 1
    }

    first_contact = next_contact
    while @contacts.get(next_contact)?.own_edge == index { next_contact += 1 }
    walk.follow_edge(edge.segment, edit @contacts[first_contact..next_contact], edit report)
  }

  report.retired.push(walk.finish())
}
