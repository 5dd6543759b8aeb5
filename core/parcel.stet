// An active parcel, and how its edges are settled when it's retired.
//
// Two parcels meet once, as the first of them is retired. Each notes the other's edges that come
// near its own, so the one that stays doesn't need the other's outline again.

part proofs/parcel

import ./cover { has_corner, is_clean, is_uncut, lies_on, times_covered }
import ./gaps { may_meet }
import ./geometry { Distance, Limits, Segment }
import ./ledger {
  Entry, Ledger, are_pieces, edges_of, entry_of, gains_seams_of, has_mate, has_neighbor,
  has_whole_sides, is_active_seam, has_no_loose_end, is_settled,
}
import ./mates { Mate, add_seams }
import ./outline { Edge, Outline, segments_of }
import ./parts { is_by }
import ./reach { are_near }
import ./report { Report, Seam }
import ./seams { seam_between, seam_of }
import ./walk { Contact, Walk, have_sides_in, is_ready }

// One of our rings starts inside another parcel, if it's nudged. The contacts show where it leaves.
data Enclosure { own_edge: Size, parcel: Int }

pub type Parcel {
  pub readonly id: Int,
  pub readonly outline: Outline,
  pub readonly contacts: List<Contact> = [],
  cut_sides: List<Segment> = [],
  enclosures: List<Enclosure> = [],
}
  claim have_sides_in(@contacts, @cut_sides)

pub fn Parcel.new(id: Int, take outline: Outline) -> Parcel { Parcel { id, outline } }

pub spec fn Parcel.edges(self) -> [Segment] { segments_of(@outline.edges) }

pub spec fn Parcel.has_edge(self, entry: Entry) -> Bool {
  any edge in @outline.edges { edge.segment == entry.segment and edge.side == entry.side }
}

pub spec fn Parcel.is_in(self, ledger: [Entry]) -> Bool {
  every edge in @outline.edges { ledger.has(entry_of(@id, edge, false)) }
}

// The parcel has a note of the entry for each of its own edges that's near it.
pub spec fn Parcel.has_noted(self, entry: Entry, limits: Limits) -> Bool {
  every own_edge, edge in @outline.edges {
    if are_near(edge.segment, entry.segment, limits) { @has_contact(own_edge, entry) }
  }
}

spec fn Parcel.has_contact(self, own_edge: Size, entry: Entry) -> Bool {
  any contact in @contacts { contact.own_edge == own_edge and contact.entry() == entry }
}

// The parcel has gained notes of the other's edges, and is otherwise as it was.
pub spec fn Parcel.only_gained(self, was: Parcel, other: Parcel, is_retired: Bool) -> Bool {
  @id == was.id
    and identical(@outline, was.outline)
    and (every contact in was.contacts { @contacts.has(contact) })
    and every contact in @contacts {
      was.contacts.has(contact)
        or (contact.parcel == other.id
          and contact.is_retired == is_retired
          and other.has_edge(contact.entry()))
    }
}

pub spec fn Parcel.has_met(self, other: Parcel, is_retired: Bool, limits: Limits) -> Bool {
  every edge in other.outline.edges { @has_noted(entry_of(other.id, edge, is_retired), limits) }
}

// Compares this parcel, which is about to be retired, with one that's still active.
pub fn Parcel.meet(edit self, edit other: Parcel, limits: Limits) {
  claim @only_gained(old self, old other, false) and @has_met(old other, false, limits)
  claim other.only_gained(old other, old self, true) and other.has_met(old self, true, limits)

  @note_rings_inside(other)
  other.note_rings_inside(self)

  for own_edge in @outline.edges_in(other.outline.bounds.grown(limits.tolerance)) {
    invariant @only_gained(old self, old other, false)
      and other.only_gained(old other, old self, true)
    invariant every at in 0..@outline.edges.size {
      _rest.remaining().has(at)
        or not @outline.edges[at].segment.bounds()
          .touches(other.outline.bounds.grown(limits.tolerance))
        or is_compared(self, at, other, limits)
    }

    ours = @outline.edges[own_edge]
    for other_edge in other.outline.edges_in(ours.segment.bounds().grown(limits.tolerance)) {
      invariant every at in 0..other.outline.edges.size {
        _rest.remaining().has(at)
          or not other.outline.edges[at].segment.bounds()
            .touches(ours.segment.bounds().grown(limits.tolerance))
          or is_noted_by_both(self, own_edge, other, at, limits)
      }

      theirs = other.outline.edges[other_edge]
      if not may_meet(ours.segment, theirs.segment, limits) { continue }

      @contacts.push(Contact(own_edge, other.id, theirs, edit @cut_sides, is_retired: false))
      other.contacts.push(Contact(other_edge, @id, ours, edit other.cut_sides, is_retired: true))
    }

    proof edge_is_compared(self, own_edge, other, limits)
  }

  proof all_are_compared(self, other, limits)
}

fn Parcel.note_rings_inside(edit self, other: Parcel) {
  for own_edge in @outline.edges_in(other.outline.bounds) {
    edge = @outline.edges[own_edge]
    if edge.starts_ring and other.outline.covers_if_nudged(edge.segment.from) {
      @enclosures.push(Enclosure { own_edge, parcel: other.id })
    }
  }
}

// The parcel is in the ledger, and has noted each edge of every other one there.
pub spec fn Parcel.knows_the_map(self, ledger: [Entry], limits: Limits) -> Bool {
  is_clean(@edges())
    and has_no_loose_end(ledger)
    and has_whole_sides(ledger)
    and @is_in(ledger)
    and (every contact in @contacts {
      ledger.has(contact.entry()) and not contact.entry().is_of(@id)
    })
    and every entry in ledger {
      if entry.is_of(@id) { @has_edge(entry) } else { @has_noted(entry, limits) }
    }
}

pub spec fn Parcel.has_seam_with(self, neighbor: Int, slack: Distance, ledger: [Entry]) -> Bool {
  any edge in @outline.edges { has_mate(@id, edge.side, neighbor, slack, ledger) }
}

// Reports the parcel's neighbors, and each of its pieces and seams that no earlier parcel has
// reported. It has to have met every parcel that's near it.
pub fn Parcel.retire(take self, limits: Limits, edit report: Report, ledger: ProofOnly<Ledger>) {
  proved require @knows_the_map(ledger, limits)
  claim report.retired.size == old report.retired.size + 1
    and (old report.retired).is_prefix_of(report.retired)
  claim report.retired[old report.retired.size].id == old @id

  // Each stretch of its outline is reported once, unless a retired parcel has it, in whole pieces.
  claim every stretch: Segment {
    if is_uncut(stretch, edges_of(ledger)) {
      times_covered(stretch, report.pieces())
        == times_covered(stretch, (old report).pieces())
          + if is_settled(stretch, ledger) { 0 } else { times_covered(stretch, (old self).edges()) }
    }
  }

  claim if are_pieces((old report).pieces(), ledger) { are_pieces(report.pieces(), ledger) }
  claim every neighbor: Int {
    report.retired[old report.retired.size].neighbors.has(neighbor)
      == ((any edge in (old self).edges() { has_neighbor(old @id, edge, neighbor, ledger) })
        or (old self).has_seam_with(neighbor, limits.slack, ledger))
  }

  claim gains_seams_of(old @id, old report.seams, report.seams, limits.slack, ledger)

  spec edges = @edges()
  @contacts.sort_by_int(contact => contact.own_edge)
  spec sorted = @contacts
  @enclosures.sort_by_int(enclosure => enclosure.own_edge)
  mates = @mates(limits.slack)
  proof mates_are_known(old self, sorted, mates, ledger, limits)

  var walk = Walk(@id, limits, copy @cut_sides, ledger)
  var next_contact = 0
  var next_enclosure = 0
  var next_mate = 0
  for index, edge in @outline.edges {
    invariant every at in next_contact..sorted.size {
      @contacts[at] == sorted[at] and sorted[at].own_edge >= index
    }

    invariant every at in 0..next_contact { sorted[at].own_edge < index }
    invariant every stretch: Segment {
      if is_uncut(stretch, edges_of(ledger)) {
        times_covered(stretch, report.pieces())
          == times_covered(stretch, (old report).pieces())
            + if is_settled(stretch, ledger) { 0 } else { times_covered(stretch, edges[..index]) }
      }
    }

    invariant every neighbor: Int {
      walk.neighbors.has(neighbor)
        == any earlier in edges[..index] { has_neighbor(@id, earlier, neighbor, ledger) }
    }

    if edge.starts_ring { walk.start_ring() }
    while @enclosures.get(next_enclosure) is some(enclosure) and enclosure.own_edge == index {
      walk.enter(enclosure.parcel)
      next_enclosure += 1
    }

    if edge.segment.from == edge.side.from {
      first_mate = next_mate
      while mates.get(next_mate)?.own_side == edge.side { next_mate += 1 }
      walk.start_side(mates[first_mate..next_mate])
    }

    first_contact = next_contact
    while @contacts.get(next_contact)?.own_edge == index { next_contact += 1 }
    proof edge_is_ready(old self, index, sorted, first_contact, next_contact, ledger, limits)
    prove edges[..index + 1] == edges[..index] + [edge.segment]
    walk.follow_edge(
      edge.segment,
      edge.side,
      edit @contacts[first_contact..next_contact],
      edit report,
    )
  }

  add_seams(@id, mates, edit report.seams)
  proof seams_are_right(old self, mates, ledger, limits.slack)
  report.retired.push(walk.finish(mates))
}

// Returns each match once, in the order of the contacts. A side that's cut is in several of them.
fn Parcel.mates(self, slack: Distance) -> List<Mate> {
  claim are_mates(result, @outline.edges, @contacts, slack)

  var mates = Set<Mate>()
  for at, contact in @contacts {
    invariant every mate: Mate {
      mates.has(mate)
        == any earlier in @contacts[..at] { gives(earlier, mate, @outline.edges, slack) }
    }

    (own_side, side) = (@outline.edges[contact.own_edge].side, contact.side_in(@cut_sides))
    seam = seam_between(own_side, side, slack) else continue
    mates.add(Mate { own_side, parcel: contact.parcel, side, seam, is_retired: contact.is_retired })
  }

  mates.keys()
}
