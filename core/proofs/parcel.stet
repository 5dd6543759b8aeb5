part of parcel

spec fn is_noted_by_both(a: Parcel, a_edge: Size, b: Parcel, b_edge: Size, limits: Limits) -> Bool {
  ours = a.outline.edges.get(a_edge) else return true
  theirs = b.outline.edges.get(b_edge) else return true
  not are_near(ours.segment, theirs.segment, limits)
    or (a.contacts.has(contact_with(a_edge, entry_of(b.id, theirs, false)))
      and b.contacts.has(contact_with(b_edge, entry_of(a.id, ours, true))))
}

spec fn is_compared(a: Parcel, a_edge: Size, b: Parcel, limits: Limits) -> Bool {
  every b_edge in 0..b.outline.edges.size { is_noted_by_both(a, a_edge, b, b_edge, limits) }
}

// The edges that a search passes over aren't near.
proof fn edge_is_compared(a: Parcel, a_edge: Size, b: Parcel, limits: Limits) {
  require a_edge < a.outline.edges.size

  spec ours = a.outline.edges[a_edge].segment

  require every at in 0..b.outline.edges.size {
    not b.outline.edges[at].segment.bounds().touches(ours.bounds().grown(limits.tolerance))
      or is_noted_by_both(a, a_edge, b, at, limits)
  }

  claim is_compared(a, a_edge, b, limits)

  prove every at in 0..b.outline.edges.size { is_noted_by_both(a, a_edge, b, at, limits) } by {
    reach.near_bounds_touch(ours, b.outline.edges[at].segment, limits)
  }
}

proof fn all_are_compared(a: Parcel, b: Parcel, limits: Limits) {
  require every at in 0..a.outline.edges.size {
    not a.outline.edges[at].segment.bounds().touches(b.outline.bounds.grown(limits.tolerance))
      or is_compared(a, at, b, limits)
  }

  claim a.has_met(b, false, limits) and b.has_met(a, true, limits)

  prove every i in 0..a.outline.edges.size {
    every j in 0..b.outline.edges.size {
      is_noted_by_both(a, i, b, j, limits)
        and are_near(a.outline.edges[i].segment, b.outline.edges[j].segment, limits)
          == are_near(b.outline.edges[j].segment, a.outline.edges[i].segment, limits)
    }
  } by {
    reach.near_bounds_touch(a.outline.edges[i].segment, b.outline.edges[j].segment, limits)
  }
}

// Parcels whose bounds are out of reach of each other have nothing to note.
pub proof fn far_parcels_have_met(a: Parcel, b: Parcel, limits: Limits) {
  claim if not b.outline.bounds.touches(a.outline.bounds.grown(limits.tolerance)) {
    a.has_met(b, false, limits) and b.has_met(a, true, limits)
  }

  if not b.outline.bounds.touches(a.outline.bounds.grown(limits.tolerance)) {
    all_are_compared(a, b, limits)
  }
}

proof fn edge_is_ready(
  parcel: Parcel,
  index: Size,
  sorted: [Contact],
  start: Int,
  end: Int,
  ledger: [Entry],
  limits: Limits,
) {
  require parcel.knows_the_map(ledger, limits), index < parcel.outline.edges.size
  require is_permutation(sorted, parcel.contacts), 0 <= start <= end <= sorted.size
  require every at in 0..sorted.size { (sorted[at].own_edge == index) == (start <= at < end) }

  spec edge = parcel.outline.edges[index].segment
  claim is_ready(edge, sorted[start..end], parcel.id, limits, ledger)

  prove parcel.edges().has(edge)
  prove every contact in parcel.contacts {
    if contact.own_edge == index { sorted[start..end].has(contact) }
  }

  prove every entry in ledger {
    if not entry.is_of(parcel.id) and are_near(edge, entry.segment, limits) {
      sorted[start..end].has(contact_with(index, entry))
        and contact_with(index, entry).entry() == entry
    }
  }
}
