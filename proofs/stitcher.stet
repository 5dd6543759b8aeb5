part of stitcher

// The strip has each active parcel but the latest, and nothing else.
spec fn indexes(strip: Strip, parcels: Map<Int, Parcel>) -> Bool {
  (every id, parcel in parcels {
    parcel.id == id and strip.has(Member { id, bounds: parcel.outline.bounds })
  })
    and every member: Member {
      if strip.has(member) {
        parcels.get(member.id) is some(parcel) and parcel.outline.bounds == member.bounds
      }
    }
}

// The ledger's active edges are those of the active parcels, whose notes are its retired ones.
spec fn agrees_with(ledger: [Entry], parcels: Map<Int, Parcel>, limits: Limits) -> Bool {
  opaque
  has_no_loose_end(ledger)
    and has_whole_sides(ledger)
    and (every _, parcel in parcels { is_entered(parcel, ledger, limits) })
    and every entry in ledger {
      entry.is_retired or (parcels.get(entry.parcel) is some(parcel) and parcel.has_edge(entry))
    }
}

spec fn is_entered(parcel: Parcel, ledger: [Entry], limits: Limits) -> Bool {
  is_clean(parcel.edges())
    and parcel.is_in(ledger)
    and (every contact in parcel.contacts { contact.is_retired and ledger.has(contact.entry()) })
    and every entry in ledger {
      if entry.is_retired { parcel.has_noted(entry, limits) }
    }
}

spec fn is_sound(outline: Outline) -> Bool {
  opaque
  is_clean(segments_of(outline.edges)) and are_whole(outline.edges)
}

// It's the first x that's out of some retired edge's reach, unless it's the first of all.
spec fn is_just_past(x: Int, ledger: [Entry], limits: Limits) -> Bool {
  opaque
  x == -max_coordinate or any entry in ledger {
    entry.is_retired and entry.segment.bounds().east + limits.tolerance + 1 == x
  }
}

// Some of the parcels have been retired, and the report accounts for them.
spec fn has_advanced(was: Stitcher, now: Stitcher, report: Report) -> Bool {
  now.limits == was.limits
    and was.latest is none
    and now.latest is none
    and (every id: Int {
      report.retires(id) == (was.parcels.has(id) and not now.parcels.has(id))
    })
    and (every id: Int {
      if report.retires(id) { was.ends_west_of(id, now.front - now.limits.tolerance) }
    })
    and has_some_of(was.parcels, now.parcels)
    and now.ledger == was.ledger.map(entry => Entry {
      ..entry,
      is_retired: entry.is_retired or not now.parcels.has(entry.parcel),
    })
    and edges_of(now.ledger) == edges_of(was.ledger)
    and accounts_for(report, was.limits.slack, was.ledger, now.ledger)
    and are_at_corners(report.seams, edges_of(was.ledger))
}

spec fn has_some_of(was: Map<Int, Parcel>, now: Map<Int, Parcel>) -> Bool {
  every id, parcel in now { was.has(id) and identical(parcel.outline, was[id].outline) }
}

// One more parcel has been retired, and added to the report.
spec fn has_retired_one(was: Stitcher, now: Stitcher, old_report: Report, report: Report) -> Bool {
  retired = report.retired.last() else return false
  now.limits == was.limits
    and was.latest is none
    and now.latest is none
    and now.front == was.front
    and report.retired == old_report.retired + [retired]
    and was.ends_west_of(retired.id, was.front - was.limits.tolerance)
    and (every id: Int {
      now.parcels.has(id) == (id != retired.id and was.parcels.has(id))
    })
    and has_some_of(was.parcels, now.parcels)
    and now.ledger == retiring(was.ledger, retired.id)
    and lists_neighbors(retired, was.limits.slack, was.ledger)
    and gains_seams_of(retired.id, old_report.seams, report.seams, was.limits.slack, was.ledger)
    and (if are_pieces(old_report.pieces(), was.ledger) { are_pieces(report.pieces(), was.ledger) })
    and every stretch: Segment {
      if is_uncut(stretch, edges_of(was.ledger)) {
        times_covered(stretch, report.pieces()) - times_covered(stretch, old_report.pieces())
          == times_settled(stretch, now.ledger) - times_settled(stretch, was.ledger)
      }
    }
}

proof fn advances_again(
  first: Stitcher,
  second: Stitcher,
  third: Stitcher,
  old_report: Report,
  report: Report,
) {
  require has_advanced(first, second, old_report),
    has_retired_one(second, third, old_report, report)
  claim has_advanced(first, third, report)

  retired = report.retired[report.retired.size - 1]
  prove edges_of(third.ledger) == edges_of(first.ledger)

  slack = first.limits.slack
  same_neighbors(retired, slack, first.ledger, second.ledger)
  prove every seam: Seam {
    is_active_seam(seam, slack, second.ledger)
      == (is_active_seam(seam, slack, first.ledger)
        and second.parcels.has(seam.left)
        and second.parcels.has(seam.right))
  }

  prove accounts_for(report, slack, first.ledger, third.ledger)
  prove are_at_corners(report.seams, edges_of(first.ledger)) by {
    prove every seam in report.seams { are_at_corners([seam], edges_of(first.ledger)) } by {
      ends_are_corners(seam, slack, first.ledger)
    }
  }
}

proof fn ends_are_corners(seam: Seam, slack: Distance, ledger: [Entry]) {
  require has_no_loose_end(ledger), has_whole_sides(ledger), is_active_seam(seam, slack, ledger)
  claim are_at_corners([seam], edges_of(ledger))

  prove every entry in ledger {
    has_corner(edges_of(ledger), entry.side.from) and has_corner(edges_of(ledger), entry.side.to)
  }
}

// A parcel's neighbors don't depend on which of them have been retired.
proof fn same_neighbors(retired: Retired, slack: Distance, was: [Entry], now: [Entry]) {
  require was.size == now.size, lists_neighbors(retired, slack, now)
  require every at in 0..was.size {
    was[at].parcel == now[at].parcel
      and was[at].segment == now[at].segment
      and was[at].side == now[at].side
      and was[at].is_of(retired.id) == now[at].is_of(retired.id)
  }

  claim lists_neighbors(retired, slack, was)
}

spec fn have_met(leaving: Parcel, staying: Parcel, limits: Limits) -> Bool {
  leaving.has_met(staying, false, limits) and staying.has_met(leaving, true, limits)
}

// The parcel that's leaving and those that stay have only gained notes of each other's edges.
spec fn is_meeting(
  first: Parcel,
  leaving: Parcel,
  others: Map<Int, Parcel>,
  staying: Map<Int, Parcel>,
) -> Bool {
  leaving.id == first.id
    and identical(leaving.outline, first.outline)
    and (every contact in first.contacts { leaving.contacts.has(contact) })
    and (every contact in leaving.contacts {
      first.contacts.has(contact)
        or (not contact.is_retired
          and others.get(contact.parcel) is some(other)
          and other.has_edge(contact.entry()))
    })
    and (every id: Int { staying.has(id) == others.has(id) })
    and every id, other in staying {
      other.id == id and other.only_gained(others[id], first, true)
    }
}

proof fn meeting_goes_on(
  first: Parcel,
  was: Parcel,
  now: Parcel,
  others: Map<Int, Parcel>,
  before: Map<Int, Parcel>,
  after: Map<Int, Parcel>,
  id: Int,
  limits: Limits,
) {
  require is_meeting(first, was, others, before), before.has(id), after.has(id)
  require every key: Int { key == id or identical(after.get(key), before.get(key)) }
  require now.only_gained(was, before[id], false), after[id].only_gained(before[id], was, true)
  require now.has_met(before[id], false, limits), after[id].has_met(was, true, limits)
  claim is_meeting(first, now, others, after)
  claim every key, other in after {
    if key == id or have_met(was, before[key], limits) { have_met(now, other, limits) }
  }

  prove every entry: Entry {
    if was.has_noted(entry, limits) { now.has_noted(entry, limits) }
  }

  prove now.edges() == was.edges()
    and was.edges() == first.edges()
    and after[id].edges() == before[id].edges()
    and before[id].edges() == others[id].edges()
}

// Once it has met all the active parcels, the one that's leaving knows the whole map, and they know
// all that they need to of it.
proof fn meetings_are_enough(
  stitcher: Stitcher,
  first: Parcel,
  leaving: Parcel,
  others: Map<Int, Parcel>,
  staying: Map<Int, Parcel>,
) {
  spec ledger = stitcher.ledger
  spec limits = stitcher.limits

  require identical(stitcher.parcels.get(first.id), some(first)), not others.has(first.id)
  require every id: Int {
    id == first.id or identical(others.get(id), stitcher.parcels.get(id))
  }

  require is_meeting(first, leaving, others, staying)
  require every _, other in staying { have_met(leaving, other, limits) }

  claim leaving.knows_the_map(ledger, limits)
  claim agrees_with(retiring(ledger, first.id), staying, limits)

  after = retiring(ledger, first.id)
  whole_when_retiring(ledger, first.id)
  prove is_entered(first, ledger, limits) and leaving.edges() == first.edges()

  prove every entry in ledger {
    if not entry.is_of(first.id) { leaving.has_noted(entry, limits) }
  } by {
    if entry.is_retired {
      // It was noted when its own parcel was retired.
      prove first.has_noted(entry, limits)
    } else {
      prove staying.has(entry.parcel) and staying[entry.parcel].has_edge(entry)
      prove leaving.has_met(staying[entry.parcel], false, limits)
    }
  }

  prove every entry in ledger {
    if entry.is_of(first.id) { first.has_edge(entry) }
  }

  // Its notes are of other parcels' edges, whether it made them before or just now.
  prove every contact in leaving.contacts {
    ledger.has(contact.entry()) and not contact.entry().is_of(first.id)
  } by {
    if not first.contacts.has(contact) {
      prove stitcher.parcels.has(contact.parcel) and others[contact.parcel].id == contact.parcel
      prove others[contact.parcel].is_in(ledger)
    }
  }

  prove every id, other in staying { is_entered(other, after, limits) } by {
    stays_entered(others[id], other, leaving, ledger, limits)
  }
}

proof fn stays_entered(was: Parcel, now: Parcel, leaving: Parcel, ledger: [Entry], limits: Limits) {
  require is_entered(was, ledger, limits), was.id != leaving.id
  require now.only_gained(was, leaving, true), now.has_met(leaving, true, limits)
  require leaving.is_in(ledger)

  require every entry in ledger {
    if entry.is_of(leaving.id) { leaving.has_edge(entry) }
  }

  claim is_entered(now, retiring(ledger, leaving.id), limits)

  after = retiring(ledger, leaving.id)
  prove now.edges() == was.edges()
  prove every entry in ledger {
    after.has(Entry { ..entry, is_retired: entry.is_retired or entry.parcel == leaving.id })
  }

  prove every entry in ledger {
    if entry.is_retired or entry.parcel == leaving.id {
      now.has_noted(Entry { ..entry, is_retired: true }, limits)
    }
  }
}

proof fn one_is_settled(ledger: [Entry], parcel: Parcel) {
  require is_clean(parcel.edges())
  require parcel.is_in(ledger)

  require every entry in ledger {
    if entry.is_of(parcel.id) { parcel.has_edge(entry) }
  }

  claim every stretch: Segment {
    if is_uncut(stretch, edges_of(ledger)) {
      times_settled(stretch, retiring(ledger, parcel.id)) - times_settled(stretch, ledger)
        == if is_settled(stretch, ledger) { 0 } else { times_covered(stretch, parcel.edges()) }
    }
  } by {
    prove is_uncut(stretch, parcel.edges())
    prove is_settled(stretch, retiring(ledger, parcel.id))
      == (is_settled(stretch, ledger) or any edge in parcel.edges() { lies_on(stretch, edge) })
  }
}

proof fn one_is_behind(ledger: [Entry], parcel: Parcel, limits: Limits, clear_from: Int) {
  require is_just_past(clear_from, ledger, limits), parcel.is_in(ledger)
  require every entry in ledger {
    if entry.is_retired { entry.segment.bounds().east + limits.tolerance < clear_from }
  }

  require every entry in ledger {
    if entry.is_of(parcel.id) { parcel.has_edge(entry) }
  }

  spec x = max(clear_from, parcel.outline.bounds.east + limits.tolerance + 1)
  claim is_just_past(x, retiring(ledger, parcel.id), limits)
  claim every entry in retiring(ledger, parcel.id) {
    if entry.is_retired { entry.segment.bounds().east + limits.tolerance < x }
  }
}

proof fn one_lists_neighbors(ledger: [Entry], slack: Distance, parcel: Parcel, retired: Retired) {
  require parcel.is_in(ledger)

  require every entry in ledger {
    if entry.is_of(parcel.id) { parcel.has_edge(entry) }
  }

  require retired.id == parcel.id
  require every neighbor: Int {
    retired.neighbors.has(neighbor)
      == ((any edge in parcel.edges() { has_neighbor(parcel.id, edge, neighbor, ledger) })
        or parcel.has_seam_with(neighbor, slack, ledger))
  }

  claim lists_neighbors(retired, slack, ledger)
}

proof fn starts_at_front(edges: [Segment], rings: [List<Corner>], front: Int) {
  require is_outline_of(edges, sides_of(rings)),
    sides.are_in_range(rings),
    not reaches_west_of(rings, front)
  claim every edge in edges { edge.bounds().west >= front }

  prove every side in sides_of(rings) { side.from.x >= front }
}

// The latest parcel is too far east to be near any retired one.
proof fn latest_is_clear(stitcher: Stitcher) {
  claim edges_of(stitcher.entries()) == edges_of(stitcher.ledger) + stitcher.latest_edges()
  claim every stretch: Segment {
    is_settled(stretch, stitcher.entries()) == is_settled(stretch, stitcher.ledger)
  }

  claim every entry in stitcher.entries() {
    if entry.is_retired {
      every edge in stitcher.latest_edges() { not are_near(edge, entry.segment, stitcher.limits) }
    }
  }

  prove every entry in stitcher.ledger {
    every edge in stitcher.latest_edges() {
      not (entry.is_retired and are_near(edge, entry.segment, stitcher.limits))
    }
  } by {
    reach.near_bounds_touch(edge, entry.segment, stitcher.limits)
  }
}

// A new parcel is too far east to have anything to note of the retired ones.
proof fn newcomer_agrees(stitcher: Stitcher, parcels: Map<Int, Parcel>, id: Int) {
  require parcels.has(id), not stitcher.parcels.has(id)

  spec parcel = parcels[id]
  spec ledger = with_parcel(stitcher.ledger, id, parcel.outline.edges)

  require parcel.id == id, parcel.contacts.is_empty(), is_sound(parcel.outline)
  require every key: Int {
    key == id or identical(parcels.get(key), stitcher.parcels.get(key))
  }

  require every edge in parcel.edges() { edge.bounds().west >= stitcher.clear_from }

  claim agrees_with(ledger, parcels, stitcher.limits)
  claim is_just_past(stitcher.clear_from, ledger, stitcher.limits)

  prove every entry in stitcher.ledger {
    every edge in parcel.edges() {
      not (entry.is_retired and are_near(edge, entry.segment, stitcher.limits))
    }
  } by {
    reach.near_bounds_touch(edge, entry.segment, stitcher.limits)
  }

  prove edges_of(ledger) == edges_of(stitcher.ledger) + parcel.edges()
  whole_with_parcel(stitcher.ledger, id, parcel.outline.edges)
  prove is_entered(parcel, ledger, stitcher.limits)
  prove every _, other in stitcher.parcels { is_entered(other, ledger, stitcher.limits) }
}

proof fn whole_with_parcel(was: [Entry], id: Int, edges: [Edge]) {
  require has_whole_sides(was), are_whole(edges)

  spec now = with_parcel(was, id, edges)
  claim has_whole_sides(now)

  prove every entry in was { now.has(entry) }
  prove every edge in edges { now.has(entry_of(id, edge, false)) }
  prove every entry in was { entry.is_whole_in(now) }
  prove every edge in edges { entry_of(id, edge, false).is_whole_in(now) }
}

proof fn whole_when_retiring(was: [Entry], id: Int) {
  require has_whole_sides(was)

  spec now = retiring(was, id)
  claim has_whole_sides(now)

  prove every at in 0..was.size { now[at].is_whole_in(now) } by {
    prove was[at].is_whole_in(was)
    prove every other in 0..was.size {
      now[other].segment == was[other].segment
        and if was[at].shares_side_with(was[other]) { now[at].shares_side_with(now[other]) }
    }
  }
}
