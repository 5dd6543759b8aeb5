part of stitcher

// The strip has each active parcel but the latest, and nothing else.
spec fn indexes(strip: Strip, parcels: Map<Int, Outline>) -> Bool {
  (every id, outline in parcels { strip.has(Member { id, bounds: outline.bounds }) })
    and every member: Member {
      if strip.has(member) {
        parcels.get(member.id) is some(outline) and outline.bounds == member.bounds
      }
    }
}

// The ledger's active sections are those of the active parcels.
spec fn agrees_with(ledger: [Entry], parcels: Map<Int, Outline>) -> Bool {
  opaque
  has_no_loose_end(ledger)
    and has_whole_edges(ledger)
    and (every id, outline in parcels {
      is_clean(segments_of(outline.sections)) and are_entered(id, outline.sections, ledger)
    })
    and every entry in ledger {
      entry.is_retired
        or (parcels.get(entry.parcel) is some(outline) and is_among(entry, outline.sections))
    }
}

spec fn is_sound(outline: Outline) -> Bool {
  opaque
  is_clean(segments_of(outline.sections)) and are_whole(outline.sections)
}

// It's the first x that's out of some retired section's reach, unless it's the first of all.
spec fn is_just_past(x: Int, ledger: [Entry], limits: Limits) -> Bool {
  opaque
  x == -max_coordinate or any entry in ledger {
    entry.is_retired and entry.segment.bounds().east + limits.tolerance + 1 == x
  }
}

// Some of the parcels have been retired, and the report accounts for them.
spec fn has_advanced(was: Stitcher, now: Stitcher, report: Report) -> Bool {
  now.limits == was.limits
    and was.latest is none
    and now.latest is none
    and (every id: Int {
      report.retires(id) == (was.parcels.has(id) and not now.parcels.has(id))
    })
    and (every id: Int {
      if report.retires(id) { was.ends_west_of(id, now.front - now.limits.tolerance) }
    })
    and has_some_of(was.parcels, now.parcels)
    and now.ledger == was.ledger.map(entry => Entry {
      ..entry,
      is_retired: entry.is_retired or not now.parcels.has(entry.parcel),
    })
    and sections_of(now.ledger) == sections_of(was.ledger)
    and accounts_for(report, was.limits.slack, was.ledger, now.ledger)
    and are_at_corners(report.seams, sections_of(was.ledger))
}

spec fn has_some_of(was: Map<Int, Outline>, now: Map<Int, Outline>) -> Bool {
  every id, outline in now { was.has(id) and identical(outline, was[id]) }
}

// One more parcel has been retired, and added to the report.
spec fn has_retired_one(was: Stitcher, now: Stitcher, old_report: Report, report: Report) -> Bool {
  retired = report.retired.last() else return false
  now.limits == was.limits
    and was.latest is none
    and now.latest is none
    and now.front == was.front
    and report.retired == old_report.retired + [retired]
    and was.ends_west_of(retired.id, was.front - was.limits.tolerance)
    and (every id: Int {
      now.parcels.has(id) == (id != retired.id and was.parcels.has(id))
    })
    and has_some_of(was.parcels, now.parcels)
    and now.ledger == retiring(was.ledger, retired.id)
    and lists_neighbors(retired, was.limits.slack, was.ledger)
    and gains_seams_of(retired.id, old_report.seams, report.seams, was.limits.slack, was.ledger)
    and (if are_pieces(old_report.pieces(), was.ledger) { are_pieces(report.pieces(), was.ledger) })
    and every stretch: Segment {
      if is_uncut(stretch, sections_of(was.ledger)) {
        times_covered(stretch, report.pieces()) - times_covered(stretch, old_report.pieces())
          == times_settled(stretch, now.ledger) - times_settled(stretch, was.ledger)
      }
    }
}

proof fn advances_again(
  first: Stitcher,
  second: Stitcher,
  third: Stitcher,
  old_report: Report,
  report: Report,
) {
  require has_advanced(first, second, old_report),
    has_retired_one(second, third, old_report, report)
  claim has_advanced(first, third, report)

  retired = report.retired[report.retired.size - 1]
  prove sections_of(third.ledger) == sections_of(first.ledger)

  slack = first.limits.slack
  same_neighbors(retired, slack, first.ledger, second.ledger)
  partings.same_partings(first.ledger, second.ledger)
  prove every seam: Seam {
    is_active_seam(seam, slack, second.ledger)
      == (is_active_seam(seam, slack, first.ledger)
        and second.parcels.has(seam.left)
        and second.parcels.has(seam.right))
  }

  prove accounts_for(report, slack, first.ledger, third.ledger)
  prove are_at_corners(report.seams, sections_of(first.ledger)) by {
    prove every seam in report.seams { are_at_corners([seam], sections_of(first.ledger)) } by {
      ends_are_corners(seam, slack, first.ledger)
    }
  }
}

proof fn ends_are_corners(seam: Seam, slack: Distance, ledger: [Entry]) {
  require has_no_loose_end(ledger), has_whole_edges(ledger), is_active_seam(seam, slack, ledger)
  claim are_at_corners([seam], sections_of(ledger))

  prove every entry in ledger {
    has_corner(sections_of(ledger), entry.edge.from)
      and has_corner(sections_of(ledger), entry.edge.to)
  }
}

// A parcel's neighbors don't depend on which of them have been retired.
proof fn same_neighbors(retired: Retired, slack: Distance, was: [Entry], now: [Entry]) {
  require was.size == now.size, lists_neighbors(retired, slack, now)
  require every at in 0..was.size {
    was[at].parcel == now[at].parcel
      and was[at].segment == now[at].segment
      and was[at].edge == now[at].edge
      and was[at].is_of(retired.id) == now[at].is_of(retired.id)
  }

  claim lists_neighbors(retired, slack, was)

  partings.same_partings(was, now)
}

// The parcel that's leaving has only gained contacts with those that stay.
spec fn is_meeting(first: Parcel, leaving: Parcel, others: Map<Int, Outline>) -> Bool {
  leaving.id == first.id
    and identical(leaving.outline, first.outline)
    and (every contact in first.contacts { leaving.contacts.has(contact) })
    and every contact in leaving.contacts {
      first.contacts.has(contact)
        or (not contact.other.is_retired
          and others.get(contact.other.parcel) is some(other)
          and is_among(contact.other.entry(), other.sections))
    }
}

proof fn meeting_goes_on(
  first: Parcel,
  was: Parcel,
  now: Parcel,
  others: Map<Int, Outline>,
  id: Int,
  limits: Limits,
) {
  require is_meeting(first, was, others), others.has(id), now.only_gained(was, id, others[id])
  claim is_meeting(first, now, others)
  claim every key, other in others {
    if was.has_met(key, other, limits) { now.has_met(key, other, limits) }
  }
}

// Once it has read its notes and met all the active parcels, the one that's leaving knows the whole
// map.
proof fn meetings_are_enough(
  stitcher: Stitcher,
  first: Parcel,
  leaving: Parcel,
  others: Map<Int, Outline>,
) {
  spec ledger = stitcher.ledger
  spec limits = stitcher.limits

  require identical(stitcher.parcels.get(first.id), some(first.outline)), not others.has(first.id)
  require every id: Int {
    id == first.id or identical(others.get(id), stitcher.parcels.get(id))
  }

  require are_read(first.contacts, first.outline.sections, stitcher.notes),
    is_meeting(first, leaving, others)
  require every id, other in others { leaving.has_met(id, other, limits) }

  claim leaving.knows_the_map(ledger, limits)
  claim agrees_with(retiring(ledger, first.id), others)

  after = retiring(ledger, first.id)
  whole_when_retiring(ledger, first.id)
  prove first.is_in(ledger) and is_clean(leaving.sections())

  prove every entry in ledger {
    if not entry.is_of(first.id) { leaving.has_noted(entry, limits) }
  } by {
    if entry.is_retired {
      // It was noted when its own parcel was retired.
      prove first.has_noted(entry, limits)
    } else {
      prove others.has(entry.parcel) and is_among(entry, others[entry.parcel].sections)
      prove leaving.has_met(entry.parcel, others[entry.parcel], limits)
    }
  }

  // Its contacts are other parcels' sections, whether it read them or met them.
  prove every contact in leaving.contacts {
    ledger.has(contact.other.entry()) and not contact.other.entry().is_of(first.id)
  } by {
    if not first.contacts.has(contact) {
      prove are_entered(contact.other.parcel, others[contact.other.parcel].sections, ledger)
    }
  }

  prove every id, other in others { are_entered(id, other.sections, after) } by {
    others_stay_entered(ledger, first.id, id, other.sections)
  }
}

proof fn others_stay_entered(ledger: [Entry], leaving: Int, id: Int, sections: [Section]) {
  require are_entered(id, sections, ledger), id != leaving
  claim are_entered(id, sections, retiring(ledger, leaving))
}

proof fn one_is_settled(ledger: [Entry], parcel: Parcel) {
  require is_clean(parcel.sections())
  require parcel.is_in(ledger)

  require every entry in ledger {
    if entry.is_of(parcel.id) { parcel.has_section(entry) }
  }

  claim every stretch: Segment {
    if is_uncut(stretch, sections_of(ledger)) {
      times_settled(stretch, retiring(ledger, parcel.id)) - times_settled(stretch, ledger)
        == if is_settled(stretch, ledger) { 0 } else { times_covered(stretch, parcel.sections()) }
    }
  } by {
    prove is_uncut(stretch, parcel.sections())
    prove is_settled(stretch, retiring(ledger, parcel.id))
      == (is_settled(stretch, ledger)
        or any section in parcel.sections() { lies_on(stretch, section) })
  }
}

proof fn one_is_behind(ledger: [Entry], parcel: Parcel, limits: Limits, clear_from: Int) {
  require is_just_past(clear_from, ledger, limits), parcel.is_in(ledger)
  require every entry in ledger {
    if entry.is_retired { entry.segment.bounds().east + limits.tolerance < clear_from }
  }

  require every entry in ledger {
    if entry.is_of(parcel.id) { parcel.has_section(entry) }
  }

  spec x = max(clear_from, parcel.outline.bounds.east + limits.tolerance + 1)
  claim is_just_past(x, retiring(ledger, parcel.id), limits)
  claim every entry in retiring(ledger, parcel.id) {
    if entry.is_retired { entry.segment.bounds().east + limits.tolerance < x }
  }
}

proof fn one_lists_neighbors(ledger: [Entry], slack: Distance, parcel: Parcel, retired: Retired) {
  require parcel.is_in(ledger)

  require every entry in ledger {
    if entry.is_of(parcel.id) { parcel.has_section(entry) }
  }

  require retired.id == parcel.id
  require every neighbor: Int {
    retired.neighbors.has(neighbor)
      == ((any section in parcel.sections() { has_neighbor(parcel.id, section, neighbor, ledger) })
        or parcel.has_seam_with(neighbor, slack, ledger))
  }

  claim lists_neighbors(retired, slack, ledger)
}

proof fn starts_at_front(sections: [Segment], rings: [List<Corner>], front: Int) {
  require is_outline_of(sections, edges_of(rings)),
    are_in_range(rings),
    not reaches_west_of(rings, front)
  claim every section in sections { section.bounds().west >= front }

  prove every edge in edges_of(rings) { edge.from.x >= front }
}

// The latest parcel is too far east to be near any retired one.
proof fn latest_is_clear(stitcher: Stitcher) {
  claim sections_of(stitcher.entries()) == sections_of(stitcher.ledger) + stitcher.latest_sections()
  claim every stretch: Segment {
    is_settled(stretch, stitcher.entries()) == is_settled(stretch, stitcher.ledger)
  }

  claim every entry in stitcher.entries() {
    if entry.is_retired {
      every section in stitcher.latest_sections() {
        not are_near(section, entry.segment, stitcher.limits)
      }
    }
  }

  prove every entry in stitcher.ledger {
    every section in stitcher.latest_sections() {
      not (entry.is_retired and are_near(section, entry.segment, stitcher.limits))
    }
  } by {
    reach.near_bounds_touch(section, entry.segment, stitcher.limits)
  }
}

// A new parcel is too far east to need any notes of the retired ones.
proof fn newcomer_agrees(stitcher: Stitcher, parcels: Map<Int, Outline>, id: Int) {
  require parcels.has(id), not stitcher.parcels.has(id)

  spec sections = parcels[id].sections
  spec ledger = with_parcel(stitcher.ledger, id, sections)

  require is_sound(parcels[id])
  require every key: Int {
    key == id or identical(parcels.get(key), stitcher.parcels.get(key))
  }

  require every section in segments_of(sections) { section.bounds().west >= stitcher.clear_from }

  claim agrees_with(ledger, parcels) and stitcher.notes.agree_with(ledger, stitcher.limits)
  claim is_just_past(stitcher.clear_from, ledger, stitcher.limits)

  prove every entry in stitcher.ledger {
    every section in segments_of(sections) {
      not (entry.is_retired and are_near(section, entry.segment, stitcher.limits))
    }
  } by {
    reach.near_bounds_touch(section, entry.segment, stitcher.limits)
  }

  prove sections_of(ledger) == sections_of(stitcher.ledger) + segments_of(sections)
  whole_with_parcel(stitcher.ledger, id, sections)
  prove are_entered(id, sections, ledger)
  prove every key, other in stitcher.parcels { are_entered(key, other.sections, ledger) }
}

proof fn whole_with_parcel(was: [Entry], id: Int, sections: [Section]) {
  require has_whole_edges(was), are_whole(sections)

  spec now = with_parcel(was, id, sections)
  claim has_whole_edges(now)

  prove every entry in was { now.has(entry) }
  prove every section in sections { now.has(entry_of(id, section, false)) }
  prove every entry in was { entry.is_whole_in(now) }
  prove every section in sections { entry_of(id, section, false).is_whole_in(now) }
}

proof fn whole_when_retiring(was: [Entry], id: Int) {
  require has_whole_edges(was)

  spec now = retiring(was, id)
  claim has_whole_edges(now)

  prove every at in 0..was.size { now[at].is_whole_in(now) } by {
    prove was[at].is_whole_in(was)
    prove every other in 0..was.size {
      now[other].segment == was[other].segment
        and if was[at].shares_edge_with(was[other]) { now[at].shares_edge_with(now[other]) }
    }
  }
}
