part of partings

spec fn are_owners(owners: Map<Segment, List<Int>>, contacts: [Contact], excluded: Int) -> Bool {
  every section: Segment {
    every parcel: Int {
      (owners.get(section) is some(parcels) and parcels.has(parcel))
        == (parcel != excluded and any contact in contacts {
          contact.other.segment == section and contact.other.parcel == parcel
        })
    }
  }
}

spec fn is_found(
  section: Segment,
  owners: Map<Segment, List<Int>>,
  area: Bounds,
  excluded: Int,
) -> Bool {
  section.bounds().touches(area)
    and owners.get(section) is some(parcels)
    and any parcel in parcels { parcel != excluded }
}

// It's `is_parted`, as far as the contacts around the two edges show.
pub spec fn is_parted_by(
  contacts: [Contact],
  seam: Segment,
  owner: Int,
  mate: Mate,
  slack: Distance,
) -> Bool {
  opaque
  is_shared_by(contacts, seam, mate.own_edge, owner, mate, slack)
    or is_shared_by(contacts, seam, mate.edge, owner, mate, slack)
}

spec fn is_third(contact: Contact, owner: Int, mate: Mate, slack: Distance) -> Bool {
  contact.other.parcel != owner
    and contact.other.parcel != mate.parcel
    and contact.other.segment.bounds().touches(area_of(mate, slack))
}

spec fn is_shared_by(
  contacts: [Contact],
  seam: Segment,
  edge: Segment,
  owner: Int,
  mate: Mate,
  slack: Distance,
) -> Bool {
  every at: i128 {
    if shadow_on(edge, seam).has(at) {
      any contact in contacts {
        is_third(contact, owner, mate, slack) and shared_by(contact.other.segment, edge).has(at)
      }
    }
  }
}

spec fn is_covered(seam: Segment, edge: Segment, sections: [Segment]) -> Bool {
  every at: i128 {
    if shadow_on(edge, seam).has(at) {
      any section in sections { shared_by(section, edge).has(at) }
    }
  }
}

proof fn third_sections_are_enough(
  third: [Segment],
  owners: Map<Segment, List<Int>>,
  contacts: [Contact],
  seam: Segment,
  owner: Int,
  mate: Mate,
  slack: Distance,
) {
  require are_owners(owners, contacts, owner)
  require every section: Segment {
    third.has(section) == is_found(section, owners, area_of(mate, slack), mate.parcel)
  }

  claim is_parted_by(contacts, seam, owner, mate, slack)
    == (is_covered(seam, mate.own_edge, third) or is_covered(seam, mate.edge, third))

  prove every contact in contacts {
    if is_third(contact, owner, mate, slack) { third.has(contact.other.segment) }
  } by {
    prove owners.get(contact.other.segment) is some(parcels) and parcels.has(contact.other.parcel)
  }

  prove every section in third {
    any contact in contacts {
      contact.other.segment == section and is_third(contact, owner, mate, slack)
    }
  }

  prove is_shared_by(contacts, seam, mate.own_edge, owner, mate, slack)
    == is_covered(seam, mate.own_edge, third)
  prove is_shared_by(contacts, seam, mate.edge, owner, mate, slack)
    == is_covered(seam, mate.edge, third)
}

// Both parcels find the same, whichever is retired first.
pub proof fn parting_is_mutual(
  seam: Segment,
  a: Int,
  ours: Segment,
  b: Int,
  theirs: Segment,
  ledger: [Entry],
) {
  claim is_parted(seam.reversed(), b, theirs, a, ours, ledger)
    == is_parted(seam, a, ours, b, theirs, ledger)
}

// It makes no difference which parcels have been retired.
pub proof fn same_partings(was: [Entry], now: [Entry]) {
  require was.size == now.size
  require every at in 0..was.size {
    was[at].parcel == now[at].parcel and was[at].segment == now[at].segment
  }

  claim every seam: Segment {
    every ours: Entry {
      every theirs: Entry {
        is_parted(seam, ours.parcel, ours.edge, theirs.parcel, theirs.edge, was)
          == is_parted(seam, ours.parcel, ours.edge, theirs.parcel, theirs.edge, now)
      }
    }
  }
}

// The contacts show all that the whole map would, if they have each section that's near our edge.
pub proof fn contacts_are_enough(
  contacts: [Contact],
  seam: Segment,
  ours: Entry,
  mate: Mate,
  ledger: [Entry],
  limits: Limits,
) {
  spec slack = limits.slack

  require ours.edge == mate.own_edge,
    ours.is_whole_in(ledger),
    seam_of(ours.edge, mate.edge, slack) == seam
  require every contact in contacts { ledger.has(contact.other.entry()) }
  require every part in ledger {
    every entry in ledger {
      if ours.shares_edge_with(part)
          and entry.parcel != ours.parcel
          and are_near(part.segment, entry.segment, limits) {
        any contact in contacts { contact.other.entry() == entry }
      }
    }
  }

  claim is_parted_by(contacts, seam, ours.parcel, mate, slack)
    == is_parted(seam, ours.parcel, ours.edge, mate.parcel, mate.edge, ledger)

  prove every at: i128 {
    every entry in ledger {
      if entry.parcel != ours.parcel
          and (shares_beside(entry.segment, ours.edge, seam, at)
            or shares_beside(entry.segment, mate.edge, seam, at)) {
        entry.segment.bounds().touches(area_of(mate, slack))
          and any contact in contacts { contact.other.entry() == entry }
      }
    }
  } by {
    sharer_comes_by_both(entry.segment, ours.edge, mate.edge, seam, at, slack)
    comes_within_bounds(entry.segment, ours.edge, slack)
    comes_within_bounds(entry.segment, mate.edge, slack)
    comes_near_a_part(entry.segment, ours, ledger, limits)
  }

  prove is_shared_by(contacts, seam, ours.edge, ours.parcel, mate, slack)
    == is_shared_along(seam, ours.edge, ours.parcel, mate.parcel, ledger)
  prove is_shared_by(contacts, seam, mate.edge, ours.parcel, mate, slack)
    == is_shared_along(seam, mate.edge, ours.parcel, mate.parcel, ledger)
}

spec fn shares_beside(section: Segment, edge: Segment, seam: Segment, at: i128) -> Bool {
  shadow_on(edge, seam).has(at) and shared_by(section, edge).has(at)
}

// A whole-number point of the section is by the edge, or a corner of the edge is by the section.
spec fn comes_by(section: Segment, edge: Segment, slack: Distance) -> Bool {
  opaque
  is_by(edge.from, section, slack)
    or is_by(edge.to, section, slack)
    or any point: Point { section.holds(point) and is_by(point, edge, slack) }
}

proof fn comes_within_bounds(section: Segment, edge: Segment, slack: Distance) {
  require comes_by(section, edge, slack)
  claim edge.bounds().grown(slack).touches(section.bounds())

  prove every point: Point {
    if section.holds(point) and is_by(point, edge, slack) { come_within(edge, section, slack) }
  } by {
    held_point_is_within(point, section, edge, slack)
  }

  reach.corners_are_within(edge, section, slack)
  reach.bounds_are_within(edge, section, slack)
}

proof fn held_point_is_within(point: Point, section: Segment, other: Segment, slack: Distance) {
  require section.holds(point), is_by(point, other, slack)
  claim come_within(other, section, slack)

  reach.corners_are_within(Segment { from: point, to: point }, other, slack)
  reach.edge_is_within(section, Segment { from: point, to: point }, other, slack)
}

proof fn comes_near_a_part(section: Segment, ours: Entry, ledger: [Entry], limits: Limits) {
  require comes_by(section, ours.edge, limits.slack), ours.is_whole_in(ledger)
  claim any part in ledger {
    ours.shares_edge_with(part) and are_near(part.segment, section, limits)
  }

  prove every part in ledger {
    if is_by(part.segment.from, section, limits.slack)
        or is_by(part.segment.to, section, limits.slack) {
      are_near(part.segment, section, limits)
    }
  } by {
    reach.corners_are_within(part.segment, section, limits.slack)
    reach.within_more(part.segment, section, limits.slack, limits.tolerance)
  }

  prove every part in ledger {
    every point: Point {
      if section.holds(point) and is_by(point, part.segment, limits.slack) {
        are_near(part.segment, section, limits)
      }
    }
  } by {
    held_point_is_within(point, section, part.segment, limits.slack)
  }
}

proof fn sharer_comes_by_both(
  section: Segment,
  a: Segment,
  b: Segment,
  seam: Segment,
  at: i128,
  slack: Distance,
) {
  require seam_of(a, b, slack) == seam
  require shares_beside(section, a, seam, at) or shares_beside(section, b, seam, at)
  claim comes_by(section, a, slack) and comes_by(section, b, slack)

  prove is_between(seam.from, a, b, slack) and is_between(seam.to, a, b, slack) by {
    seams.ends_are_by_both(a, b, slack)
  }

  if shares_beside(section, a, seam, at) {
    sharer_comes_by(section, a, b, seam, at, slack)
  } else {
    sharer_comes_by(section, b, a, seam, at, slack)
  }
}

// It's a corner of one edge, and is by both, as each end of their seam is.
spec fn is_between(end: Point, edge: Segment, other: Segment, slack: Distance) -> Bool {
  (end == edge.from or end == edge.to or end == other.from or end == other.to)
    and is_by(end, edge, slack)
    and is_by(end, other, slack)
}

proof fn sharer_comes_by(
  section: Segment,
  edge: Segment,
  other: Segment,
  seam: Segment,
  at: i128,
  slack: Distance,
) {
  require is_between(seam.from, edge, other, slack), is_between(seam.to, edge, other, slack)
  require shares_beside(section, edge, seam, at)
  claim comes_by(section, edge, slack) and comes_by(section, other, slack)

  (first, last) = if edge.progress(seam.from) < edge.progress(seam.to) {
    (seam.from, seam.to)
  } else {
    (seam.to, seam.from)
  }

  prove edge.progress(edge.from) == 0 and edge.progress(edge.to) == edge.length_squared()
  lines.holds_between(edge, section, edge.from)
  lines.holds_between(edge, section, section.to)

  if edge.progress(section.to) > max(edge.progress(first), 0) {
    // The section ends beside the seam.
    beside_seam_is_by(section.to, edge, other, first, last, slack)
  } else if first != edge.from {
    // It's across from the seam's first end, which is a corner of the other edge.
    whole_edges.stretch_is_by(edge, edge, first, slack)
    whole_edges.stretch_is_by(edge, section.reversed(), first, slack)
    reach.either_way_is_within(first, section, slack)
    prove is_by(first, section, slack)
  }
}

// A point of the edge that's between the seam's ends is by the other edge. If it weren't, it would
// be too far out along some axis, and then so would one of those ends.
proof fn beside_seam_is_by(
  point: Point,
  edge: Segment,
  other: Segment,
  first: Point,
  last: Point,
  slack: Distance,
) {
  require is_between(first, edge, other, slack),
    is_between(last, edge, other, slack),
    edge.offset(point) == 0
  require max(edge.progress(first), 0)
    < edge.progress(point)
    < min(edge.progress(last), edge.length_squared())
  claim is_by(point, other, slack)

  if not is_by(point, other, slack) {
    axis = way_to(point, other)
    far_point_is_out(point, other, slack)
    (before, after) = (Segment { from: edge.from, to: point }, Segment { from: point, to: edge.to })
    reach.held_point_is_between(edge, point, axis)
    if axis.position(edge.from) >= axis.position(point) {
      whole_edges.stretch_is_by(edge, edge, first, slack)
      whole_edges.stretch_is_by(edge, before, first, slack)
      end_is_not_out(first, before, other, axis, slack)
    } else {
      whole_edges.stretch_is_by(edge, edge, last, slack)
      whole_edges.stretch_is_by(edge, after, last, slack)
      end_is_not_out(last, after, other, axis, slack)
    }
  }
}

// A difference in position is more than a move of the distance could make.
spec fn exceeds(difference: Int, axis: Axis, distance: Distance) -> Bool {
  difference > 0
    and difference * difference > distance * distance * (axis.x * axis.x + axis.y * axis.y)
}

proof fn end_is_not_out(end: Point, stretch: Segment, other: Segment, axis: Axis, slack: Distance) {
  require is_between(end, stretch, other, slack)
  claim not exceeds(axis.low(stretch) - axis.high(other), axis, slack)

  // The end is on one of the two and by the other, so there's no more than the slack between them.
  near_point_is_not_out(end, other, axis, slack)
  near_point_is_not_out(end, stretch, Axis { x: -axis.x, y: -axis.y }, slack)
}

// Returns the direction to the point, from the nearest one on the segment.
spec fn way_to(point: Point, segment: Segment) -> Axis {
  (from, to) = (segment.from, segment.to)
  if segment.progress(point) <= 0 {
    Axis { x: point.x - from.x, y: point.y - from.y }
  } else if segment.progress(point) >= segment.length_squared() {
    Axis { x: point.x - to.x, y: point.y - to.y }
  } else if segment.offset(point) > 0 {
    Axis { x: from.y - to.y, y: to.x - from.x }
  } else {
    Axis { x: to.y - from.y, y: from.x - to.x }
  }
}

proof fn far_point_is_out(point: Point, segment: Segment, distance: Distance) {
  require not is_by(point, segment, distance)

  spec axis = way_to(point, segment)
  claim exceeds(axis.position(point) - axis.high(segment), axis, distance)

  (size, difference) =
    (axis.x * axis.x + axis.y * axis.y, axis.position(point) - axis.high(segment))
  if 0 < segment.progress(point) < segment.length_squared() {
    prove size == segment.length_squared()
    prove difference == max(segment.offset(point), -segment.offset(point))
  } else {
    prove difference == size and size > distance * distance
  }
}

proof fn near_point_is_not_out(point: Point, segment: Segment, axis: Axis, distance: Distance) {
  require is_by(point, segment, distance)
  claim not exceeds(axis.position(point) - axis.high(segment), axis, distance)

  (progress, length) = (segment.progress(point), segment.length_squared())
  difference = axis.position(point) - axis.high(segment)
  if progress <= 0 {
    move_does_not_exceed(
      point.x - segment.from.x,
      point.y - segment.from.y,
      1,
      difference,
      axis,
      distance,
    )
  } else if progress >= length {
    move_does_not_exceed(
      point.x - segment.to.x,
      point.y - segment.to.y,
      1,
      difference,
      axis,
      distance,
    )
  } else {
    // The way to the point leads along the segment, and then off it at a right angle by (x, y).
    // Both are scaled by `length`.
    (start, end, offset) =
      (axis.position(segment.from), axis.position(segment.to), segment.offset(point))
    (x, y) = ((segment.from.y - segment.to.y) * offset, (segment.to.x - segment.from.x) * offset)
    prove x * x + y * y == offset * offset * length
    prove (axis.position(point) - start) * length
      == (end - start) * progress + axis.x * x + axis.y * y
    move_does_not_exceed(x, y, length, difference, axis, distance)
  }
}

// The move is (x, y) over the scale.
proof fn move_does_not_exceed(
  x: Int,
  y: Int,
  scale: Int,
  difference: Int,
  axis: Axis,
  distance: Distance,
) {
  require scale > 0, x * x + y * y <= distance * distance * scale * scale
  require difference * scale <= axis.x * x + axis.y * y
  claim not exceeds(difference, axis, distance)

  (along, aside, size) =
    (axis.x * x + axis.y * y, axis.x * y - axis.y * x, axis.x * axis.x + axis.y * axis.y)
  cancel_scale(difference, scale, along, aside, size, x * x + y * y, distance * distance)
}

proof fn cancel_scale(
  difference: Int,
  scale: Int,
  along: Int,
  aside: Int,
  size: Int,
  move: Int,
  limit: Int,
) {
  require scale > 0, size >= 0, difference * scale <= along, move <= limit * scale * scale
  require along * along + aside * aside == size * move
  claim difference <= 0 or difference * difference <= limit * size

  if difference > 0 {
    prove (difference * scale) * (difference * scale) <= along * along
  }
}
