part of walk

// Each corner in the middle of the section is where one of its contacts begins.
proof fn corners_are_known(
  section: Segment,
  contacts: [Contact],
  id: Int,
  limits: Limits,
  ledger: [Entry],
) {
  require is_ready(section, contacts, id, limits, ledger)

  spec corners = contacts.map(contact => contact.other.segment.from)
  claim every entry in ledger {
    if section.is_cut_by(entry.segment.from) { corners.has(entry.segment.from) }
  } by {
    reach.touching_is_near(section, entry.segment, limits)
  }

  claim every corner in corners { has_corner(sections_of(ledger), corner) }
}

proof fn cut_at_every_corner(piece: Segment, section: Segment, corners: [Point], ledger: [Entry]) {
  require is_piece_of(piece, section, corners)
  require has_corner(sections_of(ledger), section.from), has_corner(sections_of(ledger), section.to)
  require every entry in ledger {
    if section.is_cut_by(entry.segment.from) { corners.has(entry.segment.from) }
  }

  require every corner in corners { has_corner(sections_of(ledger), corner) }
  claim is_piece(piece, ledger)

  prove every entry in ledger { not piece.is_cut_by(entry.segment.from) } by {
    cutting.cut_of_stretch(piece, section, entry.segment.from)
  }
}

// Whatever is near a piece is near its section, and is within the window.
proof fn window_is_wide_enough(piece: Segment, section: Segment, other: Segment, limits: Limits) {
  require is_stretch_of(piece, section)
  claim if are_near(piece, other, limits) {
    are_near(section, other, limits)
      and min(section.progress(other.from), section.progress(other.to))
        <= section.progress(piece.to) + section.margin(limits.tolerance)
      and max(section.progress(other.from), section.progress(other.to))
        >= section.progress(piece.from) - section.margin(limits.tolerance)
  }

  stretch_leads_on(piece, section)
  lines.same_direction(section, piece, other.to, other.from)
  if are_near(piece, other, limits) {
    distance = if piece.is_opposed_to(other) { limits.tolerance } else { limits.slack }
    reach.edge_is_within(section, piece, other, distance)
    reach.shadows_are_within(section, piece, other, distance)
  }
}

proof fn window_knows(
  piece: Segment,
  section: Segment,
  nearby: [Contact],
  contacts: [Contact],
  id: Int,
  limits: Limits,
  ledger: [Entry],
) {
  require is_stretch_of(piece, section), knows(contacts, section, id, limits, ledger)
  require every contact in nearby { contacts.has(contact) }
  require every contact in contacts {
    if contact.span(section).1 >= section.progress(piece.from) - section.margin(limits.tolerance)
        and contact.span(section).0
          <= section.progress(piece.to) + section.margin(limits.tolerance) {
      nearby.has(contact)
    }
  }

  claim knows(nearby, piece, id, limits, ledger)

  prove every entry in ledger {
    if not entry.is_of(id) and are_near(piece, entry.segment, limits) {
      any contact in nearby { contact.other.entry() == entry }
    }
  } by {
    window_is_wide_enough(piece, section, entry.segment, limits)
  }
}

proof fn stretch_leads_on(piece: Segment, section: Segment) {
  require is_stretch_of(piece, section)
  claim section.from != section.to
    and 0 <= section.progress(piece.from) < section.progress(piece.to) <= section.length_squared()

  lines.same_order(section, piece.from, piece.to)
}

// A section that covers any of a piece covers all of it, and so is among its contacts.
proof fn all_or_nothing(
  piece: Segment,
  nearby: [Contact],
  id: Int,
  limits: Limits,
  ledger: [Entry],
) {
  require is_piece(piece, ledger),
    has_no_loose_end(ledger),
    knows(nearby, piece, id, limits, ledger)
  claim every stretch: Segment {
    if stretch.from != stretch.to and lies_on(stretch, piece) {
      is_settled(stretch, ledger) == any contact in nearby {
        contact.other.is_retired and lies_on(piece, contact.other.segment)
      }
    }
  } by {
    prove every entry in ledger {
      lies_on(stretch, entry.segment) == lies_on(piece, entry.segment)
    } by {
      stretches.common_stretch_is_shared(stretch, piece, entry.segment)
      stretches.stretch_of_piece(stretch, piece, entry.segment)
    }
  }

  claim every neighbor: Int {
    has_neighbor(id, piece, neighbor, ledger) == any contact in nearby {
      contact.other.parcel == neighbor
        and lies_on(piece, contact.other.segment)
        and piece.is_opposed_to(contact.other.segment)
    }
  }

  prove every entry in ledger {
    piece.shares_stretch_with(entry.segment) == lies_on(piece, entry.segment)
  } by {
    prove not piece.is_cut_by(entry.segment.from) and not piece.is_cut_by(entry.segment.to)
    cutting.uncut_stretch_is_held(piece, entry.segment)
  }

  prove every entry in ledger {
    if lies_on(piece, entry.segment) { are_near(piece, entry.segment, limits) }
  } by {
    reach.touching_is_near(piece, entry.segment, limits)
  }
}

// The neighbors up to a piece's far end are those up to its near end, and its own.
proof fn neighbors_add_up(piece: Segment, section: Segment, id: Int, ledger: [Entry]) {
  require is_stretch_of(piece, section)

  spec earlier = Segment { from: section.from, to: piece.from }
  spec both = Segment { from: section.from, to: piece.to }
  claim every neighbor: Int {
    has_neighbor(id, both, neighbor, ledger)
      == (has_neighbor(id, earlier, neighbor, ledger) or has_neighbor(id, piece, neighbor, ledger))
  }

  stretch_leads_on(piece, section)
  prove every entry in ledger {
    adjoin(both, entry.segment) == (adjoin(earlier, entry.segment) or adjoin(piece, entry.segment))
  } by {
    adjoin_by_progress(section, both, entry.segment)
    adjoin_by_progress(section, earlier, entry.segment)
    adjoin_by_progress(section, piece, entry.segment)
  }
}

proof fn adjoin_by_progress(line: Segment, stretch: Segment, other: Segment) {
  require line.from != line.to, line.offset(stretch.from) == 0, line.offset(stretch.to) == 0
  require line.progress(stretch.from) <= line.progress(stretch.to)
  claim adjoin(stretch, other)
    == (line.offset(other.from) == 0
      and line.offset(other.to) == 0
      and max(line.progress(other.to), line.progress(stretch.from))
        < min(line.progress(other.from), line.progress(stretch.to)))

  lines.same_place(line, stretch.from, stretch.to)
  if stretch.from != stretch.to {
    lines.same_line(line, stretch, other.from)
    lines.same_line(line, stretch, other.to)
    lines.same_direction(line, stretch, other.to, other.from)
    lines.same_direction(line, stretch, stretch.from, other.from)
    lines.same_direction(line, stretch, other.to, stretch.to)
    prove stretch.progress(stretch.from) == 0
      and stretch.progress(stretch.to) == stretch.length_squared() > 0
  }
}

proof fn pieces_add_up(
  piece: Segment,
  section: Segment,
  first: Walk,
  second: Walk,
  third: Walk,
  first_report: Report,
  second_report: Report,
  third_report: Report,
) {
  spec earlier = Segment { from: section.from, to: piece.from }
  spec both = Segment { from: section.from, to: piece.to }

  require is_stretch_of(piece, section), has_corner(sections_of(first.ledger), piece.from)
  require has_followed(earlier, first, second, first_report, second_report)
  require has_followed(piece, second, third, second_report, third_report)

  claim has_followed(both, first, third, first_report, third_report)

  neighbors_add_up(piece, section, first.id, first.ledger)
  stretch_leads_on(piece, section)
  lines.holds_between(section, both, piece.from)
  prove piece.from == section.from or both.is_cut_by(piece.from)
  prove every stretch: Segment {
    if is_uncut(stretch, sections_of(first.ledger)) {
      lies_on(stretch, both) == (lies_on(stretch, earlier) or lies_on(stretch, piece))
        and not (lies_on(stretch, earlier) and lies_on(stretch, piece))
    }
  } by {
    stretches.split_covers_once(stretch, both, piece.from)
  }
}

proof fn undisputed_is_sole(
  piece: Segment,
  nearby: [Contact],
  findings: Findings,
  id: Int,
  limits: Limits,
  ledger: [Entry],
) {
  require piece.from != piece.to, knows(nearby, piece, id, limits, ledger)
  require every neighbor in findings.right { has_neighbor(id, piece, neighbor, ledger) }
  require every contact in nearby {
    if limits.slack == 0 and piece.crosses(contact.other.segment) {
      findings.crossed.has(contact.other.parcel)
    }
  }

  require every contact in nearby {
    if lies_on(piece, contact.other.segment) {
      if piece.is_opposed_to(contact.other.segment) {
        findings.right.has(contact.other.parcel)
      } else {
        findings.left.size > 1
      }
    }
  }

  claim if findings.left.size == 1 and findings.right.size == 1 and findings.crossed.is_empty() {
    is_sole_neighbor(findings.right[0], piece, id, limits.slack, ledger)
  }

  prove every entry in ledger {
    if not entry.is_of(id) and reach.touch(piece, entry.segment) {
      any contact in nearby { contact.other.entry() == entry }
    }
  } by {
    reach.touching_is_near(piece, entry.segment, limits)
  }
}

spec fn faces_contact(
  piece: Segment,
  edge: Segment,
  is_alone: Bool,
  parcel: Int,
  limits: Limits,
  nearby: [Contact],
) -> Bool {
  any contact in nearby {
    contact.other.parcel == parcel
      and is_across(piece, edge, is_alone, contact.other.entry(), limits)
  }
}

// Each parcel on the map that the piece faces across a gap is among its contacts.
proof fn gaps_are_known(
  piece: Segment,
  edge: Segment,
  is_alone: Bool,
  nearby: [Contact],
  id: Int,
  limits: Limits,
  ledger: [Entry],
) {
  require knows(nearby, piece, id, limits, ledger)
  claim every other: Int {
    if other != id {
      faces(piece, edge, is_alone, other, limits, ledger)
        == faces_contact(piece, edge, is_alone, other, limits, nearby)
    }
  }
}

proof fn owners_are_known(
  piece: Segment,
  nearby: [Contact],
  id: Int,
  limits: Limits,
  ledger: [Entry],
) {
  require knows(nearby, piece, id, limits, ledger)
  claim is_only_owner(id, piece, ledger)
    == every contact in nearby { not lies_on(piece, contact.other.segment) }

  prove every entry in ledger {
    if lies_on(piece, entry.segment) { are_near(piece, entry.segment, limits) }
  } by {
    reach.touching_is_near(piece, entry.segment, limits)
  }
}
