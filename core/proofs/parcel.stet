part of parcel

spec fn is_noted(
  a: Parcel,
  a_section: Size,
  id: Int,
  b: Outline,
  b_section: Size,
  limits: Limits,
) -> Bool {
  ours = a.outline.sections.get(a_section) else return true
  theirs = b.sections.get(b_section) else return true
  not are_near(ours.segment, theirs.segment, limits)
    or a.has_contact(a_section, entry_of(id, theirs, false))
}

spec fn is_compared(a: Parcel, a_section: Size, id: Int, b: Outline, limits: Limits) -> Bool {
  every b_section in 0..b.sections.size { is_noted(a, a_section, id, b, b_section, limits) }
}

// The sections that a search passes over aren't near.
proof fn section_is_compared(a: Parcel, a_section: Size, id: Int, b: Outline, limits: Limits) {
  require a_section < a.outline.sections.size

  spec ours = a.outline.sections[a_section].segment

  require every at in 0..b.sections.size {
    not b.sections[at].segment.bounds().touches(ours.bounds().grown(limits.tolerance))
      or is_noted(a, a_section, id, b, at, limits)
  }

  claim is_compared(a, a_section, id, b, limits)

  prove every at in 0..b.sections.size { is_noted(a, a_section, id, b, at, limits) } by {
    reach.near_bounds_touch(ours, b.sections[at].segment, limits)
  }
}

proof fn all_are_compared(a: Parcel, id: Int, b: Outline, limits: Limits) {
  require every at in 0..a.outline.sections.size {
    not a.outline.sections[at].segment.bounds().touches(b.bounds.grown(limits.tolerance))
      or is_compared(a, at, id, b, limits)
  }

  claim a.has_met(id, b, limits)

  prove every i in 0..a.outline.sections.size {
    every j in 0..b.sections.size { is_noted(a, i, id, b, j, limits) }
  } by {
    reach.near_bounds_touch(a.outline.sections[i].segment, b.sections[j].segment, limits)
  }
}

// Parcels whose bounds are out of reach of each other have nothing to note.
pub proof fn far_parcels_have_met(a: Parcel, id: Int, b: Outline, limits: Limits) {
  claim if not b.bounds.touches(a.outline.bounds.grown(limits.tolerance)) {
    a.has_met(id, b, limits)
  }

  if not b.bounds.touches(a.outline.bounds.grown(limits.tolerance)) {
    all_are_compared(a, id, b, limits)
  }
}

// One of the contacts is the active section, and is near the owner's section that the entry
// retires.
spec fn is_left_for(
  active: Segment,
  entry: Entry,
  owner: Int,
  sections: [Section],
  contacts: [Contact],
) -> Bool {
  any contact in contacts {
    not contact.other.is_retired
      and contact.other.segment == active
      and sections.get(contact.own_section) is some(section)
      and entry == entry_of(owner, section, true)
  }
}

// One of the contacts shows that an active parcel has the section at this index too.
spec fn is_shared(index: Int, sections: [Section], contacts: [Contact]) -> Bool {
  any contact in contacts {
    not contact.other.is_retired
      and contact.own_section == index
      and sections.get(index)?.segment == contact.other.segment
  }
}

// It's one of the first few sections, and no active parcel has it too.
spec fn is_dropped(key: Segment, count: Int, sections: [Section], contacts: [Contact]) -> Bool {
  any index, section in sections {
    index < count and section.segment == key and not is_shared(index, sections, contacts)
  }
}

spec fn have_been_left(
  owner: Int,
  sections: [Section],
  contacts: [Contact],
  was: Notes,
  now: Notes,
) -> Bool {
  every key: Segment {
    every entry: Entry {
      now.has(key, entry)
        == ((was.has(key, entry) or is_left_for(key, entry, owner, sections, contacts))
          and not is_dropped(key, sections.size, sections, contacts))
    }
  }
}

proof fn order_is_harmless(was: Parcel, now: Parcel, ledger: [Entry], limits: Limits) {
  require was.knows_the_map(ledger, limits), is_permutation(now.contacts, was.contacts)
  require now.id == was.id, identical(now.outline, was.outline)
  claim now.knows_the_map(ledger, limits)
}

proof fn notes_still_agree(
  parcel: Parcel,
  was: Notes,
  now: Notes,
  ledger: [Entry],
  limits: Limits,
) {
  spec sections = parcel.outline.sections
  spec after = retiring(ledger, parcel.id)

  require parcel.knows_the_map(ledger, limits)
  require was.agree_with(ledger, limits),
    have_been_left(parcel.id, sections, parcel.contacts, was, now)

  claim now.agree_with(after, limits)

  prove every entry in ledger {
    after.has(Entry { ..entry, is_retired: entry.is_retired or entry.parcel == parcel.id })
  }

  // A section that still has notes is another active parcel's.
  prove every key: Segment {
    every entry: Entry {
      if now.has(key, entry) {
        any active in ledger {
          not active.is_retired and active.parcel != parcel.id and active.segment == key
        }
      }
    }
  } by {
    prove (any contact in parcel.contacts {
      not contact.other.is_retired and contact.other.segment == key
    }) or (was.has(key, entry) and every section in sections { section.segment != key })
  }

  // A section that stays keeps its notes, even if the parcel has that section too.
  prove every active in ledger {
    every at, section in sections {
      if not active.is_retired
          and active.parcel != parcel.id
          and section.segment == active.segment {
        is_shared(at, sections, parcel.contacts)
      }
    }
  } by {
    reach.touching_is_near(section.segment, active.segment, limits)
    prove parcel.has_contact(at, active)
  }

  prove every active in ledger {
    every at, section in sections {
      if not active.is_retired
          and active.parcel != parcel.id
          and are_near(active.segment, section.segment, limits) {
        is_left_for(
          active.segment,
          entry_of(parcel.id, section, true),
          parcel.id,
          sections,
          parcel.contacts,
        )
      }
    }
  } by {
    reach.near_bounds_touch(section.segment, active.segment, limits)
    prove parcel.has_contact(at, active)
  }

  prove every key: Segment {
    every entry: Entry {
      if now.has(key, entry) { entry.is_retired and after.has(entry) }
    }
  } by {
    if not was.has(key, entry) {
      prove ledger.has(Entry { ..entry, is_retired: false }) and entry.parcel == parcel.id
    }
  }

  prove every i in 0..ledger.size {
    every j in 0..ledger.size {
      if not after[i].is_retired
          and after[j].is_retired
          and are_near(after[i].segment, after[j].segment, limits) {
        now.has(after[i].segment, after[j])
      }
    }
  } by {
    (active, entry) = (ledger[i], ledger[j])
    if not after[i].is_retired
        and after[j].is_retired
        and are_near(active.segment, entry.segment, limits) {
      prove not is_dropped(active.segment, sections.size, sections, parcel.contacts)
      if entry.is_retired {
        prove was.has(active.segment, entry)
      } else {
        prove parcel.has_section(entry)
        prove is_left_for(active.segment, after[j], parcel.id, sections, parcel.contacts)
      }
    }
  }
}

proof fn section_is_ready(
  parcel: Parcel,
  index: Size,
  start: Int,
  end: Int,
  ledger: [Entry],
  limits: Limits,
) {
  require parcel.knows_the_map(ledger, limits), index < parcel.outline.sections.size
  require 0 <= start <= end <= parcel.contacts.size
  require every at in 0..parcel.contacts.size {
    (parcel.contacts[at].own_section == index) == (start <= at < end)
  }

  spec section = parcel.outline.sections[index].segment
  claim is_ready(section, parcel.contacts[start..end], parcel.id, limits, ledger)

  prove parcel.sections().has(section)

  prove every entry in ledger {
    if not entry.is_of(parcel.id) and are_near(section, entry.segment, limits) {
      parcel.has_contact(index, entry)
    }
  }
}

spec fn gives_seam(contact: Contact, mate: Mate, sections: [Section], slack: Distance) -> Bool {
  sections.get(contact.own_section) is some(section)
    and is_mate_with_seam(section, contact.other.entry(), mate, slack)
}

spec fn is_mate_with_seam(section: Section, entry: Entry, mate: Mate, slack: Distance) -> Bool {
  mate.own_edge == section.edge
    and mate.parcel == entry.parcel
    and mate.edge == entry.edge
    and mate.is_retired == entry.is_retired
    and mate.seam is not none
    and seam_of(section.edge, entry.edge, slack) == mate.seam
}

// The mates that have a seam are just the contacts' edges that give one with the parcel's.
spec fn have_seams_of(
  mates: [Mate],
  sections: [Section],
  contacts: [Contact],
  slack: Distance,
) -> Bool {
  every mate: Mate {
    (mates.has(mate) and mate.seam is not none)
      == any contact in contacts { gives_seam(contact, mate, sections, slack) }
  }
}

proof fn no_seams_without_slack(sections: [Section], contacts: [Contact]) {
  claim have_seams_of([], sections, contacts, 0)

  prove every section in sections {
    every contact in contacts { seam_of(section.edge, contact.other.edge(), 0) is none }
  } by {
    seams.none_without_slack(section.edge, contact.other.edge())
  }
}

// The mates that have a seam are just the edges on the whole map that give one with the parcel's.
spec fn have_every_seam(mates: [Mate], parcel: Parcel, slack: Distance, ledger: [Entry]) -> Bool {
  opaque
  every mate: Mate {
    (mates.has(mate) and mate.seam is not none) == any section in parcel.outline.sections {
      any entry in ledger {
        not entry.is_of(parcel.id) and is_mate_with_seam(section, entry, mate, slack)
      }
    }
  }
}

// If two edges match, some section of one is near some section of the other.
proof fn sections_are_near(ours: Entry, theirs: Entry, ledger: [Entry], limits: Limits) {
  require has_whole_edges(ledger), ledger.has(ours), ledger.has(theirs)
  require seam_of(ours.edge, theirs.edge, limits.slack) is not none
  claim any a in ledger {
    ours.shares_edge_with(a) and any b in ledger {
      theirs.shares_edge_with(b) and are_near(a.segment, b.segment, limits)
    }
  }

  seams.seam_is_at_corners(ours.edge, theirs.edge, limits.slack)
  prove ours.is_whole_in(ledger) and theirs.is_whole_in(ledger)
  prove every a in ledger {
    every b in ledger {
      if is_by(a.segment.from, b.segment, limits.slack)
          or is_by(b.segment.to, a.segment, limits.slack) {
        are_near(a.segment, b.segment, limits)
      }
    }
  } by {
    whole_edges.corner_is_near(a.segment, b.segment, limits)
  }
}

proof fn seams_are_known(parcel: Parcel, mates: [Mate], ledger: [Entry], limits: Limits) {
  require parcel.knows_the_map(ledger, limits)
  require have_seams_of(mates, parcel.outline.sections, parcel.contacts, limits.slack)
  claim have_every_seam(mates, parcel, limits.slack, ledger)

  prove every mate: Mate {
    every section in parcel.outline.sections {
      every entry in ledger {
        if not entry.is_of(parcel.id) and is_mate_with_seam(section, entry, mate, limits.slack) {
          mates.has(mate)
        }
      }
    }
  } by {
    seam_is_noted(parcel, section, entry, mate, ledger, limits)
  }
}

proof fn seam_is_noted(
  parcel: Parcel,
  section: Section,
  entry: Entry,
  mate: Mate,
  ledger: [Entry],
  limits: Limits,
) {
  require parcel.knows_the_map(ledger, limits),
    parcel.outline.sections.has(section),
    ledger.has(entry)
  require not entry.is_of(parcel.id), is_mate_with_seam(section, entry, mate, limits.slack)
  claim any contact in parcel.contacts {
    gives_seam(contact, mate, parcel.outline.sections, limits.slack)
  }

  ours = entry_of(parcel.id, section, false)
  sections_are_near(ours, entry, ledger, limits)
  prove any own in parcel.outline.sections {
    own.edge == section.edge and any part in ledger {
      entry.shares_edge_with(part) and are_near(own.segment, part.segment, limits)
    }
  }

  prove every at, own in parcel.outline.sections {
    every part in ledger {
      if own.edge == section.edge
          and entry.shares_edge_with(part)
          and are_near(own.segment, part.segment, limits) {
        parcel.has_contact(at, part)
      }
    }
  }
}

spec fn are_seamed(seamed: [Mate], mates: [Mate], owner: Int, ledger: [Entry]) -> Bool {
  every mate: Mate {
    seamed.has(mate)
      == (mates.has(mate)
        and mate.seam is some(seam)
        and not is_parted(seam, owner, mate.own_edge, mate.parcel, mate.edge, ledger))
  }
}

// The parcel knows of every third one that parts it from a mate.
proof fn partings_are_known(
  parcel: Parcel,
  mates: [Mate],
  seamed: [Mate],
  ledger: [Entry],
  limits: Limits,
) {
  require parcel.knows_the_map(ledger, limits)
  require have_every_seam(mates, parcel, limits.slack, ledger)
  require every mate: Mate {
    seamed.has(mate)
      == (mates.has(mate)
        and mate.seam is some(seam)
        and not is_parted_by(parcel.contacts, seam, parcel.id, mate, limits.slack))
  }

  claim are_seamed(seamed, mates, parcel.id, ledger)

  prove every part in ledger {
    every entry in ledger {
      if part.is_of(parcel.id)
          and entry.parcel != parcel.id
          and are_near(part.segment, entry.segment, limits) {
        any contact in parcel.contacts { contact.other.entry() == entry }
      }
    }
  } by {
    prove parcel.has_section(part) and parcel.has_noted(entry, limits)
  }

  prove every mate in mates {
    every section in parcel.outline.sections {
      if mate.seam is some(seam) and section.edge == mate.own_edge {
        is_parted_by(parcel.contacts, seam, parcel.id, mate, limits.slack)
          == is_parted(seam, parcel.id, mate.own_edge, mate.parcel, mate.edge, ledger)
      }
    }
  } by {
    if mate.seam is some(found) and section.edge == mate.own_edge {
      partings.contacts_are_enough(
        parcel.contacts,
        found,
        entry_of(parcel.id, section, false),
        mate,
        ledger,
        limits,
      )
    }
  }
}

proof fn seams_are_right(
  parcel: Parcel,
  mates: [Mate],
  seamed: [Mate],
  ledger: [Entry],
  slack: Distance,
) {
  require are_seamed(seamed, mates, parcel.id, ledger)
  require have_every_seam(mates, parcel, slack, ledger), parcel.is_in(ledger)
  require every entry in ledger {
    if entry.is_of(parcel.id) { parcel.has_section(entry) }
  }

  claim every neighbor: Int {
    parcel.has_seam_with(neighbor, slack, ledger) == any mate in seamed { mate.parcel == neighbor }
  }

  claim every seam: Seam {
    ((seam.left == parcel.id or seam.right == parcel.id) and is_active_seam(seam, slack, ledger))
      == any mate in seamed { not mate.is_retired and mate.reported(parcel.id) == seam }
  }

  prove every section in parcel.outline.sections {
    every entry in ledger {
      seam_in(ledger, entry.parcel, entry.edge, entry_of(parcel.id, section, false), slack)
          == seam_in(ledger, parcel.id, section.edge, entry, slack).map(seam => seam.reversed())
        and if seam_in(ledger, parcel.id, section.edge, entry, slack) is some(seam) {
          seam.from != seam.to
            and (entry.is_of(parcel.id) or seamed.has(Mate {
              own_edge: section.edge,
              parcel: entry.parcel,
              edge: entry.edge,
              seam,
              is_retired: entry.is_retired,
            }))
        }
    }
  } by {
    seams.seam_is_mutual(section.edge, entry.edge, slack)
    if seam_of(section.edge, entry.edge, slack) is some(found) {
      partings.parting_is_mutual(found, parcel.id, section.edge, entry.parcel, entry.edge, ledger)
    }
  }
}
