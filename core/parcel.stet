// A parcel that's being retired, and how its sections are settled.
//
// Two parcels meet once, as the first of them is retired. It leaves notes of its sections that come
// near the other's, so the one that stays doesn't need its outline again.

part proofs/parcel

import ./contacts { Contact, Enclosure, Note }
import ./disputes { Disputes }
import ./gaps { may_meet }
import ./geometry { Distance, Limits, Segment }
import ./ledger {
  Entry, Ledger, are_entered, are_pieces, entry_of, gains_seams_of, has_neighbor, has_no_loose_end,
  has_seam, has_whole_edges, is_active_seam, is_among, is_settled, retiring, seam_in, sections_of,
}
import ./mates { Mate, add_seams }
import ./notes { Notes }
import ./outline { Outline, Section, segments_of }
import ./partings { is_parted, is_parted_by, seamed_among }
import ./reach { are_near }
import ./report { Report, Retired, Seam, id_list }
import ./seams { match_on_one_line, seam_between, seam_of }
import ./stretches { has_corner, is_clean, is_uncut, lies_on, times_covered }
import ./walk { Walk, is_ready }
import ./whole_edges { is_by }

pub type Parcel {
  pub readonly id: Int,
  pub readonly outline: Outline,
  pub readonly contacts: List<Contact> = [],
  enclosures: List<Enclosure> = [],
}

// It starts with what the retired parcels have left for its sections.
pub fn Parcel.new(id: Int, take outline: Outline, notes: Notes) -> Parcel {
  claim result.id == id and identical(result.outline, old outline)
  claim are_read(result.contacts, result.outline.sections, notes)

  var contacts = List<Contact>(), enclosures = List<Enclosure>()
  contacts.reserve(16)  // Even a plain lot has about this many.
  for own_section, section in outline.sections {
    near = notes.near_to(section.segment)
    spec before = contacts
    for at, note in near {
      invariant contacts.size == before.size + at and before.is_prefix_of(contacts)
      invariant every done in 0..at {
        contacts[before.size + done].own_section == own_section
          and contacts[before.size + done].other.entry() == near[done].entry()
      }

      contacts.push(Contact { own_section, other: note })
    }

    if not section.starts_ring { continue }
    for parcel in notes.parcels_around(section.segment) {
      enclosures.push(Enclosure { own_section, parcel })
    }
  }

  Parcel { id, outline, contacts, enclosures }
}

pub spec fn Parcel.sections(self) -> [Segment] { segments_of(@outline.sections) }
pub spec fn Parcel.has_section(self, entry: Entry) -> Bool { is_among(entry, @outline.sections) }

pub spec fn Parcel.is_in(self, ledger: [Entry]) -> Bool {
  are_entered(@id, @outline.sections, ledger)
}

// The parcel has a note of the entry for each of its own sections that's near it.
pub spec fn Parcel.has_noted(self, entry: Entry, limits: Limits) -> Bool {
  every own_section, section in @outline.sections {
    if are_near(section.segment, entry.segment, limits) { @has_contact(own_section, entry) }
  }
}

spec fn Parcel.has_contact(self, own_section: Size, entry: Entry) -> Bool {
  any contact in @contacts {
    contact.own_section == own_section and contact.other.entry() == entry
  }
}

// The contacts are just the notes for the sections.
pub spec fn are_read(contacts: [Contact], sections: [Section], notes: Notes) -> Bool {
  (every own_section, section in sections {
    every entry: Entry {
      if notes.has(section.segment, entry) {
        any contact in contacts {
          contact.own_section == own_section and contact.other.entry() == entry
        }
      }
    }
  })
    and every contact in contacts {
      sections.get(contact.own_section) is some(section)
        and notes.has(section.segment, contact.other.entry())
    }
}

// The parcel has gained contacts with an active parcel's sections, and is otherwise as it was.
pub spec fn Parcel.only_gained(self, was: Parcel, id: Int, other: Outline) -> Bool {
  @id == was.id
    and identical(@outline, was.outline)
    and (every contact in was.contacts { @contacts.has(contact) })
    and every contact in @contacts {
      was.contacts.has(contact)
        or (contact.other.entry().is_of(id) and is_among(contact.other.entry(), other.sections))
    }
}

pub spec fn Parcel.has_met(self, id: Int, other: Outline, limits: Limits) -> Bool {
  every section in other.sections { @has_noted(entry_of(id, section, false), limits) }
}

// Compares this parcel with one that's still active.
pub fn Parcel.meet(edit self, id: Int, other: Outline, limits: Limits, edit notes: Notes) {
  claim @only_gained(old self, id, other) and @has_met(id, other, limits)
  claim every section: Segment {
    every entry: Entry { notes.has(section, entry) == (old notes).has(section, entry) }
  }

  for own_section in @outline.sections_in(other.bounds) {
    if starts_ring_inside(@outline.sections[own_section], other) {
      @enclosures.push(Enclosure { own_section, parcel: id })
    }
  }

  for other_section in other.sections_in(@outline.bounds) {
    theirs = other.sections[other_section]
    if starts_ring_inside(theirs, @outline) { notes.add_enclosure(theirs.segment, @id) }
  }

  for own_section in @outline.sections_in(other.bounds.grown(limits.tolerance)) {
    invariant every at in 0..@outline.sections.size {
      _rest.remaining().has(at)
        or not @outline.sections[at].segment.bounds().touches(other.bounds.grown(limits.tolerance))
        or is_compared(self, at, id, other, limits)
    }

    ours = @outline.sections[own_section].segment
    for other_section in other.sections_in(ours.bounds().grown(limits.tolerance)) {
      invariant every at in 0..other.sections.size {
        _rest.remaining().has(at)
          or not other.sections[at].segment.bounds().touches(ours.bounds().grown(limits.tolerance))
          or is_noted(self, own_section, id, other, at, limits)
      }

      theirs = other.sections[other_section]
      if not may_meet(ours, theirs.segment, limits) { continue }

      @contacts.push(Contact { own_section, other: Note(id, theirs, is_retired: false) })
    }

    proof section_is_compared(self, own_section, id, other, limits)
  }

  proof all_are_compared(self, id, other, limits)
}

fn starts_ring_inside(section: Section, outline: Outline) -> Bool {
  section.starts_ring and outline.covers_if_nudged(section.segment.from)
}

// The parcel is in the ledger, and has noted each section of every other one there.
pub spec fn Parcel.knows_the_map(self, ledger: [Entry], limits: Limits) -> Bool {
  is_clean(@sections())
    and has_no_loose_end(ledger)
    and has_whole_edges(ledger)
    and @is_in(ledger)
    and (every contact in @contacts {
      ledger.has(contact.other.entry()) and not contact.other.entry().is_of(@id)
    })
    and every entry in ledger {
      if entry.is_of(@id) { @has_section(entry) } else { @has_noted(entry, limits) }
    }
}

pub spec fn Parcel.has_seam_with(self, neighbor: Int, slack: Distance, ledger: [Entry]) -> Bool {
  any section in @outline.sections { has_seam(@id, section.edge, neighbor, slack, ledger) }
}

// The report has gained each stretch of the sections once, unless a retired parcel has it.
pub spec fn gains_pieces_of(
  sections: [Segment],
  was: Report,
  now: Report,
  ledger: [Entry],
) -> Bool {
  every stretch: Segment {
    if is_uncut(stretch, sections_of(ledger)) {
      times_covered(stretch, now.pieces())
        == times_covered(stretch, was.pieces())
          + if is_settled(stretch, ledger) { 0 } else { times_covered(stretch, sections) }
    }
  }
}

// Reports the parcel's neighbors, and each of its pieces and seams that no earlier parcel has
// reported. It has to have met every parcel that's near it.
pub fn Parcel.retire(
  take self,
  limits: Limits,
  edit notes: Notes,
  edit disputes: Disputes,
  edit report: Report,
  ledger: ProofOnly<Ledger>,
) {
  proved require @knows_the_map(ledger, limits) and notes.agree_with(ledger, limits)
  claim notes.agree_with(retiring(ledger, old @id), limits)
  claim report.retired.size == old report.retired.size + 1
    and (old report.retired).is_prefix_of(report.retired)
  claim report.retired[old report.retired.size].id == old @id

  // Each stretch of its outline is reported once, unless a retired parcel has it, in whole pieces.
  claim gains_pieces_of((old self).sections(), old report, report, ledger)
  claim if are_pieces((old report).pieces(), ledger) { are_pieces(report.pieces(), ledger) }
  claim every neighbor: Int {
    report.retired[old report.retired.size].neighbors.has(neighbor)
      == ((any section in (old self).sections() {
        has_neighbor(old @id, section, neighbor, ledger)
      }) or (old self).has_seam_with(neighbor, limits.slack, ledger))
  }

  claim gains_seams_of(old @id, old report.seams, report.seams, limits.slack, ledger)

  @put_in_order()
  proof order_is_harmless(old self, self, ledger, limits)
  @leave_notes(edit notes)
  proof notes_still_agree(self, old notes, notes, ledger, limits)

  mates = @mates(limits.slack)
  proof seams_are_known(self, mates, ledger, limits)
  across_seams = @report_seams(mates, limits, edit report.seams, ledger)

  // The walk comes last, since it shuffles the contacts. It still needs the parcel's disputes.
  across_pieces = @report_pieces(mates, limits, disputes, edit report, ledger)
  disputes.remove_parcel(@id, @outline)
  report.retired.push(Retired { id: @id, neighbors: id_list(across_pieces + across_seams) })
}

// What the parcel knows is listed section by section, in the order of its outline.
spec fn Parcel.is_in_order(self) -> Bool {
  (every later in 0..@contacts.size {
    every earlier in 0..later {
      @contacts[earlier].own_section <= @contacts[later].own_section
    }
  })
    and every later in 0..@enclosures.size {
      every earlier in 0..later {
        @enclosures[earlier].own_section <= @enclosures[later].own_section
      }
    }
}

fn Parcel.put_in_order(edit self) {
  claim @is_in_order() and is_permutation(@contacts, old @contacts)

  @contacts.sort_by_int(contact => contact.own_section)
  @enclosures.sort_by_int(enclosure => enclosure.own_section)
}

// Leaves a note of each of its sections with the active ones that are near it, and drops the notes
// that only it needed.
fn Parcel.leave_notes(self, edit notes: Notes) {
  proved require @is_in_order()  // Otherwise a note may be kept twice.
  claim have_been_left(@id, @outline.sections, @contacts, old notes, notes)

  own_notes = @outline.sections.map(section => Note(@id, section, is_retired: true))

  // A section that an active parcel has too keeps its notes.
  var is_kept = List.filled(@outline.sections.size, false)
  for at, contact in @contacts {
    invariant is_kept.size == @outline.sections.size and every index in 0..is_kept.size {
      is_kept[index] == is_shared(index, @outline.sections, @contacts[..at])
    }

    invariant every key: Segment {
      every entry: Entry {
        notes.has(key, entry)
          == ((old notes).has(key, entry)
            or is_left_for(key, entry, @id, @outline.sections, @contacts[..at]))
      }
    }

    if contact.other.is_retired { continue }

    ours = own_notes[contact.own_section]
    notes.add(contact.other.segment, ours)
    if contact.other.segment == ours.segment { is_kept[contact.own_section] = true }
  }

  spec gained = notes
  for at, section in @outline.sections {
    invariant every key: Segment {
      every entry: Entry {
        notes.has(key, entry)
          == (gained.has(key, entry) and not is_dropped(key, at, @outline.sections, @contacts))
      }
    }

    if not is_kept[at] { notes.forget(section.segment) }
  }
}

// Returns each pair of edges that match once, in the order of our own. It leaves out an edge that
// shares all of ours, since that has no seam, and leaves no piece there with just one owner.
fn Parcel.mates(self, slack: Distance) -> List<Mate> {
  proved require @is_in_order()
  claim have_seams_of(result, @outline.sections, @contacts, slack)

  proof no_seams_without_slack(@outline.sections, @contacts)
  if slack == 0 { return [] }

  var mates = Set<Mate>()  // An edge that's cut is in several contacts.
  for at, contact in @contacts {
    invariant every mate: Mate {
      (mates.has(mate) and mate.seam is not none)
        == any earlier in @contacts[..at] { gives_seam(earlier, mate, @outline.sections, slack) }
    }

    (own_edge, edge) = (@outline.sections[contact.own_section].edge, contact.other.edge())
    proof seams.none_unless_apart(own_edge, edge, slack)
    if not own_edge.is_opposed_to(edge) { continue }
    if edge.holds(own_edge.from) and edge.holds(own_edge.to) { continue }

    seam = seam_between(own_edge, edge, slack)
    if seam is none and not match_on_one_line(own_edge, edge, slack) { continue }

    mates.add(Mate {
      own_edge,
      parcel: contact.other.parcel,
      edge,
      seam,
      is_retired: contact.other.is_retired,
    })
  }

  mates.keys()
}

// Adds the seams that no earlier parcel has reported, and returns all who have a seam with it.
fn Parcel.report_seams(
  self,
  mates: [Mate],
  limits: Limits,
  edit seams: List<Seam>,
  ledger: ProofOnly<Ledger>,
) -> List<Int> {
  proved require @knows_the_map(ledger, limits)
    and have_every_seam(mates, self, limits.slack, ledger)
  claim gains_seams_of(@id, old seams, seams, limits.slack, ledger)
  claim every neighbor: Int {
    result.has(neighbor) == @has_seam_with(neighbor, limits.slack, ledger)
  }

  seamed = seamed_among(mates, @id, @contacts, limits.slack)
  proof partings_are_known(self, mates, seamed, ledger, limits)
  proof seams_are_right(self, mates, seamed, ledger, limits.slack)
  add_seams(@id, seamed, edit seams)
  seamed.map(mate => mate.parcel)
}

// Walks around the outline, and adds the pieces that no earlier parcel has reported. Returns all
// who are on the other side of one of its pieces.
fn Parcel.report_pieces(
  edit self,
  take mates: List<Mate>,
  limits: Limits,
  disputes: Disputes,
  edit report: Report,
  ledger: ProofOnly<Ledger>,
) -> List<Int> {
  proved require @knows_the_map(ledger, limits) and @is_in_order()
  spec sections = (old self).sections()
  claim gains_pieces_of(sections, old report, report, ledger)
  claim if are_pieces((old report).pieces(), ledger) { are_pieces(report.pieces(), ledger) }
  claim report.retired == old report.retired and report.seams == old report.seams
  claim every neighbor: Int {
    result.has(neighbor) == any section in sections { has_neighbor(@id, section, neighbor, ledger) }
  }

  spec sorted = @contacts
  var walk = Walk(@id, limits, mates, ledger), end = 0
  for index, section in @outline.sections {
    invariant every at in end..sorted.size {
      @contacts[at] == sorted[at] and sorted[at].own_section >= index
    }

    invariant every at in 0..end { sorted[at].own_section < index }
    invariant gains_pieces_of(sections[..index], old report, report, ledger)
    invariant every neighbor: Int {
      walk.neighbors.has(neighbor)
        == any earlier in sections[..index] { has_neighbor(@id, earlier, neighbor, ledger) }
    }

    if section.starts_ring { walk.start_ring(@enclosures_at(index)) }
    if section.starts_edge() { walk.start_edge(section.edge) }

    start = end
    while @contacts.get(end)?.own_section == index { end += 1 }
    proof section_is_ready(old self, index, start, end, ledger, limits)
    prove sections[..index + 1] == sections[..index] + [section.segment]
    walk.follow_section(
      section.segment,
      section.edge,
      edit @contacts[start..end],
      disputes,
      edit report,
    )
  }

  walk.into_neighbors()
}

fn Parcel.enclosures_at(self, own_section: Size) -> [Enclosure] {
  start = @enclosures.partition_point(enclosure => enclosure.own_section < own_section)
  end = @enclosures.partition_point(enclosure => enclosure.own_section <= own_section)
  @enclosures[start..end]
}
