// Walks around a retiring parcel's outline, and finds out what's on and around each piece.

part proofs/walk

import ./contacts { Contact, Enclosure }
import ./cutting { avoids, cut, is_piece_of, is_stretch_of }
import ./disputes { Disputes }
import ./gaps { is_gap_between }
import ./geometry { Distance, Limits, Point, Segment }
import ./grazing { grazed_among }
import ./ledger {
  Entry, Ledger, adjoin, are_pieces, has_neighbor, has_no_loose_end, is_piece, is_settled,
  sections_of,
}
import ./lines
import ./mates { Mate, MateWindow, rounded_against }
import ./reach { are_near }
import ./report { Findings, Report, id_list }
import ./seams { seam_between, seam_of }
import ./stretches { has_corner, is_uncut, lies_on, times_covered }

// The contacts are sections of other parcels, and include each one on the map that's near this
// section.
pub spec fn knows(
  contacts: [Contact],
  section: Segment,
  id: Int,
  limits: Limits,
  ledger: [Entry],
) -> Bool {
  (every contact in contacts {
    ledger.has(contact.other.entry()) and not contact.other.entry().is_of(id)
  })
    and every entry in ledger {
      if not entry.is_of(id) and are_near(section, entry.segment, limits) {
        any contact in contacts { contact.other.entry() == entry }
      }
    }
}

// The contacts are all that the walk needs in order to follow the section.
pub spec fn is_ready(
  section: Segment,
  contacts: [Contact],
  id: Int,
  limits: Limits,
  ledger: [Entry],
) -> Bool {
  section.from != section.to
    and has_corner(sections_of(ledger), section.from)
    and has_corner(sections_of(ledger), section.to)
    and has_no_loose_end(ledger)
    and (every entry in ledger {
      if entry.is_of(id) { not section.is_cut_by(entry.segment.from) }
    })
    and knows(contacts, section, id, limits, ledger)
}

pub type Walk {
  pub readonly id: Int,
  pub readonly limits: Limits,
  pub readonly ledger: ProofOnly<Ledger>,
  pub readonly neighbors: List<Int> = [],
  inside: Set<Int> = Set(),  // The parcels that the walker, who is nudged, is now inside.
  mates: MateWindow,

  // These are about the current piece, and are only kept so that their memory is reused.
  findings: Findings = Findings {},
  passed_later: List<Int> = [],
}

pub fn Walk.new(
  id: Int,
  limits: Limits,
  take mates: List<Mate>,
  ledger: ProofOnly<Ledger>,
) -> Walk {
  Walk { id, limits, ledger, mates: MateWindow(mates) }
}

pub fn Walk.start_ring(edit self, enclosures: [Enclosure]) {
  @inside.clear()
  for enclosure in enclosures { @inside.add(enclosure.parcel) }
}

pub fn Walk.start_edge(edit self, edge: Segment) { @mates.start_edge(edge) }
pub fn Walk.into_neighbors(take self) -> List<Int> { @neighbors }

// The walk has reported each stretch of the section that no retired parcel has, once and in whole
// pieces, and has found just the neighbors that the section has.
pub spec fn has_followed(
  section: Segment,
  was: Walk,
  now: Walk,
  old_report: Report,
  report: Report,
) -> Bool {
  now.id == was.id
    and now.limits == was.limits
    and now.ledger == was.ledger
    and report.retired == old_report.retired
    and report.seams == old_report.seams
    and (every stretch: Segment {
      if is_uncut(stretch, sections_of(was.ledger)) {
        times_covered(stretch, report.pieces())
          == times_covered(stretch, old_report.pieces())
            + if lies_on(stretch, section) and not is_settled(stretch, was.ledger) { 1 } else { 0 }
      }
    })
    and (if are_pieces(old_report.pieces(), was.ledger) { are_pieces(report.pieces(), was.ledger) })
    and every id: Int {
      now.neighbors.has(id)
        == (was.neighbors.has(id) or has_neighbor(was.id, section, id, was.ledger))
    }
}

pub fn Walk.follow_section(
  edit self,
  section: Segment,
  edge: Segment,
  edit contacts: [Contact],
  disputes: Disputes,
  edit report: Report,
) {
  proved require is_ready(section, contacts, @id, @limits, @ledger)
  claim has_followed(section, old self, self, old report, report)

  if not contacts.any(contact => section.is_cut_by(contact.other.segment.from)) {
    proof corners_are_known(section, contacts, @id, @limits, @ledger)
    return @follow_piece(section, section, edge, contacts, disputes, edit report)
  }

  // A road's section can have thousands of contacts, so each piece only gets those that are beside
  // it, or within the tolerance of being so.
  margin = section.margin(@limits.tolerance)
  contacts.sort_by(contact => contact.span(section).0)
  corners = contacts.map(contact => contact.other.segment.from)
  proof corners_are_known(section, contacts, @id, @limits, @ledger)
  pieces = cut(section, corners)
  var nearby = List<Contact>(), next = 0
  spec var reached = section.from
  for at, piece in pieces {
    invariant reached == if at == 0 { section.from } else { pieces[at - 1].to }
    invariant every contact in nearby { contacts.has(contact) }
    invariant every contact in contacts[..next] {
      if contact.span(section).1 >= section.progress(reached) - margin { nearby.has(contact) }
    }

    invariant has_followed(
      Segment { from: section.from, to: reached },
      old self,
      self,
      old report,
      report,
    )

    prove reached == piece.from
    proof stretch_leads_on(piece, section)
    (low, high) = (section.progress(piece.from) - margin, section.progress(piece.to) + margin)
    drop_behind(edit nearby, section, low)
    while next < contacts.size and contacts[next].span(section).0 <= high {
      invariant every contact in contacts[..next] {
        if contact.span(section).1 >= low { nearby.has(contact) }
      }

      nearby.push(contacts[next])
      next += 1
    }

    prove every later in next..contacts.size { contacts[later].span(section).0 > high }
    proof window_knows(piece, section, nearby, contacts, @id, @limits, @ledger)
    proof cut_at_every_corner(piece, section, corners, @ledger)
    spec walk_before = self
    spec report_before = report
    @follow_piece(piece, section, edge, nearby, disputes, edit report)
    proof pieces_add_up(
      piece,
      section,
      old self,
      walk_before,
      self,
      old report,
      report_before,
      report,
    )
    spec reached = piece.to
  }
}

// Drops the contacts whose shadows end before the given progress along the section. With `retain`,
// the build reports the whole walk as less optimized.
fn drop_behind(edit contacts: List<Contact>, section: Segment, low: i128) {
  claim every contact in contacts { (old contacts).has(contact) }
  claim every contact in old contacts {
    if contact.span(section).1 >= low { contacts.has(contact) }
  }

  var at: Size = 0
  while at < contacts.size {
    if contacts[at].span(section).1 >= low { at += 1 } else { _ = contacts.swap_remove(at) }
  }
}

// The neighbor has the other side of the owner's piece, and no third parcel has it. None crosses it
// either, unless there's slack to graze by.
spec fn is_sole_neighbor(
  neighbor: Int,
  piece: Segment,
  owner: Int,
  slack: Distance,
  ledger: [Entry],
) -> Bool {
  has_neighbor(owner, piece, neighbor, ledger) and every entry in ledger {
    entry.is_of(owner)
      or ((slack > 0 or not piece.crosses(entry.segment))
        and if lies_on(piece, entry.segment) {
          entry.parcel == neighbor and piece.is_opposed_to(entry.segment)
        })
  }
}

spec fn is_only_owner(owner: Int, piece: Segment, ledger: [Entry]) -> Bool {
  every entry in ledger { entry.is_of(owner) or not lies_on(piece, entry.segment) }
}

// The entry is across a gap from the piece. If the piece has one owner, that doesn't count where
// the rule for seams puts the way between their edges down to rounding.
spec fn is_across(
  piece: Segment,
  edge: Segment,
  is_alone: Bool,
  entry: Entry,
  limits: Limits,
) -> Bool {
  is_gap_between(piece, entry.segment, limits.tolerance, limits.slack)
    and not (is_alone and seam_of(edge, entry.edge, limits.slack) is not none)
}

spec fn faces(
  piece: Segment,
  edge: Segment,
  is_alone: Bool,
  parcel: Int,
  limits: Limits,
  ledger: [Entry],
) -> Bool {
  any entry in ledger {
    entry.parcel == parcel and is_across(piece, edge, is_alone, entry, limits)
  }
}

fn Walk.follow_piece(
  edit self,
  piece: Segment,
  section: Segment,
  edge: Segment,
  nearby: [Contact],
  disputes: Disputes,
  edit report: Report,
) {
  // The piece is cut as the whole map would cut it, and nothing that's near it has been lost.
  proved require is_piece(piece, @ledger) and knows(nearby, piece, @id, @limits, @ledger)
  proved require has_no_loose_end(@ledger)
  claim has_followed(piece, old self, self, old report, report)

  // It finds a neighbor exactly where two different points of the piece, its ends, are on a section
  // that runs the other way. One common corner is never enough.
  claim every id: Int {
    @neighbors.has(id)
      == ((old @neighbors).has(id) or any contact in nearby {
        contact.other.parcel == id
          and piece.from != piece.to
          and contact.other.segment.holds(piece.from)
          and contact.other.segment.holds(piece.to)
          and piece.is_opposed_to(contact.other.segment)
      })
  }

  // It reports the piece once, unless a retired parcel that has it has done so.
  spec was_reported = any contact in nearby {
    contact.other.is_retired
      and contact.other.segment.holds(piece.from)
      and contact.other.segment.holds(piece.to)
  }

  claim report.boundaries.size + report.conflicts.size
    == old (report.boundaries.size + report.conflicts.size) + if was_reported { 0 } else { 1 }

  claim every added in report.boundaries[old report.boundaries.size..] {
    added.piece == piece or added.piece == piece.reversed()
  }

  claim every added in report.conflicts[old report.conflicts.size..] {
    added.piece == piece or added.piece == piece.reversed()
  }

  // If it's a boundary, it has the right parcel on each side, and with no slack, nothing crosses
  // it.
  claim every added in report.boundaries[old report.boundaries.size..] {
    if added.piece == piece {
      added.left == @id and is_sole_neighbor(added.right, piece, @id, @limits.slack, @ledger)
    } else {
      added.right == @id and is_sole_neighbor(added.left, piece, @id, @limits.slack, @ledger)
    }
  }

  // If it's open on one side, it names just the other parcels that it faces across a gap, whatever
  // else is wrong with it. Rounding faces nobody, but that needs slack and a piece with one owner.
  spec is_alone = is_only_owner(old @id, piece, old @ledger)
  claim every added in report.conflicts[old report.conflicts.size..] {
    if added.kind is :rounding { @limits.slack > 0 and is_alone }
  }

  claim every added in report.conflicts[old report.conflicts.size..] {
    every id: Int {
      added.facing.has(id)
        == (added.is_open()
          and added.kind is not :rounding
          and not added.has_owner(id)
          and faces(piece, edge, is_alone, id, @limits, @ledger))
    }
  }

  proof all_or_nothing(piece, nearby, @id, @limits, @ledger)
  is_reported = find_owners(piece, @id, nearby, edit @findings)
  proof owners_are_known(piece, nearby, @id, @limits, @ledger)
  @neighbors.extend(@findings.right)
  @pass_edges(piece, nearby)
  if is_reported { return }

  if @limits.slack > 0 { @allow_for_slack(piece, section, nearby, disputes) }
  if @findings.right.is_empty() and @findings.rounding.is_empty() {
    proof gaps_are_known(piece, edge, @findings.left.size == 1, nearby, @id, @limits, @ledger)
    find_gaps(piece, edge, nearby, @findings.left, @limits, edit @findings.facing)
  }

  proof undisputed_is_sole(piece, nearby, @findings, @id, @limits, @ledger)
  report.add(piece, @findings)
}

// Starts the piece's findings with who is on each side of it. All who have the piece cut it alike,
// so the first of them to retire reports it for all. Returns true if that has happened.
fn find_owners(piece: Segment, id: Int, nearby: [Contact], edit findings: Findings) -> Bool {
  claim result == any contact in nearby {
    contact.other.is_retired and lies_on(piece, contact.other.segment)
  }

  claim findings.left.size > 0 and findings.left[0] == id
  claim (findings.left.size > 1) == any contact in nearby {
    lies_on(piece, contact.other.segment) and not piece.is_opposed_to(contact.other.segment)
  }

  claim every parcel: Int {
    findings.right.has(parcel) == any contact in nearby {
      contact.other.parcel == parcel
        and lies_on(piece, contact.other.segment)
        and piece.is_opposed_to(contact.other.segment)
    }
  }

  claim findings.facing.is_empty() and findings.rounding.is_empty()

  findings.clear()
  findings.left.push(id)
  var is_reported = false
  for contact in nearby {
    if not contact.other.segment.holds(piece.from) or not contact.other.segment.holds(piece.to) {
      continue
    }

    if contact.other.is_retired { is_reported = true }
    edit owners = if piece.is_opposed_to(contact.other.segment) {
      findings.right
    } else {
      findings.left
    }

    owners.push(contact.other.parcel)
  }

  is_reported
}

// Finds out how much of what's wrong with the piece can be put down to rounding.
fn Walk.allow_for_slack(
  edit self,
  piece: Segment,
  section: Segment,
  nearby: [Contact],
  disputes: Disputes,
) {
  proved require @findings.rounding.is_empty()
  claim if not @findings.rounding.is_empty() {
    @findings.has_one_owner() and not @findings.is_on_other_land()
  }

  @mates.move_to(piece, @limits.slack)
  mates = if @findings.has_one_owner() { @mates.nearby[..] } else { [] }
  if @findings.is_on_other_land() {
    var entered = id_list(@findings.crossed + @findings.inside)
    disputes.keep_undisputed(edit entered, piece, section, nearby)
    grazed = grazed_among(entered, piece, nearby, mates, @limits.slack)
    @findings.crossed.retain(parcel => not grazed.has(parcel))
    @findings.inside.retain(parcel => not grazed.has(parcel))
  }

  if not @findings.is_on_other_land() {
    @findings.rounding = rounded_against(piece, mates, @limits.slack)
  }
}

// Adds the parcels that the piece faces across a gap. A slit in one of its owners isn't a gap. Nor
// is the way between edges that could have a seam, if the piece has one owner.
fn find_gaps(
  piece: Segment,
  edge: Segment,
  nearby: [Contact],
  owners: [Int],
  limits: Limits,
  edit facing: List<Int>,
) {
  claim every id: Int {
    facing.has(id)
      == ((old facing).has(id)
        or (not owners.has(id)
          and faces_contact(piece, edge, owners.size == 1, id, limits, nearby)))
  }

  for contact in nearby {
    if not is_gap_between(piece, contact.other.segment, limits.tolerance, limits.slack) { continue }

    could_have_seam =
      owners.size == 1 and seam_between(edge, contact.other.edge(), limits.slack) is not none
    if not could_have_seam and not owners.has(contact.other.parcel) {
      facing.push(contact.other.parcel)
    }
  }
}

// Takes the walker to the piece's far end, and notes whose land that leads through. No corner is
// on the piece between its ends, so once the walker is past the sections that meet its start, only
// a section that crosses the piece can change that.
fn Walk.pass_edges(edit self, piece: Segment, nearby: [Contact]) {
  claim every contact in nearby {
    if piece.crosses(contact.other.segment) { @findings.crossed.has(contact.other.parcel) }
  }

  @passed_later.clear()
  for contact in nearby {
    if not piece.crosses_if_nudged(contact.other.segment) { continue }

    if contact.other.segment.holds(piece.from) {
      toggle(edit @inside, contact.other.parcel)
    } else {
      @passed_later.push(contact.other.parcel)
      if piece.crosses(contact.other.segment) { @findings.crossed.push(contact.other.parcel) }
    }
  }

  for parcel in @inside {
    if not @findings.left.has(parcel) and not @findings.right.has(parcel) {
      @findings.inside.push(parcel)
    }
  }

  for parcel in @passed_later { toggle(edit @inside, parcel) }
}

fn toggle(edit set: Set<Int>, id: Int) {
  if not set.swap_remove(id) { set.add(id) }
}
