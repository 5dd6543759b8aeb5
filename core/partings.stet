// Decides whether third parcels lie between two edges that match, so that they get no seam.

part proofs/partings

import ./bounds_tree { BoundsTree }
import ./contacts { Contact }
import ./geometry { Bounds, Distance, Limits, Point, Segment }
import ./ledger { Entry }
import ./lines
import ./mates { Mate }
import ./reach { Axis, are_near, come_within }
import ./seams { seam_of }
import ./whole_edges { is_by }

// The rule: parcels other than the two owners share one of the edges, all along the seam.
pub spec fn is_parted(
  seam: Segment,
  a: Int,
  ours: Segment,
  b: Int,
  theirs: Segment,
  ledger: [Entry],
) -> Bool {
  opaque
  is_shared_along(seam, ours, a, b, ledger) or is_shared_along(seam, theirs, a, b, ledger)
}

spec fn is_shared_along(seam: Segment, edge: Segment, a: Int, b: Int, ledger: [Entry]) -> Bool {
  every at: i128 {
    if shadow_on(edge, seam).has(at) {
      any entry in ledger {
        entry.parcel != a and entry.parcel != b and shared_by(entry.segment, edge).has(at)
      }
    }
  }
}

// A stretch of an edge's line, by its progress. It includes its start, but not its end.
data Run { start: i128, end: i128 }

spec fn Run.has(self, at: i128) -> Bool { @start <= at < @end }

// Returns the part of the edge that's beside the seam.
fn shadow_on(edge: Segment, seam: Segment) -> Run {
  (first, second) = (edge.progress(seam.from), edge.progress(seam.to))
  Run { start: max(min(first, second), 0), end: min(max(first, second), edge.length_squared()) }
}

// This is empty unless the section is on the edge's line, and runs the other way.
fn shared_by(section: Segment, edge: Segment) -> Run {
  if edge.offset(section.from) != 0 or edge.offset(section.to) != 0 {
    return Run { start: 0, end: 0 }
  }

  Run { start: edge.progress(section.to), end: edge.progress(section.from) }
}

// Returns the mates that keep their seams.
pub fn seamed_among(mates: [Mate], owner: Int, contacts: [Contact], slack: Distance) -> List<Mate> {
  claim every mate: Mate {
    result.has(mate)
      == (mates.has(mate)
        and mate.seam is some(seam)
        and not is_parted_by(contacts, seam, owner, mate, slack))
  }

  if mates.all(mate => mate.seam is none) { return [] }

  index = SectionIndex(contacts, excluded: owner)
  var seamed = List<Mate>()
  for mate in mates {
    seam = mate.seam else continue
    third = index.sections_in(area_of(mate, slack), excluded: mate.parcel)
    proof third_sections_are_enough(third, index.owners, contacts, seam, owner, mate, slack)
    if not share_all_along(seam, mate.own_edge, third)
        and not share_all_along(seam, mate.edge, third) {
      seamed.push(mate)
    }
  }

  seamed
}

// A road has thousands of contacts, and a tower has thousands of owners for each section. So each
// section is kept once, and is found by its bounds.
type SectionIndex { owners: Map<Segment, List<Int>>, sections: List<Segment>, tree: BoundsTree }
  claim every section: Segment { @sections.has(section) == @owners.has(section) }
  claim @tree.rectangles == @sections.map(section => section.bounds())

fn SectionIndex.new(contacts: [Contact], excluded: Int) -> SectionIndex {
  claim are_owners(result.owners, contacts, excluded)

  var owners = Map<Segment, List<Int>>()
  for at, contact in contacts {
    invariant are_owners(owners, contacts[..at], excluded)

    if contact.other.parcel == excluded { continue }
    edit parcels = owners.get_or_insert(contact.other.segment, [])
    if parcels.last() != contact.other.parcel { parcels.push(contact.other.parcel) }
  }

  sections = owners.keys()
  tree = BoundsTree(sections.map(section => section.bounds()))
  SectionIndex { owners, sections, tree }
}

// Returns the sections whose bounds touch the area, unless only the excluded parcel has them.
fn SectionIndex.sections_in(self, area: Bounds, excluded: Int) -> List<Segment> {
  claim every section: Segment {
    result.has(section) == is_found(section, @owners, area, excluded)
  }

  var found = List<Segment>()
  for at in @tree.touching(area) {
    invariant every section in found { is_found(section, @owners, area, excluded) }
    invariant every done, section in @sections {
      if is_found(section, @owners, area, excluded) {
        _rest.remaining().has(done) or found.has(section)
      }
    }

    if @owners[@sections[at]].any(parcel => parcel != excluded) { found.push(@sections[at]) }
  }

  found
}

fn area_of(mate: Mate, slack: Distance) -> Bounds {
  mate.own_edge.bounds().grown(slack).intersection(mate.edge.bounds().grown(slack))
}

fn share_all_along(seam: Segment, edge: Segment, sections: [Segment]) -> Bool {
  claim result == is_covered(seam, edge, sections)

  covers(
    sections.map(section => shared_by(section, edge)).filter(run => run.start < run.end),
    shadow_on(edge, seam),
  )
}

fn covers(runs: [Run], whole: Run) -> Bool {
  claim result == every at: i128 {
    if whole.has(at) {
      any each in runs { each.has(at) }
    }
  }

  in_order = runs.sorted_by(run => run.start)
  var reached = whole.start
  for index, run in in_order {
    invariant every at: i128 {
      if whole.start <= at < reached {
        any each in runs { each.has(at) }
      }
    }

    // No run has to be looked at again, since one that starts too late is followed by later ones.
    invariant every earlier in in_order[..index] {
      earlier.end <= reached or earlier.start > reached
    }

    if run.start <= reached { reached = max(reached, run.end) }
  }

  prove (every run in runs { not run.has(reached) }) and whole.has(reached) == (reached < whole.end)
  reached >= whole.end
}
