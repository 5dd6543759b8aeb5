// A record of every section that has been accepted. It's only for proofs, and takes no memory. They
// use it to show that the strip gives the answers that the whole map would.

import ./geometry { Distance, Point, Segment }
import ./outline { Section }
import ./partings { is_parted }
import ./report { Report, Retired, Seam }
import ./seams { seam_of }
import ./stretches { has_corner, is_uncut, lies_on, times_covered }
import ./whole_edges { is_by }

// A section, and the whole edge that it's from. The parcel is on their left.
pub data Entry { parcel: Int, segment: Segment, edge: Segment, is_retired: Bool }

pub spec fn entry_of(parcel: Int, section: Section, is_retired: Bool) -> Entry {
  Entry { parcel, segment: section.segment, edge: section.edge, is_retired }
}

pub type Ledger = List<Entry>

pub spec fn is_among(entry: Entry, sections: [Section]) -> Bool {
  any section in sections {
    section.segment == entry.segment and section.edge == entry.edge
  }
}

// The ledger has each of an active parcel's sections.
pub spec fn are_entered(parcel: Int, sections: [Section], ledger: [Entry]) -> Bool {
  every section in sections { ledger.has(entry_of(parcel, section, false)) }
}

// A retired parcel may have had the same id as an active one.
pub spec fn Entry.is_of(self, active_parcel: Int) -> Bool {
  @parcel == active_parcel and not @is_retired
}

pub spec fn sections_of(ledger: [Entry]) -> [Segment] { ledger.map(entry => entry.segment) }

// It leads from one of the map's corners to the very next.
pub spec fn is_piece(piece: Segment, ledger: [Entry]) -> Bool {
  is_uncut(piece, sections_of(ledger))
    and has_corner(sections_of(ledger), piece.from)
    and has_corner(sections_of(ledger), piece.to)
}

pub spec fn are_pieces(pieces: [Segment], ledger: [Entry]) -> Bool {
  every piece in pieces { is_piece(piece, ledger) }
}

// Each section ends where another begins.
pub spec fn has_no_loose_end(ledger: [Entry]) -> Bool {
  every entry in ledger { has_corner(sections_of(ledger), entry.segment.to) }
}

pub spec fn Entry.shares_edge_with(self, other: Entry) -> Bool {
  @parcel == other.parcel and @edge == other.edge and @is_retired == other.is_retired
}

// The ledger has every section of the entry's edge.
pub spec fn Entry.is_whole_in(self, ledger: [Entry]) -> Bool {
  (any section in ledger {
    @shares_edge_with(section) and section.segment.from == @edge.from
  })
    and (any section in ledger {
      @shares_edge_with(section) and section.segment.to == @edge.to
    })
    and every point: Point {
      every distance: Distance {
        if is_by(point, @edge, distance) {
          any section in ledger {
            @shares_edge_with(section) and is_by(point, section.segment, distance)
          }
        }
      }
    }
}

pub spec fn has_whole_edges(ledger: [Entry]) -> Bool {
  opaque
  every entry in ledger { entry.is_whole_in(ledger) }
}

// The stretch is on the section of a parcel that has been retired.
pub spec fn is_settled(stretch: Segment, ledger: [Entry]) -> Bool {
  any entry in ledger { entry.is_retired and lies_on(stretch, entry.segment) }
}

// The sections have more than a point in common, and their parcels are on opposite sides of that.
pub spec fn adjoin(a: Segment, b: Segment) -> Bool {
  a.shares_stretch_with(b) and a.is_opposed_to(b)
}

// The owner's section adjoins one of the neighbor's.
pub spec fn has_neighbor(owner: Int, section: Segment, neighbor: Int, ledger: [Entry]) -> Bool {
  any entry in ledger {
    entry.parcel == neighbor and not entry.is_of(owner) and adjoin(section, entry.segment)
  }
}

// Two edges that match have a seam, unless they're on one line or third parcels lie between them.
pub spec fn seam_in(
  ledger: [Entry],
  owner: Int,
  edge: Segment,
  other: Entry,
  slack: Distance,
) -> Segment? {
  seam = seam_of(edge, other.edge, slack) else return none
  if is_parted(seam, owner, edge, other.parcel, other.edge, ledger) { none } else { seam }
}

// The owner's edge has a seam with one of the neighbor's.
pub spec fn has_seam(
  owner: Int,
  edge: Segment,
  neighbor: Int,
  slack: Distance,
  ledger: [Entry],
) -> Bool {
  any entry in ledger {
    entry.parcel == neighbor
      and not entry.is_of(owner)
      and seam_in(ledger, owner, edge, entry, slack) is not none
  }
}

// It's a seam between two active parcels, and has each on its own side.
pub spec fn is_active_seam(seam: Seam, slack: Distance, ledger: [Entry]) -> Bool {
  seam.left != seam.right and seam.segment.from.is_before(seam.segment.to) and any left in ledger {
    left.is_of(seam.left) and any right in ledger {
      right.is_of(seam.right)
        and seam_in(ledger, left.parcel, left.edge, right, slack) == seam.segment
    }
  }
}

pub spec fn are_at_corners(seams: [Seam], sections: [Segment]) -> Bool {
  every seam in seams {
    has_corner(sections, seam.segment.from) and has_corner(sections, seam.segment.to)
  }
}

// The seams have gained just those that the parcel has with other active ones.
pub spec fn gains_seams_of(
  id: Int,
  was: [Seam],
  now: [Seam],
  slack: Distance,
  ledger: [Entry],
) -> Bool {
  every seam: Seam {
    now.has(seam)
      == (was.has(seam)
        or ((seam.left == id or seam.right == id) and is_active_seam(seam, slack, ledger)))
  }
}

pub spec fn with_parcel(ledger: [Entry], parcel: Int, sections: [Section]) -> [Entry] {
  ledger + sections.map(section => entry_of(parcel, section, false))
}

pub spec fn retiring(ledger: [Entry], parcel: Int) -> [Entry] {
  ledger.map(entry => Entry { ..entry, is_retired: entry.is_retired or entry.parcel == parcel })
}

pub spec fn all_retired(ledger: [Entry]) -> [Entry] {
  ledger.map(entry => Entry { ..entry, is_retired: true })
}

pub spec fn times_settled(stretch: Segment, ledger: [Entry]) -> Int {
  if is_settled(stretch, ledger) { 1 } else { 0 }
}

// Its neighbors are just the parcels that have a section which adjoins one of its own, or has a
// seam with one.
pub spec fn lists_neighbors(retired: Retired, slack: Distance, ledger: [Entry]) -> Bool {
  every neighbor: Int {
    retired.neighbors.has(neighbor) == any entry in ledger {
      entry.is_of(retired.id)
        and (has_neighbor(retired.id, entry.segment, neighbor, ledger)
          or has_seam(retired.id, entry.edge, neighbor, slack, ledger))
    }
  }
}

// The report has each stretch that's newly settled, once and in whole pieces, and has no other. It
// has the right neighbors for each parcel that it retires, and the seams that they have with any
// parcel that was still active.
pub spec fn accounts_for(report: Report, slack: Distance, was: [Entry], now: [Entry]) -> Bool {
  (every stretch: Segment {
    if is_uncut(stretch, sections_of(was)) {
      times_covered(stretch, report.pieces())
        == times_settled(stretch, now) - times_settled(stretch, was)
    }
  })
    and are_pieces(report.pieces(), was)
    and (every retired in report.retired { lists_neighbors(retired, slack, was) })
    and every seam: Seam {
      report.seams.has(seam)
        == ((report.retires(seam.left) or report.retires(seam.right))
          and is_active_seam(seam, slack, was))
    }
}
