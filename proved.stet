// The rule about a whole stream. It's proved on the real calls, and is no part of the library.

import ./core/geometry { Limits, Point, Segment }
import ./core/given_rings { edges_of, is_outline_of }
import ./core/ledger {
  Entry, all_retired, are_at_corners, are_pieces, is_piece, is_settled, sections_of, times_settled,
}
import ./core/reach
import ./core/refusal { Corner }
import ./core/report { Seam }
import ./core/stretches { has_corner, is_uncut, lies_on, times_covered }
import ./stitcher { Stitcher }

pub data Input { id: Int, rings: List<List<Corner>> }
pub type Step = push(Input) | take_back(Int)

// Each stretch of the edges is in exactly one piece, and nothing else is in any. Each piece leads
// from one of the edges' corners to the very next.
pub spec fn come_back_once(edges: [Segment], pieces: [Segment]) -> Bool {
  (every stretch: Segment {
    if is_uncut(stretch, edges) {
      times_covered(stretch, pieces) == min(times_covered(stretch, edges), 1)
    }
  })
    and every piece in pieces {
      is_uncut(piece, edges) and has_corner(edges, piece.from) and has_corner(edges, piece.to)
    }
}

// Whatever is pushed or taken back, the edges of the parcels that are accepted and not taken back
// come back exactly once, and each seam leads from one of their corners to another.
pub fn every_piece_comes_back_once(limits: Limits, steps: [Step]) -> ProofOnly<Bool> {
  claim result

  var stitcher = Stitcher(limits.tolerance, limits.slack) else panic("all limits are valid")
  spec var edges = List<Segment>()
  spec var kept_edges = List<Segment>()  // These can no longer be taken back.
  spec var pieces = List<Segment>()
  spec var seams = List<Seam>()
  for step in steps {
    invariant stitcher.given_limits() == limits
    invariant are_alike(sections_of(stitcher.entries()), edges)
    invariant are_settled(pieces, stitcher.entries())
    invariant are_at_corners(seams, edges)
    invariant are_alike(sections_of(stitcher.kept_entries()), kept_edges)
    invariant are_settled(pieces, stitcher.kept_entries())
    invariant are_at_corners(seams, kept_edges)

    input = match step {
      :push(input) => input
      :take_back(id) => {
        stitcher.take_back(id) catch _ { continue }
        spec edges = kept_edges
        continue
      }
    }

    spec before = stitcher.entries()
    report = stitcher.push(input.id, input.rings) catch _ { continue }
    proof still_alike(
      sections_of(before),
      edges,
      sections_of(stitcher.entries())[before.size..],
      edges_of(input.rings),
    )
    prove every entry in stitcher.entries() {
      every section in sections_of(stitcher.entries())[before.size..] {
        not (entry.is_retired and entry.segment.holds(section.from))
      }
    } by {
      reach.touching_is_near(section, entry.segment, limits)
    }

    proof still_settled(pieces, report.pieces(), before, stitcher.entries())
    proof still_settled(pieces, report.pieces(), before, stitcher.kept_entries())
    spec kept_edges = edges
    spec edges += edges_of(input.rings)
    spec pieces += report.pieces()
    spec seams += report.seams
  }

  spec before = stitcher.entries()
  report = stitcher.finish()
  proof all_settled(pieces, report.pieces(), before, edges)
  proof_only(
    come_back_once(edges, pieces + report.pieces()) and are_at_corners(seams + report.seams, edges)
  )
}

// The two have the same corners, and cover the same stretches.
spec fn are_alike(sections: [Segment], edges: [Segment]) -> Bool {
  (every point: Point { has_corner(sections, point) == has_corner(edges, point) })
    and every stretch: Segment {
      if is_uncut(stretch, edges) {
        times_covered(stretch, sections) == times_covered(stretch, edges)
      }
    }
}

// The pieces are just those of the parcels that have been retired.
spec fn are_settled(pieces: [Segment], ledger: [Entry]) -> Bool {
  are_pieces(pieces, ledger) and every stretch: Segment {
    if is_uncut(stretch, sections_of(ledger)) {
      times_covered(stretch, pieces) == times_settled(stretch, ledger)
    }
  }
}

proof fn still_alike(
  sections: [Segment],
  edges: [Segment],
  more_sections: [Segment],
  more_edges: [Segment],
) {
  require are_alike(sections, edges), is_outline_of(more_sections, more_edges)
  claim are_alike(sections + more_sections, edges + more_edges)
}

proof fn still_settled(pieces: [Segment], more: [Segment], was: [Entry], now: [Entry]) {
  require are_settled(pieces, was), are_pieces(more, was)
  require every stretch: Segment {
    if is_uncut(stretch, sections_of(was)) {
      times_covered(stretch, more) == times_settled(stretch, now) - times_settled(stretch, was)
    }
  }

  require sections_of(was).is_prefix_of(sections_of(now))
  require every entry in now {
    every section in sections_of(now)[was.size..] {
      not (entry.is_retired and entry.segment.holds(section.from))
    }
  }

  claim are_settled(pieces + more, now)

  prove sections_of(now) == sections_of(was) + sections_of(now)[was.size..]

  prove every piece in pieces + more { is_piece(piece, now) } by {
    prove times_covered(piece, pieces + more) > 0
    prove every entry in now {
      every section in sections_of(now)[was.size..] {
        not (entry.is_retired and lies_on(piece, entry.segment) and piece.is_cut_by(section.from))
      }
    } by {
      stretches.stretch_of_piece(
        Segment { from: section.from, to: section.from },
        piece,
        entry.segment,
      )
    }
  }
}

proof fn all_settled(pieces: [Segment], more: [Segment], ledger: [Entry], edges: [Segment]) {
  require are_alike(sections_of(ledger), edges),
    are_settled(pieces, ledger),
    are_pieces(more, ledger)
  require every stretch: Segment {
    if is_uncut(stretch, sections_of(ledger)) {
      times_covered(stretch, more)
        == times_settled(stretch, all_retired(ledger)) - times_settled(stretch, ledger)
    }
  }

  claim come_back_once(edges, pieces + more)

  prove every stretch: Segment {
    is_uncut(stretch, sections_of(ledger)) == is_uncut(stretch, edges)
  }

  prove every stretch: Segment {
    times_settled(stretch, all_retired(ledger))
      == min(times_covered(stretch, sections_of(ledger)), 1)
  }
}
