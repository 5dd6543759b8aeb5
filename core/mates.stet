// The edges of other parcels that match a retiring parcel's, and what they make of its pieces.

import ./geometry { Distance, Segment }
import ./report { Seam }
import ./spans { Cover, Span, span_near, whole_piece }

// The other parcel's edge matches our own. The seam is the one that they have, unless third parcels
// part them, and it runs our way. Edges on one line have none.
pub data Mate { own_edge: Segment, parcel: Int, edge: Segment, seam: Segment?, is_retired: Bool }

// Adds the owner's seams, except those that a retired parcel has reported.
pub fn add_seams(owner: Int, mates: [Mate], edit seams: List<Seam>) {
  claim every seam: Seam {
    seams.has(seam)
      == ((old seams).has(seam)
        or any mate in mates { not mate.is_retired and mate.reported(owner) == seam })
  }

  for mate in mates {
    if not mate.is_retired and mate.reported(owner) is some(seam) { seams.push(seam) }
  }
}

pub fn Mate.reported(self, owner: Int) -> Seam? {
  seam = try @seam
  if seam.from.is_before(seam.to) {
    Seam { segment: seam, left: owner, right: @parcel }
  } else {
    Seam { segment: seam.reversed(), left: @parcel, right: owner }
  }
}

// Returns where its shadow on our edge's line begins. It runs the other way, so that's at its end.
fn Mate.shadow_start(self) -> i128 { @own_edge.progress(@edge.to) }

fn Mate.is_ahead_of(self, piece: Segment, slack: Distance) -> Bool {
  @shadow_start() > @own_edge.progress(piece.to) + 2 * @own_edge.margin(slack)
}

fn Mate.is_behind(self, piece: Segment, slack: Distance) -> Bool {
  @own_edge.progress(@edge.from) < @own_edge.progress(piece.from) - 2 * @own_edge.margin(slack)
}

// A road's edge can have thousands of mates, so each piece only gets those that are beside it, or
// within twice the slack of being so.
pub type MateWindow {
  pub readonly nearby: List<Mate> = [],
  ahead: List<Mate> = [],  // The rest of this edge's. The next to come is last.
  all: List<Mate>,
  later_from: Size = 0,  // Where those of the later edges begin, among them all.
}

// It takes the mates of a whole outline, in the order of its edges.
pub fn MateWindow.new(take mates: List<Mate>) -> MateWindow { MateWindow { all: mates } }

// The edges have to come in order, with none left out.
pub fn MateWindow.start_edge(edit self, edge: Segment) {
  @nearby.clear()
  @ahead.clear()
  while @all.get(@later_from) is some(mate) and mate.own_edge == edge {
    @ahead.push(mate)
    @later_from += 1
  }

  @ahead.sort_with((a, b) => a.shadow_start() > b.shadow_start())
}

// The edge's pieces have to come in order, though some may be left out.
pub fn MateWindow.move_to(edit self, piece: Segment, slack: Distance) {
  while @ahead.last() is some(next) and not next.is_ahead_of(piece, slack) {
    @nearby.push(next)
    _ = @ahead.pop()
  }

  @nearby.retain(mate => not mate.is_behind(piece, slack))
}

// If all of the piece is within twice the slack of the mates, returns the parcels of those that
// come that near it. Otherwise it returns no parcels.
pub fn rounded_against(piece: Segment, mates: [Mate], slack: Distance) -> List<Int> {
  claim every parcel in result {
    any mate in mates { mate.parcel == parcel }
  }

  var spans = List<Span>(), parcels = List<Int>()
  for mate in mates {
    spans.push(span_near(piece, mate.edge, 2 * slack) else continue)
    parcels.push(mate.parcel)
  }

  if Cover.by_all_of(spans).holds(whole_piece) { parcels } else { [] }
}
