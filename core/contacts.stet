// What a parcel knows of the others around it.

import ./geometry { Segment }
import ./ledger { Entry }
import ./outline { Edge }

// Another parcel's edge. That parcel is on the segment's left.
pub type Note {
  pub readonly parcel: Int,
  pub readonly segment: Segment,
  pub readonly is_retired: Bool,

  // A road has a great many notes, and nearly all are of whole sides. So the side is only stored if
  // it's longer than the segment.
  longer_side: Frozen<Segment>?,
}

pub fn Note.new(parcel: Int, edge: Edge, is_retired: Bool) -> Note {
  longer_side = if edge.side == edge.segment { none } else { some(Frozen.of(edge.side)) }
  Note { parcel, segment: edge.segment, is_retired, longer_side }
}

pub fn Note.side(self) -> Segment {
  if @longer_side is some(side) { side.value } else { @segment }
}

pub spec fn Note.entry(self) -> Entry {
  Entry { parcel: @parcel, segment: @segment, side: @side(), is_retired: @is_retired }
}

// Another parcel's edge comes near one of ours, which has this index in our outline.
pub data Contact { own_edge: Size, other: Note }

// Returns where the contact's shadow on the edge's line begins and ends.
pub inline fn Contact.span(self, edge: Segment) -> (i128, i128) {
  (first, second) = (edge.progress(@other.segment.from), edge.progress(@other.segment.to))
  (min(first, second), max(first, second))
}
