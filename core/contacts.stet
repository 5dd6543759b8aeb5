// What a parcel knows of the others around it.

import ./geometry { Segment }
import ./ledger { Entry }
import ./outline { Section }

// Another parcel's section. That parcel is on the segment's left.
pub type Note {
  pub readonly parcel: Int,
  pub readonly segment: Segment,
  pub readonly is_retired: Bool,

  // A road has a great many notes, and nearly all are of whole edges. So the edge is only stored if
  // it's longer than the segment.
  longer_edge: Frozen<Segment>?,
}

pub fn Note.new(parcel: Int, section: Section, is_retired: Bool) -> Note {
  longer_edge = if section.edge == section.segment { none } else { some(Frozen.of(section.edge)) }
  Note { parcel, segment: section.segment, is_retired, longer_edge }
}

pub fn Note.edge(self) -> Segment {
  if @longer_edge is some(edge) { edge.value } else { @segment }
}

pub spec fn Note.entry(self) -> Entry {
  Entry { parcel: @parcel, segment: @segment, edge: @edge(), is_retired: @is_retired }
}

// Another parcel's section comes near one of ours, which has this index in our outline.
pub data Contact { own_section: Size, other: Note }

// Returns where the contact's shadow on the section's line begins and ends.
pub inline fn Contact.span(self, section: Segment) -> (i128, i128) {
  (first, second) = (section.progress(@other.segment.from), section.progress(@other.segment.to))
  (min(first, second), max(first, second))
}

// One of our rings starts inside another parcel, if it's nudged. The contacts show where it leaves.
pub data Enclosure { own_section: Size, parcel: Int }
