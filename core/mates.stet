// The edges of other parcels that match a retiring parcel's.

import ./geometry { Segment }

// The other parcel's side matches our own. The seam runs our way.
pub data Mate { own_side: Segment, parcel: Int, side: Segment, seam: Segment, is_retired: Bool }
