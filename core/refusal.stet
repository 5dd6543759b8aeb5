// Why a parcel, or a request to take one back, was refused.

import ./geometry { Segment }

// A corner as the caller gives it, before its range is checked.
pub data Corner { x: Int, y: Int }

pub type Refusal =
  // The parcel reaches further west than the last one that was accepted and not taken back, which
  // began at this x.
  | out_of_order(Int)
  // A parcel that's still active has the same id.
  | duplicate_id
  // This corner has a coordinate beyond 10^18, in either direction.
  | out_of_range(Corner)
  // There are no rings, or one of them has fewer than three corners.
  | too_few_corners
  // The outline crosses or retraces itself on this edge.
  | self_intersecting(Segment)
  // The parcel is in order, but reaches west of this x, and so could come within the tolerance of
  // one that has been retired. That only happens after a take-back.
  | near_retired(Int)
  // No parcel has been accepted, or none since the last take-back.
  | nothing_to_take_back
  // Only the last parcel that was accepted can be taken back, and it has this id.
  | not_the_last(Int)
