# Notes

## What must always hold
1. With any slack, every piece of every edge that I push, and don't take back, comes back exactly
   once, in a boundary or in a conflict.
2. Two parcels are neighbors exactly when they share a stretch of edge, one on each side, or have a
   seam. Touching at a corner doesn't count.
3. No coordinate is moved or made up. Every point that comes back, a seam's ends included, is a
   corner that I pushed.
4. A parcel that's out of order is refused. A parcel is only refused for a reason that's true, and
   a refusal changes nothing.
5. A parcel is retired as soon as no later one can touch it or come within the tolerance, and no
   sooner. Its pieces and seams have come back by then, and none is held back in case of a
   take-back.
6. Land that two parcels both claim is always reported, and never passes as a clean boundary, except
   where a piece only grazes a parcel. A piece that goes deeper than the slack into another parcel's
   land is always a crossing or an overlap that names that parcel. Land that lies more than twice
   the slack inside two parcels always has a crossing or an overlap that names both.
7. If a shared boundary slips by no more than the tolerance, the ground that opens is reported, in a
   conflict that names both parcels, even if a third parcel strays across it. The exceptions are the
   ground between a piece and its mate, and the ground beside a `rounding` piece.
8. Nothing is kept of a retired parcel, except its edges that are near an active parcel's, and its
   id if a ring of an active parcel starts inside it, or an active edge can't graze it.
9. With a slack of 0, there are no seams, mates or grazes.
10. A parcel that was taken back leaves no piece, seam, cut or mention in any report.
11. A sound town that was turned and rounded once has no crossing, overlap or gap at a slack of 2,
    and keeps its neighbors. This doesn't cover very short edges, very sharp corners, or corners
    that are only a few slacks apart.

## Other rules
These are the ones that neither SPEC.md nor README.md gives. "Within" includes the distance itself.

- Pieces aren't joined into longer lines.
- Ids are any 64-bit numbers. Retired ones aren't remembered, so a repeat of one isn't noticed.
- Parcels are retired in order of their eastern ends, and then of their ids. Each list of ids is in
  ascending order.
- A ring may cross itself at a corner that it passes through three times, if its land stays on the
  same side of it. It's read as three parts that touch.

### Gaps
- When gaps are sought, an edge that another of its parcel's rings touches counts as two. So a wedge
  that's too wide at its far end can still be a gap up to the point where a hole touches it.
- A piece of the real rim that's shorter than the tolerance may be called a gap, by the rule for
  edges that face it at a slant.
- A gap is seen through land that's thinner than the tolerance, since only the two edges are looked
  at. So it may also name the parcel behind a thin one.
- A gap is between different parcels. A narrow slit in one parcel's own outline is `unmatched`,
  unless another parcel's edge faces it within the tolerance too.
- A boundary that's out by more than the tolerance looks like the rim. If two parcels share one end
  of an edge 20 long, and differ by 3 at the other, then with a tolerance of 2 both are `unmatched`.
- `facing` is empty for a piece that has a parcel on each side, and never names the piece's owners.
- The piece that closes the end of a gap may be `unmatched`, and so may a notch where two parcels
  part on the rim.
- A sliver that closes to a point is a gap even if the tolerance is 0.

### Taking back
- Pushes that were refused since the last accepted parcel don't stop it from being taken back. Once
  the stream is finished, a take-back fails as a push does.
- A take-back reports nothing. The parcels that the push retired stay retired, so their ids are free
  too.
- A parcel is only refused as `near_retired` if there's no other reason to refuse it. That goes by x
  alone, since rule 8 keeps no outline to compare it with. Letting it in could break rules 1, 2 and
  5, as what was reported stands.

### Matches and seams
- A slack that's negative, or more than the tolerance, is refused.
- Edges are matched whole, as they were pushed, even if another of a parcel's rings touches one
  midway.
- Two edges of different parcels, each with its land on its left, can *match* if they're more than a
  right angle apart and aren't on one line. Each one's start is paired with the other's end. A pair
  gives the corner that's within the slack of the other edge, or if both are, the western and then
  the southern. They match if both pairs give a corner, and those are more than twice the slack
  apart.
- Such a match gives one *seam* between those corners, which runs as a piece would. Its left parcel
  is the one whose edge runs its way.
- Third parcels only take that seam away if they share one and the same edge, wherever that edge is
  beside the seam. If they share one edge for half of the way and the other for the rest, it stays.
  Edges that lose their seam still match when pieces are judged.
- If a piece has just one owner, the edges that match its edge are its *mates*, whether they have a
  seam with it or not. Other pieces have none.
- A piece is only `rounding` if its every point is within twice the slack of some mate. Its `others`
  are the parcels whose mates come that near it.

### Pokes and grazes
- A strip that pokes in at one end keeps its edges' real angle, for the rule of 1 in 10.
- If a poke is too long to graze, its piece is a crossing, and the gap is in its `facing`.
- Edges that may be a rounded right angle make no such gap. That's if they're within 1 in 3 of a
  right angle, and moving an end of each by the slack, in both x and y, might make it one.
- A piece *grazes* a parcel if each unbroken stretch of it inside that parcel's land either has
  every point within the slack of some mate of that parcel's, or is less than the whole piece, no
  longer than twice the slack, and all within the slack of one edge of that parcel. A grazed parcel
  isn't among the piece's `others`. Two parcels on one side are still an overlap.
- Two parcels *dispute* land if each has a spot, deeper than the slack, that the other claims. The
  spots that are tried are up to three whole slacks from a corner, in x and in y. No edge on the way
  from a corner to its first such spot can graze the other parcel. None are tried if the two have an
  edge in common, on the same side, or if one has a spot in its middle that's more than the slack
  inside every edge's line, and isn't the other's. Any deep overlap is then reported anyway.

### The small caller
- `stitch` skips blank lines and those that begin with `#`. A line may end in a carriage return and
  a line feed, and the last one may end in nothing.
- It names each line that it can't read or that's refused, goes on, and exits with 1. It exits with
  2 for a bad argument, input or output.
- It prints nothing for an `undo`. That line can't be read unless the word is followed by exactly
  one id.
