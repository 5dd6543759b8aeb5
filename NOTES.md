# Notes

## Open questions
- **Is a shallow poke a `gap` or a `crossing`?** A strip that pokes in at one end is judged as if
  that end just touched. If its edges cross so slowly that a piece is inside for more than twice the
  slack, the piece doesn't graze, so by rule 6 it's still a crossing. The gap is in its `facing`.
- **Is a square corner such a strip?** Where one lot juts out past the next, rounding can leave two
  edges a hair over a right angle apart, with one poking in. Calling that a gap would break rule 14,
  so it isn't one.
- **May third parcels share one edge for half of a seam, and the other for the rest?** I read the
  ticket as asking for one edge to be shared all the way, so that seam stays.
- **Should rule 14 cover corners that are very close together?** It doesn't today. If two lots of a
  sound town meet for no more than twice the slack, their edges don't match, and the short piece can
  be an overlap. A small step in the rim can be a gap. Matching them would hide more real faults.

## What must always hold
1. With any slack, every piece of every edge that I push, and don't take back, comes back exactly
   once, in a boundary or in a conflict.
2. Two parcels are neighbors exactly when they share a stretch of edge, one on each side, or have a
   seam. Touching at a corner doesn't count.
3. No coordinate is moved or made up. Every point that comes back, a seam's ends included, is a
   corner that I pushed.
4. A parcel that's out of order is refused, and a refused parcel changes nothing.
5. A parcel is retired as soon as no later one can touch it or come within the tolerance, and no
   sooner. Its seams have come back by then.
6. Land that two parcels both claim is always reported, and never passes as a clean boundary, except
   where a piece only grazes a parcel. A piece that goes deeper than the slack into another parcel's
   land is always a crossing or an overlap that names that parcel. See also rule 13.
7. If a shared boundary slips by no more than the tolerance, the ground that opens is reported, in a
   conflict that names both parcels, even if a third parcel strays across it. The exceptions are the
   ground between a piece and its mate, and the ground beside a `rounding` piece.
8. A parcel is only refused for a reason that's true.
9. Nothing is kept of a retired parcel, except its edges that are near an active parcel's, and its
   id if a ring of an active parcel starts inside it, or an active edge can't graze it.
10. With no slack, or 0, there are no seams, mates or grazes, so the rules of slack change nothing.
11. A parcel that was taken back leaves no piece, seam, cut or mention in any report.
12. A stream with no take-back gives the same answers, from the same calls, as it would if there
    were no such thing. No report is held back in case of one.
13. Land that lies more than twice the slack inside two parcels is always reported, in a crossing or
    an overlap that names both.
14. A sound town that was turned and rounded once has no crossing, overlap or gap at a slack of 2,
    and keeps its neighbors. README.md names the short edges and sharp corners that fall outside
    this.

## Other rules
- A piece runs from west to east, or from south to north if it's upright. Left and right are as seen
  along that way. Pieces aren't joined into longer lines.
- A piece that two parcels agree on is a conflict if a third crosses or covers it, and isn't only
  grazed. The two are still neighbors.
- Parcels that only overlap, or face each other across a gap, aren't neighbors. The conflict names
  both.
- Edges aren't cut where they cross, since that point may not be a whole number.
- An outline that crosses or retraces itself is refused, and the stream goes on without it.
- The rim of the map and the rim of a missing parcel are both conflicts, of the kind `unmatched`.
- The caller says how close is "suspiciously close", by a tolerance in its own units.
- A short piece with nothing straight across from it is a gap if all of it is within the tolerance
  of an edge that faces it at a slant. So a piece of the real rim that's shorter than the tolerance
  may be called a gap.
- A gap is seen through land that's thinner than the tolerance, since only the two edges are looked
  at. So it may also name the parcel behind a thin one.
- A gap is between different parcels. A narrow slit in one parcel's own outline is `unmatched`,
  unless another parcel's edge faces it within the tolerance too.
- A boundary that's out by more than the tolerance looks like the rim. If two parcels share one end
  of an edge 20 long, and differ by 3 at the other, then with a tolerance of 2 both are `unmatched`.
- `facing` is empty for a piece that has a parcel on each side, and never names the piece's owners.
- The piece that closes the end of a gap may be `unmatched`, and so may a notch where two parcels
  part on the rim.
- A sliver that closes to a point is a gap even if the tolerance is 0.
- A parcel's parts may lie far apart, but thousands of such parcels are slow.
- Ids are any 64-bit numbers. Retired ones aren't remembered, so a repeat of one isn't noticed.
- Parcels are retired in order of their eastern ends, and then of their ids. Each list of ids is in
  ascending order.
- `stitch` skips blank lines and those that begin with `#`. It names each line that it can't read or
  that's refused, goes on, and exits with 1. It exits with 2 for a bad argument, input or output.

### Taking back
- Only the last parcel that was accepted can be taken back, by its id, and only once. Refused pushes
  since then make no difference. Any other request is refused, with a reason, and changes nothing.
  Once the stream is finished, a take-back fails as a push does.
- It reports nothing. The parcel is no longer active, its id is free, and the order goes by the
  parcel before it.
- The parcels that its push retired stay retired, so their ids are free too. A later parcel that
  doesn't begin more than the tolerance east of them all is refused as `near_retired`, unless it's
  refused for some other reason. That goes by x alone, since rule 9 keeps no outline to compare it
  with. Letting it in could break rules 1, 2 and 5, as what was reported stands.
- `stitch` takes a parcel back on a line such as `undo 7`, and prints nothing for it. The line can't
  be read unless the word is followed by exactly one id.

### Slack
"Within" includes the distance itself.
- The slack is from 0 to the tolerance, and any other is refused.
- An edge is taken whole, as it was pushed, even if another of its parcel's rings touches it midway.
- Two edges of different parcels, each with its land on its left, can *match* if they're more than a
  right angle apart and aren't on one line. Each one's start is paired with the other's end. A pair
  gives the corner that's within the slack of the other edge, or if both are, the western and then
  the southern. They match if both pairs give a corner, and those are more than twice the slack
  apart.
- Each match gives one *seam* between those corners, which runs as a piece would. Its left parcel is
  the one whose edge runs its way.
- There's no seam if third parcels share one of the two edges exactly, from its far side, wherever
  that edge is beside the seam. The edges still match when pieces are judged.
- Two edges that run opposite ways on one line, and share more than twice the slack, match too. They
  get no seam, since their boundary stands for it.
- If a piece has just one owner, the edges that match its edge are its *mates*. Other pieces have
  none. A mate never counts as an edge across a gap.
- A strip that pokes in by no more than the slack at one end, and opens wider than the slack at the
  other, is judged as if the first end just touched. Its edges keep their real angle, for the rule
  of 1 in 10.
- Two edges that may be square make no such strip. That's if they're within 1 in 3 of a right angle,
  and moving an end of each by the slack, in both x and y, might make it one.
- A piece *grazes* a parcel if each unbroken stretch of it inside that parcel's land either has
  every point within the slack of some mate of that parcel's, or is less than the whole piece, no
  longer than twice the slack, and all within the slack of one edge of that parcel. A grazed parcel
  makes no crossing or overlap, and isn't among the piece's `others`. Two parcels on one side are
  still an overlap.
- Two parcels *dispute* land if each has a spot, deeper than the slack, that the other claims. The
  spots that are tried are up to three whole slacks from a corner, in x and in y. No edge on the way
  from a corner to its first such spot can graze the other parcel. None are tried if the two have an
  edge in common, on the same side, or if one has a spot in its middle that's more than the slack
  inside every edge's line, and isn't the other's. Any deep overlap is then reported anyway.
- A piece that would be a gap or unmatched is `rounding` if its every point is within twice the
  slack of some mate. Its `others` are the parcels whose mates come that near it, and it faces
  nobody.
