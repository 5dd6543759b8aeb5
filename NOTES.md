# Notes

## Open questions
- **Is the rim of the map a boundary or a conflict?** The spec gives a boundary "a parcel on each
  side", and puts every piece in a boundary or a conflict. So a piece with nothing across from it
  is a conflict, of its own kind, `unmatched`. The rim of the map and the rim of a missing parcel
  look alike, and both are reported that way.
- **How close is "suspiciously close"?** The caller gives a tolerance, in its own units.
- **Is a short piece a gap if nothing is straight across from it?** Here it is, if all of it is
  within the tolerance of an edge that faces it at a slant. Otherwise a jagged boundary that had
  slipped would pass for the rim of the map. The price is that a piece of the real rim that's
  shorter than the tolerance may be called a gap.
- **Should a gap be seen through land that's thinner than the tolerance?** Here it is: only the two
  edges are looked at. So a gap may also name the parcel behind a thin one, and a slit in a parcel
  is a gap if another parcel begins just beyond it. Looking at what's between would spare those
  false alarms, but needs a rule for an edge that's partly hidden.
- **Should a boundary that's out by more than the tolerance look like the rim?** Here it does. If
  two parcels share one end of an edge 20 long, and differ by 3 at the other, then with a tolerance
  of 2 both edges are `unmatched`. Calling that a gap would do the same to every notch in the rim.
- **Can a parcel's parts lie far apart?** Here they may, but a parcel is indexed by one box around
  them all, so thousands of such parcels are slow. Indexing each part would mend that.
- **Are parcels neighbors if they only overlap, or face each other across a gap?** Here they
  aren't. The conflict names both.
- **What becomes of an outline that crosses or retraces itself?** It has no clear inside, so it's
  refused, and the stream goes on without it.

## What must always hold
1. Every piece of every edge that I push comes back exactly once, in a boundary or in a conflict.
2. Two parcels are neighbors exactly when they share a stretch of edge, one on each side. Touching
   at a corner doesn't count.
3. No coordinate is moved or made up. Every point that comes back is a corner that I pushed.
4. A parcel that's out of order is refused, and a refused parcel changes nothing.
5. A parcel is retired as soon as no later one can touch it or come within the tolerance, and no
   sooner.
6. Land that two parcels both claim is always reported, and never passes as a clean boundary.
7. If a shared boundary slips by no more than the tolerance, the ground that opens is reported, in a
   conflict that names both parcels, even if a third parcel strays across it.
8. A parcel is only refused for a reason that's true.
9. Nothing is kept of a retired parcel, except its edges that are near an active parcel's, and its
   id if a ring of an active parcel starts inside it.

## Other rules
- A piece runs from west to east, or from south to north if it's upright. Left and right are as seen
  along that way. Pieces aren't joined into longer lines.
- A piece that two parcels agree on is a conflict if a third crosses or covers it. The two are still
  neighbors.
- Edges aren't cut where they cross, since that point may not be a whole number.
- A gap is between different parcels. A narrow slit in one parcel's own outline is `unmatched`,
  unless another parcel's edge faces it within the tolerance too.
- `facing` is empty for a piece that has a parcel on each side, and never names the piece's owners.
- The piece that closes the end of a gap may be `unmatched`, and so may a notch where two parcels
  part on the rim.
- A sliver that closes to a point is a gap even if the tolerance is 0.
- Ids are any 64-bit numbers. Retired ones aren't remembered, so a repeat of one isn't noticed.
- Parcels are retired in order of their eastern ends, and then of their ids. Each list of ids is in
  ascending order.
- `stitch` skips blank lines and those that begin with `#`. It names each line that it can't read or
  that's refused, goes on, and exits with 1. It exits with 2 for a bad argument, input or output.
