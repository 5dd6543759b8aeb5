# Reviews

## 2027-01-09, of commit 7336687
One bug was found. A box is given as west, south, east, north.

### Bug: with a slack, a gap goes unreported if one end of it pokes into the other parcel
A lot fronts a slanting road. One corner was rounded to 0.3 inside the road, and the other is 4.4
short of it, which is more than the slack and within the tolerance. Give `stitch 5 2`:

    1  0 0  300 0  300 100
    2  100 33  130 48  130 200  100 200

**The right answer** has a conflict that names both 1 and 2, such as a gap at (100 33) (130 48).
Rule 7 of NOTES.md says that the ground which opens is reported, and neither of its exceptions
applies, since there's no mate, seam or `rounding` piece. Nor is this among the things that
README.md says a slack can hide. With 34 for 33, the program does report a gap from both sides, and
with no slack it reports three crossings.

**The program** prints seven `unmatched` pieces, none with a `with` or a `facing`, and two parcels
with no neighbors, and exits with 0. The fault looks like the rim of the map, so README.md's sample
caller says nothing of it.

It's common. Of 3,000 such lots, 10 to 60 wide, with one corner 3 to 3.5 short and the map turned
and rounded, 1,090 had no report that named both parcels. With no slack, all 3,000 had one. The
hidden gap can be as wide as the tolerance. `stitch 50 2` gives only `unmatched` pieces for this
wedge, which is 100 long and 45 wide:

    1  0 0  100 0  100 200  0 200
    2  99 50  200 50  200 150  145 150

### For the owner to decide
README.md or NOTES.md names each of these, and each could hurt a user. The tolerance is 5 and the
slack 2, unless it says otherwise.
1. **A correction that begins further west is often refused,** though the ticket says it may. After
   box 1 (0 0 100 100), box 2 (110 0 200 100) and `undo 2`, box 2 (100 0 200 100) is refused as
   `near_retired`. So is any other parcel that begins before x = 106, even 5,000 to the north, and
   the only cure is a new run. It depends on how crowded the map is. In a town of 3,200 lots that
   are 15 to 60 wide, 73 of 100 corrections that moved 1 west, and were still in order, were
   refused. With the lots 100 times as large, 1 or 2 were, and 11 for a move of 10. This is
   NOTES.md's open question.
2. **A repeated id passes once its first parcel is retired.** Four boxes in a row, with the ids 1,
   2, 3 and 1, give both `parcel 1 neighbors 2` and `parcel 1 neighbors 3`, with no warning. A job
   that stores lists by id would lose the first.
3. **A fault that's wider than the tolerance looks like the rim.** Box 1 (0 0 100 100) and box 2
   (106 0 200 100) give only `unmatched` pieces, which README.md's sample caller skips.
4. **A slack hides real faults of its own size.** Box 1 (0 0 100 100) and box 2 (98 10 200 90) both
   claim a strip 2 by 80, and get a seam and no overlap. A real parcel (100 0 102 100), between
   box 1 and a box (102 0 200 100), doesn't stop those two from being neighbors.
5. **Some shapes are slow.** 20,000 parcels with far-apart parts took 34 s, and 20,000 lots at a
   tolerance of 10,000 took 15 s. 3,000 parcels that meet at one point took 4 s and 1 GB, of which
   README.md mentions only the time.

### What else was tried, and found sound
- 50,000 random streams against a separate model in exact fractions: crowded and rounded maps, holes
  that touch, bad rings, late parcels, take-backs, slacks from 0 up, and coordinates near 10^18. The
  model has the same rules for gaps and grazing, so it shares the bug above. That was found by
  building maps with a known fault. The model had to learn one rule that NOTES.md doesn't give: an
  edge that a hole touches counts as two when gaps are sought, which now and then adds a gap.
- 12,000 jagged boundaries that slipped as a whole. Each had a report that named both parcels.
- Roads beside 80,000 lots at seven angles, a street network with 40,000 holes, lakes, a turned town
  of 180,000 parcels, and a mesh of 1,000,000, which took 13 MB. None took more than 6 s.
- The ticket's cases, odd lines and extreme ids in `stitch`, and its output as its input.
- README.md's sample, and four threads that move their Stitchers, take parcels back and keep their
  reports, under the address and undefined-behavior sanitizers.
- A ring that passes three times through one of its own corners is accepted, though it crosses
  itself there. It's read as three parts that touch, and the answer is right for those.

## 2027-01-09, a second review, of commit 7456a71
One more bug was found. The one above is still there.

### Bug: with a slack, a round parcel that's recorded twice gets no overlap
One plot is in the map under two ids, with its corners at different places around the same curve.
The two have 93% of their land in common. Give `stitch 5 2`:

    1  18 13  12 18  5 16  3 8  9 3  16 5
    2  16 16  8 18  3 12  5 5  13 3  18 9

**The right answer** has a crossing or an overlap that names both 1 and 2, as it does with a slack
of 0 or 1. SPEC.md asks for overlaps, and README.md says that a slack hides only a strip of its own
width, or a corner: "Nothing deeper than the slack in another parcel's land is ever hidden." Here
both claim (10 10), which is about 6 inside each. Every edge is over twice the slack long, as
README.md advises. The answer does fit NOTES.md's rule for grazing, and so the exception in rule 6,
but no owner would put a whole parcel down to rounding.

**The program** prints twelve `unmatched` pieces, none with a `with` or a `facing`, and two parcels
with no neighbors, and exits with 0. README.md's sample caller says nothing of it. Put a field
around the plot, by this line before the others, and all six of parcel 1's edges pass as clean
boundaries. Both 1 and 2 are then the field's neighbors, and there's still no crossing, overlap or
gap:

    3  -50 -50  50 -50  50 50  -50 50 ; 18 13  12 18  5 16  3 8  9 3  16 5

At a slack of 2, I only saw it with tiny plots. It's common with the larger slack that README.md
advises for a coarser grid. Take a circle of radius 600, and draw it twice with 24 evenly spaced
corners, each time from a random angle. With `stitch 100 50`, 827 of 1,000 such pairs had no report
that named both parcels. With no slack, all 1,000 had one. A slack of 150 hid a plot 11,000 wide.

### For the owner to decide
These follow NOTES.md's rules, or README.md names them in part. The tolerance is 5 and the slack 2.
1. **Parcels that touch only at a corner can be neighbors,** which SPEC.md rules out. In this exact
   map, all of parcel 2 lies between 1 and 3. Yet they get `seam (0 0) (5 0)` across its tip, and
   list each other. Without the needless corner (5 0), they don't. README.md warns of a parcel
   that's no wider than the slack, but this one is 400 wide.

       1  0 0  5 0  1000 0  1000 -500  0 -500
       2  0 0  1000 0  1000 400
       3  0 0  1000 400  0 400

2. **A long frontage gets no seam if its corners are close together.** Two parcels that run 1 apart
   for 600 are neighbors. Give each a corner every 6, halfway between the other's, and they aren't,
   and have 200 gaps. README.md says to choose the slack by the shortest frontage, but what counts
   is how far each pair of edges runs together. On a curve 7,500 long, with a corner every 150 and a
   slack of 50, 119 of 300 pairs weren't neighbors. Each of those did have a conflict.
3. **Parcels with one footprint, such as the flats of a tower, take quadratic memory.** 800 copies
   of an outline with 40 corners took 8 s and 2.2 GB, and 400 took 0.6 GB. Running out aborts the
   job. README.md mentions only the time, and only for thousands of parcels at one point.

### What else was tried, and found sound
- 6,000 random maps, each run again with other ids, ties in another order, rings reversed and
  reordered, and half of them scaled by 10^15. No answer changed. Of 6,000 that were also turned or
  mirrored, 78 changed, all with a slack and all in their seams, which prefer the western corner.
- Hosts: the library in a shared object, after a fork, in each rounding mode, with floating-point
  traps on, and on a stack of 1,150 KiB. Also one Stitcher handed through 20,000 threads, 100,000
  Stitchers at once, and empty rings.
- One straight edge against 200,000 jittered corners, a spiral, 1,000 wavy terraces, a turned street
  network near 10^17, a parcel that covers a whole town, 2,000 parts at one point, and ids that
  differ only in their high bits. None took more than 6 s. Two parcels that make up a chessboard of
  360,000 squares took 24 s.
- `stitch` with CRLF lines and a full disk. A last line that's cut short is taken as it stands if it
  still makes an outline, since no final newline is required.

## Since those reviews
Both bugs are fixed, as are the false neighbors across a tip or a path that's shared exactly, and
the memory for a tower. The owner kept the other behavior, and README.md describes it.
