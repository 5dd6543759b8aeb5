# Reviews

## 2027-01-09, of commit 7336687
One bug was found. A box is given as west, south, east, north.

### Bug: with a slack, a gap goes unreported if one end of it pokes into the other parcel
A lot fronts a slanting road. One corner was rounded to 0.3 inside the road, and the other is 4.4
short of it, which is more than the slack and within the tolerance. Give `stitch 5 2`:

    1  0 0  300 0  300 100
    2  100 33  130 48  130 200  100 200

**The right answer** has a conflict that names both 1 and 2, such as a gap at (100 33) (130 48).
Rule 7 of NOTES.md says that the ground which opens is reported, and neither of its exceptions
applies, since there's no mate, seam or `rounding` piece. Nor is this among the things that
README.md says a slack can hide. With 34 for 33, the program does report a gap from both sides, and
with no slack it reports three crossings.

**The program** prints seven `unmatched` pieces, none with a `with` or a `facing`, and two parcels
with no neighbors, and exits with 0. The fault looks like the rim of the map, so README.md's sample
caller says nothing of it.

It's common. Of 3,000 such lots, 10 to 60 wide, with one corner 3 to 3.5 short and the map turned
and rounded, 1,090 had no report that named both parcels. With no slack, all 3,000 had one. The
hidden gap can be as wide as the tolerance. `stitch 50 2` gives only `unmatched` pieces for this
wedge, which is 100 long and 45 wide:

    1  0 0  100 0  100 200  0 200
    2  99 50  200 50  200 150  145 150

### For the owner to decide
README.md or NOTES.md names each of these, and each could hurt a user. The tolerance is 5 and the
slack 2, unless it says otherwise.
1. **A correction that begins further west is often refused,** though the ticket says it may. After
   box 1 (0 0 100 100), box 2 (110 0 200 100) and `undo 2`, box 2 (100 0 200 100) is refused as
   `near_retired`. So is any other parcel that begins before x = 106, even 5,000 to the north, and
   the only cure is a new run. It depends on how crowded the map is. In a town of 3,200 lots that
   are 15 to 60 wide, 73 of 100 corrections that moved 1 west, and were still in order, were
   refused. With the lots 100 times as large, 1 or 2 were, and 11 for a move of 10. This is
   NOTES.md's open question.
2. **A repeated id passes once its first parcel is retired.** Four boxes in a row, with the ids 1,
   2, 3 and 1, give both `parcel 1 neighbors 2` and `parcel 1 neighbors 3`, with no warning. A job
   that stores lists by id would lose the first.
3. **A fault that's wider than the tolerance looks like the rim.** Box 1 (0 0 100 100) and box 2
   (106 0 200 100) give only `unmatched` pieces, which README.md's sample caller skips.
4. **A slack hides real faults of its own size.** Box 1 (0 0 100 100) and box 2 (98 10 200 90) both
   claim a strip 2 by 80, and get a seam and no overlap. A real parcel (100 0 102 100), between
   box 1 and a box (102 0 200 100), doesn't stop those two from being neighbors.
5. **Some shapes are slow.** 20,000 parcels with far-apart parts took 34 s, and 20,000 lots at a
   tolerance of 10,000 took 15 s. 3,000 parcels that meet at one point took 4 s and 1 GB, of which
   README.md mentions only the time.

### What else was tried, and found sound
- 50,000 random streams against a separate model in exact fractions: crowded and rounded maps, holes
  that touch, bad rings, late parcels, take-backs, slacks from 0 up, and coordinates near 10^18. The
  model has the same rules for gaps and grazing, so it shares the bug above. That was found by
  building maps with a known fault. The model had to learn one rule that NOTES.md doesn't give: an
  edge that a hole touches counts as two when gaps are sought, which now and then adds a gap.
- 12,000 jagged boundaries that slipped as a whole. Each had a report that named both parcels.
- Roads beside 80,000 lots at seven angles, a street network with 40,000 holes, lakes, a turned town
  of 180,000 parcels, and a mesh of 1,000,000, which took 13 MB. None took more than 6 s.
- The ticket's cases, odd lines and extreme ids in `stitch`, and its output as its input.
- README.md's sample, and four threads that move their Stitchers, take parcels back and keep their
  reports, under the address and undefined-behavior sanitizers.
- A ring that passes three times through one of its own corners is accepted, though it crosses
  itself there. It's read as three parts that touch, and the answer is right for those.
