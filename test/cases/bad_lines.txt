stitch 0 <<END
1  0 0  4 0  0 4
2  -1 4  4 4  0 8
1  4 0  4 4  0 4
3  0 0  4 4  4 0  0 4
4  0 0  4 4
5  0 0  4 0  4 1000000000000000001
6  0 0  4 0  4
7  0 0  4 0  4 4.5

8  4 0  4 4  0 4
END
--
line 2 was refused: it's out of order, since it reaches west of x = 0
line 3 was refused: an active parcel has the same id
line 4 was refused: it crosses or retraces itself between (0, 0) and (4, 4)
line 5 was refused: it needs a ring, and three corners in each
line 6 was refused: its corner (4, 1000000000000000001) is beyond 10^18
line 7 can't be read: a corner has no y
line 8 can't be read: "4.5" isn't a whole number of 64 bits
boundary (0 4) (4 0) left 8 right 1
unmatched (0 0) (4 0) left 1
unmatched (0 0) (0 4) right 1
unmatched (4 0) (4 4) left 8
unmatched (0 4) (4 4) right 8
parcel 1 neighbors 8
parcel 8 neighbors 1
exit 1
