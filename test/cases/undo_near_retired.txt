stitch 5 2 <<END
1  0 0  100 0  100 100  0 100
2  200 0  300 0  300 100  200 100
undo 2
2  100 0  200 0  200 100  100 100
END
--
line 4 was refused: it reaches west of x = 106, so it could come near a parcel that's already retired
unmatched (0 0) (100 0) left 1
unmatched (100 0) (100 100) left 1
unmatched (0 100) (100 100) right 1
unmatched (0 0) (0 100) right 1
parcel 1
exit 1
