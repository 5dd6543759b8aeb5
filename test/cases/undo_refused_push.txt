stitch 5 2 <<END
1  0 0  100 0  100 100  0 100
2  100 0  200 0  200 100  100 100
3  50 100  150 100  150 200  50 200
undo 2
END
--
line 3 was refused: it's out of order, since it reaches west of x = 100
unmatched (0 0) (100 0) left 1
unmatched (100 0) (100 100) left 1
unmatched (0 100) (100 100) right 1
unmatched (0 0) (0 100) right 1
parcel 1
exit 1
