stitch 5 2 <<END
1  0 0  300 0  300 100
2  0 0  100 33  100 200  0 200
undo 2
END
--
unmatched (0 0) (300 0) left 1
unmatched (300 0) (300 100) left 1
unmatched (0 0) (300 100) right 1
parcel 1
exit 0
