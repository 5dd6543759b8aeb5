stitch 5 2 <<END
1  0 0  300 0  300 100
2  0 0  100 33  100 200  0 200
3  100 33  300 100  300 200  100 200
END
--
boundary (100 33) (100 200) left 2 right 3
seam (0 0) (100 33) left 2 right 1
seam (100 33) (300 100) left 3 right 1
rounding (0 0) (100 33) left 2 with 1
unmatched (0 200) (100 200) right 2
unmatched (0 0) (0 200) right 2
unmatched (0 0) (300 0) left 1
unmatched (300 0) (300 100) left 1
rounding (0 0) (300 100) right 1 with 2 3
rounding (100 33) (300 100) left 3 with 1
unmatched (300 100) (300 200) left 3
unmatched (100 200) (300 200) right 3
parcel 2 neighbors 1 3
parcel 1 neighbors 2 3
parcel 3 neighbors 1 2
exit 0
