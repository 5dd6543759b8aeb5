stitch 1 <<END
1  0 0  9 0  9 9  0 9
2  8 6  12 16  8 16
3  10 0  20 0  20 9  10 9
END
--
unmatched (0 0) (9 0) left 1
crossing (9 0) (9 9) left 1 with 2 facing 3
crossing (0 9) (9 9) right 1 with 2
unmatched (0 0) (0 9) right 1
crossing (8 6) (12 16) left 2 with 1
unmatched (8 16) (12 16) right 2
crossing (8 6) (8 16) right 2 with 1
unmatched (10 0) (20 0) left 3
unmatched (20 0) (20 9) left 3
unmatched (10 9) (20 9) right 3
gap (10 0) (10 9) right 3 with 1
parcel 1
parcel 2
parcel 3
exit 0
