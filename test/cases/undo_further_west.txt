stitch 5 2 <<END
1  0 0  100 0  100 100  0 100
2  103 0  200 0  200 100  103 100
undo 2
2  100 0  200 0  200 100  100 100
END
--
boundary (100 0) (100 100) left 1 right 2
unmatched (0 0) (100 0) left 1
unmatched (0 100) (100 100) right 1
unmatched (0 0) (0 100) right 1
unmatched (100 0) (200 0) left 2
unmatched (200 0) (200 100) left 2
unmatched (100 100) (200 100) right 2
parcel 1 neighbors 2
parcel 2 neighbors 1
exit 0
