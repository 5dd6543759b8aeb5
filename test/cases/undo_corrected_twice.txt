stitch 5 2 <<END
1  0 0  100 0  100 100  0 100
2  100 0  200 0  200 100  100 100
3  200 0  300 0  300 90  200 90
undo 3
3  200 0  300 0  300 80  200 80
undo 3
3  200 0  300 0  300 100  200 100
END
--
boundary (100 0) (100 100) left 1 right 2
unmatched (0 0) (100 0) left 1
unmatched (0 100) (100 100) right 1
unmatched (0 0) (0 100) right 1
parcel 1 neighbors 2
boundary (200 0) (200 100) left 2 right 3
unmatched (100 0) (200 0) left 2
unmatched (100 100) (200 100) right 2
unmatched (200 0) (300 0) left 3
unmatched (300 0) (300 100) left 3
unmatched (200 100) (300 100) right 3
parcel 2 neighbors 1 3
parcel 3 neighbors 2
exit 0
