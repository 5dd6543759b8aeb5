stitch 2 <examples/village.txt
--
boundary (100 0) (100 40) left 1 right 2
boundary (100 40) (100 100) left 1 right 3
unmatched (0 0) (100 0) left 1
unmatched (0 100) (100 100) right 1
unmatched (0 0) (0 100) right 1
parcel 1 neighbors 2 3
boundary (100 40) (200 40) left 3 right 2
unmatched (100 0) (200 0) left 2
gap (200 0) (200 40) left 2 with 4
gap (200 40) (200 100) left 3 with 4
unmatched (100 100) (200 100) right 3
parcel 2 neighbors 1 3
parcel 3 neighbors 1 2
boundary (240 40) (260 40) left 5 right 4
boundary (250 60) (260 40) left 4 right 5
boundary (240 40) (250 60) left 4 right 5
parcel 5 neighbors 4
unmatched (201 0) (300 0) left 4
crossing (300 0) (300 100) left 4 with 6
unmatched (201 100) (300 100) right 4
gap (201 0) (201 100) right 4 with 2 3
crossing (295 50) (350 20) left 6 with 4
unmatched (350 20) (350 80) left 6
crossing (295 50) (350 80) right 6 with 4
parcel 4 neighbors 5
parcel 6
exit 0
