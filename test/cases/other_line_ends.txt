# The first line ends in a carriage return and a line feed, and the second in nothing.
printf '1  0 0  4 0  0 4\r\n2  4 0  4 4  0 4' | stitch 0
--
boundary (0 4) (4 0) left 2 right 1
unmatched (0 0) (4 0) left 1
unmatched (0 0) (0 4) right 1
unmatched (4 0) (4 4) left 2
unmatched (0 4) (4 4) right 2
parcel 1 neighbors 2
parcel 2 neighbors 1
exit 0
