stitch 5 2 <<END
1  0 0  100 0  100 100  0 100
undo
undo x
undo 1 2
END
--
line 2 can't be read: undo takes exactly one id
line 3 can't be read: "x" isn't a whole number of 64 bits
line 4 can't be read: undo takes exactly one id
unmatched (0 0) (100 0) left 1
unmatched (100 0) (100 100) left 1
unmatched (0 100) (100 100) right 1
unmatched (0 0) (0 100) right 1
parcel 1
exit 1
