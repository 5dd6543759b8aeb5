stitch 5 2 <<END
undo 1
1  0 0  100 0  100 100  0 100
2  100 0  200 0  200 100  100 100
undo 1
undo 2
undo 2
undo 1
END
--
line 1 was refused: there's no parcel that can be taken back
line 4 was refused: only the last parcel can be taken back, and its id is 2
line 6 was refused: there's no parcel that can be taken back
line 7 was refused: there's no parcel that can be taken back
unmatched (0 0) (100 0) left 1
unmatched (100 0) (100 100) left 1
unmatched (0 100) (100 100) right 1
unmatched (0 0) (0 100) right 1
parcel 1
exit 1
