stitch -1 </dev/null
--
stitch: the tolerance has to be from 0 to 10^18, and the slack from 0 to the tolerance
exit 2
