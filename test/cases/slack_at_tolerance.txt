stitch 5 5 </dev/null
--
exit 0
