stitch 0 <examples
--
stitch: the input couldn't be read
exit 2
