// Stitches a west-to-east stream of parcels into shared boundaries, conflicts and neighbor lists.
