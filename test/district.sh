#!/bin/sh
# Maps a district's 20 contracts at 864 million grid points. The expected map was made by working
# out every contract's cost at every one of them.
set -eu

here=$(dirname "$0")
"$PROGRAM" map "$here/../examples/district.csv" --from-price 300000 --to-price 2100000 --step 1 > map.txt
diff "$here/expected/district.txt" map.txt
