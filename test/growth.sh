#!/bin/sh
# Maps three homes of different value over the default growth rates.
set -eu

here=$(dirname "$0")
"$PROGRAM" map "$here/../examples/homes.csv" --by-growth > map.txt
diff "$here/expected/map_growth.txt" map.txt
