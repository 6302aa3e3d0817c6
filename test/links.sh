#!/bin/sh
# Names files through links with the built program, $PROGRAM, since only that enforces the limits.
set -eu

mkdir art levels
printf 'terrains grass\n0 ground grass grass grass grass\n' > art/summer.tiles
echo 0 > levels/lake.csv
cd levels
ln -s ../art/summer.tiles .

advice='If a link in the --out folder leads to it, name the file by its real path'

status=0
"$PROGRAM" convert lake.csv --tiles summer.tiles --out . 2> ../errors || status=$?
test "$status" -eq 1
grep -Fx "terrain: summer.tiles: access is denied. $advice" ../errors
test ! -e lake.terrain.json

"$PROGRAM" convert lake.csv --tiles ../art/summer.tiles --out .
test -e lake.terrain.json
