#!/bin/sh
# Names files through links with the built program, $PROGRAM, since only that enforces the limits.
set -eu

mkdir art levels
printf 'terrains grass\n0 ground grass grass grass grass\n' > art/summer.tiles
echo 0 > art/lake.csv
"$PROGRAM" convert art/lake.csv --tiles art/summer.tiles --out art
cd levels
ln -s ../art/* .
ln -s ../art linked

advice='If a link in the --out folder leads to it, name the file by its real path'

# Takes the file that's to be refused, and then a command line that lacks --out.
check_refused() {
  file=$1
  shift
  before=$(ls)
  status=0
  "$PROGRAM" "$@" --out . 2> ../errors || status=$?
  test "$status" -eq 1
  grep -Fx "terrain: $file: access is denied. $advice" ../errors
  test "$(ls)" = "$before"

  "$PROGRAM" "$@" --out maps
  rm -r maps
}

for way in '' linked/ "$PWD/linked/"; do
  check_refused "${way}summer.tiles" convert ../art/lake.csv -t "${way}summer.tiles"
  check_refused "${way}summer.tiles" reskin ../art/lake.terrain.json -t "${way}summer.tiles"
  check_refused "${way}lake.csv" convert "${way}lake.csv" -t ../art/summer.tiles
  check_refused "${way}lake.terrain.json" reskin "${way}lake.terrain.json" -t ../art/summer.tiles
  "$PROGRAM" redraw "${way}lake.terrain.json" -t "${way}summer.tiles" | cmp - ../art/lake.csv
done

# The advice works.
rm lake.terrain.json
"$PROGRAM" convert ../art/lake.csv -t ../art/summer.tiles --out .
"$PROGRAM" reskin ../art/lake.terrain.json -t ../art/summer.tiles --out .
cmp lake.summer.csv ../art/lake.csv
