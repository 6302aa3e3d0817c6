#!/bin/sh
# Converts very wide, very tall and nearly empty maps with the built program, $PROGRAM.
set -eu

# The editor chooses 9 for water, though 2 has the lower number.
cat > tiles <<'END'
terrains grass water
9 ground water water water water
2 ground water water water water
5 ground grass grass grass grass
0 decoration house
END

# Each map is all houses, apart from tiles 2 and 9 at its very end.
check() {
  awk -v width="$1" -v height="$2" 'BEGIN {
    for (left = width * height - 1; left >= 0; left--)
      printf "%d%s", (left == 0 ? 9 : left == 1 ? 2 : 0), (left % width ? "," : "\n")
  }' > map.csv

  "$PROGRAM" convert map.csv --tiles tiles --out new --force
  "$PROGRAM" redraw new/map.terrain.json --tiles tiles > redrawn.csv
  cmp map.csv redrawn.csv

  # Water has spread to every corner, and only tile 2 needs an override.
  test "$(grep -c '^ *\[[1,]*\],*$' new/map.terrain.json)" -eq "$(($2 + 1))"
  test "$(grep -o '"tile".*' new/map.terrain.json)" = '"tile":2,"reason":"variant"}
"tile":2,"corners":["water","water","water","water"]}'
}

check 70000 1
check 1 70000
check 1200 700
