#!/bin/sh
# Converts a map of a million cells with the built program, $PROGRAM, and draws it again.
set -eu

cat > tiles <<'END'
terrains grass water
0 ground grass grass grass grass
1 ground water water water water
2 ground grass grass water water
3 ground grass grass grass grass
4 decoration rock on 3
5 decoration house
END

# The top half is a checkerboard, where every corner is a tie, and the bottom half is noise.
awk 'BEGIN {
  for (y = 0; y < 1000; y++)
    for (x = 0; x < 1000; x++)
      printf "%d%s", (y < 500 ? (x + y) % 2 : int(rand() * 8) - 1), (x < 999 ? "," : "\n")
}' > world.csv

"$PROGRAM" convert world.csv --tiles tiles --out new/maps
"$PROGRAM" redraw new/maps/world.terrain.json --tiles tiles > redrawn.csv
cmp world.csv redrawn.csv
