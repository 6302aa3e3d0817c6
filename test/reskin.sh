#!/bin/sh
# Reskins a map of a million cells, and 60 small ones, with the built program, $PROGRAM.
set -eu

cat > summer.tiles <<'END'
terrains grass
0 ground grass grass grass grass
1 ground grass grass grass grass as worn
2 ground grass grass grass grass
3 decoration rock on 1
END

cat > winter.tiles <<'END'
terrains grass
10 ground grass grass grass grass
13 decoration rock on 10
END

mkdir levels
awk 'BEGIN {
  for (cell = 0; cell < 1000000; cell++) printf "%d%s", cell % 4, (cell % 1000 < 999 ? "," : "\n")
}' > levels/big.csv

for level in $(seq 60); do echo 0,2 > "levels/small$level.csv"; done
"$PROGRAM" convert levels/*.csv -t summer.tiles -o maps > /dev/null

status=0
"$PROGRAM" reskin maps/* -t winter.tiles -o out > report || status=$?
test "$status" -eq 1
test ! -e out

grass='ground grass grass grass grass'
big=maps/big.terrain.json
cat > expected <<END
$big: 750,000 cells can't be drawn

$grass as worn: 500,000 cells in 1 map, first at (1, 0) in $big
$grass numbered 2: 250,060 cells in 61 maps, first at (2, 0) in $big
decoration rock on $grass as worn: 250,000 cells in 1 map, first at (3, 0) in $big
END
grep -v "^maps/small.*: 1 cell can't be drawn$" report | cmp - expected

"$PROGRAM" reskin maps/* -t winter.tiles -o out --plain > report
test "$(head -n 1 report)" = "$big: saved as big.winter.csv, 750,000 drawn plain"
test "$(grep -c ', 1 drawn plain$' report)" -eq 60
sed 's/[012]/10/g; s/3/13/g' levels/big.csv | cmp - out/big.winter.csv

"$PROGRAM" reskin maps/* -t summer.tiles -o out > /dev/null
cmp levels/big.csv out/big.summer.csv

cat winter.tiles - > holiday.tiles <<'END'
20 ground grass grass grass grass as snowy
END

"$PROGRAM" reskin maps/* -t holiday.tiles -o out --plain --style snowy > styled
sed 's/winter/holiday/' report | cmp - styled
sed 's/10/20/g' out/big.winter.csv | cmp - out/big.holiday.csv

# This season has none of the maps' terrains, and an earlier run left a file under its name.
echo 'terrains sand' > desert.tiles
echo 0 > out/big.desert.csv
status=0
"$PROGRAM" reskin "$big" -t desert.tiles -o out --plain --force > report || status=$?
test "$status" -eq 1
cat > expected <<END
$big: 1,000,000 cells can't be drawn, and big.desert.csv is left as it was

$grass: 1,000,000 cells in 1 map, first at (0, 0) in $big
decoration rock on $grass: 250,000 cells in 1 map, first at (3, 0) in $big
END
cmp report expected
test "$(cat out/big.desert.csv)" = 0
test "$("$PROGRAM" show "$big" -t desert.tiles | grep -c ' (missing), ')" -eq 750000

# Winter describes none of summer's numbers.
"$PROGRAM" convert levels/big.csv -t winter.tiles -o maps --force > /dev/null
test "$("$PROGRAM" reskin "$big" -t winter.tiles -o out --force)" \
  = "$big: saved as big.winter.csv, 1,000,000 unchecked, first at (0, 0)"
cmp levels/big.csv out/big.winter.csv
