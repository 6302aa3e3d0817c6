# terrain

Converts hand-tiled game maps into terrain, for an editor that stores a terrain at each grid corner
and chooses the tiles itself. It infers the terrain, lifts decorations onto their own layer, and
keeps an override wherever the editor would choose a different tile.

## Try it

Build it with `stet build -o tmp/terrain`, and then:

    $ tmp/terrain convert example/lake.csv --tiles example/summer.tiles --out tmp/maps
    example/lake.csv: 12 by 7, 4 decorations, 3 overrides (1 outvoted, 1 variant, 1 empty)

    $ tmp/terrain show tmp/maps/lake.terrain.json --tiles example/summer.tiles
    12 by 7, 4 decorations, 3 overrides (1 outvoted, 1 variant, 1 empty)

    . * . . . . . . + + + +
    . + + + + . . . + . . +
    + + . . + + . . + + . +
    + . . * . + . . . + + +
    + + . . . + . . . . . .
    . + + X + + . . * . * .
    . . . . . . . . v . . _

    . plain  + edge  * decoration  X outvoted  v variant  _ empty  ? undescribed

    (3, 5) outvoted: keeps tile 15, where the editor would choose 3
    (8, 6) variant: keeps tile 40, where the editor would choose 0
    (11, 6) empty: keeps tile -1, where the editor would choose 0

    $ tmp/terrain redraw tmp/maps/lake.terrain.json --tiles example/summer.tiles | cmp - example/lake.csv

- `convert` takes any number of maps, and carries on past a bad one, or if its report can't be
  printed. It only replaces a different converted map with `--force`, and never replaces any other
  kind of file.
- `show` marks the overrides. A cell is (column, row), from (0, 0) at the top left.
- `redraw` prints the tiles as CSV. Give it another season's tileset to reskin a map. Terrains and
  decorations are matched by name, but **overrides keep their tile numbers**. So it refuses a map
  with an `outvoted` or `variant` override, even under a decoration, unless that number is ground
  with the same four corners, by terrain name, as when the map was converted.
  - An override isn't drawn, or checked, if this tileset's decoration fills its cell.
  - `empty` and `undescribed` overrides keep their numbers unchecked, since nothing says what they
    looked like.
  - In a map that was saved without `kept_grounds`, the number only has to be ground. Convert it
    again with `--force` to have its corners checked.

The exit code is 0 for success, 1 for a problem with a file or the output, and 2 for a wrong command
line. `show` and `redraw` stop quietly with 141 if their reader goes away, as with `| head`.

## Files

**An old map** is a CSV file with a tile number for each cell, and -1 for an empty one. It holds one
layer, so it's refused unless each row is as many blank lines from the next as the first two are.
Layers of one row each can't be told from one map, nor can layers with no extra line between them.

**A tileset** lists its terrains, and then has a line for each tile:

    terrains grass water
    0  ground grass grass grass grass
    12 ground grass grass water water   # top left, top right, bottom left, bottom right
    50 decoration reeds on 12           # tile 12 with reeds drawn on it
    60 decoration house                 # fills its cell, so it says nothing about the terrain

A `#` starts a comment only at the start of a line or after white space, so `rock#2` is one name.

**A converted map** is JSON, with these members:

| Member | Holds |
|-|-|
| `format` | `"terrain-map/1"` |
| `terrains` | The terrains' names. |
| `corners` | Rows of positions in `terrains`, one wider and one higher than the map. |
| `decorations` | A list of `{"x", "y", "name"}`. |
| `overrides` | A list of `{"x", "y", "tile", "reason"}`. |
| `kept_grounds` | A list of `{"tile", "corners"}`, left out if it's empty. Older maps lack it. |

`kept_grounds` has an entry for each tile that an `outvoted` or `variant` override keeps. Its
`corners` are the names of the tile's terrains when the map was converted: top left, top right,
bottom left and bottom right.

A cell's ground is its override, or else the first ground tile in the tileset that has its four
corners. Any decoration goes on top. An override has one of four reasons:

| Reason | Meaning |
|-|-|
| `outvoted` | One of the tile's corners went to a neighbor's terrain. |
| `variant` | The corners fit, but an earlier tile in the tileset has them too. |
| `empty` | The cell is -1. To paint such cells instead, describe -1 as ground of its own terrain. |
| `undescribed` | The tileset doesn't have the tile. |

## How disagreements are settled

Each tile votes for the terrain that it shows at a corner, and the most votes win. Ties are broken
so as to leave few overrides. Of two tiles with an equal case, the one above, or else to the
left, wins. A tie that can't save an override goes to the terrain that's listed first. A corner with
no votes gets the terrain of the nearest corner that has some, counting along rows and columns.

## What's proved, and what's tested

**Proved of the conversion,** for every tileset and map (src/promises.stet):

- Redrawing a converted map with its overrides gives the original tile in every cell.
- A corner on which all touching tiles agree gets that terrain. Tiles with no corners don't count.
- No corner gets a terrain that has fewer votes than another.
- A corner with no votes gets the terrain of a nearest corner that has some, or the first terrain if
  none has.
- No override is the first tile listed for its cell's corners, which is the one that `redraw`
  chooses. Each override's cell would be drawn wrong without it.
- The decoration layer has exactly the map's described decorations, and no override holds one.
- An override is only marked `empty` or `undescribed` if the tileset doesn't have its tile.
- Any tileset that redraws a map draws only its own tiles, apart from overrides with those marks.

The claims about corners and overrides look up a tile's corners and the editor's choice for
themselves, and not by the converter's code.

**Proved of the files** (src/round_trip.stet, src/painted_file.stet):

- With the same tileset, a saved map is always accepted and reads back unchanged. So the rules above
  hold of the file too, and redrawing it prints the tiles that were read from the old map.
- An old map in the form that `redraw` prints is always accepted, and comes back byte for byte.
- If any tileset redraws a newly saved map, each cell with an `outvoted` or `variant` override has
  its original tile's four corners, by name, or else a decoration that fills it.

**Proved of the commands** (src/main.stet, src/saving.stet):

- `convert` saves the conversion of all the text that it read from a map's file, and `redraw` prints
  the drawing of all that it read.
- Once a batch has tried one map, it tries them all, and only succeeds if each was saved. The
  compiler checks that it only prints by a call that reports lost output and doesn't end the run.
- A save only replaces a different file if you gave `--force` and that file is recognized as a
  converted map. A file with no `{` in it, such as an old map, never is.
- The compiler checks that nothing but the function that saves a map writes to a file.

**Where the proofs stop.** They start from the tileset as it was parsed, and rely on the standard
library's JSON. They're about runs that finish, so they don't rule out a crash or a hang: a few
indexes and sums, and that the saved text is UTF-8, are checked at run time. They take it as given
that the real editor chooses the first tile.

**Only tested:**

- Reading a tileset's description, including that its tiles stay in order.
- Reading an old map with spaces, blank lines or other untidiness, and refusing damaged files and
  unevenly spaced rows.
- That another season's tileset finds the terrains by name, and draws the right tiles for them.
- That a reskin is only refused when it has to be, which cell it names, and reading older maps.
- That the JSON is as described above, which reason an override gets, and recognizing a converted
  map.
- The reports and exit codes, which tileset is read, where a map is saved, refusing names that
  clash, and saving during a crash or beside another run.
- Which terrain wins a tie. That's greedy, so it doesn't always leave the fewest overrides possible.

src/round_trip.tests compares saved maps with a model of the editor, on generated tilesets in no
order of number and maps of up to 24 by 24. The readers' tests lay those out with generated spacing,
comments and line ends. The scripts in test/ try up to a million cells.

A map of 1,000 by 1,000 converts in under a second, or in about four if every corner is a tie.
Terrains are looked up one by one, so a tileset with thousands of them is slow.
