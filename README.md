# terrain

This program lets a game studio reskin its old levels each season. Those levels were built by
placing every grass, shore and cliff tile by hand, so they only work with one set of tiles.

You convert each level once, into terrain for an editor that stores a terrain at each grid corner
and chooses the tiles itself. The program infers the terrain, lifts decorations onto their own
layer, and keeps an *override* wherever the editor would choose a different tile. It can then draw
the level with any season's tiles, or list the tiles that the season still needs.

## From a summer level to a winter one

Build the program with `stet build -o tmp/terrain`, and run these commands from this folder.

The level example/lake.csv has a tile number for each cell, and the *tileset* example/summer.tiles
says what each of those tiles shows. First, convert the level:

    $ tmp/terrain convert example/lake.csv --tiles example/summer.tiles --out tmp/maps
    example/lake.csv: 12 by 7, 4 decorations, 3 overrides (1 outvoted, 1 variant, 1 empty)

Then reskin the converted map with winter's tileset. That saves the same level in winter's numbers:

    $ tmp/terrain reskin tmp/maps/lake.terrain.json --tiles example/winter.tiles --out tmp/winter
    tmp/maps/lake.terrain.json: saved as lake.winter.csv

    $ cat tmp/winter/lake.winter.csv
    100,150,100,100,100,100,100,100,128,132,132,124
    100,108,112,112,104,100,100,100,130,135,135,125
    108,114,115,115,113,104,100,100,122,131,135,125
    110,115,115,152,115,105,100,100,100,122,123,121
    102,111,115,115,115,105,100,100,100,100,100,100
    100,102,103,115,103,101,100,100,160,100,151,100
    100,100,100,100,100,100,100,100,40,100,100,-1

If a season isn't finished, `reskin` lists the tiles that it lacks. This draft has no worn grass,
which is tile 40:

    $ grep -vw 40 example/winter.tiles > tmp/draft.tiles

    $ tmp/terrain reskin tmp/maps/lake.terrain.json --tiles tmp/draft.tiles --out tmp/draft
    tmp/maps/lake.terrain.json: 1 cell can't be drawn

    ground grass grass grass grass numbered 40: 1 cell in 1 map, first at (8, 6) in tmp/maps/lake.terrain.json
    terrain: 1 map wasn't saved

You can add that tile to the season, or let ordinary grass stand in for it with `--plain`:

    $ tmp/terrain reskin tmp/maps/lake.terrain.json --tiles tmp/draft.tiles --out tmp/draft --plain
    tmp/maps/lake.terrain.json: saved as lake.draft.csv, 1 drawn plain

To see where a converted map has overrides, and why, use `show`:

    $ tmp/terrain show tmp/maps/lake.terrain.json --tiles example/summer.tiles
    12 by 7, 4 decorations, 3 overrides (1 outvoted, 1 variant, 1 empty)

    . * . . . . . . + + + +
    . + + + + . . . + . . +
    + + . . + + . . + + . +
    + . . * . + . . . + + +
    + + . . . + . . . . . .
    . + + X + + . . * . * .
    . . . . . . . . v . . _

    . plain  + edge  * decoration  X outvoted  v variant  _ empty  ? undescribed

    (3, 5) outvoted: keeps tile 15, where the editor would choose 3
    (8, 6) variant: keeps tile 40, where the editor would choose 0
    (11, 6) empty: keeps tile -1, where the editor would choose 0

With the level's own tileset, `redraw` gives back the original, so this comparison prints nothing:

    $ tmp/terrain redraw tmp/maps/lake.terrain.json --tiles example/summer.tiles | cmp - example/lake.csv

## The commands

- `convert` takes any number of maps, and carries on past a bad one, or if its report can't be
  printed. It only replaces a different converted map with `--force`, and never replaces any other
  kind of file.
- `show` marks the overrides. A cell is (column, row), from (0, 0) at the top left. It gives the
  tile that each override stands for in the tileset that you name, without `--plain` or a style, and
  under any decoration. If there's none, it names the tile as `reskin`'s list does, and adds
  "(missing)".
- `redraw` prints the tiles as CSV, with the map's own tileset or another season's. If a cell can't
  be drawn, it prints nothing and names only the first such cell, in reading order.
- `reskin` saves what `redraw` would print for any number of maps, and lists every missing tile.
  Both take `--style LABEL`, to draw with the season's tiles that have that label.

The exit code is 0 for success, 1 for a problem with a file or the output, and 2 for a wrong command
line. `show` and `redraw` stop quietly with 141 if their reader goes away, as with `| head`.

**`convert` and `reskin` can't read a map or a tileset through a link that's in the `--out` folder
and leads out of it,** whether the link is to the file or to a folder. They refuse it with "access
is denied". Name the file by its real path, or use another `--out` folder, and ignore the line that
starts with "Limits:". Following such a link would take the right to read any file, and the program
may only read what you name on its command line.

## Reskinning

Terrains and decorations are matched by name. `reskin`, `redraw` and `show` treat a terrain that the
season lacks as if it were listed, with no tiles. An `outvoted` or `variant` override is drawn with
one of the season's tiles that has its original corners, and any decoration goes on that tile:

- If it had a label, it takes the one with that label.
- If not, it takes the one with its old number, labelled or not. Failing that, an outvoted override
  takes the first listed.
- Otherwise its tile is missing. But with `--plain`, which `redraw` and `reskin` both have, it takes
  the first listed, and is "drawn plain".

A cell that the season's decoration fills lacks nothing, and an `empty` cell stays empty.

**Some cells can't be checked,** since nothing says what they looked like. An `undescribed` override
keeps its old number, which the season may lack, or use for something else. **Flipped and rotated
tiles meet this limit:** each is a number of its own, such as 2147483648, and is `undescribed`
unless the map's own tileset has a line for it. An `outvoted` or `variant` override that was saved
without `kept_grounds` keeps its number too, which only has to be ground.

`reskin` saves such a map and succeeds, but says how many cells are "unchecked", and which is first
in reading order, as in "1 unchecked, first at (2, 0)". Empty cells don't count, nor do those that
the season's decoration fills. Convert a map again with `--force` to record its overrides' corners,
or tiles and labels that you've described since.

A file is named for its map, less any ending `.terrain.json`, and its tileset, less the last
extension. Nothing is saved for a map that can't be drawn. If `--out` already has a file of its
name, that's left alone, even with `--force`, and the map's line says that it "is left as it was".
A map that can't be read or saved is only reported on standard error, so its earlier drawing isn't
named. Like `convert`, `reskin` refuses clashing names, carries on past a bad map, and exits with 1
unless all were saved.

A different file is only replaced with `--force`, and only if it reads as a CSV map. **An old,
hand-tiled map of that name would count, so `--force` would overwrite it.** Keep your old maps out
of the `--out` folder.

The list of missing tiles starts with the one that most cells lack, and ties are in byte order.
"First at" goes by the maps' order, and then reading order.

| Missing tile | Meaning |
|-|-|
| `ground A B C D` | Any tile with those corners would do. |
| `ground A B C D as worn` | An override had that label. |
| `ground A B C D numbered 42` | A variant had no label. |
| `ground numbered 42` | An override was saved without its corners. |
| `decoration rock on 215` | The season has the ground, as tile 215, but no rock on it. |
| `decoration rock on ground …` | The ground is missing too. The cell counts on both lines. |

## Styles

With `--style snowy`, `redraw` and `reskin` first work out each cell as above, with `--plain` if
it's given. Then, if the tileset has a ground tile labelled `snowy` with the same corners as the
cell's ground, the cell is drawn with that tile, and any decoration goes on it. A cell stays as it
was if:

- The tileset doesn't have its decoration on the new tile, or its decoration fills it.
- Its override is `empty` or `undescribed`.
- Its override was saved with a label, such as `worn`, and you didn't give `--plain`. Only `--plain`
  lets an override lose its label.

If no ground tile has the label, the run is refused with exit code 1, and nothing is drawn or saved.
A style changes neither `reskin`'s report nor its file names, so give it an `--out` folder of its
own, or use `--force` to replace the season's usual drawings.

## Files

**An old map** is a CSV file with a tile number for each cell, and -1 for an empty one. It holds one
layer, so it's refused unless each row is as many blank lines from the next as the first two are.
Layers of one row each can't be told from one map, nor can layers with no extra line between them.

**A tileset** lists its terrains, and then has a line for each tile:

    terrains grass water
    0  ground grass grass grass grass
    12 ground grass grass water water   # top left, top right, bottom left, bottom right
    40 ground grass grass grass grass as worn
    50 decoration reeds on 12           # tile 12 with reeds drawn on it
    60 decoration house                 # fills its cell, so it says nothing about the terrain

A `#` starts a comment only at the start of a line or after white space, so `rock#2` is one name.

A ground tile may end with a one-word label, by which an override finds it in another season. Labels
are compared exactly, so `Worn` isn't `worn`. Two tiles can share a label, but not both corners and
label. Labels don't change the editor's choice, but `--style` chooses by them.

**A converted map** is JSON, with these members:

| Member | Holds |
|-|-|
| `format` | `"terrain-map/1"` |
| `terrains` | The terrains' names. |
| `corners` | Rows of positions in `terrains`, one wider and one higher than the map. |
| `decorations` | A list of `{"x", "y", "name"}`. |
| `overrides` | A list of `{"x", "y", "tile", "reason"}`. |
| `kept_grounds` | A list of `{"tile", "corners", "label"}`, left out if it's empty. Older maps lack it. |

`kept_grounds` has an entry for each tile that an `outvoted` or `variant` override keeps. Its
`corners` are the names of the tile's terrains when the map was converted: top left, top right,
bottom left and bottom right. Its `label` is left out if the tile had none.

A cell's ground is its override, or else the first ground tile in the tileset that has its four
corners. Any decoration goes on top. An override has one of four reasons:

| Reason | Meaning |
|-|-|
| `outvoted` | One of the tile's corners went to a neighbor's terrain. |
| `variant` | The corners fit, but an earlier tile has them too, whether or not its art differs. |
| `empty` | The cell is -1. To paint such cells instead, describe -1 as ground of its own terrain. |
| `undescribed` | The tileset doesn't have the tile. |

## How disagreements are settled

Each tile votes for the terrain that it shows at a corner, and the most votes win. Ties are broken
so as to leave few overrides. Of two tiles with an equal case, the one above, or else to the
left, wins. A tie that can't save an override goes to the terrain that's listed first. A corner with
no votes gets the terrain of the nearest corner that has some, counting along rows and columns.

## Speed

A map of 1,000 by 1,000 converts in under a second, or in about four if every corner is a tie.
Terrains are looked up one by one, so a tileset with thousands of them is slow.

## What's proved

`stet prove` proves these for every tileset and map:

- **A level comes back as it was.** Redrawing a converted map with its own tileset, and without
  `--plain` or `--style`, gives the original tile in every cell. With that tileset, a saved map is
  always accepted and reads back unchanged. An old map in the form that `redraw` prints is always
  accepted, and comes back byte for byte.
- **Corners follow their tiles.** A corner on which all touching tiles agree gets that terrain, and
  tiles with no corners don't count. No corner gets a terrain that has fewer votes than another. One
  with no votes gets the terrain of a nearest corner that has some, or else the first terrain.
- **Every override is needed.** None is the first tile listed for its cell's corners, which is the
  one that `redraw` chooses, and each one's cell would be drawn wrong without it. One is only marked
  `empty` or `undescribed` if the tileset doesn't have its tile.
- **Every decoration is lifted.** The decoration layer has exactly the map's described decorations,
  and no override holds one.
- **Any season can read a newly saved map,** whatever terrains it lacks. A season that draws a map
  uses only its own tiles, apart from `empty` and `undescribed` overrides.
- **An override keeps its look.** In any drawing of a newly saved map, in any style, each cell with
  an `outvoted` or `variant` override has its original tile's four corners, by name, or else a
  decoration that fills it. Without `--plain`, it also has that tile's label, if there was one. The
  search for such an override's tile follows the rules under "Reskinning", and only finds nothing if
  the season has no such tile.
- **The counts are exact.** Each cell that can't be drawn is counted once under each tile that it
  lacks, and no other cell is counted. Adding a map to the list loses no count, and ground is only
  listed as missing if the season has no such tile. The count of a map's unchecked cells is exact
  too. With each count goes the first cell that it counts.
- **A style only changes the look.** It never changes a cell's corners or its decoration, nor which
  cells can be drawn. A cell gets its tile in that style whenever the rules under "Styles" give it
  one, and otherwise stays as it was.
- **The commands use all that they read.** `convert` saves the conversion of all the text that it
  read from a map's file. `redraw` prints, and `reskin` saves, the drawing of all that it read.
- **A batch leaves no map out.** Once it has tried one map, it tries them all, and only succeeds if
  each was saved. It only prints by a call that reports lost output and doesn't end the run.
- **Other files are safe.** Only the function that saves a map writes to a file. It only replaces a
  different file if you gave `--force` and that file is recognized: by `convert` as a converted map,
  and by `reskin` as a CSV map. `convert` never recognizes a file with no `{` in it, such as an old
  map.

The proofs start from the tileset as it was parsed, and rely on the standard library's JSON. They're
about runs that finish, so they don't rule out a crash or a hang: a few indexes and sums, and that
the saved text is UTF-8, are checked at run time. They take it as given that the real editor chooses
the first tile. The claims about corners and overrides look up a tile's corners and that choice for
themselves, and not by the converter's code.

## What's only tested

`stet test --scripts` tests the rest, on chosen and generated inputs:

- **Reading files.** Tests check that a tileset is read as it's described, with its tiles in order,
  and that an old map is read despite spaces, blank lines or other untidiness. They check that
  damaged files and unevenly spaced rows are refused, and that older converted maps are still read
  and drawn.
- **Converting.** Tests check which reason an override gets, and that the JSON is as described
  above. They also check which terrain wins a tie. That choice is greedy, so it doesn't always leave
  the fewest overrides possible.
- **Drawing in another season.** Tests check that terrains and decorations are found by name and get
  the right tiles, and that an override's cell is drawn with the tile that the search found. They
  check that the answers are the same whether or not a season lists a terrain that it has no tiles
  for.
- **The options.** Tests check that `--plain` and `--style` get from the command line to the
  drawing, and `--plain` to the list of missing tiles. They check that `--plain` stands in whenever
  it can, and only for an override whose own tile is missing. They also check that a style which no
  ground tile has is refused, and that a style doesn't change `reskin`'s report.
- **The reports.** Tests check every report's wording and order, the exit codes, and the advice
  about links. They check which cell `redraw` names, and which tile `show` gives for an override.
  For `reskin`, they check that every map that can't be drawn is added to the list, that the list
  names the very ground that a cell needs, and that a file that's left in `--out` is named. They
  also check that the counts are printed as they were found, and how many cells were drawn plain.
- **Saving.** Tests check which tileset is read, where a map is saved, and that names which clash
  are refused. They check that a converted map or a CSV map is recognized, and what's saved during a
  crash or beside another run.

## Finding your way in the code

src/main.stet has the command line, and src/commands/ has a module and a file of tests for each
command. Those tests share the levels and seasons in src/commands/studio.tests. The other modules in
src/ hold the rules, and each claim is at the top of the function that it's about. src/promises.stet
defines most of their terms, and NOTES.md lists the rules that must always hold.

The generated tests compare saved maps, `show`'s overrides and all that `reskin` prints and saves
with slow models that call none of the program's code. Those are src/worlds.tests, src/editor.tests
and src/commands/reskin_model.tests, and their maps are up to 24 by 24. The scripts in test/ run the
built program on links, on up to a million cells, and on this page's examples.
