# Reviews

## 2027-01-08, a second look

**One small bug found,** and no lost data or wrong drawing. I looked where the review below didn't,
all with the built program:

- 6,000 random conversions, with tile numbers up to the 64-bit limits, checked against README.md:
  each corner's votes, each override and its reason, and the round trip. No tie went needlessly to a
  later terrain, and no other choice at one corner would have saved an override. For 1,200 of them
  I checked `show`'s picture and its list of overrides too.
- The command line: repeated options, many forms of `--out`, inputs reached through links, names
  that are very long or aren't UTF-8, and closed standard streams.
- Converted maps that were edited by hand: reformatted, doubled, or with extra or repeated members.
- Bigger and odder maps. A million cells in one row or column convert in under 4 s, and 2,048 by
  2,048 with every corner tied in 21 s. A nearly empty 4,096 by 4,096 takes 15 s and 3 GB, and is
  saved as 855 MB. With 5,000 terrains, redrawing a million cells takes 11 s.

### Bug: a linked tileset or map is refused if the link is inside the `--out` folder

**Input.** `art/summer.tiles` and `levels/lake.csv` are copies of the files in example/. In `levels`:

    ln -s ../art/summer.tiles .
    terrain convert lake.csv --tiles summer.tiles --out .

**The right answer** is to save `lake.terrain.json` and exit with 0. Both files are valid, readable
and named on the command line, and the same command works with `--out maps`. README.md also says
that `reskin` saves what `redraw` would print, and neither it nor NOTES.md rules out a link.

**What it did.** It saved nothing, and exited with 1:

    Limits: denied a read of "summer.tiles", since a symbolic link leads it out of its folder, …
    terrain: summer.tiles: access is denied

The first line goes on to advise editing package.stet, which a user of the command can't act on.
`reskin maps/lake.terrain.json --tiles summer.tiles --out .` fails in the same way, though `redraw`
prints that map with that tileset. So does a linked map, or a file in a linked folder. A link that
stays inside the `--out` folder works, and so does naming the file by its real path.

### For the owner to decide

These follow from README.md or NOTES.md, so they aren't bugs. The seven below are still open too,
and the examples use their tilesets.

1. **A flipped tile keeps its summer number, unless the tileset has a line for it.** Tiled writes a
   flip by adding 2,147,483,648. `0,2147483648,0` is reskinned as `100,2147483648,100`, and `reskin`
   only says "saved". This is a likely way to meet gap 3 below.
2. **Converting with the wrong season's tileset succeeds.** `convert --tiles winter.tiles --force`
   on a summer map replaces its good converted map with one that's all `undescribed` overrides. The
   summary counts them, but the exit code is 0, and a reskin then saves the summer numbers as they
   were. Converting again with the right tileset mends it.
3. **A map that can't be drawn leaves its earlier drawing in `--out`, even with `--force`.** The run
   exits with 1, but doesn't mention that file. So the folder looks complete, with a stale level.
4. **The list of missing tiles can ask for ground that no level ever showed.** If the season lacks a
   house that fills its cell, `0,60,15` asks for `ground grass water grass water` and a house on it.
   One house tile would do, and the list doesn't say so.

## 2027-01-08, after `--style`

**No bug found.** What I tried, all with the built program:

- 4,500 random maps, each reskinned with and without `--plain` and `--style`, against a model that I
  wrote from README.md. Every drawing, report, list of missing tiles and exit code matched.
- Odd names, numbers, labels and line ends, ties, and `redraw` piped into `convert`.
- Files cut short, a full standard output, and a link, pipe or folder where a map would be saved.
  Two runs that want one name, and a run killed while it saved. No map was lost or left half saved.
- Maps of a million cells, one of nine million empty cells, 124,000 tiles, and 3,000 maps in one
  run. None took more than about 6 s.

### For the owner to decide

README.md or NOTES.md gives each of these, so none counts as a bug. But each could hurt, and all but
the last end with exit code 0 and no warning of the harm. The examples use these tilesets:

    # summer.tiles                                # winter.tiles
    terrains grass water                          terrains water grass
    0  ground grass grass grass grass             100 ground grass grass grass grass
    15 ground water water water water as calm     115 ground water water water water
    40 ground grass grass grass grass as worn     116 ground water water water water as calm
    42 ground grass grass grass grass             140 ground grass grass grass grass as worn
    60 decoration house                           200 ground grass grass grass grass as snowy
                                                  215 ground water water water water as snowy

1. **`--style` skips an override that has a label, though the ticket says "every cell".** This is
   the open question in NOTES.md. `0,40` with `--style snowy` gives `200,140`, and the ticket alone
   would give `200,200`. It also catches tiles that nobody placed as a variant: a lone 15 amid grass
   is outvoted and stays 116, while a map of `15,15` turns to 215. `--plain` styles them all, but
   also draws every override whose tile is missing as plain ground, instead of listing it.
2. **`reskin --force` overwrites a hand-tiled map** that has the name of its output, such as
   `lake.winter.csv` in the `--out` folder. A style has the same file names as the season, so
   switching between them in one folder now takes `--force` every time.
3. **An undescribed tile keeps its number, even if the season uses it for something else.**
   `0,40,115` becomes `100,140,115`, so the unknown tile turns into water. `convert` counts it as
   undescribed, but `reskin` only says "saved".
4. **A map saved without `kept_grounds` has the same risk.** Its pond, tile 15, was drawn as 15 by a
   season in which 15 is grass.
5. **A tile's look can be dropped without `--plain`.** `15,15` becomes `115,115` and not the `calm`
   116, since the editor would have chosen 15 by itself. A lone 42 amid water is outvoted, so it
   becomes 100, while `42,42` is refused until winter has a 42.
6. **Some slips in the input are read as something else.** Two layers with no blank line between
   them, or of one row each, become one taller map. A CSV file cut inside its last number, so that
   15 reads as 1, is accepted. `50 decoration rock #2 on 0` is a rock that fills its cell.
7. **A map whose corners use a terrain that the season lacks adds nothing to the list of missing
   tiles.** It's only named on standard error, so the artists' list can be short of tiles.

### What's called proved

In a scratch copy I made these five slips together, and `stet prove` still proved all 112 claims.
The committed code has none of them. README.md now says that these parts are only tested.

- `--plain` draws the first tile listed for every override, even one whose own tile is there.
- `redraw` is always run with `--plain`.
- `reskin` drops `--style` before it draws each map.
- `reskin` makes its list of missing tiles without the `--plain` that it was given.
- The list names a tile that the season lacks, but that the cell doesn't need.
