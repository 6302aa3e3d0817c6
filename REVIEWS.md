# Reviews

## 2027-01-08, after `--style`

**No bug found.** What I tried, all with the built program:

- 4,500 random maps, each reskinned with and without `--plain` and `--style`, against a model that I
  wrote from README.md. Every drawing, report, list of missing tiles and exit code matched.
- Odd names, numbers, labels and line ends, ties, and `redraw` piped into `convert`.
- Files cut short, a full standard output, and a link, pipe or folder where a map would be saved.
  Two runs that want one name, and a run killed while it saved. No map was lost or left half saved.
- Maps of a million cells, one of nine million empty cells, 124,000 tiles, and 3,000 maps in one
  run. None took more than about 6 s.

### For the owner to decide

README.md or NOTES.md gives each of these, so none counts as a bug. But each could hurt, and all but
the last end with exit code 0 and no warning of the harm. The examples use these tilesets:

    # summer.tiles                                # winter.tiles
    terrains grass water                          terrains water grass
    0  ground grass grass grass grass             100 ground grass grass grass grass
    15 ground water water water water as calm     115 ground water water water water
    40 ground grass grass grass grass as worn     116 ground water water water water as calm
    42 ground grass grass grass grass             140 ground grass grass grass grass as worn
    60 decoration house                           200 ground grass grass grass grass as snowy
                                                  215 ground water water water water as snowy

1. **`--style` skips an override that has a label, though the ticket says "every cell".** This is
   the open question in NOTES.md. `0,40` with `--style snowy` gives `200,140`, and the ticket alone
   would give `200,200`. It also catches tiles that nobody placed as a variant: a lone 15 amid grass
   is outvoted and stays 116, while a map of `15,15` turns to 215. `--plain` styles them all, but
   also draws every override whose tile is missing as plain ground, instead of listing it.
2. **`reskin --force` overwrites a hand-tiled map** that has the name of its output, such as
   `lake.winter.csv` in the `--out` folder. A style has the same file names as the season, so
   switching between them in one folder now takes `--force` every time.
3. **An undescribed tile keeps its number, even if the season uses it for something else.**
   `0,40,115` becomes `100,140,115`, so the unknown tile turns into water. `convert` counts it as
   undescribed, but `reskin` only says "saved".
4. **A map saved without `kept_grounds` has the same risk.** Its pond, tile 15, was drawn as 15 by a
   season in which 15 is grass.
5. **A tile's look can be dropped without `--plain`.** `15,15` becomes `115,115` and not the `calm`
   116, since the editor would have chosen 15 by itself. A lone 42 amid water is outvoted, so it
   becomes 100, while `42,42` is refused until winter has a 42.
6. **Some slips in the input are read as something else.** Two layers with no blank line between
   them, or of one row each, become one taller map. A CSV file cut inside its last number, so that
   15 reads as 1, is accepted. `50 decoration rock #2 on 0` is a rock that fills its cell.
7. **A map whose corners use a terrain that the season lacks adds nothing to the list of missing
   tiles.** It's only named on standard error, so the artists' list can be short of tiles.

### What's called proved

In a scratch copy I made these five slips together, and `stet prove` still proved all 112 claims.
The committed code has none of them. README.md now says that these parts are only tested.

- `--plain` draws the first tile listed for every override, even one whose own tile is there.
- `redraw` is always run with `--plain`.
- `reskin` drops `--style` before it draws each map.
- `reskin` makes its list of missing tiles without the `--plain` that it was given.
- The list names a tile that the season lacks, but that the cell doesn't need.
