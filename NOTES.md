# Notes

## Open questions
None.

## Rules that must always hold
1. Redrawing a converted map's saved file with its own tileset, labelled or not, and without
   `--style`, gives my original tile in every cell.
2. A corner on which all touching tiles agree always gets that terrain. Only ground tiles, and
   decorations that are on one, count as touching it.
3. Where tiles disagree, the corner gets a terrain that as many of them show as any other.
4. No override is kept where the editor would choose the same tile anyway.
5. Every decoration ends up on the decoration layer. None is invented, or left inside an override.
6. Converting never overwrites my old maps, and only replaces a converted map if I ask it to.
7. A corner with no votes gets the terrain of the nearest corner that has some. If several are
   equally near, any of them will do.
8. A reskin never has a tile that its tileset lacks, unless that cell was empty or undescribed.
9. An outvoted or variant override is never drawn with other corners than its original tile had,
   unless its map was converted before those corners were saved. Nor, without `--plain`, does it
   lose its label, even under `--style`.
10. The list of missing tiles is whole: each cell that can't be drawn is counted under every tile
    that it lacks, and no other cell is counted. That holds even if the season lacks a terrain.
11. `reskin` only replaces a different file if I ask it to, and only if that reads as a CSV map.
12. `--style` never changes a cell's corners or its decoration, nor which cells can be drawn.
13. Every saved level with an unchecked cell is reported with its exact count.

## Other rules

### Reading files
- A line of a map or a tileset may end with LF, CR LF or CR, so CR CR LF is two line ends.
- A map may have spaces around its numbers, and a comma after a row, which is never a blank cell.
  An empty field, or rows of different widths, are refused.
- A line of only white space is blank, and blank lines before a map's first row or after its last
  don't count toward its spacing. An unevenly spaced map is refused with the line number of the
  first row that breaks the spacing.
- Names in a tileset are single words. White space there is a space, a tab or a form feed, so a
  no-break space is part of its word.
- A tileset is refused if two tiles are the same decoration on the same ground, or if a decoration
  both fills its cell and is on a ground tile. So is one whose own tile has a terrain that isn't on
  its `terrains` line, even if the map has that terrain.
- A map that was converted while a name was cut at its `#` holds the cut name, such as `rock` for
  `rock#2`. It can't be drawn until it's converted again with `--force`.

### Overrides and drawing
- A decoration that fills its cell is never given an override, even if no ground tile fits under it.
  A cell that the season's decoration fills isn't drawn plain, whatever has become of its override.
- A labelled tile that the editor chooses by itself is no override, so its label isn't remembered.
- `--plain` only stands in for missing ground. If the season has an override's tile, but not its
  decoration on that tile, the cell can't be drawn.
- `--style` goes by the corners of the tile that a cell would have had. For an outvoted override,
  those aren't the grid's.
- Only a label that was saved with an override holds it back from `--style`. One that the season
  gives to its tile, or to the editor's choice, doesn't.
- A style that some ground tile has is accepted, even if it changes no cell.

### Reports
- With `--plain`, an override whose corners no tile has is listed as `ground A B C D`, without its
  label or number, since any tile with those corners would do.
- A decoration that used to fill its cell, and that the season lacks, is listed once for each ground
  that it's on, such as `decoration house on 100`. One tile that fills its cell clears them all.
- For "is left as it was", a link counts as a file, wherever it leads, and a folder doesn't. If
  `reskin` can't look, it says why on standard error, and still lists the map's missing tiles.
- A report shows a control character in a name as U+FFFD. The saved map keeps the name as it is.

### Saving
- If two maps would be saved under one name, ignoring case and how an accent is encoded, nothing is
  converted or reskinned.
- Converting or reskinning a map again succeeds without `--force` if the result is the same, byte
  for byte. A converted map differs if its overrides' tiles have been labelled since, or if it's an
  older one that has an outvoted or variant override, and so lacks `kept_grounds`.
