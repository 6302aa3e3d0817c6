# Notes

## Open questions
- **Should a changed override be refused if the new season hides it?** That happens when the
  decoration over it now fills its cell. We assume not, since the override isn't drawn, and a tile
  that's gone is let through in the same way.
- **Were any maps converted while a name was cut at its `#`?** They hold the cut name, such as
  `rock` for `rock#2`, and may have lost the ground under it. We assume that they'll be converted
  again with `--force`. Until then `redraw` refuses them, since their tileset lacks that name.

## Rules that must always hold
1. Redrawing a converted map's saved file, with its overrides, gives my original tile in every cell.
2. A corner on which all touching tiles agree always gets that terrain.
3. Where tiles disagree, the corner gets a terrain that as many of them show as any other.
4. No override is kept where the editor would choose the same tile anyway.
5. Every decoration ends up on the decoration layer. None is invented, or left inside an override.
6. Converting never overwrites my old maps, and only replaces a converted map if I ask it to.
7. A corner with no votes gets the terrain of the nearest corner that has some.
8. A reskin never has a tile that its tileset lacks, unless that cell was empty or undescribed.
9. An outvoted or variant override is never drawn with other corners than its original tile had,
   unless its map was converted before those corners were saved.

## Other rules
- The formats in README.md are the right ones.
- The editor chooses the first tile listed for a cell's corners. The others are kept as overrides,
  even if their art is identical.
- The editor can keep a ground override under a decoration.
- Ties needn't leave the fewest overrides possible.
- Only ground tiles, and decorations that are on one, count as touching a corner.
- If no corner of a map has a vote, they all get the first terrain.
- If several corners are equally near one with no votes, it may get the terrain of any of them.
- A flipped or rotated tile is just another tile number, and needs its own line in the tileset.
- A line of a map or a tileset may end with LF, CR LF or CR.
- A map may have spaces around its numbers and a comma after a row. An empty field, or rows of
  different widths, are refused.
- A comma after a row is never a blank cell. An empty cell is written as -1.
- A line of only white space is blank. Blank lines before a map's first row or after its last don't
  count toward its spacing.
- A map that's unevenly spaced is refused with the line number of the first row that breaks the
  spacing. CR CR LF counts as two line ends there.
- A tileset is refused if two tiles are the same decoration on the same ground, or if a decoration
  both fills its cell and is on a ground tile. Names are single words.
- White space in a tileset is a space, a tab or a form feed. A no-break space is part of its word.
- A decoration that fills its cell never has an override, even if no ground tile fits under it.
- If two maps would be saved under one name, ignoring case and how an accent is encoded, nothing is
  converted.
- Converting a map again succeeds without `--force` if the result is the same. An older map with
  an outvoted or variant override isn't the same, since it lacks `kept_grounds`.
- `redraw` prints nothing if the tileset can't draw some cell, and names only the first such cell,
  in reading order.
- A report shows a control character in a name as U+FFFD. The saved map keeps the name as it is.
