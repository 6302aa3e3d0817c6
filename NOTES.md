# Notes

## Open questions
- **What are the real file formats?** SPEC.md names none. Old maps are taken to be CSV grids of tile
  numbers with one layer. The tileset and the new maps have formats of our own.
- **Which tile does the editor choose when several have the same corners?** We assume the first one
  in the tileset. The others are kept as overrides even if their art is identical, since redrawing
  has to give the original tile. An editor that chose at random would need more overrides.
- **Can the editor keep a ground override under a decoration?** We assume so, which lets every
  decoration be lifted, even from a cell that needs an override.

## Rules that must always hold
1. Redrawing a converted map with its overrides gives my original tile in every cell.
2. A corner on which all touching tiles agree always gets that terrain.
3. Where tiles disagree, the corner gets a terrain that as many of them show as any other.
4. No override is kept where the editor would choose the same tile anyway.
5. Every decoration ends up on the decoration layer. None is invented, or left inside an override.
6. Converting never overwrites my old maps, and only replaces a converted map if I ask it to.
