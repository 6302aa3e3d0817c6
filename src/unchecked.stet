// Finds the cells that a season draws by their old numbers, since nothing says how they looked.
import ./grid { Point, Tally }
import ./painted { Override, PaintedMap }
import ./tileset { Decoration, Tile, Tileset }

spec fn is_filled(tiles: Tileset, painted: PaintedMap, cell: Point) -> Bool {
  painted.decorations.get(cell) is some(name) and any tile: Tile {
    tiles.decorations.get(tile) == Decoration { name, ground: none }
  }
}

spec fn is_unchecked(tiles: Tileset, painted: PaintedMap, cell: Point) -> Bool {
  kept = painted.overrides.get(cell) else return false
  not is_filled(tiles, painted, cell)
    and (kept.reason is :undescribed
      or (kept.reason is :outvoted | :variant and not painted.kept_grounds.has(kept.tile)))
}

fn has_unknown_look(painted: PaintedMap, kept: Override) -> Bool {
  match kept.reason {
    :outvoted | :variant => not painted.kept_grounds.has(kept.tile)
    :undescribed => true
    :empty => false
  }
}

// Returns none if no cell is unchecked.
pub fn tally(tiles: Tileset, painted: PaintedMap) -> Tally? {
  claim (result?.cells else 0)
    == painted.overrides.keys().count(cell => is_unchecked(tiles, painted, cell))

  claim if result is some(found) {
    is_unchecked(tiles, painted, found.first) and every cell: Point {
      if is_unchecked(tiles, painted, cell) { not cell.is_before(found.first) }
    }
  }

  // A level with no warning has only the season's own tiles, and empty cells.
  claim every cell: Point {
    if result is none
        and painted.has(cell)
        and painted.tile_at(tiles, cell, plain: true) is some(tile) {
      tiles.describes(tile) or painted.overrides.get(cell)?.reason is some(:empty)
    }
  }

  cells = painted.overrides.filter_map((cell, kept) => {
    is_shown = has_unknown_look(painted, kept) and painted.shows_ground(tiles, cell)
    if is_shown { some(cell) } else { none }
  })

  // A map that was edited by hand may list its overrides in any order.
  Tally { cells: cells.size, first: try cells.min_by(cell => (cell.y, cell.x)) }
}
