// The rules in NOTES.md about redrawing, for the file that's saved. The commands don't call this.
part proofs/round_trip

import ./convert { convert }
import ./grid { Grid, Point }
import ./painted { DrawOptions, PaintedMap }
import ./painted_file
import ./placed_file { plain_csv }
import ./promises
import ./tileset { CornerNames, Tile, Tileset }

// Takes the steps of the `convert` command, and then those of `redraw`, without the disk.
pub fn convert_and_redraw(tiles: Tileset, csv: Str) -> Text {
  // Any map that can be read comes back with the same tiles.
  claim if placed_file.parse(csv) returns original {
    succeeds and result == plain_csv(original.rows)
  }

  // One that's in plain CSV is always read, and comes back byte for byte.
  claim every original: Grid<Tile> {
    if original.width > 0 and original.height > 0 and csv == plain_csv(original.rows) {
      succeeds and result == csv
    }
  }

  placed = placed_file.parse(csv)
  painted = convert(tiles, placed)
  restored = painted_file.parse(tiles, painted_file.write(tiles, painted))
  prove every cell: Point {
    if placed.has(cell) {
      restored.has(cell) and restored.tile_at(tiles, cell) == placed.at(cell)
    }
  } by {
    equal_maps_draw_alike(tiles, restored, painted, cell)
  }

  redrawn = restored.redraw(tiles)
  proof same_cells_are_equal(redrawn, placed)
  placed_file.write(redrawn)
}

// The same steps for a map that's redrawn with another season's tileset.
pub fn convert_and_reskin(
  own: Tileset,
  placed: Grid<Tile>,
  season: Tileset,
  options: DrawOptions,
) -> Grid<Tile> {
  claim if succeeds {
    promises.keeps_overridden_corners(own, placed, convert(own, placed), season, result)
  }

  claim if succeeds and not options.plain {
    promises.keeps_overridden_labels(own, placed, convert(own, placed), season, result)
  }

  painted = convert(own, placed)
  restored = painted_file.parse(season, painted_file.write(own, painted))
  drawn = restored.redraw(season, options)
  proof overrides_keep_corners_and_labels(own, placed, painted, season, restored, options, drawn)
  drawn
}

spec fn have_same_cells(a: Grid<Tile>, b: Grid<Tile>) -> Bool {
  a.width == b.width and a.height == b.height and every cell: Point {
    if a.has(cell) { a.at(cell) == b.at(cell) }
  }
}

proof fn same_cell(a: Grid<Tile>, b: Grid<Tile>, cell: Point) {
  require have_same_cells(a, b), a.has(cell)
  claim a.rows[cell.y][cell.x] == b.rows[cell.y][cell.x]
}

proof fn same_cells_are_equal(a: Grid<Tile>, b: Grid<Tile>) {
  require have_same_cells(a, b)
  claim a == b

  prove every x: Int, y: Int {
    if 0 <= x < a.width and 0 <= y < a.height { a.rows[y][x] == b.rows[y][x] }
  } by {
    same_cell(a, b, Point { x, y })
  }
}
