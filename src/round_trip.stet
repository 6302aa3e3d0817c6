// The first rule in NOTES.md, for the file that a user redraws. The commands don't call this.
import ./convert { convert }
import ./grid { Grid, Point }
import ./painted_file
import ./tileset { Tile, Tileset }

// Takes the steps of the `convert` command, and then those of `redraw`, without the disk.
pub fn save_and_redraw(tiles: Tileset, placed: Grid<Tile>) -> Grid<Tile> {
  require placed.width > 0 and placed.height > 0
  claim succeeds and result == placed

  contents = painted_file.write(tiles, convert(tiles, placed))
  redrawn = painted_file.parse(tiles, contents).redraw(tiles)
  proof same_cells_are_equal(redrawn, placed)
  redrawn
}

spec fn have_same_cells(a: Grid<Tile>, b: Grid<Tile>) -> Bool {
  a.width == b.width and a.height == b.height and every cell: Point {
    if a.has(cell) { a.at(cell) == b.at(cell) }
  }
}

proof fn same_cell(a: Grid<Tile>, b: Grid<Tile>, cell: Point) {
  require have_same_cells(a, b), a.has(cell)
  claim a.rows[cell.y][cell.x] == b.rows[cell.y][cell.x]
}

proof fn same_cells_are_equal(a: Grid<Tile>, b: Grid<Tile>) {
  require have_same_cells(a, b)
  claim a == b

  prove every x: Int, y: Int {
    if 0 <= x < a.width and 0 <= y < a.height { a.rows[y][x] == b.rows[y][x] }
  } by {
    same_cell(a, b, Point { x, y })
  }
}
