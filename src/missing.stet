// Finds all that a season's tileset lacks.
import ./grid { Point }
import ./painted { PaintedMap }
import ./tileset { Tileset }

// The cells that can't be drawn, in reading order.
fn gaps(tiles: Tileset, painted: PaintedMap, plain: Bool) -> List<Point> {
  var cells = List<Point>()
  for y in 0..painted.height() {
    for x in 0..painted.width() {
      cell = Point { x, y }
      if painted.tile_at(tiles, cell, plain) is none { cells.push(cell) }
    }
  }

  cells
}

// Why a map can't be drawn.
pub data Shortfall { cells: Size }

pub fn survey(tiles: Tileset, painted: PaintedMap, plain: Bool) -> Shortfall {
  Shortfall { cells: gaps(tiles, painted, plain).size }
}
