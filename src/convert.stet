// Turns a hand-tiled map into a painted one.
import ./grid { Grid, Point }
import ./inference { infer_terrain }
import ./painted { Override, PaintedMap, Reason }
import ./tileset { Corners, Tile, Tileset }

// What Tiled and most other editors write for a cell that has no tile.
const no_tile: Tile = -1

fn reason_for(tiles: Tileset, ground: Tile, corners: Corners) -> Reason {
  match tiles.grounds.get(ground) {
    some(own) => if own == corners { :variant } else { :outvoted }
    none => if ground == no_tile { :empty } else { :undescribed }
  }
}

// The override that a tile needs, if any, when its cell is painted with these corners.
fn override_for(tiles: Tileset, tile: Tile, corners: Corners) -> Override? {
  ground = try tiles.ground_of(tile)
  if tiles.choose(corners) == ground { return none }
  Override { tile: ground, reason: reason_for(tiles, ground, corners) }
}

pub fn convert(tiles: Tileset, placed: Grid<Tile>) -> PaintedMap {
  var painted = PaintedMap { terrain: infer_terrain(tiles, placed) }
  for y in 0..placed.height {
    for x in 0..placed.width {
      cell = Point { x, y }
      tile = placed.at(cell)
      if tiles.decorations.get(tile) is some(lifted) { painted.decorations[cell] = lifted.name }
      if override_for(tiles, tile, painted.corners_at(cell)) is some(override) {
        painted.overrides[cell] = override
      }
    }
  }

  painted
}
