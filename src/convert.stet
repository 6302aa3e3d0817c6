// Turns a hand-tiled map into a painted one.
import ./grid { Grid, Point }
import ./inference { infer_terrain }
import ./painted { Override, PaintedMap, Reason }
import ./promises
import ./tileset { Corners, Look, Tile, Tileset }

// What Tiled and most other editors write for a cell that has no tile.
const no_tile: Tile = -1

fn reason_for(tiles: Tileset, ground: Tile, corners: Corners) -> Reason {
  match tiles.grounds.get(ground) {
    some(own) => if own == corners { :variant } else { :outvoted }
    none => if ground == no_tile { :empty } else { :undescribed }
  }
}

// The override that a tile needs, if any, when its cell is painted with these corners.
fn override_for(tiles: Tileset, tile: Tile, corners: Corners) -> Override? {
  ground = try tiles.ground_of(tile)
  if tiles.choose(corners) == ground { return none }
  Override { tile: ground, reason: reason_for(tiles, ground, corners) }
}

// Whether the layers hold what the cells before `next` need, in reading order, and nothing else.
spec fn is_converted_up_to(
  tiles: Tileset,
  placed: Grid<Tile>,
  painted: PaintedMap,
  next: Point,
) -> Bool {
  every cell: Point {
    if placed.has(cell) and cell.is_before(next) {
      tile = placed.at(cell)
      painted.has(cell)
        and painted.decorations.get(cell) == tiles.decorations.get(tile)?.name
        and painted.overrides.get(cell) == override_for(tiles, tile, painted.corners_at(cell))
    } else {
      not painted.decorations.has(cell) and not painted.overrides.has(cell)
    }
  }
}

pub fn convert(tiles: Tileset, placed: Grid<Tile>) -> PaintedMap {
  claim result.width() == placed.width and result.height() == placed.height
  claim promises.redraws_as_original(tiles, placed, result)
  claim promises.keeps_agreed_corners(tiles, placed, result.terrain)
  claim promises.follows_majority(tiles, placed, result.terrain)
  claim promises.fills_from_nearest(tiles, placed, result.terrain)
  claim promises.has_only_listed_terrains(tiles, result.terrain)
  claim promises.needs_every_override(tiles, placed, result)
  claim promises.lifts_every_decoration(tiles, placed, result)
  claim promises.marks_only_unknown_tiles(tiles, result)
  claim promises.records_kept_grounds(tiles, result)
  claim if placed.width > 0 and placed.height > 0 { promises.is_well_formed(tiles, result) }

  var painted = PaintedMap { terrain: infer_terrain(tiles, placed) }
  for y in 0..placed.height {
    invariant is_converted_up_to(tiles, placed, painted, Point { x: 0, y })
    invariant promises.records_kept_grounds(tiles, painted)

    for x in 0..placed.width {
      invariant is_converted_up_to(tiles, placed, painted, Point { x, y })
      invariant promises.records_kept_grounds(tiles, painted)

      cell = Point { x, y }
      tile = placed.at(cell)
      if tiles.decorations.get(tile) is some(lifted) { painted.decorations[cell] = lifted.name }
      if override_for(tiles, tile, painted.corners_at(cell)) is some(override) {
        painted.overrides[cell] = override
        if tiles.grounds.get(override.tile) is some(own) {
          _ = painted.kept_grounds.get_or_insert_by(override.tile, () => {
            Look { corners: tiles.names_of(own), label: tiles.labels.get(override.tile) }
          })
        }
      }
    }
  }

  painted
}
