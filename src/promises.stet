// The rules in NOTES.md, as the terms in which `convert` claims them.
import ./grid { Grid, Point }
import ./painted { PaintedMap }
import ./tileset { Terrain, Tile, Tileset }
import ./votes { shown_around }

pub spec fn redraws_as_original(tiles: Tileset, placed: Grid<Tile>, painted: PaintedMap) -> Bool {
  every cell: Point {
    if placed.has(cell) {
      painted.has(cell) and painted.tile_at(tiles, cell) == placed.at(cell)
    }
  }
}

spec fn all_agree_on(votes: [Terrain?; 4], terrain: Terrain) -> Bool {
  votes.any(vote => vote == terrain) and votes.all(vote => vote is none or vote == terrain)
}

pub spec fn keeps_agreed_corners(
  tiles: Tileset,
  placed: Grid<Tile>,
  terrain: Grid<Terrain>,
) -> Bool {
  every corner: Point, agreed: Terrain {
    if terrain.has(corner) and all_agree_on(shown_around(tiles, placed, corner), agreed) {
      terrain.at(corner) == agreed
    }
  }
}

// How many tiles show this terrain at a corner.
spec fn support(tiles: Tileset, placed: Grid<Tile>, corner: Point, terrain: Terrain) -> Int {
  shown_around(tiles, placed, corner).count(vote => vote == terrain)
}

pub spec fn follows_majority(tiles: Tileset, placed: Grid<Tile>, terrain: Grid<Terrain>) -> Bool {
  every corner: Point, other: Terrain {
    if terrain.has(corner) {
      support(tiles, placed, corner, other) <= support(tiles, placed, corner, terrain.at(corner))
    }
  }
}

// Each override differs from the editor's choice, and its cell would be drawn wrong without it.
pub spec fn needs_every_override(tiles: Tileset, placed: Grid<Tile>, painted: PaintedMap) -> Bool {
  every cell: Point {
    if painted.overrides.get(cell) is some(kept) {
      placed.has(cell)
        and painted.has(cell)
        and painted.automatic_ground(tiles, cell) != kept.tile
        and painted.tile_over(tiles, cell, painted.automatic_ground(tiles, cell)) != placed.at(cell)
    }
  }
}

pub spec fn lifts_every_decoration(
  tiles: Tileset,
  placed: Grid<Tile>,
  painted: PaintedMap,
) -> Bool {
  every cell: Point {
    original = if placed.has(cell) { tiles.decorations.get(placed.at(cell))?.name } else { none }
    painted.decorations.get(cell) == original
      and if painted.overrides.get(cell) is some(kept) { not tiles.decorations.has(kept.tile) }
  }
}
