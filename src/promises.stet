// The terms in which other modules claim the rules in NOTES.md. The first are about converting a
// map, and the rest about drawing it in other seasons and styles, and reading it back from its
// file.
import ./grid { Grid, Point }
import ./painted { Override, PaintedMap }
import ./tileset { CornerNames, Corners, Look, Terrain, Tile, Tileset, first_listed }
import ./votes { shown_around }

pub spec fn redraws_as_original(tiles: Tileset, placed: Grid<Tile>, painted: PaintedMap) -> Bool {
  every cell: Point {
    if placed.has(cell) {
      painted.has(cell) and painted.tile_at(tiles, cell) == placed.at(cell)
    }
  }
}

spec fn all_agree_on(votes: [Terrain?; 4], terrain: Terrain) -> Bool {
  votes.any(vote => vote == terrain) and votes.all(vote => vote is none or vote == terrain)
}

pub spec fn keeps_agreed_corners(
  tiles: Tileset,
  placed: Grid<Tile>,
  terrain: Grid<Terrain>,
) -> Bool {
  every corner: Point, agreed: Terrain {
    if terrain.has(corner) and all_agree_on(shown_around(tiles, placed, corner), agreed) {
      terrain.at(corner) == agreed
    }
  }
}

// How many tiles show this terrain at a corner.
spec fn support(tiles: Tileset, placed: Grid<Tile>, corner: Point, terrain: Terrain) -> Int {
  shown_around(tiles, placed, corner).count(vote => vote == terrain)
}

pub spec fn follows_majority(tiles: Tileset, placed: Grid<Tile>, terrain: Grid<Terrain>) -> Bool {
  every corner: Point, other: Terrain {
    if terrain.has(corner) {
      support(tiles, placed, corner, other) <= support(tiles, placed, corner, terrain.at(corner))
    }
  }
}

pub spec fn has_only_listed_terrains(tiles: Tileset, terrain: Grid<Terrain>) -> Bool {
  every corner: Point {
    if terrain.has(corner) { terrain.at(corner) < tiles.terrains.size }
  }
}

pub spec fn has_votes(tiles: Tileset, placed: Grid<Tile>, corner: Point) -> Bool {
  shown_around(tiles, placed, corner).any(vote => vote is not none)
}

pub spec fn is_nearest_with_votes(
  tiles: Tileset,
  placed: Grid<Tile>,
  corner: Point,
  source: Point,
) -> Bool {
  has_votes(tiles, placed, source) and every other: Point {
    if has_votes(tiles, placed, other) { corner.steps_to(source) <= corner.steps_to(other) }
  }
}

// Each corner has the terrain of a nearest one that has votes, or the first terrain if none has.
pub spec fn fills_from_nearest(tiles: Tileset, placed: Grid<Tile>, terrain: Grid<Terrain>) -> Bool {
  every corner: Point {
    if terrain.has(corner) {
      if any voted: Point { has_votes(tiles, placed, voted) } {
        any source: Point {
          is_nearest_with_votes(tiles, placed, corner, source)
            and terrain.has(source)
            and terrain.at(source) == terrain.at(corner)
        }
      } else {
        terrain.at(corner) == 0
      }
    }
  }
}

spec fn corners_of_cell(terrain: Grid<Terrain>, cell: Point) -> Corners? {
  above = try terrain.rows.get(cell.y)
  below = try terrain.rows.get(cell.y + 1)
  Corners {
    top_left: try above.get(cell.x),
    top_right: try above.get(cell.x + 1),
    bottom_left: try below.get(cell.x),
    bottom_right: try below.get(cell.x + 1),
  }
}

// The ground tile that the editor chooses for a cell, found without the code that draws a map.
pub spec fn editors_choice(tiles: Tileset, terrain: Grid<Terrain>, cell: Point) -> Tile? {
  first_listed(tiles.grounds, try corners_of_cell(terrain, cell))
}

// Each override differs from the editor's choice, and its cell would be drawn wrong without it.
pub spec fn needs_every_override(tiles: Tileset, placed: Grid<Tile>, painted: PaintedMap) -> Bool {
  every cell: Point {
    if painted.overrides.get(cell) is some(kept) {
      chosen = editors_choice(tiles, painted.terrain, cell)
      placed.has(cell)
        and painted.has(cell)
        and chosen != kept.tile
        and painted.tile_over(tiles, cell, chosen) != placed.at(cell)
    }
  }
}

pub spec fn lifts_every_decoration(
  tiles: Tileset,
  placed: Grid<Tile>,
  painted: PaintedMap,
) -> Bool {
  every cell: Point {
    original = if placed.has(cell) { tiles.decorations.get(placed.at(cell))?.name } else { none }
    painted.decorations.get(cell) == original
      and if painted.overrides.get(cell) is some(kept) { not tiles.decorations.has(kept.tile) }
  }
}

// The cell's override, if it's marked as a tile that had no description when it was converted.
spec fn unknown_tile_at(painted: PaintedMap, cell: Point) -> Tile? {
  kept = try painted.overrides.get(cell)
  if kept.reason is :empty | :undescribed { kept.tile } else { none }
}

pub spec fn marks_only_unknown_tiles(tiles: Tileset, painted: PaintedMap) -> Bool {
  every cell: Point {
    if unknown_tile_at(painted, cell) is some(tile) { not tiles.describes(tile) }
  }
}

// No tile of the old season is left in a drawing, unless this tileset has it too.
pub spec fn draws_only_own_tiles(tiles: Tileset, painted: PaintedMap, drawn: Grid<Tile>) -> Bool {
  every cell: Point {
    if drawn.has(cell) {
      tiles.describes(drawn.at(cell)) or unknown_tile_at(painted, cell) == drawn.at(cell)
    }
  }
}

// The map has the true corners and label of each ground tile that an override keeps.
pub spec fn records_kept_grounds(tiles: Tileset, painted: PaintedMap) -> Bool {
  (every tile, look in painted.kept_grounds {
    tiles.grounds.get(tile) is some(corners)
      and look.corners == tiles.names_of(corners)
      and look.label == tiles.labels.get(tile)
  })
    and every cell: Point {
      if painted.overrides.get(cell) is some(kept) and tiles.grounds.has(kept.tile) {
        painted.kept_grounds.has(kept.tile)
      }
    }
}

// Whether a tile of another season shows these corners, by name, or hides its ground altogether.
spec fn shows_same_corners(own: Tileset, corners: Corners, season: Tileset, tile: Tile) -> Bool {
  shown = season.described_corners(tile) else return season.decorations.has(tile)
  own.terrains.get(corners.top_left) == season.terrains.get(shown.top_left)
    and own.terrains.get(corners.top_right) == season.terrains.get(shown.top_right)
    and own.terrains.get(corners.bottom_left) == season.terrains.get(shown.bottom_left)
    and own.terrains.get(corners.bottom_right) == season.terrains.get(shown.bottom_right)
}

// In another season's drawing, each overridden cell has the corners that its original tile had.
pub spec fn keeps_overridden_corners(
  own: Tileset,
  placed: Grid<Tile>,
  painted: PaintedMap,
  season: Tileset,
  drawn: Grid<Tile>,
) -> Bool {
  every cell: Point {
    if placed.has(cell)
        and painted.overrides.has(cell)
        and own.described_corners(placed.at(cell)) is some(corners) {
      drawn.has(cell) and shows_same_corners(own, corners, season, drawn.at(cell))
    }
  }
}

// In another season's drawing, each overridden cell has its original tile's label, if that had one,
// or else a decoration that fills it.
pub spec fn keeps_overridden_labels(
  own: Tileset,
  placed: Grid<Tile>,
  painted: PaintedMap,
  season: Tileset,
  drawn: Grid<Tile>,
) -> Bool {
  every cell: Point {
    if placed.has(cell)
        and painted.overrides.has(cell)
        and own.described_label(placed.at(cell)) is some(label) {
      drawn.has(cell)
        and (season.described_label(drawn.at(cell)) == label
          or (season.decorations.get(drawn.at(cell)) is some(shown) and shown.ground is none))
    }
  }
}

// Whether `found` is the season's tile for an override that was saved with this look, or is none
// only because the season has no such tile.
pub spec fn follows_its_tile(season: Tileset, kept: Override, look: Look, found: Tile?) -> Bool {
  if look.label is some(label) {
    every tile: Tile {
      (found == tile)
        == (season.has_corners(tile, look.corners) and season.labels.get(tile) == label)
    }
  } else if season.has_corners(kept.tile, look.corners) {
    found == kept.tile
  } else if kept.reason is :outvoted {
    is_first_with(season, look.corners, found)
  } else {
    found is none
  }
}

pub spec fn is_first_with(season: Tileset, names: CornerNames, found: Tile?) -> Bool {
  match found {
    some(tile) => season.has_corners(tile, names)
      and season.grounds.get(tile) is some(corners)
      and first_listed(season.grounds, corners) == tile
    none => every tile: Tile { not season.has_corners(tile, names) }
  }
}

// Whether two tiles have the same corners and the same decoration, or none.
pub spec fn are_alike(tiles: Tileset, a: Tile, b: Tile) -> Bool {
  tiles.described_corners(a) == tiles.described_corners(b)
    and tiles.decorations.get(a)?.name == tiles.decorations.get(b)?.name
}

pub spec fn is_styled_form(tiles: Tileset, usual: Tile, label: Str, tile: Tile) -> Bool {
  are_alike(tiles, usual, tile) and tiles.described_label(tile) == label
}

// The label that was saved with a cell's override.
spec fn saved_label_at(painted: PaintedMap, cell: Point) -> Text? {
  kept = try painted.overrides.get(cell)
  (try painted.kept_grounds.get(kept.tile)).label
}

// Whether `drawn` is the tile that a style gives a cell whose tile would otherwise be `usual`.
pub spec fn follows_style(
  tiles: Tileset,
  painted: PaintedMap,
  cell: Point,
  plain: Bool,
  label: Str,
  usual: Tile,
  drawn: Tile,
) -> Bool {
  is_exempt = unknown_tile_at(painted, cell) is not none
    or (not plain and saved_label_at(painted, cell) is not none)

  if not is_exempt and any tile: Tile { is_styled_form(tiles, usual, label, tile) } {
    is_styled_form(tiles, usual, label, drawn)
  } else {
    drawn == usual
  }
}

// What a map needs if it's to be read back from its file.
pub spec fn is_well_formed(tiles: Tileset, painted: PaintedMap) -> Bool {
  painted.width() > 0
    and painted.height() > 0
    and has_only_listed_terrains(tiles, painted.terrain)
    and painted.unlisted_terrains.is_empty()
    and (every cell, _ in painted.decorations { painted.has(cell) })
    and every cell, _ in painted.overrides { painted.has(cell) }
}
