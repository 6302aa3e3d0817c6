// Why a saved map is drawn as it was converted, and why an override that another season draws has
// its original tile's corners and label.
part of round_trip

proof fn overrides_keep_corners_and_labels(
  own: Tileset,
  placed: Grid<Tile>,
  painted: PaintedMap,
  season: Tileset,
  restored: PaintedMap,
  options: DrawOptions,
  drawn: Grid<Tile>,
) {
  require promises.redraws_as_original(own, placed, painted)
  require promises.marks_only_unknown_tiles(own, painted)
  require promises.lifts_every_decoration(own, placed, painted)
  require promises.records_kept_grounds(own, painted)
  require painted_file.has_same_overrides_and_looks(restored, painted)
  require drawn.width == restored.width() and drawn.height == restored.height()
  require every cell: Point {
    if restored.has(cell) {
      restored.styled_tile_at(season, cell, options) == drawn.at(cell)
    }
  }

  claim promises.keeps_overridden_corners(own, placed, painted, season, drawn)
  claim options.plain or promises.keeps_overridden_labels(own, placed, painted, season, drawn)

  prove every cell: Point {
    if placed.has(cell)
        and painted.overrides.has(cell)
        and own.described_corners(placed.at(cell)) is some(corners) {
      drawn.has(cell)
        and is_drawn_with(
          season,
          drawn.at(cell),
          own.names_of(corners),
          if options.plain { none } else { own.described_label(placed.at(cell)) },
        )
    }
  } by {
    look_was_saved(own, placed, painted, cell)
    saved_look_is_drawn(season, restored, options.plain, cell)
  }
}

// Whether a tile has these corners, and any label that's given, unless it fills its cell.
spec fn is_drawn_with(season: Tileset, tile: Tile, names: CornerNames, label: Text?) -> Bool {
  corners = season.described_corners(tile)
    else return season.decorations.get(tile) is some(shown) and shown.ground is none

  season.names_of(corners) == names and (label is none or season.described_label(tile) == label)
}

proof fn look_was_saved(own: Tileset, placed: Grid<Tile>, painted: PaintedMap, cell: Point) {
  require promises.redraws_as_original(own, placed, painted)
  require promises.marks_only_unknown_tiles(own, painted)
  require promises.lifts_every_decoration(own, placed, painted)
  require promises.records_kept_grounds(own, painted)
  require placed.has(cell)
  claim if painted.overrides.get(cell) is some(kept)
      and own.described_corners(placed.at(cell)) is some(corners) {
    kept.reason is :outvoted | :variant
      and painted.kept_grounds.get(kept.tile) is some(look)
      and look.corners == own.names_of(corners)
      and look.label == own.described_label(placed.at(cell))
  }

  if painted.overrides.get(cell) is some(kept)
      and own.described_corners(placed.at(cell)) is some(corners) {
    ground = painted.ground_at(own, cell, plain: false)
    prove ground is none or ground == kept.tile
    prove painted.tile_over(own, cell, ground) == placed.at(cell)
    prove own.ground_of(placed.at(cell)) == kept.tile
    prove own.grounds.get(kept.tile) == corners
  }
}

proof fn saved_look_is_drawn(season: Tileset, restored: PaintedMap, plain: Bool, cell: Point) {
  require restored.has(cell)
  claim if restored.overrides.get(cell) is some(kept)
      and kept.reason is :outvoted | :variant
      and restored.kept_grounds.get(kept.tile) is some(look)
      and restored.tile_at(season, cell, plain) is some(tile) {
    is_drawn_with(season, tile, look.corners, if plain { none } else { look.label })
  }

  prove if restored.overrides.get(cell) is some(kept)
      and kept.reason is :outvoted | :variant
      and restored.kept_grounds.get(kept.tile) is some(look)
      and restored.ground_at(season, cell, plain) is some(ground) {
    season.has_corners(ground, look.corners)
      and (plain or look.label is none or season.labels.get(ground) == look.label)
  }
}

proof fn equal_maps_draw_alike(tiles: Tileset, a: PaintedMap, b: PaintedMap, cell: Point) {
  require a == b, a.has(cell)
  claim a.tile_at(tiles, cell) == b.tile_at(tiles, cell)

  prove a.corners_at(cell) == b.corners_at(cell)
  prove if a.overrides.get(cell) is some(kept) { a.follow(tiles, kept) == b.follow(tiles, kept) }
  prove a.ground_at(tiles, cell, plain: false) == b.ground_at(tiles, cell, plain: false)
}
