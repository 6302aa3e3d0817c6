// Why an override that another season draws has its original tile's corners.
part of round_trip

proof fn overrides_keep_corners(
  own: Tileset,
  placed: Grid<Tile>,
  painted: PaintedMap,
  season: Tileset,
  restored: PaintedMap,
  plain: Bool,
  drawn: Grid<Tile>,
) {
  require promises.redraws_as_original(own, placed, painted)
  require promises.marks_only_unknown_tiles(own, painted)
  require promises.lifts_every_decoration(own, placed, painted)
  require promises.records_kept_grounds(own, painted)
  require painted_file.has_same_overrides(restored, painted)
  require drawn.width == restored.width() and drawn.height == restored.height()
  require every cell: Point {
    if restored.has(cell) { restored.tile_at(season, cell, plain) == drawn.at(cell) }
  }

  claim promises.keeps_overridden_corners(own, placed, painted, season, drawn)

  prove every cell: Point {
    if placed.has(cell)
        and painted.overrides.get(cell) is some(kept)
        and own.described_corners(placed.at(cell)) is some(corners) {
      own.grounds.get(kept.tile) == corners
        and kept.reason is :outvoted | :variant
        and restored.kept_grounds.get(kept.tile)?.corners == own.names_of(corners)
    }
  }
}
