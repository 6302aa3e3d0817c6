// Why the corners of a map that was saved are never refused.
part of painted_file

spec fn SavedMap.has_valid_corners(self) -> Bool {
  @corners.size >= 2 and every row in @corners {
    row.size >= 2
      and row.size == @corners[0].size
      and every index in row { 0 <= index < @terrains.size }
  }
}

proof fn corner_is_listed(tiles: Tileset, terrain: Grid<Terrain>, corner: Point) {
  require promises.has_only_listed_terrains(tiles, terrain), terrain.has(corner)
  claim terrain.rows[corner.y][corner.x] < tiles.terrains.size
}

proof fn saved_corners_are_valid(saved: SavedMap, tiles: Tileset, painted: PaintedMap) {
  require saved.describes(tiles, painted), promises.is_well_formed(tiles, painted)
  claim saved.has_valid_corners()

  terrain = painted.terrain
  prove every x: Int, y: Int {
    if 0 <= x < terrain.width and 0 <= y < terrain.height {
      terrain.rows[y][x] < tiles.terrains.size
    }
  } by {
    corner_is_listed(tiles, terrain, Point { x, y })
  }
}
