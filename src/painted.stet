// A map as the new editor keeps it, and how the editor draws it.
import json { Json }
import ./grid { Grid, Point }
import ./promises { draws_only_own_tiles, editors_choice }
import ./tileset { CornerNames, Corners, Look, Terrain, Tile, Tileset }

// Why a cell needs an override.
pub type Reason =
  | outvoted     // One of the tile's corners went to a neighbor's terrain.
  | variant      // The corners fit, but the editor chooses another tile for them.
  | empty        // The cell has no tile.
  | undescribed  // The tileset doesn't have the tile.

pub Reason is Json

// A tile that's drawn in place of the editor's choice, under any decoration.
pub data Override { tile: Tile, reason: Reason }

// `terrain` has a value for each corner, so it's one wider and one higher than the map.
// `unlisted_terrains` names the map's terrains that the tileset it was read with lacks. They're
// numbered on from the tileset's own, so no tile has them, and their tiles are just missing.
// `kept_grounds` has the corners and labels that the overrides' ground tiles had when the map was
// converted. It's empty for a map that was saved before those were recorded.
pub data PaintedMap {
  terrain: Grid<Terrain>,
  unlisted_terrains: List<Text> = [],
  decorations: Map<Point, Text> = Map(),
  overrides: Map<Point, Override> = Map(),
  kept_grounds: Map<Tile, Look> = Map(),
} where terrain.width > 0 and terrain.height > 0

pub fn PaintedMap.width(self) -> Size { @terrain.width - 1 }
pub fn PaintedMap.height(self) -> Size { @terrain.height - 1 }

pub fn PaintedMap.has(self, cell: Point) -> Bool {
  0 <= cell.x < @width() and 0 <= cell.y < @height()
}

pub fn PaintedMap.corners_at(self, cell: Point) -> Corners {
  Corners {
    top_left: @terrain.at(cell),
    top_right: @terrain.at(cell.moved(1, 0)),
    bottom_left: @terrain.at(cell.moved(0, 1)),
    bottom_right: @terrain.at(cell.moved(1, 1)),
  }
}

// Whether the terrains that this map has as unlisted are ones that the tileset really lacks.
pub spec fn PaintedMap.is_numbered_for(self, tiles: Tileset) -> Bool {
  every name in @unlisted_terrains { not tiles.terrains.has(name) }
}

fn PaintedMap.terrain_name(self, tiles: Tileset, terrain: Terrain) -> Text {
  listed = tiles.terrains.size
  if terrain < listed { tiles.terrains[terrain] } else { @unlisted_terrains[terrain - listed] }
}

// This is inline because a report may need it for every cell of a map.
pub inline fn PaintedMap.corner_names_at(self, tiles: Tileset, cell: Point) -> CornerNames {
  corners = @corners_at(cell)
  [
    @terrain_name(tiles, corners.top_left),
    @terrain_name(tiles, corners.top_right),
    @terrain_name(tiles, corners.bottom_left),
    @terrain_name(tiles, corners.bottom_right),
  ]
}

// The ground tile that the editor chooses for a cell by itself.
pub fn PaintedMap.automatic_ground(self, tiles: Tileset, cell: Point) -> Tile? {
  claim result == editors_choice(tiles, @terrain, cell)

  tiles.choose(@corners_at(cell))
}

// The tile that an override stands for in this tileset, whose numbers may not be the map's own.
pub fn PaintedMap.follow(self, tiles: Tileset, kept: Override) -> Tile? {
  claim if kept.reason is :outvoted | :variant and @kept_grounds.get(kept.tile) is some(look) {
    promises.follows_its_tile(tiles, kept, look, result)
  }

  if kept.reason is :empty | :undescribed { return kept.tile }
  look = @kept_grounds.get(kept.tile)
    else return if tiles.grounds.has(kept.tile) { kept.tile } else { none }

  if look.label is some(label) {
    return tiles.labelled(try tiles.corners_named(look.corners), label)
  }

  if tiles.grounds.get(kept.tile) is some(corners) and tiles.names_of(corners) == look.corners {
    return kept.tile
  }

  // A variant was placed for its art, which only its number identifies.
  if kept.reason is :variant { return none }
  tiles.choose(try tiles.corners_named(look.corners))
}

// What `--plain` draws for an override whose own tile is missing.
fn PaintedMap.stand_in(self, tiles: Tileset, kept: Override) -> Tile? {
  claim if @kept_grounds.get(kept.tile) is some(look) {
    promises.is_first_with(tiles, look.corners, result)
  }

  look = try @kept_grounds.get(kept.tile)
  tiles.choose(try tiles.corners_named(look.corners))
}

pub fn PaintedMap.ground_at(self, tiles: Tileset, cell: Point, plain: Bool) -> Tile? {
  kept = @overrides.get(cell) else return @automatic_ground(tiles, cell)
  if @follow(tiles, kept) is some(own) { return own }
  if plain { @stand_in(tiles, kept) } else { none }
}

// The tile that a cell shows if it has this ground. Returns none if the tileset has no such tile.
pub fn PaintedMap.tile_over(self, tiles: Tileset, cell: Point, ground: Tile?) -> Tile? {
  if @decorations.get(cell) is some(name) { tiles.decorate(ground, name) } else { ground }
}

pub fn PaintedMap.tile_at(self, tiles: Tileset, cell: Point, plain: Bool = false) -> Tile? {
  require @has(cell)
  claim never panics

  @tile_over(tiles, cell, @ground_at(tiles, cell, plain))
}

// Whether a cell's ground can be seen, because no decoration fills the cell in this tileset.
pub fn PaintedMap.shows_ground(self, tiles: Tileset, cell: Point) -> Bool {
  name = @decorations.get(cell) else return true
  not tiles.fills_cell(name)
}

// How many cells can only be drawn by a stand-in. One that its decoration fills needs none.
pub fn PaintedMap.count_plain(self, tiles: Tileset) -> Size {
  @overrides.count((cell, kept) => @follow(tiles, kept) is none and @shows_ground(tiles, cell))
}

// Whether `--style` has to leave a cell alone. Only `--plain` lets an override lose its label.
fn PaintedMap.resists_style(self, cell: Point, plain: Bool) -> Bool {
  kept = @overrides.get(cell) else return false
  if kept.reason is :empty | :undescribed { return true }
  not plain and @kept_grounds.get(kept.tile) is some(look) and look.label is not none
}

// How a map is to be drawn. With `plain`, an override whose own tile is missing gets a stand-in.
// `style` is the label of the ground tiles to prefer.
pub data DrawOptions { plain: Bool = false, style: Text? = none }

// The tile that a cell shows in a style, or its usual one if the style has none for it.
pub fn PaintedMap.styled_tile_at(self, tiles: Tileset, cell: Point, options: DrawOptions) -> Tile? {
  require @has(cell)
  claim never panics
  claim if options.style is none { result == @tile_at(tiles, cell, options.plain) }

  // A style never changes whether a cell can be drawn, nor its corners or its decoration.
  claim (result is none) == (@tile_at(tiles, cell, options.plain) is none)
  claim if @tile_at(tiles, cell, options.plain) is some(usual) and result is some(drawn) {
    promises.are_alike(tiles, usual, drawn)
      and if options.style is some(label) {
        promises.follows_style(tiles, self, cell, options.plain, label, usual, drawn)
      }
  }

  usual = try @tile_at(tiles, cell, options.plain)
  label = options.style else return usual
  if @resists_style(cell, options.plain) { usual } else { tiles.in_style(usual, label) else usual }
}

pub data NoTile { cell: Point }

pub fn PaintedMap.redraw(
  self,
  tiles: Tileset,
  options: DrawOptions = DrawOptions {},
) -> Grid<Tile> {
  claim if fails {
    any cell: Point { @has(cell) and @tile_at(tiles, cell, options.plain) is none }
  }

  claim if succeeds { draws_only_own_tiles(tiles, self, result) }
  claim if succeeds { result.width == @width() and result.height == @height() }
  claim if succeeds {
    every cell: Point {
      if @has(cell) { @styled_tile_at(tiles, cell, options) == result.at(cell) }
    }
  }

  var placed = grid.filled_by(@width(), @height(), _ => 0)
  for y in 0..@height() {
    for x in 0..@width() {
      invariant is_drawn_up_to(tiles, self, options, placed, Point { x, y })

      cell = Point { x, y }
      placed.set(cell, @styled_tile_at(tiles, cell, options) else fail NoTile { cell })
    }
  }

  proof drawing_has_own_tiles(tiles, self, options, placed)
  placed
}

// Whether the cells before `next`, in reading order, have their tiles.
spec fn is_drawn_up_to(
  tiles: Tileset,
  painted: PaintedMap,
  options: DrawOptions,
  drawn: Grid<Tile>,
  next: Point,
) -> Bool {
  drawn.width == painted.width() and drawn.height == painted.height() and every cell: Point {
    if painted.has(cell) and cell.is_before(next) {
      painted.styled_tile_at(tiles, cell, options) == drawn.at(cell)
    }
  }
}

proof fn drawing_has_own_tiles(
  tiles: Tileset,
  painted: PaintedMap,
  options: DrawOptions,
  drawn: Grid<Tile>,
) {
  require drawn.width == painted.width() and drawn.height == painted.height()
  require every cell: Point {
    if painted.has(cell) {
      painted.styled_tile_at(tiles, cell, options) == drawn.at(cell)
    }
  }

  claim draws_only_own_tiles(tiles, painted, drawn)
}
