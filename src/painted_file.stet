// Reads and writes a converted map as JSON.
//
// Terrains and decorations are saved by name, so that another season's tileset can draw the map.
part proofs/painted_file

import json { Json }
import ./grid { Grid, Point }
import ./json_layout
import ./mistake { Mistake }
import ./painted { Override, PaintedMap, Reason }
import ./promises
import ./tileset { CornerNames, Look, Terrain, Tile, Tileset }

const format_name = "terrain-map/1"

data Heading is Json { format: Text }
data SavedDecoration is Json { x: Int, y: Int, name: Text }
data SavedOverride is Json { x: Int, y: Int, tile: Tile, reason: Reason }
data SavedGround is Json { tile: Tile, corners: CornerNames, label: Text? }

// Each of `corners` is a position in `terrains`.
data SavedMap {
  format: Text,
  terrains: List<Text>,
  corners: List<List<Int>>,
  decorations: List<SavedDecoration>,
  overrides: List<SavedOverride>,
  kept_grounds: List<SavedGround> = [],
}

SavedMap is Json {
  is_saved = true
  omits_defaults = true
}

spec fn SavedMap.has_terrain(self, terrain: Grid<Terrain>) -> Bool {
  @corners.size == terrain.height and every y, row in @corners {
    row.size == terrain.width and every x, index in row { index == terrain.rows[y][x] }
  }
}

spec fn SavedMap.has_decorations(self, decorations: Map<Point, Text>) -> Bool {
  @decorations.size == decorations.size and every i, entry in decorations.entry_list() {
    @decorations[i] == SavedDecoration { x: entry.key.x, y: entry.key.y, name: entry.value }
  }
}

spec fn SavedMap.has_overrides(self, overrides: Map<Point, Override>) -> Bool {
  @overrides.size == overrides.size and every i, entry in overrides.entry_list() {
    (cell, kept) = (entry.key, entry.value)
    @overrides[i] == SavedOverride { x: cell.x, y: cell.y, tile: kept.tile, reason: kept.reason }
  }
}

spec fn SavedMap.has_kept_grounds(self, grounds: Map<Tile, Look>) -> Bool {
  @kept_grounds.size == grounds.size and every i, entry in grounds.entry_list() {
    look = entry.value
    @kept_grounds[i] == SavedGround { tile: entry.key, corners: look.corners, label: look.label }
  }
}

spec fn SavedMap.describes(self, tiles: Tileset, painted: PaintedMap) -> Bool {
  @format == format_name
    and @terrains == tiles.terrains
    and @has_terrain(painted.terrain)
    and @has_decorations(painted.decorations)
    and @has_overrides(painted.overrides)
    and @has_kept_grounds(painted.kept_grounds)
}

// Whether a file's contents are JSON that describes this map.
pub spec fn holds(contents: [u8], tiles: Tileset, painted: PaintedMap) -> Bool {
  any saved: SavedMap {
    json.means(contents, saved) and saved.describes(tiles, painted)
  }
}

fn SavedMap.new(tiles: Tileset, painted: PaintedMap) -> SavedMap {
  claim result.describes(tiles, painted)

  decorations =
    painted.decorations.map((cell, name) => { SavedDecoration { x: cell.x, y: cell.y, name } })

  overrides = painted.overrides.map((cell, kept) => {
    SavedOverride { x: cell.x, y: cell.y, tile: kept.tile, reason: kept.reason }
  })

  kept_grounds = painted.kept_grounds.map((tile, look) => {
    SavedGround { tile, corners: look.corners, label: look.label }
  })

  SavedMap {
    format: format_name,
    terrains: tiles.terrains,
    corners: painted.terrain.rows.map(row => row.map(terrain => Int(terrain))),
    decorations,
    overrides,
    kept_grounds,
  }
}

fn SavedMap.text(self) -> Text {
  claim json.means(result, self)

  json_layout.by_lines(json.encode(self)) + "\n"
}

pub fn write(tiles: Tileset, painted: PaintedMap) -> Text {
  claim holds(result, tiles, painted)

  SavedMap(tiles, painted).text()
}

pub fn is_converted_map(contents: [u8]) -> Bool {
  // No old map has a brace in it, so none is ever taken for a converted one.
  claim if result { contents.has('{') }

  heading = json.decode<Heading>(contents) catch _ { return false }
  heading.format == format_name
}

// The tileset may list the map's terrains in any order. Those in `unlisted` are numbered after its
// own.
fn SavedMap.terrain_row(self, tiles: Tileset, unlisted: [Text], row: [Int]) -> List<Terrain> {
  proved require every name in @terrains { tiles.terrains.has(name) or unlisted.has(name) }
  claim if every index in row { 0 <= index < @terrains.size } {
    succeeds and result.size == row.size
  }

  claim if succeeds and @terrains == tiles.terrains {
    every x, index in row { result[x] == index }
  }

  row.map(index => {
    name = @terrains.get(index) else fail Mistake { message: "there's no terrain number {index}" }
    if tiles.terrain_named(name) is some(listed) { return listed }
    tiles.terrains.size + (unlisted.find(name) else panic("a terrain is either listed or unlisted"))
  })
}

fn SavedMap.terrain(self, tiles: Tileset, unlisted: [Text]) -> Grid<Terrain> {
  proved require every name in @terrains { tiles.terrains.has(name) or unlisted.has(name) }
  claim if @has_valid_corners() {
    succeeds and result.height == @corners.size and result.width == @corners[0].size
  }

  claim if @terrains == tiles.terrains and @has_valid_corners() {
    succeeds and @has_terrain(result)
  }

  rows = @corners.map(row => @terrain_row(tiles, unlisted, row))
  if grid.from_rows(rows) is some(terrain) and terrain.width >= 2 and terrain.height >= 2 {
    return terrain
  }

  fail Mistake { message: "the corners must form a rectangle of at least 2 by 2" }
}

fn check_cell(painted: PaintedMap, cell: Point, is_taken: Bool, what: Str) {
  if not painted.has(cell) {
    fail Mistake { message: "the {what} at {cell} is off the map" }
  }

  if is_taken {
    fail Mistake { message: "there's more than one {what} at {cell}" }
  }
}

fn SavedMap.decorations_on(self, painted: PaintedMap) -> Map<Point, Text> {
  var decorations = Map<Point, Text>()
  for i, decoration in @decorations {
    invariant every original: PaintedMap {
      if @has_decorations(original.decorations) {
        decorations.entry_list() == original.decorations.entry_list()[..i]
      }
    }

    cell = Point { x: decoration.x, y: decoration.y }
    check_cell(painted, cell, decorations.has(cell), "decoration")
    decorations[cell] = decoration.name
  }

  decorations
}

fn SavedMap.overrides_on(self, painted: PaintedMap) -> Map<Point, Override> {
  var overrides = Map<Point, Override>()
  for i, kept in @overrides {
    invariant every original: PaintedMap {
      if @has_overrides(original.overrides) {
        overrides.entry_list() == original.overrides.entry_list()[..i]
      }
    }

    invariant every cell, _ in overrides { painted.has(cell) }

    cell = Point { x: kept.x, y: kept.y }
    check_cell(painted, cell, overrides.has(cell), "override")
    overrides[cell] = Override { tile: kept.tile, reason: kept.reason }
  }

  overrides
}

fn SavedMap.looks(self) -> Map<Tile, Look> {
  var looks = Map<Tile, Look>()
  for i, ground in @kept_grounds {
    invariant every original: PaintedMap {
      if @has_kept_grounds(original.kept_grounds) {
        looks.entry_list() == original.kept_grounds.entry_list()[..i]
      }
    }

    if looks.has(ground.tile) {
      fail Mistake { message: "there's more than one kept ground for tile {ground.tile}" }
    }

    looks[ground.tile] = Look { corners: ground.corners, label: ground.label }
  }

  looks
}

pub spec fn has_same_overrides_and_looks(restored: PaintedMap, original: PaintedMap) -> Bool {
  restored.overrides == original.overrides
    and restored.kept_grounds == original.kept_grounds
    and every cell, _ in restored.overrides { restored.has(cell) }
}

fn SavedMap.restore(self, tiles: Tileset) -> PaintedMap {
  claim if succeeds { result.is_numbered_for(tiles) }
  claim every own: Tileset, original: PaintedMap {
    if @describes(own, original) and promises.is_well_formed(own, original) { succeeds }
  }

  claim every original: PaintedMap {
    if @describes(tiles, original) and promises.is_well_formed(tiles, original) {
      succeeds and result == original
    }
  }

  claim every original: PaintedMap {
    if succeeds
        and @has_overrides(original.overrides)
        and @has_kept_grounds(original.kept_grounds) {
      has_same_overrides_and_looks(result, original)
    }
  }

  prove every own: Tileset, original: PaintedMap {
    if @describes(own, original) and promises.is_well_formed(own, original) { @has_valid_corners() }
  } by {
    saved_corners_are_valid(self, own, original)
  }

  if @format != format_name { fail Mistake { message: "the format isn't {format_name}" } }
  unlisted_terrains = tiles.unlisted_among(@terrains)
  terrain = @terrain(tiles, unlisted_terrains)
  var painted = PaintedMap { terrain, unlisted_terrains }
  painted.decorations = @decorations_on(painted)
  painted.overrides = @overrides_on(painted)
  painted.kept_grounds = @looks()
  painted
}

// The result is only for use with this tileset, whose numbers it has for its terrains.
pub fn parse(tiles: Tileset, text: Str) -> PaintedMap {
  claim if succeeds { result.is_numbered_for(tiles) }
  claim every original: PaintedMap {
    if holds(text, tiles, original) and promises.is_well_formed(tiles, original) {
      succeeds and result == original
    }
  }

  // No season's tileset refuses a saved map, whatever terrains it lacks.
  claim every own: Tileset, original: PaintedMap {
    if holds(text, own, original) and promises.is_well_formed(own, original) { succeeds }
  }

  // Any season's tileset reads the overrides, and their tiles' looks, as they were saved.
  claim every own: Tileset, original: PaintedMap {
    if succeeds and holds(text, own, original) { has_same_overrides_and_looks(result, original) }
  }

  saved = json.decode<SavedMap>(text) catch e {
    fail Mistake { message: "can't be read as a converted map: {e}" }
  }

  saved.restore(tiles)
}
