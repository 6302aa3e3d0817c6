// Reads and writes a converted map as JSON.
//
// Terrains and decorations are saved by name, so that another season's tileset can draw the map.
import json { Json }
import ./grid { Grid, Point }
import ./json_layout
import ./mistake { Mistake }
import ./painted { Override, PaintedMap, Reason }
import ./tileset { Terrain, Tile, Tileset }

const format_name = "terrain-map/1"

data Heading is Json { format: Text }
data SavedDecoration is Json { x: Int, y: Int, name: Text }
data SavedOverride is Json { x: Int, y: Int, tile: Tile, reason: Reason }

// Each of `corners` is a position in `terrains`.
data SavedMap {
  format: Text,
  terrains: List<Text>,
  corners: List<List<Int>>,
  decorations: List<SavedDecoration>,
  overrides: List<SavedOverride>,
}

SavedMap is Json { is_saved = true }

fn SavedMap.new(tiles: Tileset, painted: PaintedMap) -> SavedMap {
  decorations =
    painted.decorations.map((cell, name) => { SavedDecoration { x: cell.x, y: cell.y, name } })

  overrides = painted.overrides.map((cell, kept) => {
    SavedOverride { x: cell.x, y: cell.y, tile: kept.tile, reason: kept.reason }
  })

  corners = painted.terrain.rows.map(row => row.map(terrain => Int(terrain)))
  SavedMap { format: format_name, terrains: tiles.terrains, corners, decorations, overrides }
}

fn SavedMap.text(self) -> Text {
  claim json.means(result, self)

  json_layout.by_lines(json.encode(self)) + "\n"
}

pub fn write(tiles: Tileset, painted: PaintedMap) -> Text { SavedMap(tiles, painted).text() }

pub fn is_converted_map(contents: [u8]) -> Bool {
  heading = json.decode<Heading>(contents) catch _ { return false }
  heading.format == format_name
}

// The tileset only needs the terrains that the map uses, and may list them in any order.
fn SavedMap.terrain(self, tiles: Tileset) -> Grid<Terrain> {
  rows = @corners.map(row => row.map(index => {
    name = @terrains.get(index) else fail Mistake { message: "there's no terrain number {index}" }
    tiles.terrain_named(name) else fail Mistake { message: "the tileset has no \"{name}\" terrain" }
  }))

  if grid.from_rows(rows) is some(terrain) and terrain.width >= 2 and terrain.height >= 2 {
    return terrain
  }

  fail Mistake { message: "the corners must form a rectangle of at least 2 by 2" }
}

fn check_cell(painted: PaintedMap, cell: Point, is_taken: Bool, what: Str) {
  if not painted.has(cell) {
    fail Mistake { message: "the {what} at {cell} is off the map" }
  }

  if is_taken {
    fail Mistake { message: "there's more than one {what} at {cell}" }
  }
}

pub fn parse(tiles: Tileset, text: Str) -> PaintedMap {
  saved = json.decode<SavedMap>(text) catch e {
    fail Mistake { message: "can't be read as a converted map: {e}" }
  }

  if saved.format != format_name { fail Mistake { message: "the format isn't {format_name}" } }
  var painted = PaintedMap { terrain: saved.terrain(tiles) }
  for decoration in saved.decorations {
    cell = Point { x: decoration.x, y: decoration.y }
    check_cell(painted, cell, painted.decorations.has(cell), "decoration")
    painted.decorations[cell] = decoration.name
  }

  for kept in saved.overrides {
    cell = Point { x: kept.x, y: kept.y }
    check_cell(painted, cell, painted.overrides.has(cell), "override")
    painted.overrides[cell] = Override { tile: kept.tile, reason: kept.reason }
  }

  painted
}
