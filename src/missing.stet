// Finds all that a season's tileset lacks.
import ./grid { Point }
import ./painted { PaintedMap }
import ./tileset { CornerNames, Tile, Tileset }

// The ground tile that a cell calls for.
pub type WantedGround =
  | any_with(CornerNames)  // Any tile with these corners would do.
  | labelled(CornerNames, Text)
  | numbered(CornerNames, Tile)  // It's a variant with no label.
  | number_only(Tile)            // The override was saved without its corners.

pub type MissingTile =
  | ground(WantedGround)
  | decoration(name: Text, on: Tile)
  | decoration_on_missing(name: Text, on: WantedGround)

pub fn wanted_ground(
  tiles: Tileset,
  painted: PaintedMap,
  cell: Point,
  plain: Bool,
) -> WantedGround {
  kept = painted.overrides.get(cell) else return :any_with(tiles.names_of(painted.corners_at(cell)))
  look = painted.kept_grounds.get(kept.tile) else return :number_only(kept.tile)
  if plain { return :any_with(look.corners) }
  if look.label is some(label) { return :labelled(look.corners, label) }
  if kept.reason is :variant { :numbered(look.corners, kept.tile) } else { :any_with(look.corners) }
}

// The cells that can't be drawn, in reading order.
fn gaps(tiles: Tileset, painted: PaintedMap, plain: Bool) -> List<Point> {
  var cells = List<Point>()
  for y in 0..painted.height() {
    for x in 0..painted.width() {
      cell = Point { x, y }
      if painted.tile_at(tiles, cell, plain) is none { cells.push(cell) }
    }
  }

  cells
}

// How many of a map's cells lack some tile, and the first of them in reading order.
pub data Tally { cells: Int, first: Point }

// Why a map can't be drawn. A cell that lacks two tiles is in both tallies, but once in `cells`.
pub data Shortfall { cells: Size, tallies: Map<MissingTile, Tally> }

fn count(edit tallies: Map<MissingTile, Tally>, take tile: MissingTile, cell: Point) {
  tallies.get_or_insert(tile, Tally { cells: 0, first: cell }).cells += 1
}

pub fn survey(tiles: Tileset, painted: PaintedMap, plain: Bool) -> Shortfall {
  cells = gaps(tiles, painted, plain)
  var tallies = Map<MissingTile, Tally>()
  for cell in cells {
    decoration = painted.decorations.get(cell)
    if painted.ground_at(tiles, cell, plain) is some(ground) {
      name = decoration else panic("bare ground can always be drawn")
      count(edit tallies, :decoration(name, ground), cell)
    } else {
      wanted = wanted_ground(tiles, painted, cell, plain)
      if decoration is some(name) {
        count(edit tallies, :decoration_on_missing(name, wanted), cell)
      }

      count(edit tallies, :ground(wanted), cell)
    }
  }

  Shortfall { cells: cells.size, tallies }
}

// A tile's tallies, added up over the maps that lack it.
pub data Need { cells: Int, maps: Int, first: Point, first_map: Text }

pub type MissingList { pub readonly needs: Map<MissingTile, Need> = Map() }

pub fn MissingList.new() -> MissingList { MissingList {} }

pub fn MissingList.add(edit self, map: Str, shortfall: Shortfall) {
  for tile, tally in shortfall.tallies {
    edit need =
      @needs.get_or_insert(tile, Need { cells: 0, maps: 0, first: tally.first, first_map: map })
    need.cells += tally.cells
    need.maps += 1
  }
}
