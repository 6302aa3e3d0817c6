// Finds all that a season's tileset lacks.
import ./grid { Point, Tally }
import ./painted { PaintedMap }
import ./tileset { CornerNames, Tile, Tileset }

// The ground tile that a cell calls for.
pub type WantedGround =
  | any_with(CornerNames)  // Any tile with these corners would do.
  | labelled(CornerNames, Text)
  | numbered(CornerNames, Tile)  // It's a variant with no label.
  | number_only(Tile)            // The override was saved without its corners.

pub type MissingTile =
  | ground(WantedGround)
  | decoration(name: Text, on: Tile)
  | decoration_on_missing(name: Text, on: WantedGround)

spec fn is_as_wanted(tiles: Tileset, tile: Tile, wanted: WantedGround) -> Bool {
  match wanted {
    :any_with(names) => tiles.has_corners(tile, names)
    :labelled(names, label) => tiles.has_corners(tile, names) and tiles.labels.get(tile) == label
    :numbered(names, number) => tiles.has_corners(tile, names) and tile == number
    :number_only(number) => tiles.grounds.has(tile) and tile == number
  }
}

pub fn wanted_ground(
  tiles: Tileset,
  painted: PaintedMap,
  cell: Point,
  plain: Bool,
) -> WantedGround {
  proved require painted.is_numbered_for(tiles)

  // Nobody is asked for ground that the tileset already has.
  claim if painted.has(cell) and painted.ground_at(tiles, cell, plain) is none {
    every tile: Tile { not is_as_wanted(tiles, tile, result) }
  }

  kept = painted.overrides.get(cell) else return :any_with(painted.corner_names_at(tiles, cell))
  look = painted.kept_grounds.get(kept.tile) else return :number_only(kept.tile)
  if plain { return :any_with(look.corners) }
  if look.label is some(label) { return :labelled(look.corners, label) }
  if kept.reason is :variant { :numbered(look.corners, kept.tile) } else { :any_with(look.corners) }
}

// The tiles for want of which a cell can't be drawn. `lowest` is its ground if that's missing, and
// otherwise its decoration. `above` is a decoration that stands on missing ground.
pub data Lack { lowest: MissingTile, above: MissingTile? = none }

// The cell must be one that can't be drawn. As a call, this would slow `survey` by about a tenth.
pub inline fn lack_at(tiles: Tileset, painted: PaintedMap, cell: Point, plain: Bool) -> Lack {
  proved require painted.is_numbered_for(tiles)

  if painted.ground_at(tiles, cell, plain) is some(ground) {
    name = painted.decorations.get(cell) else panic("bare ground can always be drawn")
    return Lack { lowest: :decoration(name, ground) }
  }

  wanted = wanted_ground(tiles, painted, cell, plain)
  name = painted.decorations.get(cell) else return Lack { lowest: :ground(wanted) }
  Lack { above: :decoration_on_missing(name, wanted), lowest: :ground(wanted) }
}

// This also means that no cell is there twice.
spec fn is_in_reading_order(cells: [Point]) -> Bool {
  every j in 0..cells.size {
    every i in 0..j { cells[i].is_before(cells[j]) }
  }
}

spec fn are_gaps_before(
  tiles: Tileset,
  painted: PaintedMap,
  plain: Bool,
  cells: [Point],
  next: Point,
) -> Bool {
  is_in_reading_order(cells) and every cell: Point {
    cells.has(cell)
      == (painted.has(cell)
        and cell.is_before(next)
        and painted.tile_at(tiles, cell, plain) is none)
  }
}

// The cells that can't be drawn, in reading order.
fn gaps(tiles: Tileset, painted: PaintedMap, plain: Bool) -> List<Point> {
  claim every cell: Point {
    result.has(cell) == (painted.has(cell) and painted.tile_at(tiles, cell, plain) is none)
  }

  claim is_in_reading_order(result)

  var cells = List<Point>()
  for y in 0..painted.height() {
    for x in 0..painted.width() {
      invariant are_gaps_before(tiles, painted, plain, cells, Point { x, y })

      cell = Point { x, y }
      if painted.tile_at(tiles, cell, plain) is none { cells.push(cell) }
    }
  }

  cells
}

// Why a map can't be drawn. A cell that lacks two tiles is in both tallies, but once in `cells`.
pub data Shortfall { cells: Size, tallies: Map<MissingTile, Tally> }

// Whether this is one of the tiles for want of which a cell can't be drawn.
spec fn lacks(
  tiles: Tileset,
  painted: PaintedMap,
  plain: Bool,
  cell: Point,
  tile: MissingTile,
) -> Bool {
  if not painted.has(cell) { return false }
  ground = painted.ground_at(tiles, cell, plain)
  match tile {
    :ground(wanted) => ground is none and wanted_ground(tiles, painted, cell, plain) == wanted
    :decoration(name, on) => painted.decorations.get(cell) == name and ground == on
    :decoration_on_missing(name, wanted) => painted.decorations.get(cell) == name
      and ground is none
      and wanted_ground(tiles, painted, cell, plain) == wanted
  }
}

spec fn is_tally_of(tally: Tally?, cells: [Point]) -> Bool {
  match tally {
    some(counted) => counted.cells == cells.size and cells.first() == counted.first
    none => cells.is_empty()
  }
}

fn count(edit tallies: Map<MissingTile, Tally>, take tile: MissingTile, cell: Point) {
  tallies.get_or_insert(tile, Tally { cells: 0, first: cell }).cells += 1
}

pub fn survey(tiles: Tileset, painted: PaintedMap, plain: Bool) -> Shortfall {
  proved require painted.is_numbered_for(tiles)
  claim result.cells == gaps(tiles, painted, plain).size
  claim every tile: MissingTile {
    is_tally_of(
      result.tallies.get(tile),
      gaps(tiles, painted, plain).filter(cell => lacks(tiles, painted, plain, cell, tile)),
    )
  }

  cells = gaps(tiles, painted, plain)
  var tallies = Map<MissingTile, Tally>()
  for at, cell in cells {
    invariant every tile: MissingTile {
      is_tally_of(
        tallies.get(tile),
        cells[..at].filter(done => lacks(tiles, painted, plain, done, tile)),
      )
    }

    Lack { lowest, above } = lack_at(tiles, painted, cell, plain)
    if take above is some(tile) { count(edit tallies, tile, cell) }
    count(edit tallies, lowest, cell)
  }

  Shortfall { cells: cells.size, tallies }
}

// A tile's tallies, added up over the maps that lack it. `tally.first` is a cell of `first_map`.
pub data Need { tally: Tally, maps: Int, first_map: Text }

// Whether a map's tally has been added to a need. The first map to lack a tile stays first.
spec fn adds_up(before: Need?, tally: Tally?, map: Str, after: Need?) -> Bool {
  added = tally else return after == before
  total = after else return false
  earlier = before else Need { tally: Tally { ..added, cells: 0 }, maps: 0, first_map: map }
  total.tally.cells == earlier.tally.cells + added.cells
    and total.maps == earlier.maps + 1
    and total.tally.first == earlier.tally.first
    and total.first_map == earlier.first_map
}

pub type MissingList { pub readonly needs: Map<MissingTile, Need> = Map() }

pub fn MissingList.new() -> MissingList { MissingList {} }

pub fn MissingList.add(edit self, map: Str, shortfall: Shortfall) {
  claim every tile: MissingTile {
    adds_up((old @needs).get(tile), shortfall.tallies.get(tile), map, @needs.get(tile))
  }

  for tile, tally in shortfall.tallies {
    edit need = @needs.get_or_insert(tile, Need {
      tally: Tally { ..tally, cells: 0 },
      maps: 0,
      first_map: map,
    })

    need.tally.cells += tally.cells
    need.maps += 1
  }
}
