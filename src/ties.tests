import ./convert { convert }
import ./painted { PaintedMap }
import ./placed_file
import ./samples { SmallMap, map_of, summer }
import ./tileset_file
import ./worlds { Recipe }

// Draws an x for each override, with a slash between rows.
fn overridden(rows: Str) -> Text {
  painted = convert(summer(), map_of(rows))
  marks = grid.filled_by(painted.width(), painted.height(), cell => painted.overrides.has(cell))
  marks.rows.map(row => row.map(is_kept => if is_kept { "x" } else { "." }).join("")).join("/")
}

test "a strip with no edge tiles gives way to its two sides, whichever terrain it is" {
  expect overridden("0,0,0/15,15,15/0,0,0") == ".../xxx/..."
  expect overridden("15,15,15/0,0,0/15,15,15") == ".../xxx/..."
}

test "a hard seam goes to one side along its whole length" {
  expect overridden("0,0,0,0,0,0/15,15,15,15,15,15") == "....../xxxxxx"
}

test "of two tiles with an equal case, the one above or to the left wins" {
  expect overridden(each("0,15", "15,0")) == ".x"
  expect overridden(each("0/15", "15/0")) == "./x"
}

test "a tie isn't wasted on a tile that needs an override anyway" {
  expect overridden("40,15") == "x."
  expect overridden("0,0,0,0/0,15,15,0/0,15,15,0/0,0,0,0") == "..../.xx./.xx./...."
  expect overridden("15,15,15,15/15,0,0,15/15,0,0,15/15,15,15,15") == "..../.xx./.xx./...."
}

fn corners_around(cell: Point) -> [Point; 4] {
  [cell, cell.moved(1, 0), cell.moved(0, 1), cell.moved(1, 1)]
}

// The corners of the cells whose ground the editor chooses.
fn corners_in_use(tiles: Tileset, placed: Grid<Tile>, painted: PaintedMap) -> Set<Point> {
  var in_use = Set<Point>()
  for y, row in placed.rows {
    for x, tile in row {
      cell = Point { x, y }
      if tiles.corners_of(tile) is not none and not painted.overrides.has(cell) {
        in_use.extend(corners_around(cell))
      }
    }
  }

  in_use
}

fn check_no_tie_is_wasted(tiles: Tileset, placed: Grid<Tile>) {
  painted = convert(tiles, placed)
  in_use = corners_in_use(tiles, placed, painted)
  for cell, kept in painted.overrides {
    own = tiles.corners_of(kept.tile) else continue
    if tiles.choose(own) != kept.tile { continue }
    wanted = [own.top_left, own.top_right, own.bottom_left, own.bottom_right]
    var is_blocked = false
    for index, corner in corners_around(cell) {
      is_taken = in_use.has(corner) and painted.terrain.at(corner) != wanted[index]
      if is_taken or not votes_at(tiles, placed, corner).leads(wanted[index]) { is_blocked = true }
    }

    expect is_blocked
  }
}

test "no tie could have saved an override without costing another" (sample: SmallMap) {
  check_no_tie_is_wasted(summer(), sample.placed())
}

test "no tie is wasted on larger maps, with other tilesets" (recipe: Recipe) {
  world = recipe.world()
  check_no_tie_is_wasted(tileset_file.parse(world.tileset_text()), placed_file.parse(world.csv()))
}
