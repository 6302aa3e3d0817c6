// These tests read a saved map as the editor would, by README.md's description of the format.
import json { Json }
import ./painted { NoTile }
import ./tileset_file
import ./worlds { Recipe, World }

data Lifted is Json { x: Int, y: Int, name: Text }
data Kept is Json { x: Int, y: Int, tile: Int, reason: Text }
data KeptGround is Json { tile: Int, corners: List<Text>, label: Text? }

data EditorMap is Json {
  format: Text,
  terrains: List<Text>,
  corners: List<List<Int>>,
  decorations: List<Lifted>,
  overrides: List<Kept>,
  kept_grounds: List<KeptGround> = [],
}

fn EditorMap.terrain_at(self, x: Int, y: Int) -> Text { @terrains[@corners[y][x]] }

fn EditorMap.corners_of(self, x: Int, y: Int) -> List<Text> {
  [@terrain_at(x, y), @terrain_at(x + 1, y), @terrain_at(x, y + 1), @terrain_at(x + 1, y + 1)]
}

fn EditorMap.decoration_at(self, x: Int, y: Int) -> Text? {
  @decorations.first_where(lifted => lifted.x == x and lifted.y == y)?.name
}

fn EditorMap.draw(self, world: World) -> List<List<Int?>> {
  List.filled_by(@corners.size - 1, y => List.filled_by(@corners[0].size - 1, x => {
    ground = @overrides.first_where(kept => kept.x == x and kept.y == y)?.tile
      else world.first_fitting(@corners_of(x, y))

    world.draw(ground, @decoration_at(x, y))
  }))
}

fn saved_text(world: World) -> Text {
  tiles = tileset_file.parse(world.tileset_text())
  painted_file.write(tiles, convert(tiles, placed_file.parse(world.csv())))
}

fn open_in_editor(world: World) -> EditorMap { json.decode_strict<EditorMap>(saved_text(world)) }

test "a saved map redraws as the original, here and in the editor" (recipe: Recipe) {
  world = recipe.world()
  expect convert_and_redraw(tileset_file.parse(world.tileset_text()), world.csv()) == world.csv()
  expect open_in_editor(world).draw(world) == world.rows.map(row => row.map(tile => some(tile)))
}

test "a saved map is recognized, and the files that it came from aren't" (recipe: Recipe) {
  world = recipe.world()
  expect painted_file.is_converted_map(saved_text(world))
  expect not painted_file.is_converted_map(world.csv())
  expect not painted_file.is_converted_map(world.tileset_text())
}

test "each saved override is needed, and gives the right reason" (recipe: Recipe) {
  world = recipe.world()
  saved = open_in_editor(world)
  for kept in saved.overrides {
    corners = saved.corners_of(kept.x, kept.y)
    without = world.draw(world.first_fitting(corners), saved.decoration_at(kept.x, kept.y))
    expect without != world.rows[kept.y][kept.x]
    expect world.ornaments.all(ornament => ornament.tile != kept.tile)
    expect kept.reason == match world.corners_of(kept.tile) {
      some(own) => if own == corners { "variant" } else { "outvoted" }
      none => if kept.tile == -1 { "empty" } else { "undescribed" }
    }
  }
}

test "each override's corners and label are saved once, and no others" (recipe: Recipe) {
  world = recipe.world()
  saved = open_in_editor(world)
  used = world.grounds.filter(ground => saved.overrides.any(kept => kept.tile == ground.tile))
  expect saved.kept_grounds.sorted_by(ground => ground.tile)
    == used.sorted_by(ground => ground.tile).map(ground => {
      KeptGround { tile: ground.tile, corners: ground.corners, label: ground.label }
    })
}

test "each saved corner has the most votes, or else the nearest terrain" (recipe: Recipe) {
  world = recipe.world()
  saved = open_in_editor(world)
  ballots = world.ballots()
  for y in 0..=recipe.height {
    for x in 0..=recipe.width {
      terrain = saved.terrain_at(x, y)
      if ballots.get((x, y)) is some(cast) {
        support = cast.count(vote => vote == terrain)
        expect cast.all(other => cast.count(vote => vote == other) <= support)
      } else if ballots.is_empty() {
        expect terrain == world.terrains[0]
      } else {
        expect nearest(ballots.keys(), x, y)
          .any(((column, row)) => saved.terrain_at(column, row) == terrain)
      }
    }
  }
}

fn nearest(corners: [(Int, Int)], x: Int, y: Int) -> List<(Int, Int)> {
  least = corners.map(corner => steps(corner, x, y)).min()
  corners.filter(corner => steps(corner, x, y) == least)
}

fn steps(corner: (Int, Int), x: Int, y: Int) -> Int { (corner.0 - x).abs() + (corner.1 - y).abs() }

test "a tileset in another order redraws a saved map as the editor would" (recipe: Recipe) {
  summer = recipe.world()
  winter = World {
    ..summer,
    terrains: summer.terrains.reversed(),
    grounds: summer.grounds.reversed(),
  }

  tiles = tileset_file.parse(winter.tileset_text())
  painted = painted_file.parse(tiles, saved_text(summer))
  redrawn = grid.filled_by(painted.width(), painted.height(), cell => painted.tile_at(tiles, cell))
  expect redrawn.rows == open_in_editor(summer).draw(winter)
}

// The first cell in reading order that has no tile, or whose override's corners have changed.
fn EditorMap.first_refused(self, own: World, season: World) -> Point? {
  for y, row in @draw(season) {
    for x, tile in row {
      kept = @overrides.first_where(kept => kept.x == x and kept.y == y)?.tile
      has_changed = own.corners_of(kept) is some(before) and season.corners_of(kept) != before
      if tile is none or has_changed { return Point { x, y } }
    }
  }

  none
}

test "a reskin is refused at the first override that changed" (recipe: Recipe, seed: u64) {
  summer = recipe.world()
  winter = summer.next_season(seed)
  saved = open_in_editor(summer)
  own = tileset_file.parse(summer.tileset_text())
  season = tileset_file.parse(winter.tileset_text())
  placed = placed_file.parse(summer.csv())
  refused = saved.first_refused(summer, winter)
  drawn = convert_and_reskin(own, placed, season) catch NoTile(gap) {
    expect gap.cell == refused
    return
  }

  expect refused is none
  expect drawn.rows.map(row => row.map(tile => some(tile))) == saved.draw(winter)
}
