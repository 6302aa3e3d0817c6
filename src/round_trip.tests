// These tests read a saved map as the editor would, by README.md's description of the format.
import json
import ./editor { EditorMap, KeptGround }
import ./painted { NoTile }
import ./tileset_file
import ./worlds { Ground, Recipe, World }

fn saved_text(world: World) -> Text {
  tiles = tileset_file.parse(world.tileset_text())
  painted_file.write(tiles, convert(tiles, placed_file.parse(world.csv())))
}

fn open_in_editor(world: World) -> EditorMap { json.decode_strict<EditorMap>(saved_text(world)) }

test "a saved map redraws as the original, here and in the editor" (recipe: Recipe) {
  world = recipe.world()
  expect convert_and_redraw(tileset_file.parse(world.tileset_text()), world.csv()) == world.csv()
  expect open_in_editor(world).draw(world) == world.rows.map(row => row.map(tile => some(tile)))
}

test "a saved map is recognized, and the files that it came from aren't" (recipe: Recipe) {
  world = recipe.world()
  expect painted_file.is_converted_map(saved_text(world))
  expect not painted_file.is_converted_map(world.csv())
  expect not painted_file.is_converted_map(world.tileset_text())
}

test "only a CSV map is taken for one" (recipe: Recipe) {
  world = recipe.world()
  expect placed_file.is_csv_map(world.csv())
  expect not placed_file.is_csv_map(world.csv().into_bytes() + [0xff])
  expect not placed_file.is_csv_map(saved_text(world))
  expect not placed_file.is_csv_map(world.tileset_text())
}

test "each saved override is needed, and gives the right reason" (recipe: Recipe) {
  world = recipe.world()
  saved = open_in_editor(world)
  for kept in saved.overrides {
    corners = saved.corners_of(kept.x, kept.y)
    without = world.draw(world.first_fitting(corners), saved.decoration_at(kept.x, kept.y))
    expect without != world.rows[kept.y][kept.x]
    expect world.ornaments.all(ornament => ornament.tile != kept.tile)
    expect kept.reason == match world.corners_of(kept.tile) {
      some(own) => if own == corners { "variant" } else { "outvoted" }
      none => if kept.tile == -1 { "empty" } else { "undescribed" }
    }
  }
}

test "each override's corners and label are saved once, and no others" (recipe: Recipe) {
  world = recipe.world()
  saved = open_in_editor(world)
  used = world.grounds.filter(ground => saved.overrides.any(kept => kept.tile == ground.tile))
  expect saved.kept_grounds.sorted_by(ground => ground.tile)
    == used.sorted_by(ground => ground.tile).map(ground => {
      KeptGround { tile: ground.tile, corners: ground.corners, label: ground.label }
    })
}

test "each saved corner has the most votes, or else the nearest terrain" (recipe: Recipe) {
  world = recipe.world()
  saved = open_in_editor(world)
  ballots = world.ballots()
  for y in 0..=recipe.height {
    for x in 0..=recipe.width {
      terrain = saved.terrain_at(x, y)
      if ballots.get((x, y)) is some(cast) {
        support = cast.count(vote => vote == terrain)
        expect cast.all(other => cast.count(vote => vote == other) <= support)
      } else if ballots.is_empty() {
        expect terrain == world.terrains[0]
      } else {
        expect nearest(ballots.keys(), x, y)
          .any(((column, row)) => saved.terrain_at(column, row) == terrain)
      }
    }
  }
}

fn nearest(corners: [(Int, Int)], x: Int, y: Int) -> List<(Int, Int)> {
  least = corners.map(corner => steps(corner, x, y)).min()
  corners.filter(corner => steps(corner, x, y) == least)
}

fn steps(corner: (Int, Int), x: Int, y: Int) -> Int { (corner.0 - x).abs() + (corner.1 - y).abs() }

test "a tileset in another order redraws a saved map as the editor would" (recipe: Recipe) {
  summer = recipe.world()
  winter = World {
    ..summer,
    terrains: summer.terrains.reversed(),
    grounds: summer.grounds.reversed(),
  }

  tiles = tileset_file.parse(winter.tileset_text())
  painted = painted_file.parse(tiles, saved_text(summer))
  redrawn = grid.filled_by(painted.width(), painted.height(), cell => painted.tile_at(tiles, cell))
  expect redrawn.rows == open_in_editor(summer).draw(winter)
}

fn first_gap(rows: [List<Int?>]) -> Point? {
  for y, row in rows {
    if row.find(none) is some(x) { return Point { x, y } }
  }

  none
}

test "a reskin follows each override, or names the first gap" (recipe: Recipe, seed: u64) {
  summer = recipe.world()
  plain = each(false, true)
  style: Text? = each(none, "pré")
  var winter = summer.next_season(seed)
  if style is some(label) { winter = winter.with_style(label, seed) }
  expected = open_in_editor(summer).reskin(winter, plain, style)
  own = tileset_file.parse(summer.tileset_text())
  season = tileset_file.parse(winter.tileset_text())
  placed = placed_file.parse(summer.csv())
  drawn = convert_and_reskin(own, placed, season, DrawOptions { plain, style }) catch NoTile(gap) {
    expect gap.cell == first_gap(expected)
    return
  }

  expect drawn.rows.map(row => row.map(tile => some(tile))) == expected
}

test "a map comes back as it was if its tileset has gained labels since" (recipe: Recipe) {
  labelled = recipe.world()
  grounds = labelled.grounds.map(ground => { Ground { ..ground, label: none } })
  own = tileset_file.parse(World { ..labelled, grounds }.tileset_text())
  placed = placed_file.parse(labelled.csv())
  season = tileset_file.parse(labelled.tileset_text())
  expect convert_and_reskin(own, placed, season, DrawOptions { plain: each(false, true) }) == placed
}
