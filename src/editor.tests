// A saved map as README.md describes it, and a slow model of how it's drawn. This calls none of the
// program's code.
import json { Json }
import ./worlds { World }

pub data Lifted is Json { x: Int, y: Int, name: Text }
pub data Kept is Json { x: Int, y: Int, tile: Int, reason: Text }
pub data KeptGround is Json { tile: Int, corners: List<Text>, label: Text? }

pub data EditorMap is Json {
  format: Text,
  terrains: List<Text>,
  corners: List<List<Int>>,
  decorations: List<Lifted>,
  overrides: List<Kept>,
  kept_grounds: List<KeptGround> = [],
}

pub fn EditorMap.terrain_at(self, x: Int, y: Int) -> Text { @terrains[@corners[y][x]] }

pub fn EditorMap.corners_of(self, x: Int, y: Int) -> List<Text> {
  [@terrain_at(x, y), @terrain_at(x + 1, y), @terrain_at(x, y + 1), @terrain_at(x + 1, y + 1)]
}

pub fn EditorMap.decoration_at(self, x: Int, y: Int) -> Text? {
  @decorations.first_where(lifted => lifted.x == x and lifted.y == y)?.name
}

pub fn EditorMap.draw(self, world: World) -> List<List<Int?>> {
  List.filled_by(@corners.size - 1, y => List.filled_by(@corners[0].size - 1, x => {
    ground = @overrides.first_where(kept => kept.x == x and kept.y == y)?.tile
      else world.first_fitting(@corners_of(x, y))

    world.draw(ground, @decoration_at(x, y))
  }))
}

type Choice = own(Int) | plain(Int) | missing

fn found(tile: Int?) -> Choice {
  if tile is some(number) { :own(number) } else { :missing }
}

// The season's ground for a cell, by README.md's rules.
fn EditorMap.ground_in(self, season: World, x: Int, y: Int, plain: Bool) -> Choice {
  kept = @overrides.first_where(kept => kept.x == x and kept.y == y)
    else return found(season.first_fitting(@corners_of(x, y)))

  if kept.reason is "empty" | "undescribed" { return :own(kept.tile) }
  saved = @kept_grounds.first_where(saved => saved.tile == kept.tile)
    else return found(season.grounds.first_where(ground => ground.tile == kept.tile)?.tile)

  fitting = season.grounds.filter(ground => ground.corners == saved.corners)
  own = fitting.first_where(ground => {
    if saved.label is none { ground.tile == kept.tile } else { ground.label == saved.label }
  })

  if own is some(ground) { return :own(ground.tile) }
  if saved.label is none and kept.reason == "outvoted" { return found(fitting.first()?.tile) }
  if plain and fitting.first() is some(first) { :plain(first.tile) } else { :missing }
}

fn Choice.tile(self) -> Int? {
  if self is :own(tile) | :plain(tile) { tile } else { none }
}

pub fn EditorMap.reskin(self, season: World, plain: Bool) -> List<List<Int?>> {
  List.filled_by(@corners.size - 1, y => List.filled_by(@corners[0].size - 1, x => {
    season.draw(@ground_in(season, x, y, plain).tile(), @decoration_at(x, y))
  }))
}
