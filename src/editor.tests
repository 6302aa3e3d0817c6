// A saved map as README.md describes it, and a slow model of how it's drawn. This calls none of the
// program's code.
import json { Json }
import ./worlds { World }

pub data Lifted is Json { x: Int, y: Int, name: Text }
pub data Kept is Json { x: Int, y: Int, tile: Int, reason: Text }
pub data KeptGround is Json { tile: Int, corners: List<Text>, label: Text? }

pub data EditorMap is Json {
  format: Text,
  terrains: List<Text>,
  corners: List<List<Int>>,
  decorations: List<Lifted>,
  overrides: List<Kept>,
  kept_grounds: List<KeptGround> = [],
}

pub fn EditorMap.terrain_at(self, x: Int, y: Int) -> Text { @terrains[@corners[y][x]] }

pub fn EditorMap.corners_of(self, x: Int, y: Int) -> List<Text> {
  [@terrain_at(x, y), @terrain_at(x + 1, y), @terrain_at(x, y + 1), @terrain_at(x + 1, y + 1)]
}

pub fn EditorMap.decoration_at(self, x: Int, y: Int) -> Text? {
  @decorations.first_where(lifted => lifted.x == x and lifted.y == y)?.name
}

pub fn EditorMap.draw(self, world: World) -> List<List<Int?>> {
  List.filled_by(@corners.size - 1, y => List.filled_by(@corners[0].size - 1, x => {
    ground = @overrides.first_where(kept => kept.x == x and kept.y == y)?.tile
      else world.first_fitting(@corners_of(x, y))

    world.draw(ground, @decoration_at(x, y))
  }))
}

// Missing ground is named as the list of missing tiles names it.
type Choice = own(Int) | plain(Int) | missing(Text)

fn found(tile: Int?, name: Str) -> Choice {
  if tile is some(number) { :own(number) } else { :missing(name) }
}

// The season's ground for a cell, by README.md's rules.
fn EditorMap.ground_in(self, season: World, x: Int, y: Int, plain: Bool) -> Choice {
  corners = @corners_of(x, y)
  kept = @overrides.first_where(kept => kept.x == x and kept.y == y)
    else return found(season.first_fitting(corners), "ground {corners.join(" ")}")

  if kept.reason is "empty" | "undescribed" { return :own(kept.tile) }
  same_number = season.grounds.first_where(ground => ground.tile == kept.tile)
  saved = @kept_grounds.first_where(saved => saved.tile == kept.tile)
    else return found(same_number?.tile, "ground numbered {kept.tile}")

  fitting = season.grounds.filter(ground => ground.corners == saved.corners)
  own = fitting.first_where(ground => {
    if saved.label is none { ground.tile == kept.tile } else { ground.label == saved.label }
  })

  if own is some(ground) { return :own(ground.tile) }
  name = "ground {saved.corners.join(" ")}"
  if saved.label is none and kept.reason == "outvoted" { return found(fitting.first()?.tile, name) }
  if plain {
    return if fitting.first() is some(first) { :plain(first.tile) } else { :missing(name) }
  }

  :missing(name + (saved.label.map(label => " as {label}") else " numbered {kept.tile}"))
}

// The ground that a style would put in place of a cell's own, by README.md's rules.
fn EditorMap.styled_ground(
  self,
  season: World,
  x: Int,
  y: Int,
  plain: Bool,
  style: Str,
  ground: Int,
) -> Int? {
  if @overrides.first_where(kept => kept.x == x and kept.y == y) is some(kept) {
    if kept.reason is "empty" | "undescribed" { return none }
    has_label = @kept_grounds.any(saved => saved.tile == kept.tile and saved.label is not none)
    if has_label and not plain { return none }
  }

  corners = try season.corners_of(ground)
  season.grounds.first_where(other => other.corners == corners and other.label == style)?.tile
}

// Whether a cell has an override of which nothing says what it looked like.
fn EditorMap.keeps_unknown_tile(self, x: Int, y: Int) -> Bool {
  kept = @overrides.first_where(kept => kept.x == x and kept.y == y) else return false
  match kept.reason {
    "empty" => false
    "undescribed" => true
    else => @kept_grounds.all(saved => saved.tile != kept.tile)
  }
}

pub data Drawn {
  x: Int,
  y: Int,
  tile: Int?,
  is_plain: Bool = false,
  is_unchecked: Bool = false,
  lacks: List<Text> = [],
}

fn EditorMap.drawn_in(self, season: World, x: Int, y: Int, plain: Bool, style: Str?) -> Drawn {
  decoration = @decoration_at(x, y)
  if season.draw(none, decoration) is some(filling) { return Drawn { x, y, tile: filling } }
  choice = @ground_in(season, x, y, plain)
  match choice {
    :own(ground) | :plain(ground) => {
      var tile = season.draw(ground, decoration)
      if tile is not none and style is some(label) {
        styled = @styled_ground(season, x, y, plain, label, ground)
        tile = season.draw(styled, decoration) else tile
      }

      var lacks = List<Text>()
      if tile is none and decoration is some(name) { lacks.push("decoration {name} on {ground}") }
      is_unchecked = @keeps_unknown_tile(x, y)
      Drawn { x, y, tile, is_plain: choice is :plain(_), is_unchecked, lacks }
    }
    :missing(ground) => {
      var lacks: List<Text> = [ground]
      if decoration is some(name) { lacks.push("decoration {name} on {ground}") }
      Drawn { x, y, tile: none, lacks }
    }
  }
}

pub fn EditorMap.cells_in(self, season: World, plain: Bool, style: Str?) -> List<List<Drawn>> {
  List.filled_by(@corners.size - 1, y => {
    List.filled_by(@corners[0].size - 1, x => @drawn_in(season, x, y, plain, style))
  })
}

pub fn EditorMap.reskin(self, season: World, plain: Bool, style: Str?) -> List<List<Int?>> {
  @cells_in(season, plain, style).map(row => row.map(cell => cell.tile))
}

// The lines in which `show` explains the overrides.
pub fn EditorMap.override_lines(self, season: World) -> List<Text> {
  @overrides.map(kept => {
    ground = match @ground_in(season, kept.x, kept.y, plain: false) {
      :own(tile) | :plain(tile) => "tile {tile}"
      :missing(name) => "{name} (missing)"
    }

    corners = @corners_of(kept.x, kept.y)
    choice = season.first_fitting(corners).map(tile => "would choose {tile}")
      else "has no tile for {corners.join(" ")}"

    line = "({kept.x}, {kept.y}) {kept.reason}: keeps {ground}, where the editor {choice}"
    line.replace("\u{1}", "\u{fffd}")
  })
}
