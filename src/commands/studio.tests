// The tilesets and levels that the commands' tests share. Each name here means the same in every
// test, so a test that needs some other tileset or map writes it under a name of its own.
import json
import server/scenarios { CommandResult, read_file, run_command, write_file }
import ../editor { EditorMap }
import ../main { failure, with_files }
import ../samples { lake_text, summer_text }
import ../worlds { World }

// Every level is tiled with this. The tests mostly use these tiles of the example's:
//
//      0 grass      12 grass above water    50 flowers on 0    52 rock on 15
//     15 water      40 grass, unlabelled    51 rock on 0       60 house
pub const summer_tiles: Text = summer_text + """
  41 ground grass grass grass grass as worn
  42 ground grass grass grass grass as path
  54 decoration flowers on 41

  """

const levels: List<(Text, Text)> = [
  // An outvoted override and a variant, with no labels or decorations.
  ("pond", "0,0,0,40\n0,15,0,0\n0,0,0,0\n"),
  // Labelled variants, and decorations on overrides.
  ("meadow", "0,0,0,41\n0,52,0,42\n0,0,0,54\n"),
  // Two terrains, a variant with a label and one without, and a house.
  ("shore", "41,40,60\n12,12,12\n15,15,15\n"),
  // Two terrains, and no overrides.
  ("beach", "0,0\n12,12\n15,52\n"),
  // Every kind of override, with no labels.
  ("village", "0,0,0,40,-1\n0,15,0,51,50\n0,0,0,60,100\n"),
  // A flipped tile and an unknown one.
  ("ruins", "0,41,115\n-1,2147483648,0\n"),
]

pub const pond = "maps/pond.terrain.json"
pub const meadow = "maps/meadow.terrain.json"
pub const shore = "maps/shore.terrain.json"
pub const beach = "maps/beach.terrain.json"
pub const village = "maps/village.terrain.json"
pub const ruins = "maps/ruins.terrain.json"

// The pond, as it was converted before overrides' corners were saved.
pub const older_pond = "maps/older_pond.terrain.json"

pub const older_pond_text = """
  \{"format": "terrain-map/1", "terrains": ["grass", "water", "cliff"],
  "corners": [[0, 0, 0, 0, 0], [0, 0, 0, 0, 0], [0, 0, 0, 0, 0], [0, 0, 0, 0, 0]],
  "decorations": [], "overrides": [\{"x": 3, "y": 0, "tile": 40, "reason": "variant"},
  \{"x": 1, "y": 1, "tile": 15, "reason": "outvoted"}]}
  """

// Another map of that age, with a house over one of its overrides.
pub const older_farm = "maps/older_farm.terrain.json"

pub const older_farm_text = """
  \{"format": "terrain-map/1", "terrains": ["grass", "water"],
  "corners": [[0, 0, 0, 0], [0, 0, 0, 0]], "decorations": [\{"x": 0, "y": 0, "name": "house"}],
  "overrides": [\{"x": 0, "y": 0, "tile": 140, "reason": "variant"},
  \{"x": 2, "y": 0, "tile": 115, "reason": "outvoted"}]}
  """

// This has every tile, under other numbers or labels, and a style for some of them.
const winter_tiles = """
  terrains water grass
  100 ground grass grass grass grass
  112 ground grass grass water water
  115 ground water water water water
  15 ground water water grass grass
  40 ground grass grass grass grass as drift
  41 ground grass grass grass grass as path
  42 ground grass grass grass grass as worn
  200 ground grass grass grass grass as snowy
  215 ground water water water water as snowy
  150 decoration flowers on 100
  151 decoration rock on 100
  152 decoration rock on 115
  154 decoration flowers on 42
  251 decoration rock on 200
  160 decoration house

  """

// This lacks tile 40, and only has its rock in water in the snowy style.
const thaw_tiles = """
  terrains water grass
  100 ground grass grass grass grass
  112 ground grass grass water water
  115 ground water water water water
  140 ground grass grass grass grass as worn
  200 ground grass grass grass grass as snowy
  215 ground water water water water as snowy
  150 decoration flowers on 100
  151 decoration rock on 100
  251 decoration rock on 200
  252 decoration rock on 215
  160 decoration house

  """

// This lacks the worn grass and tile 40.
pub const spring_tiles = """
  terrains grass water
  300 ground grass grass grass grass
  312 ground grass grass water water
  315 ground water water water water
  342 ground grass grass grass grass as path
  350 decoration flowers on 300
  352 decoration rock on 315
  360 decoration house

  """

// This has no water, not even as a terrain, and lacks tile 40 and the house.
const drought_tiles = """
  terrains grass
  400 ground grass grass grass grass
  441 ground grass grass grass grass as worn

  """

// This has summer's numbers, but those of water and cliff have changed places.
const swapped_tiles = """
  terrains grass cliff water
  0 ground grass grass grass grass
  15 ground cliff cliff cliff cliff
  35 ground water water water water
  40 ground grass grass grass grass

  """

// Drawings that `redraw` prints, and `reskin` saves.
pub const winter_meadow = "100,100,100,42\n100,152,100,41\n100,100,100,154\n"
pub const winter_shore = "42,40,160\n112,112,112\n115,115,115\n"
pub const plain_spring_meadow = "300,300,300,300\n300,352,300,342\n300,300,300,350\n"
pub const snowy_village = "200,200,200,200,-1\n200,215,200,251,150\n200,200,200,160,100\n"
pub const snowy_beach = "200,200\n112,112\n215,152\n"

// Starts with summer.tiles, the example's lake.csv, and NAME.csv for each level.
pub fn with_old_maps(scene: fn()) {
  old_maps = levels.map(((name, rows)) => ("{name}.csv", rows))
  with_files(old_maps + [("lake.csv", lake_text), ("summer.tiles", summer_tiles)], scene)
}

// Also starts with the other seasons' tilesets, and with every level converted.
pub fn with_converted_maps(scene: fn()) {
  with_old_maps(() => {
    old_maps = levels.map(level => "{level.0}.csv").join(" ")
    expect run_command("convert {old_maps} --tiles summer.tiles --out maps").exit_code == 0
    write_file(older_pond, older_pond_text)
    write_file(older_farm, older_farm_text)
    write_file("winter.tiles", winter_tiles)
    write_file("thaw.tiles", thaw_tiles)
    write_file("spring.tiles", spring_tiles)
    write_file("drought.tiles", drought_tiles)
    write_file("swapped.tiles", swapped_tiles)
    scene()
  })
}

// Converts a map that only one test needs, and returns the converted map's path.
pub fn add_level(name: Str, rows: Str) -> Text {
  write_file("{name}.csv", rows)
  expect run_command("convert {name}.csv -t summer.tiles -o maps").exit_code == 0
  "maps/{name}.terrain.json"
}

// Converts a generated map with its own tileset, to maps/NAME.terrain.json. An older map is saved
// without its overrides' corners.
pub fn add_generated_level(name: Str, world: World, is_older: Bool) -> EditorMap {
  write_file("own.tiles", world.tileset_text())
  write_file("{name}.csv", world.csv())
  expect run_command("convert {name}.csv -t own.tiles -o maps").exit_code == 0
  path = "maps/{name}.terrain.json"
  var saved = json.decode<EditorMap>(read_file(path) else panic("it was converted"))
  if is_older {
    saved.kept_grounds.clear()
    write_file(path, json.encode(saved))
  }

  saved
}

// A tileset in which each tile has one terrain at all of its corners.
pub fn flat_tiles(terrains: Str, grounds: [(Int, Str)]) -> Text {
  lines = grounds.map(((tile, name)) => "{tile} ground {name} {name} {name} {name}\n")
  "terrains {terrains}\n{lines.join("")}"
}

pub fn add_lines(name: Str, lines: Str) {
  text = read_file(name) else panic("the test wrote it")
  write_file(name, "{text}{lines}")
}

pub fn no_such_style(tiles: Str, label: Str) -> CommandResult {
  failure("{tiles}: no ground tile has the label \"{label}\"")
}
