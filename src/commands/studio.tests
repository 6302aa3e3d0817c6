// The tilesets and levels that the commands' tests share. Each name here means the same in every
// test, so a test that needs some other tileset or map writes it under a name of its own.
import server/scenarios { run_command }
import ../main { with_files }
import ../samples { lake_text, summer_text }

// Every level is tiled with this. The tests mostly use these tiles of the example's:
//
//      0 grass      12 grass above water    50 flowers on 0    52 rock on 15
//     15 water      40 grass, unlabelled    51 rock on 0       60 house
pub const summer_tiles: Text = summer_text + """
  41 ground grass grass grass grass as worn
  42 ground grass grass grass grass as path
  54 decoration flowers on 41

  """

const levels: List<(Text, Text)> = [
  // An outvoted override and a variant, with no labels or decorations.
  ("pond", "0,0,0,40\n0,15,0,0\n0,0,0,0\n"),
  // Labelled variants, and decorations on overrides.
  ("meadow", "0,0,0,41\n0,52,0,42\n0,0,0,54\n"),
  // Two terrains, a variant with a label and one without, and a house.
  ("shore", "41,40,60\n12,12,12\n15,15,15\n"),
  // Two terrains, and no overrides.
  ("beach", "0,0\n12,12\n15,52\n"),
  // Every kind of override, with no labels.
  ("village", "0,0,0,40,-1\n0,15,0,51,50\n0,0,0,60,100\n"),
  // A flipped tile and an unknown one.
  ("ruins", "0,41,115\n-1,2147483648,0\n"),
]

// Starts with summer.tiles, the example's lake.csv, and NAME.csv for each level.
pub fn with_old_maps(scene: fn()) {
  old_maps = levels.map(((name, rows)) => ("{name}.csv", rows))
  with_files(old_maps + [("lake.csv", lake_text), ("summer.tiles", summer_tiles)], scene)
}
