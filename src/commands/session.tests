// Runs each command in turn on one folder, and checks all that it answers.
import server/scenarios { CommandResult, read_file, run_command }
import ../main { failure, with_files }

const files: List<(Text, Text)> = [
  (
    "first.tiles",
    """
      terrains grass water
      0 ground grass grass grass grass
      15 ground water water water water
      40 ground grass grass grass grass as worn
      42 ground grass grass grass grass
      50 decoration rock on 0
      """,
  ),
  (
    "waterless.tiles",
    """
      terrains grass
      100 ground grass grass grass grass
      140 ground grass grass grass grass as worn
      42 ground grass grass grass grass
      200 ground grass grass grass grass as snowy
      150 decoration rock on 100
      250 decoration rock on 200
      """,
  ),
  (
    "wet_42.tiles",
    """
      terrains water grass
      300 ground grass grass grass grass
      340 ground grass grass grass grass as worn
      42 ground water water water water
      """,
  ),
  ("seam.csv", "0,15,-1\n"),
  ("path.csv", "40,42,50\n"),
  ("old/Path.csv", "0\n"),
  ("edited/path.csv", "40,0,50\n"),
  (
    "lava.terrain.json",
    """
      \{"format": "terrain-map/1", "terrains": ["lava", "grass"], "corners": [[0, 1, 1], [0, 1, 1]],
      "decorations": [], "overrides": []}
      """,
  ),
]

const seam = "maps/seam.terrain.json"
const path = "maps/path.terrain.json"
const seam_summary = "3 by 1, 0 decorations, 2 overrides (1 outvoted, 1 empty)"

// Starts with the seam and the path converted, by a batch that also named a missing file.
fn with_session(scene: fn()) {
  with_files(files, () => {
    expect run_command("convert seam.csv gone.csv path.csv --tiles first.tiles --out maps")
      == CommandResult {
        ..failure("gone.csv: no such file or folder\nterrain: 1 map wasn't converted"),
        stdout: "seam.csv: {seam_summary}\n"
          + "path.csv: 3 by 1, 1 decoration, 2 overrides (2 variant)\n",
      }

    scene()
  })
}

test "show explains a hard seam" with scenarios {
  with_session(() => {
    stdout = """
      {seam_summary}

      . X _

      . plain  + edge  * decoration  X outvoted  v variant  _ empty  ? undescribed

      (1, 0) outvoted: keeps tile 15, where the editor has no tile for grass water grass water
      (2, 0) empty: keeps tile -1, where the editor would choose 15

      """

    expect run_command("show {seam} --tiles first.tiles") == CommandResult { stdout }
  })
}

test "redraw draws a path in one season, and says what another lacks" with scenarios {
  with_session(() => {
    expect run_command("redraw {path} --tiles waterless.tiles --style snowy")
      == CommandResult { stdout: "140,200,250\n" }

    change = `was "grass grass grass grass", but is "water water water water"`
    expect run_command("redraw {path} --tiles wet_42.tiles")
      == failure("{path}: cell (1, 0) keeps tile 42, which {change} in this tileset")
    expect run_command("redraw {path} --tiles wet_42.tiles --plain")
      == failure("{path}: cell (2, 0) needs a tile for \"decoration rock on 300\"")
  })
}

test "reskin keeps apart the terrains that the season lacks for each map" with scenarios {
  with_session(() => {
    stdout = """
      lava.terrain.json: 1 cell can't be drawn
      {seam}: 1 cell can't be drawn
      {path}: saved as path.waterless.csv

      ground lava grass lava grass: 1 cell in 1 map, first at (0, 0) in lava.terrain.json
      ground water water water water: 1 cell in 1 map, first at (1, 0) in {seam}

      """

    expect run_command("reskin lava.terrain.json {seam} {path} --tiles waterless.tiles --out out")
      == CommandResult { ..failure("2 maps weren't saved"), stdout }
    expect read_file("out/path.waterless.csv") == "140,42,150\n"
  })
}

test "converting again refuses a clash of names, and a map that has changed" with scenarios {
  with_session(() => {
    options = "--tiles first.tiles --out maps"
    expect run_command("convert seam.csv path.csv old/Path.csv {options} --force")
      == failure("path.csv and old/Path.csv would both be saved as Path.terrain.json")

    refusal = "{path}: holds a different map, which --force would replace"
    expect run_command("convert edited/path.csv seam.csv {options}") == CommandResult {
      ..failure("{refusal}\nterrain: 1 map wasn't converted"),
      stdout: "seam.csv: {seam_summary}\n",
    }
  })
}
