// These tests run the real main on a simulated machine.
import server/scenarios {
  CommandResult, check_all_or_nothing, check_concurrent, read_file, run_command, start_command,
  write_file,
}
import file_details
import json
import ./editor { Drawn, EditorMap, missing_lines }
import ./samples { lake_text, summer_text }
import ./worlds { Recipe, World }

pub fn with_files(files: [(Text, Text)], scene: fn()) {
  scenarios.run(
    main,
    autostart: false,
    files: files.map(((path, text)) => (path[..], text.bytes)),
    scene,
  )
}

fn with_tool(scene: fn()) {
  with_files([("summer", summer_text), ("lake.csv", lake_text)], scene)
}

const convert_lake = "convert lake.csv -t summer -o new"
const lake_output = "new/lake.terrain.json"

pub fn failure(message: Str) -> CommandResult {
  CommandResult { exit_code: 1, stderr: "terrain: {message}\n" }
}

test "a name can't send commands to the terminal, or add a line to a report" with scenarios {
  with_tool(() => {
    write_file("odd", "terrains \u{1b}[2J\n")
    write_file("a\n\u{1b}c.csv", "-1\n")
    expect run_command("convert 'a\n\u{1b}c.csv' -t odd -o new").stdout
      == "a\u{fffd}\u{fffd}c.csv: 1 by 1, 0 decorations, 1 override (1 empty)\n"

    expect run_command("show 'new/a\n\u{1b}c.terrain.json' -t odd").stdout
      .ends_with("has no tile for{" \u{fffd}[2J".repeat(4)}\n")
  })
}

const meadow_text = "0,0,0,40\n0,15,0,0\n0,0,0,0\n"
const meadow_output = "new/meadow.terrain.json"

// A tileset in which each tile has one terrain at all of its corners.
fn season(terrains: Str, grounds: [(Int, Str)]) -> Text {
  lines = grounds.map(((tile, name)) => "{tile} ground {name} {name} {name} {name}\n")
  "terrains {terrains}\n{lines.join("")}"
}

fn with_seasons(scene: fn()) {
  with_tool(() => {
    summer =
      season("grass water cliff", [(0, "grass"), (15, "water"), (35, "cliff"), (40, "grass")])
    winter =
      season("grass cliff water", [(0, "grass"), (15, "cliff"), (35, "water"), (40, "grass")])
    write_file("summer", summer)
    write_file("winter", winter)
    write_file("autumn", summer.trim_suffix("grass\n") + "water\n")
    write_file("meadow.csv", meadow_text)
    scene()
  })
}

fn add_lines(name: Str, lines: Str) {
  text = read_file(name) else panic("the test wrote it")
  write_file(name, "{text}{lines}")
}

fn deny(path: Str) {
  scenarios.main_host().edit_disk(disk => disk.denied.push(path))
}

const convert_meadow = "convert meadow.csv -t summer -o new"

const meadow_without_grounds = """
  \{"format": "terrain-map/1", "terrains": ["grass", "water", "cliff"],
  "corners": [[0, 0, 0, 0, 0], [0, 0, 0, 0, 0], [0, 0, 0, 0, 0], [0, 0, 0, 0, 0]],
  "decorations": [], "overrides": [\{"x": 3, "y": 0, "tile": 40, "reason": "variant"},
  \{"x": 1, "y": 1, "tile": 15, "reason": "outvoted"}]}
  """

const labelled_summer = """
  terrains grass water
  0 ground grass grass grass grass
  12 ground grass grass water water
  15 ground water water water water
  40 ground grass grass grass grass as worn
  41 ground grass grass grass grass as path
  42 ground grass grass grass grass
  50 decoration rock on 0
  51 decoration rock on 15
  52 decoration flowers on 40
  60 decoration house
  """

// This has every tile, under other numbers or labels.
const labelled_winter = """
  terrains water grass
  100 ground grass grass grass grass
  112 ground grass grass water water
  115 ground water water water water
  15 ground water water grass grass
  40 ground grass grass grass grass as path
  41 ground grass grass grass grass as worn
  42 ground grass grass grass grass as drift
  151 decoration rock on 115
  152 decoration flowers on 41
  160 decoration house
  """

// This lacks the worn grass and tile 42.
const labelled_spring = """
  terrains grass water
  300 ground grass grass grass grass
  312 ground grass grass water water
  315 ground water water water water
  341 ground grass grass grass grass as path
  351 decoration rock on 315
  352 decoration flowers on 300
  360 decoration house
  """

const meadow = "maps/meadow.terrain.json"
const shore = "maps/shore.terrain.json"
const winter_meadow = "100,100,100,41\n100,151,100,40\n100,100,100,152\n"
const winter_shore = "41,42,160\n112,112,112\n115,115,115\n"

// Starts with two converted maps that have labelled overrides.
fn with_levels(scene: fn()) {
  with_tool(() => {
    write_file("summer.tiles", labelled_summer)
    write_file("seasons/winter.tiles", labelled_winter)
    write_file("seasons/spring.tiles", labelled_spring)
    write_file("meadow.csv", "0,0,0,40\n0,51,0,41\n0,0,0,52\n")
    write_file("shore.csv", "40,42,60\n12,12,12\n15,15,15\n")
    expect run_command("convert meadow.csv shore.csv --tiles summer.tiles --out maps")
      == CommandResult {
        stdout: "meadow.csv: 4 by 3, 2 decorations, 4 overrides (1 outvoted, 3 variant)\n"
          + "shore.csv: 3 by 3, 1 decoration, 2 overrides (2 variant)\n",
      }

    scene()
  })
}

const plain_meadow = "300,300,300,300\n300,351,300,341\n300,300,300,352\n"

const in_winter = "--tiles seasons/winter.tiles --out out"

fn not_saved(message: Str) -> CommandResult { failure("{message}\nterrain: 1 map wasn't saved") }

test "reskin saves what redraw would print, and counts the cells drawn plain" with scenarios {
  with_levels(() => {
    expect run_command("reskin {meadow} {shore} -t seasons/spring.tiles -o out --plain")
      == CommandResult {
        stdout: "{meadow}: saved as meadow.spring.csv, 2 drawn plain\n"
          + "{shore}: saved as shore.spring.csv, 2 drawn plain\n",
      }

    expect read_file("out/meadow.spring.csv") == plain_meadow
    expect read_file("out/shore.spring.csv") == "300,300,360\n312,312,312\n315,315,315\n"
  })
}

test "a cell that its decoration fills lacks nothing, and isn't drawn plain" with scenarios {
  with_levels(() => {
    write_file("bloom", labelled_spring.replace("flowers on 300", "flowers"))
    expect run_command("reskin {meadow} -t bloom -o out --plain")
      == CommandResult { stdout: "{meadow}: saved as meadow.bloom.csv, 1 drawn plain\n" }
    expect run_command("reskin {meadow} -t bloom -o out --force").stdout
      == "{meadow}: 1 cell can't be drawn, and meadow.bloom.csv is left as it was\n\n"
        + "ground grass grass grass grass as worn: 1 cell in 1 map, first at (3, 0) in {meadow}\n"
    expect read_file("out/meadow.bloom.csv") == plain_meadow
  })
}

test "reskin only replaces a different CSV map, and only by force" with scenarios {
  with_levels(() => {
    write_file("out/meadow.winter.csv", "1,2\n3,4\n")
    expect run_command("reskin {meadow} {in_winter}")
      == not_saved("out/meadow.winter.csv: holds a different map, which --force would replace")
    expect read_file("out/meadow.winter.csv") == "1,2\n3,4\n"

    other = each("Ask the artists first.\n", "", "1,2\n3\n", meadow_without_grounds)
    write_file("out/shore.winter.csv", other)
    saved = "{meadow}: saved as meadow.winter.csv\n"
    expect run_command("reskin {shore} {meadow} {in_winter} --force") == CommandResult {
      ..not_saved("out/shore.winter.csv: is in the way, and isn't a CSV map"),
      stdout: saved,
    }

    expect read_file("out/meadow.winter.csv") == winter_meadow
    expect read_file("out/shore.winter.csv") == other
    expect run_command("reskin {meadow} {in_winter}") == CommandResult { stdout: saved }
  })
}

test "nothing is reskinned if two maps would have one name" with scenarios {
  with_levels(() => {
    expect run_command("reskin {shore} {meadow} old/Meadow {in_winter} --force")
      == failure("{meadow} and old/Meadow would both be saved as Meadow.winter.csv")
    expect read_file("out/shore.winter.csv") is none
  })
}

test "every map is reskinned even if nobody reads the report" with scenarios {
  with_levels(() => {
    tool = start_command("reskin {meadow} {shore} {in_winter}")
    tool.close_output()
    expect tool.wait_for_exit(1m) == 1
    expect read_file("out/shore.winter.csv") == winter_shore
    expect tool.stderr() == "terrain: standard output: it's closed\n"
  })
}

test "of two reskins that want the same name, only one succeeds" with scenarios {
  with_levels(() => {
    write_file("winter", labelled_summer)
    check_concurrent("reskin {meadow} {in_winter}", "reskin {meadow} -t winter -o out")
  })
}

test "whatever fails, a reskinned map is the old one or the new one" with scenarios {
  with_levels(() => {
    write_file("out/meadow.winter.csv", "1,2\n3,4\n")
    check_all_or_nothing("reskin {meadow} {in_winter} --force")
  })
}

const labelled_autumn = """
  terrains grass water
  200 ground grass grass grass grass
  215 ground water water water water
  241 ground grass grass grass grass as path
  250 decoration rock on 200
  252 decoration flowers on 200
  260 decoration house
  """

test "reskin lists every missing tile, with the most needed first" with scenarios {
  with_levels(() => {
    write_file("seasons/autumn.tiles", labelled_autumn)
    grass = "ground grass grass grass grass"
    stdout = """
      {meadow}: 3 cells can't be drawn
      {shore}: 5 cells can't be drawn

      {grass} as worn: 3 cells in 2 maps, first at (3, 0) in {meadow}
      ground grass grass water water: 3 cells in 1 map, first at (0, 1) in {shore}
      decoration flowers on {grass} as worn: 1 cell in 1 map, first at (3, 2) in {meadow}
      decoration rock on 215: 1 cell in 1 map, first at (1, 1) in {meadow}
      {grass} numbered 42: 1 cell in 1 map, first at (1, 0) in {shore}

      """

    expect run_command("reskin {meadow} {shore} --tiles seasons/autumn.tiles --out out")
      == CommandResult { ..failure("2 maps weren't saved"), stdout }
    expect read_file("out/meadow.autumn.csv") is none
  })
}

const flat_with_hole = """
  \{"format": "terrain-map/1", "terrains": ["grass"], "corners": [[0, 0, 0], [0, 0, 0]],
  "decorations": [], "overrides": [\{"x": 1, "y": 0, "tile": -1, "reason": "empty"}]}
  """

test "reskin carries on past a bad map, and lists an older map's override by number"
    with scenarios {
  with_tool(() => {
    write_file("bad.terrain.json", "0,0\n")
    write_file("old.terrain.json", meadow_without_grounds)
    write_file("flat.terrain.json", flat_with_hole)
    write_file("winter.tiles", season("grass water", [
      (100, "grass"),
      (115, "water"),
      (40, "grass"),
    ]))
    maps = "bad.terrain.json old.terrain.json flat.terrain.json"
    ran = run_command("reskin {maps} --tiles winter.tiles --out out --plain")
    expect ran.stdout == """
      old.terrain.json: 1 cell can't be drawn
      flat.terrain.json: saved as flat.winter.csv

      ground numbered 15: 1 cell in 1 map, first at (1, 1) in old.terrain.json

      """

    expect ran.exit_code == 1
    expect ran.stderr.starts_with("terrain: bad.terrain.json: can't be read as a converted map")
    expect read_file("out/flat.winter.csv") == "100,-1\n"
  })
}

test "an override is listed if the season lacks its terrain" with scenarios {
  with_seasons(() => {
    expect run_command(convert_meadow).exit_code == 0
    write_file("dry", season("grass", [(40, "grass")]))
    expect run_command("reskin {meadow_output} -t dry -o out").stdout
      == "{meadow_output}: 1 cell can't be drawn\n\n"
        + "ground water water water water: 1 cell in 1 map, first at (1, 1) in {meadow_output}\n"
  })
}

const snowy_tiles = """
  terrains water grass
  100 ground grass grass grass grass
  112 ground grass grass water water
  115 ground water water water water
  200 ground grass grass grass grass as snowy
  215 ground water water water water as snowy
  150 decoration rock on 100
  152 decoration flowers on 100
  250 decoration rock on 200
  160 decoration house

  """

const snowy_meadow = "200,200,200,200,-1\n200,215,200,250,152\n200,200,200,160,100\n"
const snowy_shore = "200,200\n112,112\n215,151\n"

// Starts with two converted maps that have every kind of override, and two seasons with a style.
fn with_snow(scene: fn()) {
  with_tool(() => {
    write_file(
      "summer.tiles",
      """
        terrains grass water
        0 ground grass grass grass grass
        12 ground grass grass water water
        15 ground water water water water
        42 ground grass grass grass grass
        50 decoration rock on 0
        51 decoration rock on 15
        52 decoration flowers on 0
        60 decoration house

        """,
    )
    write_file(
      "winter.tiles",
      snowy_tiles + "42 ground grass grass grass grass\n151 decoration rock on 115\n",
    )
    write_file("thaw.tiles", snowy_tiles + "251 decoration rock on 215\n")
    write_file("meadow.csv", "0,0,0,42,-1\n0,15,0,50,52\n0,0,0,60,100\n")
    write_file("shore.csv", "0,0\n12,12\n15,51\n")
    expect run_command("convert meadow.csv shore.csv --tiles summer.tiles --out maps")
      == CommandResult {
        stdout: "meadow.csv: 5 by 3, 3 decorations, 4 overrides "
          + "(1 outvoted, 1 variant, 1 empty, 1 undescribed)\n"
          + "shore.csv: 2 by 3, 1 decoration, 0 overrides\n",
      }

    scene()
  })
}

fn no_such_style(label: Str) -> CommandResult {
  failure("winter.tiles: no ground tile has the label \"{label}\"")
}

test "reskin saves a style under the usual names, and nothing if it's refused" with scenarios {
  with_snow(() => {
    reskin = "reskin {meadow} {shore} --tiles winter.tiles --out out"
    expect run_command("{reskin} --style Snowy") == no_such_style("Snowy")
    expect ["meadow", "shore"].all(name => read_file("out/{name}.winter.csv") is none)

    expect run_command("{reskin} --style snowy") == CommandResult {
      stdout: "{meadow}: saved as meadow.winter.csv, 1 unchecked, first at (4, 2)\n"
        + "{shore}: saved as shore.winter.csv\n",
    }

    expect run_command("reskin {shore} --tiles winter.tiles --out out")
      == not_saved("out/shore.winter.csv: holds a different map, which --force would replace")
    expect read_file("out/meadow.winter.csv") == snowy_meadow
    expect read_file("out/shore.winter.csv") == snowy_shore
  })
}

test "a style doesn't change reskin's report" with scenarios {
  with_snow(() => {
    style = each("", " --style snowy")
    stdout = """
      {meadow}: saved as meadow.thaw.csv, 1 drawn plain, 1 unchecked, first at (4, 2)
      {shore}: 1 cell can't be drawn

      decoration rock on 115: 1 cell in 1 map, first at (1, 2) in {shore}

      """

    expect run_command("reskin {meadow} {shore} -t thaw.tiles -o out --plain{style}")
      == CommandResult { ..failure("1 map wasn't saved"), stdout }
    expect read_file("out/shore.thaw.csv") is none
  })
}

const two_unchecked = "2 unchecked, first at (2, 0)"

// Starts with two converted maps, of which the meadow has a flipped tile and an unknown one.
fn with_unknown_tiles(scene: fn()) {
  with_tool(() => {
    grass = "ground grass grass grass grass"
    write_file(
      "summer.tiles",
      season("grass water", [(0, "grass"), (15, "water"), (42, "grass")])
        + "12 ground grass grass water water\n40 {grass} as worn\n60 decoration house\n",
    )
    write_file(
      "winter.tiles",
      season("water grass", [(100, "grass"), (115, "water")])
        + "112 ground grass grass water water\n140 {grass} as worn\n200 {grass} as snowy\n"
        + "160 decoration house\n",
    )
    write_file("dry.tiles", season("grass", [(300, "grass")]) + "340 {grass} as worn\n")
    write_file("spring.tiles", season("grass", [(400, "grass")]) + "401 {grass} as snowy\n")
    write_file("meadow.csv", "0,40,115\n-1,2147483648,0\n")
    write_file("shore.csv", "40,42,60\n12,12,12\n15,15,15\n")
    expect run_command("convert meadow.csv shore.csv --tiles summer.tiles --out maps")
      == CommandResult {
        stdout: "meadow.csv: 3 by 2, 0 decorations, 4 overrides "
          + "(1 variant, 1 empty, 2 undescribed)\n"
          + "shore.csv: 3 by 3, 1 decoration, 2 overrides (2 variant)\n",
      }

    scene()
  })
}

test "reskin counts the cells that keep their numbers unchecked" with scenarios {
  with_unknown_tiles(() => {
    expect run_command("reskin {meadow} -t winter.tiles -o out --style snowy")
      == CommandResult { stdout: "{meadow}: saved as meadow.winter.csv, {two_unchecked}\n" }
    expect read_file("out/meadow.winter.csv") == "200,140,115\n-1,2147483648,200\n"
    expect run_command("redraw {meadow} --tiles winter.tiles --style snowy")
      == CommandResult { stdout: "200,140,115\n-1,2147483648,200\n" }

    expect run_command("reskin {meadow} -t spring.tiles -o out --plain --style snowy")
      == CommandResult {
        stdout: "{meadow}: saved as meadow.spring.csv, 1 drawn plain, {two_unchecked}\n",
      }
  })
}

const older_with_house = """
  \{"format": "terrain-map/1", "terrains": ["grass", "water"],
  "corners": [[0, 0, 0, 0], [0, 0, 0, 0]], "decorations": [\{"x": 0, "y": 0, "name": "house"}],
  "overrides": [\{"x": 0, "y": 0, "tile": 140, "reason": "variant"},
  \{"x": 2, "y": 0, "tile": 115, "reason": "outvoted"}]}
  """

test "an older map's override is unchecked, unless a decoration fills its cell" with scenarios {
  with_unknown_tiles(() => {
    write_file("old.terrain.json", older_with_house)
    expect run_command("reskin old.terrain.json -t winter.tiles -o out").stdout
      == "old.terrain.json: saved as old.winter.csv, 1 unchecked, first at (2, 0)\n"

    write_file("hut", season("grass water", [(100, "grass"), (115, "water"), (140, "grass")]))
    add_lines("hut", "160 decoration house on 140\n")
    expect run_command("reskin old.terrain.json -t hut -o out").stdout
      == "old.terrain.json: saved as old.hut.csv, 2 unchecked, first at (0, 0)\n"
  })
}

test "the first unchecked cell goes by reading order, and not by the file's" with scenarios {
  with_seasons(() => {
    // The override at (1, 1) is now listed after this one.
    write_file(meadow_output, meadow_without_grounds.replace(`3, "y": 0`, `0, "y": 2`))
    expect run_command("reskin {meadow_output} -t summer -o out").stdout
      == "{meadow_output}: saved as meadow.summer.csv, 2 unchecked, first at (1, 1)\n"
  })
}

test "the list is whole even if the season lacks a terrain" with scenarios {
  with_unknown_tiles(() => {
    stdout = """
      {shore}: 8 cells can't be drawn

      ground grass grass water water: 3 cells in 1 map, first at (0, 1) in {shore}
      ground water water water water: 3 cells in 1 map, first at (0, 2) in {shore}
      decoration house on 300: 1 cell in 1 map, first at (2, 0) in {shore}
      ground grass grass grass grass numbered 42: 1 cell in 1 map, first at (1, 0) in {shore}

      """

    expect run_command("reskin {shore} --tiles dry.tiles --out out")
      == CommandResult { ..failure("1 map wasn't saved"), stdout }
    expect run_command("redraw {shore} --tiles dry.tiles --plain")
      == failure("{shore}: cell (2, 0) needs a tile for \"decoration house on 300\"")
  })
}

test "reskin names the earlier drawing of a map that it can't draw, and leaves it" with scenarios {
  with_unknown_tiles(() => {
    write_file("old.terrain.json", older_with_house)
    write_file("out/shore.winter.csv", "100,100\n")
    stdout = """
      {meadow}: saved as meadow.winter.csv, {two_unchecked}
      {shore}: 1 cell can't be drawn, and shore.winter.csv is left as it was
      old.terrain.json: saved as old.winter.csv, 1 unchecked, first at (2, 0)

      ground grass grass grass grass numbered 42: 1 cell in 1 map, first at (1, 0) in {shore}

      """

    force = each("", " --force")
    expect run_command("reskin {meadow} {shore} old.terrain.json -t winter.tiles -o out{force}")
      == CommandResult { ..failure("1 map wasn't saved"), stdout }
    expect read_file("out/shore.winter.csv") == "100,100\n"
  })
}

test "a folder isn't an earlier drawing, and a failure to look is reported" with scenarios {
  with_unknown_tiles(() => {
    write_file("out/shore.winter.csv/notes", "")
    stdout = "{shore}: 1 cell can't be drawn\n\n"
      + "ground grass grass grass grass numbered 42: 1 cell in 1 map, first at (1, 0) in {shore}\n"

    reskin = "reskin {shore} -t winter.tiles -o out"
    expect run_command(reskin) == CommandResult { ..failure("1 map wasn't saved"), stdout }

    deny("out/shore.winter.csv")
    expect run_command(reskin)
      == CommandResult { ..not_saved("out/shore.winter.csv: access is denied"), stdout }
  })
}

test "there's no advice about links where none can be the cause" with scenarios {
  with_tool(() => {
    file_details.chmod("summer", 0)
    expect run_command(convert_lake) == failure("summer: access is denied")

    deny("summer")
    command = each("show", "redraw")
    expect run_command("{command} {lake_output} -t summer") == failure("summer: access is denied")
  })
}

// Converts some rows to NAME.terrain.json. An older map is saved without its overrides' corners.
fn convert_rows(name: Str, world: World, is_older: Bool) -> EditorMap {
  write_file("{name}.csv", world.csv())
  expect run_command("convert {name}.csv -t summer -o new").exit_code == 0
  path = "new/{name}.terrain.json"
  var saved = json.decode<EditorMap>(read_file(path) else panic("it was converted"))
  if is_older {
    saved.kept_grounds.clear()
    write_file(path, json.encode(saved))
  }

  saved
}

// What --out holds for a map before the run.
table Earlier | text: Str? {
  nothing     | none
  drawing     | some("1,2\n")
  note        | some("Ask the artists first.\n")
  blank       | some("")
}

test "reskin prints and saves what the model does" (
  recipe: Recipe,
  seed: u64,
  plain: Bool,
  force: Bool,
  earlier: [Earlier; 3],
) with scenarios {
  set_time_limit(120s)
  summer = recipe.world()
  var winter = summer.next_season(seed)
  style: Text? = each(none, "pré")
  if style is some(label) { winter = winter.with_style(label, seed) }
  half = summer.rows.size / 2
  parts = [("c", summer.rows[half..]), ("a", summer.rows[..1]), ("b", summer.rows[..half + 1])]
  with_tool(() => {
    write_file("summer", summer.tileset_text())
    write_file("winter", winter.tileset_text())
    drawings = parts.map(((name, rows)) => {
      convert_rows(name, World { ..summer, rows }, is_older: name == "a")
        .cells_in(winter, plain, style)
    })

    // A file in the way of a map that can be drawn has tests of its own.
    for at, drawing in drawings {
      if earlier[at].text is some(text) and drawing.any(row => row.any(cell => cell.tile is none)) {
        write_file("out/{parts[at].0}.winter.csv", text)
      }
    }

    paths = parts.map(part => "new/{part.0}.terrain.json")
    var command = "reskin {paths.join(" ")} -t winter -o out"
    if plain { command += " --plain" }
    if force { command += " --force" }
    if style is some(label) { command += " --style '{label}'" }
    ran = run_command(command)
    if style is some(label) and winter.grounds.all(ground => ground.label != label) {
      expect ran == failure("winter: no ground tile has the label \"{label}\"")
      return
    }

    var expected = "", maps = List<(Text, List<Drawn>)>()
    for at, drawing in drawings {
      name = "{parts[at].0}.winter.csv"
      cells = drawing.flat_map(row => row)
      gaps = cells.count(cell => cell.tile is none)
      if gaps > 0 {
        ending = if earlier[at] is :nothing { "" } else { ", and {name} is left as it was" }
        expected += "{paths[at]}: {gaps.with_noun("cell")} can't be drawn{ending}\n"
        expect read_file("out/{name}") == earlier[at].text
      } else {
        stand_ins = cells.count(cell => cell.is_plain)
        var ending = if stand_ins > 0 { ", {stand_ins} drawn plain" } else { "" }
        unchecked = cells.filter(cell => cell.is_unchecked)
        if unchecked.first() is some(first) {
          ending += ", {unchecked.size} unchecked, first at ({first.x}, {first.y})"
        }

        expected += "{paths[at]}: saved as {name}{ending}\n"
        rows = drawing.map(row => row.filter_map(cell => cell.tile))
        expect read_file("out/{name}") == World { ..winter, rows }.csv()
      }

      maps.push((paths[at], cells))
    }

    lines = missing_lines(maps)
    expect ran.stdout == if lines.is_empty() { expected } else { "{expected}\n{lines.join("")}" }
    expect ran.exit_code == if lines.is_empty() { 0 } else { 1 }
  })
}

// What each command says of two converted maps, and what `reskin` saves for them.
fn answers(season: World, options: Str, out: Str) -> (List<CommandResult>, List<Text?>) {
  write_file("winter", season.tileset_text())
  commands: List<Text> = [
    "reskin new/a.terrain.json new/b.terrain.json -t winter -o {out}{options}",
    "redraw new/b.terrain.json -t winter{options}",
    "show new/b.terrain.json -t winter",
  ]

  results = commands.map(command => run_command(command))
  (results, ["a", "b"].map(name => read_file("{out}/{name}.winter.csv")))
}

test "it makes no difference whether a season lists a terrain that it has no tiles for" (
  recipe: Recipe,
  seed: u64,
  plain: Bool,
) with scenarios {
  set_time_limit(120s)
  summer = recipe.world()
  winter = summer.next_season(seed).with_fewer_terrains(seed)
  options = if plain { " --plain" } else { "" }
  with_tool(() => {
    write_file("summer", summer.tileset_text())
    _ = convert_rows("a", World { ..summer, rows: summer.rows[..1] }, is_older: true)
    _ = convert_rows("b", summer, is_older: false)
    expect answers(winter, options, "short")
      == answers(World { ..winter, terrains: summer.terrains }, options, "whole")
  })
}

test "show explains each override as the model does" (recipe: Recipe, seed: u64, is_older: Bool)
    with scenarios {
  set_time_limit(120s)
  summer = recipe.world()
  with_tool(() => {
    write_file("summer", summer.tileset_text())
    saved = convert_rows("a", summer, is_older)
    winter = summer.next_season(seed)
    for tiles in [summer, winter, winter.with_fewer_terrains(seed)] {
      write_file("tiles", tiles.tileset_text())
      ran = run_command("show new/a.terrain.json -t tiles")
      expect ran.exit_code == 0
      lines = ran.stdout.lines().filter(line => line.starts_with("("))
      expect lines.map(line => copy line) == saved.override_lines(tiles)
    }
  })
}
