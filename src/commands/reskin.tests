import server/scenarios {
  CommandResult, check_all_or_nothing, check_concurrent, read_file, run_command, start_command,
  write_file,
}
import ../main { deny, failure, with_files }
import ../worlds { Recipe, World }
import ./reskin_model { Level, expected_exit_code, expected_report }
import ./studio {
  add_generated_level, add_lines, beach, flat_tiles, meadow, no_such_style, older_farm, older_pond,
  older_pond_text, plain_spring_meadow, pond, ruins, shore, snowy_beach, snowy_village,
  spring_tiles, summer_tiles, village, winter_meadow, winter_shore, with_converted_maps,
}

fn not_saved(message: Str) -> CommandResult { failure("{message}\nterrain: 1 map wasn't saved") }

const in_winter = "--tiles winter.tiles --out out"

// Maps that are saved.

test "reskin saves what redraw would print, and counts the cells drawn plain" with scenarios {
  with_converted_maps(() => {
    write_file("seasons/spring.tiles", spring_tiles)
    expect run_command("reskin {meadow} {shore} -t seasons/spring.tiles -o out --plain")
      == CommandResult {
        stdout: "{meadow}: saved as meadow.spring.csv, 2 drawn plain\n"
          + "{shore}: saved as shore.spring.csv, 2 drawn plain\n",
      }

    expect read_file("out/meadow.spring.csv") == plain_spring_meadow
    expect read_file("out/shore.spring.csv") == "300,300,360\n312,312,312\n315,315,315\n"
  })
}

test "a cell that its decoration fills lacks nothing, and isn't drawn plain" with scenarios {
  with_converted_maps(() => {
    write_file("bloom", spring_tiles.replace("flowers on 300", "flowers"))
    expect run_command("reskin {meadow} -t bloom -o out --plain")
      == CommandResult { stdout: "{meadow}: saved as meadow.bloom.csv, 1 drawn plain\n" }
    expect run_command("reskin {meadow} -t bloom -o out --force").stdout
      == "{meadow}: 1 cell can't be drawn, and meadow.bloom.csv is left as it was\n\n"
        + "ground grass grass grass grass as worn: 1 cell in 1 map, first at (3, 0) in {meadow}\n"
    expect read_file("out/meadow.bloom.csv") == plain_spring_meadow
  })
}

const two_unchecked = "2 unchecked, first at (2, 0)"

test "reskin counts the cells that keep their numbers unchecked" with scenarios {
  with_converted_maps(() => {
    expect run_command("reskin {ruins} -t thaw.tiles -o out --style snowy")
      == CommandResult { stdout: "{ruins}: saved as ruins.thaw.csv, {two_unchecked}\n" }
    expect read_file("out/ruins.thaw.csv") == "200,140,115\n-1,2147483648,200\n"

    add_lines("spring.tiles", "301 ground grass grass grass grass as snowy")
    expect run_command("reskin {ruins} -t spring.tiles -o out --plain --style snowy")
      == CommandResult {
        stdout: "{ruins}: saved as ruins.spring.csv, 1 drawn plain, {two_unchecked}\n",
      }
  })
}

test "an older map's override is unchecked, unless a decoration fills its cell" with scenarios {
  with_converted_maps(() => {
    expect run_command("reskin {older_farm} -t thaw.tiles -o out").stdout
      == "{older_farm}: saved as older_farm.thaw.csv, 1 unchecked, first at (2, 0)\n"

    write_file("hut", flat_tiles("grass water", [(100, "grass"), (115, "water"), (140, "grass")]))
    add_lines("hut", "160 decoration house on 140\n")
    expect run_command("reskin {older_farm} -t hut -o out").stdout
      == "{older_farm}: saved as older_farm.hut.csv, 2 unchecked, first at (0, 0)\n"
  })
}

test "the first unchecked cell goes by reading order, and not by the file's" with scenarios {
  with_converted_maps(() => {
    // The override at (1, 1) is now listed after this one.
    write_file("edited.terrain.json", older_pond_text.replace(`3, "y": 0`, `0, "y": 2`))
    expect run_command("reskin edited.terrain.json -t summer.tiles -o out").stdout
      == "edited.terrain.json: saved as edited.summer.csv, 2 unchecked, first at (1, 1)\n"
  })
}

// The list of missing tiles.

const autumn_tiles = """
  terrains grass water
  500 ground grass grass grass grass
  515 ground water water water water
  542 ground grass grass grass grass as path
  550 decoration flowers on 500
  551 decoration rock on 500
  560 decoration house
  """

test "reskin lists every missing tile, with the most needed first" with scenarios {
  with_converted_maps(() => {
    write_file("autumn.tiles", autumn_tiles)
    grass = "ground grass grass grass grass"
    stdout = """
      {meadow}: 3 cells can't be drawn
      {shore}: 5 cells can't be drawn

      {grass} as worn: 3 cells in 2 maps, first at (3, 0) in {meadow}
      ground grass grass water water: 3 cells in 1 map, first at (0, 1) in {shore}
      decoration flowers on {grass} as worn: 1 cell in 1 map, first at (3, 2) in {meadow}
      decoration rock on 515: 1 cell in 1 map, first at (1, 1) in {meadow}
      {grass} numbered 40: 1 cell in 1 map, first at (1, 0) in {shore}

      """

    expect run_command("reskin {meadow} {shore} --tiles autumn.tiles --out out")
      == CommandResult { ..failure("2 maps weren't saved"), stdout }
    expect read_file("out/meadow.autumn.csv") is none
  })
}

test "an override is listed if the season lacks its terrain" with scenarios {
  with_converted_maps(() => {
    write_file("only_40", flat_tiles("grass", [(40, "grass")]))
    expect run_command("reskin {pond} -t only_40 -o out").stdout
      == "{pond}: 1 cell can't be drawn\n\n"
        + "ground water water water water: 1 cell in 1 map, first at (1, 1) in {pond}\n"
  })
}

test "the list is whole even if the season lacks a terrain" with scenarios {
  with_converted_maps(() => {
    stdout = """
      {shore}: 8 cells can't be drawn

      ground grass grass water water: 3 cells in 1 map, first at (0, 1) in {shore}
      ground water water water water: 3 cells in 1 map, first at (0, 2) in {shore}
      decoration house on 400: 1 cell in 1 map, first at (2, 0) in {shore}
      ground grass grass grass grass numbered 40: 1 cell in 1 map, first at (1, 0) in {shore}

      """

    expect run_command("reskin {shore} --tiles drought.tiles --out out")
      == CommandResult { ..failure("1 map wasn't saved"), stdout }
  })
}

// --style

test "reskin saves a style under the usual names, and nothing if it's refused" with scenarios {
  with_converted_maps(() => {
    reskin = "reskin {village} {beach} --tiles winter.tiles --out out"
    expect run_command("{reskin} --style Snowy") == no_such_style("winter.tiles", "Snowy")
    expect ["village", "beach"].all(name => read_file("out/{name}.winter.csv") is none)

    expect run_command("{reskin} --style snowy") == CommandResult {
      stdout: "{village}: saved as village.winter.csv, 1 unchecked, first at (4, 2)\n"
        + "{beach}: saved as beach.winter.csv\n",
    }

    expect run_command("reskin {beach} --tiles winter.tiles --out out")
      == not_saved("out/beach.winter.csv: holds a different map, which --force would replace")
    expect read_file("out/village.winter.csv") == snowy_village
    expect read_file("out/beach.winter.csv") == snowy_beach
  })
}

test "a style doesn't change reskin's report" with scenarios {
  with_converted_maps(() => {
    style = each("", " --style snowy")
    stdout = """
      {village}: saved as village.thaw.csv, 1 drawn plain, 1 unchecked, first at (4, 2)
      {beach}: 1 cell can't be drawn

      decoration rock on 115: 1 cell in 1 map, first at (1, 2) in {beach}

      """

    expect run_command("reskin {village} {beach} -t thaw.tiles -o out --plain{style}")
      == CommandResult { ..failure("1 map wasn't saved"), stdout }
    expect read_file("out/beach.thaw.csv") is none
  })
}

// Bad input, and batches.

const flat_with_hole = """
  \{"format": "terrain-map/1", "terrains": ["grass"], "corners": [[0, 0, 0], [0, 0, 0]],
  "decorations": [], "overrides": [\{"x": 1, "y": 0, "tile": -1, "reason": "empty"}]}
  """

test "reskin carries on past a bad map, and lists an older map's override by number"
    with scenarios {
  with_converted_maps(() => {
    write_file("bad.terrain.json", "0,0\n")
    write_file("flat.terrain.json", flat_with_hole)
    write_file("no_15", flat_tiles("grass water", [(100, "grass"), (115, "water"), (40, "grass")]))
    maps = "bad.terrain.json {older_pond} flat.terrain.json"
    ran = run_command("reskin {maps} --tiles no_15 --out out --plain")
    expect ran.stdout == """
      {older_pond}: 1 cell can't be drawn
      flat.terrain.json: saved as flat.no_15.csv

      ground numbered 15: 1 cell in 1 map, first at (1, 1) in {older_pond}

      """

    expect ran.exit_code == 1
    expect ran.stderr.starts_with("terrain: bad.terrain.json: can't be read as a converted map")
    expect read_file("out/flat.no_15.csv") == "100,-1\n"
  })
}

test "nothing is reskinned if two maps would have one name" with scenarios {
  with_converted_maps(() => {
    expect run_command("reskin {shore} {meadow} old/Meadow {in_winter} --force")
      == failure("{meadow} and old/Meadow would both be saved as Meadow.winter.csv")
    expect read_file("out/shore.winter.csv") is none
  })
}

test "every map is reskinned even if nobody reads the report" with scenarios {
  with_converted_maps(() => {
    tool = start_command("reskin {meadow} {shore} {in_winter}")
    tool.close_output()
    expect tool.wait_for_exit(1m) == 1
    expect read_file("out/shore.winter.csv") == winter_shore
    expect tool.stderr() == "terrain: standard output: it's closed\n"
  })
}

test "a map that wasn't saved is reported in place of lost output" with scenarios {
  with_converted_maps(() => {
    tool = start_command("reskin {shore} {ruins} -t thaw.tiles -o out")
    tool.close_output()
    expect tool.wait_for_exit(1m) == 1
    expect read_file("out/ruins.thaw.csv") is not none
    expect tool.stderr() == "terrain: 1 map wasn't saved\n"
  })
}

// Files that are already in --out.

test "reskin only replaces a different CSV map, and only by force" with scenarios {
  with_converted_maps(() => {
    write_file("out/meadow.winter.csv", "1,2\n3,4\n")
    expect run_command("reskin {meadow} {in_winter}")
      == not_saved("out/meadow.winter.csv: holds a different map, which --force would replace")
    expect read_file("out/meadow.winter.csv") == "1,2\n3,4\n"

    other = each("Ask the artists first.\n", "", "1,2\n3\n", older_pond_text)
    write_file("out/shore.winter.csv", other)
    saved = "{meadow}: saved as meadow.winter.csv\n"
    expect run_command("reskin {shore} {meadow} {in_winter} --force") == CommandResult {
      ..not_saved("out/shore.winter.csv: is in the way, and isn't a CSV map"),
      stdout: saved,
    }

    expect read_file("out/meadow.winter.csv") == winter_meadow
    expect read_file("out/shore.winter.csv") == other
    expect run_command("reskin {meadow} {in_winter}") == CommandResult { stdout: saved }
  })
}

test "reskin names the earlier drawing of a map that it can't draw, and leaves it" with scenarios {
  with_converted_maps(() => {
    write_file("out/shore.thaw.csv", "100,100\n")
    stdout = """
      {ruins}: saved as ruins.thaw.csv, {two_unchecked}
      {shore}: 1 cell can't be drawn, and shore.thaw.csv is left as it was
      {older_farm}: saved as older_farm.thaw.csv, 1 unchecked, first at (2, 0)

      ground grass grass grass grass numbered 40: 1 cell in 1 map, first at (1, 0) in {shore}

      """

    force = each("", " --force")
    expect run_command("reskin {ruins} {shore} {older_farm} -t thaw.tiles -o out{force}")
      == CommandResult { ..failure("1 map wasn't saved"), stdout }
    expect read_file("out/shore.thaw.csv") == "100,100\n"
  })
}

test "a folder isn't an earlier drawing, and a failure to look is reported" with scenarios {
  with_converted_maps(() => {
    write_file("out/shore.thaw.csv/notes", "")
    stdout = "{shore}: 1 cell can't be drawn\n\n"
      + "ground grass grass grass grass numbered 40: 1 cell in 1 map, first at (1, 0) in {shore}\n"

    reskin = "reskin {shore} -t thaw.tiles -o out"
    expect run_command(reskin) == CommandResult { ..failure("1 map wasn't saved"), stdout }

    deny("out/shore.thaw.csv")
    expect run_command(reskin)
      == CommandResult { ..not_saved("out/shore.thaw.csv: access is denied"), stdout }
  })
}

test "of two reskins that want the same name, only one succeeds" with scenarios {
  with_converted_maps(() => {
    write_file("other/winter", summer_tiles)
    check_concurrent("reskin {meadow} {in_winter}", "reskin {meadow} -t other/winter -o out")
  })
}

test "whatever fails, a reskinned map is the old one or the new one" with scenarios {
  with_converted_maps(() => {
    write_file("out/meadow.winter.csv", "1,2\n3,4\n")
    check_all_or_nothing("reskin {meadow} {in_winter} --force")
  })
}

// Generated maps and seasons.

// What --out holds for a map before the run.
table Earlier | text: Str? {
  nothing     | none
  drawing     | some("1,2\n")
  note        | some("Ask the artists first.\n")
  blank       | some("")
}

data Flags { plain: Bool, force: Bool, style: Text? }

fn Flags.text(self) -> Text {
  var text = ""
  if @plain { text += " --plain" }
  if @force { text += " --force" }
  if @style is some(label) { text += " --style '{label}'" }
  text
}

// Converts three overlapping parts of a world's map, one as an older map, and writes season.tiles.
fn set_up_batch(own: World, season: World, flags: Flags, earlier: [Earlier; 3]) -> List<Level> {
  write_file("season.tiles", season.tileset_text())
  half = own.rows.size / 2
  parts = [("c", own.rows[half..]), ("a", own.rows[..1]), ("b", own.rows[..half + 1])]
  var levels = List<Level>()
  for at, (name, rows) in parts {
    saved = add_generated_level(name, World { ..own, rows }, is_older: name == "a")
    var level = Level {
      path: "maps/{name}.terrain.json",
      saved_name: "{name}.season.csv",
      drawing: saved.cells_in(season, flags.plain, flags.style),
    }

    // A file in the way of a map that can be drawn has tests of its own.
    if earlier[at].text is some(text) and level.gaps() > 0 {
      write_file("out/{level.saved_name}", text)
      level.earlier = text
    }

    levels.push(level)
  }

  levels
}

test "reskin prints and saves what the model does" (
  recipe: Recipe,
  seed: u64,
  plain: Bool,
  force: Bool,
  earlier: [Earlier; 3],
) with scenarios {
  set_time_limit(120s)
  flags = Flags { plain, force, style: each(none, "pré") }
  own = recipe.world()
  var season = own.next_season(seed)
  if flags.style is some(label) { season = season.with_style(label, seed) }
  with_files([], () => {
    levels = set_up_batch(own, season, flags, earlier)
    paths = levels.map(level => level.path).join(" ")
    ran = run_command("reskin {paths} -t season.tiles -o out{flags.text()}")
    if flags.style is some(label) and season.grounds.all(ground => ground.label != label) {
      expect ran == no_such_style("season.tiles", label)
      return
    }

    expect ran.stdout == expected_report(levels)
    expect ran.exit_code == expected_exit_code(levels)
    for level in levels { expect read_file("out/{level.saved_name}") == level.file() }
  })
}
