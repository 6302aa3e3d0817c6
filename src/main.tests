// These tests run the real main on a simulated machine.
import server/scenarios {
  CommandResult, check_all_or_nothing, check_concurrent, read_file, run_command, start_command,
  write_file,
}
import file_details
import json
import ./editor { Drawn, EditorMap, missing_lines }
import ./samples { lake_text, summer_text }
import ./worlds { Recipe, World }

pub fn with_files(files: [(Text, Text)], scene: fn()) {
  scenarios.run(
    main,
    autostart: false,
    files: files.map(((path, text)) => (path[..], text.bytes)),
    scene,
  )
}

fn with_tool(scene: fn()) {
  with_files([("summer", summer_text), ("lake.csv", lake_text)], scene)
}

const convert_lake = "convert lake.csv -t summer -o new"
const lake_output = "new/lake.terrain.json"

pub fn failure(message: Str) -> CommandResult {
  CommandResult { exit_code: 1, stderr: "terrain: {message}\n" }
}

test "a name can't send commands to the terminal, or add a line to a report" with scenarios {
  with_tool(() => {
    write_file("odd", "terrains \u{1b}[2J\n")
    write_file("a\n\u{1b}c.csv", "-1\n")
    expect run_command("convert 'a\n\u{1b}c.csv' -t odd -o new").stdout
      == "a\u{fffd}\u{fffd}c.csv: 1 by 1, 0 decorations, 1 override (1 empty)\n"

    expect run_command("show 'new/a\n\u{1b}c.terrain.json' -t odd").stdout
      .ends_with("has no tile for{" \u{fffd}[2J".repeat(4)}\n")
  })
}

pub fn deny(path: Str) {
  scenarios.main_host().edit_disk(disk => disk.denied.push(path))
}

test "there's no advice about links where none can be the cause" with scenarios {
  with_tool(() => {
    file_details.chmod("summer", 0)
    expect run_command(convert_lake) == failure("summer: access is denied")

    deny("summer")
    command = each("show", "redraw")
    expect run_command("{command} {lake_output} -t summer") == failure("summer: access is denied")
  })
}

// Converts some rows to NAME.terrain.json. An older map is saved without its overrides' corners.
fn convert_rows(name: Str, world: World, is_older: Bool) -> EditorMap {
  write_file("{name}.csv", world.csv())
  expect run_command("convert {name}.csv -t summer -o new").exit_code == 0
  path = "new/{name}.terrain.json"
  var saved = json.decode<EditorMap>(read_file(path) else panic("it was converted"))
  if is_older {
    saved.kept_grounds.clear()
    write_file(path, json.encode(saved))
  }

  saved
}

// What --out holds for a map before the run.
table Earlier | text: Str? {
  nothing     | none
  drawing     | some("1,2\n")
  note        | some("Ask the artists first.\n")
  blank       | some("")
}

test "reskin prints and saves what the model does" (
  recipe: Recipe,
  seed: u64,
  plain: Bool,
  force: Bool,
  earlier: [Earlier; 3],
) with scenarios {
  set_time_limit(120s)
  summer = recipe.world()
  var winter = summer.next_season(seed)
  style: Text? = each(none, "pré")
  if style is some(label) { winter = winter.with_style(label, seed) }
  half = summer.rows.size / 2
  parts = [("c", summer.rows[half..]), ("a", summer.rows[..1]), ("b", summer.rows[..half + 1])]
  with_tool(() => {
    write_file("summer", summer.tileset_text())
    write_file("winter", winter.tileset_text())
    drawings = parts.map(((name, rows)) => {
      convert_rows(name, World { ..summer, rows }, is_older: name == "a")
        .cells_in(winter, plain, style)
    })

    // A file in the way of a map that can be drawn has tests of its own.
    for at, drawing in drawings {
      if earlier[at].text is some(text) and drawing.any(row => row.any(cell => cell.tile is none)) {
        write_file("out/{parts[at].0}.winter.csv", text)
      }
    }

    paths = parts.map(part => "new/{part.0}.terrain.json")
    var command = "reskin {paths.join(" ")} -t winter -o out"
    if plain { command += " --plain" }
    if force { command += " --force" }
    if style is some(label) { command += " --style '{label}'" }
    ran = run_command(command)
    if style is some(label) and winter.grounds.all(ground => ground.label != label) {
      expect ran == failure("winter: no ground tile has the label \"{label}\"")
      return
    }

    var expected = "", maps = List<(Text, List<Drawn>)>()
    for at, drawing in drawings {
      name = "{parts[at].0}.winter.csv"
      cells = drawing.flat_map(row => row)
      gaps = cells.count(cell => cell.tile is none)
      if gaps > 0 {
        ending = if earlier[at] is :nothing { "" } else { ", and {name} is left as it was" }
        expected += "{paths[at]}: {gaps.with_noun("cell")} can't be drawn{ending}\n"
        expect read_file("out/{name}") == earlier[at].text
      } else {
        stand_ins = cells.count(cell => cell.is_plain)
        var ending = if stand_ins > 0 { ", {stand_ins} drawn plain" } else { "" }
        unchecked = cells.filter(cell => cell.is_unchecked)
        if unchecked.first() is some(first) {
          ending += ", {unchecked.size} unchecked, first at ({first.x}, {first.y})"
        }

        expected += "{paths[at]}: saved as {name}{ending}\n"
        rows = drawing.map(row => row.filter_map(cell => cell.tile))
        expect read_file("out/{name}") == World { ..winter, rows }.csv()
      }

      maps.push((paths[at], cells))
    }

    lines = missing_lines(maps)
    expect ran.stdout == if lines.is_empty() { expected } else { "{expected}\n{lines.join("")}" }
    expect ran.exit_code == if lines.is_empty() { 0 } else { 1 }
  })
}

// What each command says of two converted maps, and what `reskin` saves for them.
fn answers(season: World, options: Str, out: Str) -> (List<CommandResult>, List<Text?>) {
  write_file("winter", season.tileset_text())
  commands: List<Text> = [
    "reskin new/a.terrain.json new/b.terrain.json -t winter -o {out}{options}",
    "redraw new/b.terrain.json -t winter{options}",
    "show new/b.terrain.json -t winter",
  ]

  results = commands.map(command => run_command(command))
  (results, ["a", "b"].map(name => read_file("{out}/{name}.winter.csv")))
}

test "it makes no difference whether a season lists a terrain that it has no tiles for" (
  recipe: Recipe,
  seed: u64,
  plain: Bool,
) with scenarios {
  set_time_limit(120s)
  summer = recipe.world()
  winter = summer.next_season(seed).with_fewer_terrains(seed)
  options = if plain { " --plain" } else { "" }
  with_tool(() => {
    write_file("summer", summer.tileset_text())
    _ = convert_rows("a", World { ..summer, rows: summer.rows[..1] }, is_older: true)
    _ = convert_rows("b", summer, is_older: false)
    expect answers(winter, options, "short")
      == answers(World { ..winter, terrains: summer.terrains }, options, "whole")
  })
}

test "show explains each override as the model does" (recipe: Recipe, seed: u64, is_older: Bool)
    with scenarios {
  set_time_limit(120s)
  summer = recipe.world()
  with_tool(() => {
    write_file("summer", summer.tileset_text())
    saved = convert_rows("a", summer, is_older)
    winter = summer.next_season(seed)
    for tiles in [summer, winter, winter.with_fewer_terrains(seed)] {
      write_file("tiles", tiles.tileset_text())
      ran = run_command("show new/a.terrain.json -t tiles")
      expect ran.exit_code == 0
      lines = ran.stdout.lines().filter(line => line.starts_with("("))
      expect lines.map(line => copy line) == saved.override_lines(tiles)
    }
  })
}
