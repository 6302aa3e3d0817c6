// Runs the real main on a simulated machine. The tests here are of what several commands have in
// common, and each command's own are in commands/.
import file_details
import server/scenarios { CommandResult, read_file, run_command, write_file }
import ./commands/studio { add_generated_level, with_old_maps }
import ./worlds { Recipe, World }

pub fn with_files(files: [(Text, Text)], scene: fn()) {
  scenarios.run(
    main,
    autostart: false,
    files: files.map(((path, text)) => (path[..], text.bytes)),
    scene,
  )
}

pub fn failure(message: Str) -> CommandResult {
  CommandResult { exit_code: 1, stderr: "terrain: {message}\n" }
}

pub fn deny(path: Str) {
  scenarios.main_host().edit_disk(disk => disk.denied.push(path))
}

test "a name can't send commands to the terminal, or add a line to a report" with scenarios {
  with_files([], () => {
    write_file("odd", "terrains \u{1b}[2J\n")
    write_file("a\n\u{1b}c.csv", "-1\n")
    expect run_command("convert 'a\n\u{1b}c.csv' -t odd -o new").stdout
      == "a\u{fffd}\u{fffd}c.csv: 1 by 1, 0 decorations, 1 override (1 empty)\n"

    expect run_command("show 'new/a\n\u{1b}c.terrain.json' -t odd").stdout
      .ends_with("has no tile for{" \u{fffd}[2J".repeat(4)}\n")
  })
}

test "there's no advice about links where none can be the cause" with scenarios {
  with_old_maps(() => {
    denied = failure("summer.tiles: access is denied")
    file_details.chmod("summer.tiles", 0)
    expect run_command("convert lake.csv -t summer.tiles -o new") == denied

    deny("summer.tiles")
    command = each("show", "redraw")
    expect run_command("{command} lake.terrain.json -t summer.tiles") == denied
  })
}

// What each command says of two converted maps, and what `reskin` saves for them.
fn answers(season: World, options: Str, out: Str) -> (List<CommandResult>, List<Text?>) {
  write_file("season", season.tileset_text())
  commands: List<Text> = [
    "reskin maps/a.terrain.json maps/b.terrain.json -t season -o {out}{options}",
    "redraw maps/b.terrain.json -t season{options}",
    "show maps/b.terrain.json -t season",
  ]

  results = commands.map(command => run_command(command))
  (results, ["a", "b"].map(name => read_file("{out}/{name}.season.csv")))
}

test "it makes no difference whether a season lists a terrain that it has no tiles for" (
  recipe: Recipe,
  seed: u64,
  plain: Bool,
) with scenarios {
  set_time_limit(120s)
  own = recipe.world()
  season = own.next_season(seed).with_fewer_terrains(seed)
  options = if plain { " --plain" } else { "" }
  with_files([], () => {
    _ = add_generated_level("a", World { ..own, rows: own.rows[..1] }, is_older: true)
    _ = add_generated_level("b", own, is_older: false)
    expect answers(season, options, "short")
      == answers(World { ..season, terrains: own.terrains }, options, "whole")
  })
}
