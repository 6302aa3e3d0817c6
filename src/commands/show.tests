import server/scenarios { CommandResult, run_command, write_file }
import ../main { with_files }
import ../worlds { Recipe }
import ./studio {
  add_generated_level, add_level, flat_tiles, meadow, older_pond, pond, ruins, shore,
  with_converted_maps,
}

const legend = ". plain  + edge  * decoration  X outvoted  v variant  _ empty  ? undescribed"

test "show marks each override and explains it" with scenarios {
  with_converted_maps(() => {
    bluff = add_level("bluff", "40,0,0,8,-1,35\n0,15,0,2,99,35\n0,0,50,0,30,35\n")
    overview = """
      6 by 3, 1 decoration, 4 overrides (1 outvoted, 1 variant, 1 empty, 1 undescribed)

      v . . + _ .
      . X . + ? .
      . . * . + .

      {legend}

      (0, 0) variant: keeps tile 40, where the editor would choose 0
      (4, 0) empty: keeps tile -1, where the editor has no tile for grass cliff water cliff
      (1, 1) outvoted: keeps tile 15, where the editor would choose 0
      (4, 1) undescribed: keeps tile 99, where the editor has no tile for water cliff grass cliff

      """
    expect run_command("show {bluff} -t summer.tiles") == CommandResult { stdout: overview }
  })
}

test "show gives each override's tile in the tileset that was named" with scenarios {
  with_converted_maps(() => {
    stdout = """
      3 by 2, 0 decorations, 4 overrides (1 variant, 1 empty, 2 undescribed)

      . v ?
      _ ? .

      {legend}

      (1, 0) variant: keeps tile 140, where the editor would choose 100
      (2, 0) undescribed: keeps tile 115, where the editor would choose 100
      (0, 1) empty: keeps tile -1, where the editor would choose 100
      (1, 1) undescribed: keeps tile 2147483648, where the editor would choose 100

      """

    expect run_command("show {ruins} --tiles thaw.tiles") == CommandResult { stdout }
  })
}

test "show names an override's missing tile as the list does" with scenarios {
  with_converted_maps(() => {
    missing = "ground grass grass grass grass numbered 40 (missing)"
    stdout = """
      3 by 3, 1 decoration, 2 overrides (2 variant)

      v v *
      + + +
      . . .

      {legend}

      (0, 0) variant: keeps tile 441, where the editor would choose 400
      (1, 0) variant: keeps {missing}, where the editor would choose 400

      """

    expect run_command("show {shore} --tiles drought.tiles") == CommandResult { stdout }
  })
}

test "a season that lacks an override's terrain can show the map" with scenarios {
  with_converted_maps(() => {
    write_file("rocky", flat_tiles("grass cliff", [(0, "grass"), (15, "cliff"), (40, "grass")]))
    stdout = run_command("show {pond} -t summer.tiles").stdout
      .replace("tile 15", "ground water water water water (missing)")

    expect run_command("show {pond} -t rocky") == CommandResult { stdout }
  })
}

test "an older map's override is shown by its number, and a newer one's is followed"
    with scenarios {
  with_converted_maps(() => {
    older = run_command("show {older_pond} -t swapped.tiles")
    expect run_command("show {pond} -t swapped.tiles")
      == CommandResult { stdout: older.stdout.replace("tile 15", "tile 35") }
  })
}

test "show doesn't take --plain" with scenarios {
  with_converted_maps(() => {
    expect run_command("show {meadow} --tiles spring.tiles --plain").exit_code == 2
  })
}

test "show explains each override as the model does" (recipe: Recipe, seed: u64, is_older: Bool)
    with scenarios {
  set_time_limit(120s)
  own = recipe.world()
  with_files([], () => {
    saved = add_generated_level("a", own, is_older)
    season = own.next_season(seed)
    for tiles in [own, season, season.with_fewer_terrains(seed)] {
      write_file("tiles", tiles.tileset_text())
      ran = run_command("show maps/a.terrain.json -t tiles")
      expect ran.exit_code == 0
      lines = ran.stdout.lines().filter(line => line.starts_with("("))
      expect lines.map(line => copy line) == saved.override_lines(tiles)
    }
  })
}
