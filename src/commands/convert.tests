import server/scenarios {
  CommandResult, check_all_or_nothing, check_concurrent, read_file, run_command, start_command,
  write_file,
}
import ../main { failure }
import ../samples { lake_text }
import ./studio { with_old_maps }

const convert_lake = "convert lake.csv -t summer.tiles -o new"
const lake_output = "new/lake.terrain.json"

const lake_summary =
  "lake.csv: 12 by 7, 4 decorations, 3 overrides (1 outvoted, 1 variant, 1 empty)\n"

fn not_converted(message: Str) -> CommandResult {
  failure("{message}\nterrain: 1 map wasn't converted")
}

test "a converted map redraws as the original" with scenarios {
  with_old_maps(() => {
    expect run_command(convert_lake) == CommandResult { stdout: lake_summary }
    expect run_command("redraw {lake_output} --tiles summer.tiles")
      == CommandResult { stdout: lake_text }
  })
}

test "each map's line counts its decorations and overrides" with scenarios {
  with_old_maps(() => {
    every_kind = "1 outvoted, 1 variant, 1 empty, 1 undescribed"
    stdout = """
      pond.csv: 4 by 3, 0 decorations, 2 overrides (1 outvoted, 1 variant)
      meadow.csv: 4 by 3, 2 decorations, 4 overrides (1 outvoted, 3 variant)
      shore.csv: 3 by 3, 1 decoration, 2 overrides (2 variant)
      beach.csv: 2 by 3, 1 decoration, 0 overrides
      village.csv: 5 by 3, 3 decorations, 4 overrides ({every_kind})
      ruins.csv: 3 by 2, 0 decorations, 4 overrides (1 variant, 1 empty, 2 undescribed)

      """

    maps = "pond.csv meadow.csv shore.csv beach.csv village.csv ruins.csv"
    expect run_command("convert {maps} --tiles summer.tiles --out maps") == CommandResult { stdout }
  })
}

// Bad input, and batches.

test "a bad map doesn't stop the others" with scenarios {
  with_old_maps(() => {
    write_file("bad.csv", "0,x\n")
    expect run_command("convert bad.csv lake.csv -t summer.tiles --out new") == CommandResult {
      ..not_converted("bad.csv: line 1: field 2 isn't a tile number"),
      stdout: lake_summary,
    }

    expect read_file(lake_output) is not none
    expect read_file("new/bad.terrain.json") is none
  })
}

test "a file of two layers is refused, but a double-spaced one isn't" with scenarios {
  with_old_maps(() => {
    write_file("layers.csv", "0,0\n0,0\n\n-1,60\n-1,-1\n")
    write_file("spaced.csv", "\n\n0,0\r\r\n0,0\r\r\n0,60\r\r\n\n")
    expect run_command("convert layers.csv spaced.csv -t summer.tiles -o new") == CommandResult {
      ..not_converted(
        "layers.csv: line 4: the rows aren't evenly spaced, and a file holds one layer"
      ),
      stdout: "spaced.csv: 2 by 3, 1 decoration, 0 overrides\n",
    }

    expect read_file("new/layers.terrain.json") is none
  })
}

test "every map is converted even if nobody reads the report" with scenarios {
  with_old_maps(() => {
    for name in ["b", "c"] { write_file("{name}.csv", "0\n") }
    tool = start_command("convert lake.csv b.csv c.csv -t summer.tiles -o new")
    tool.close_output()
    exit_code = tool.wait_for_exit(1m)
    expect ["lake", "b", "c"].all(name => read_file("new/{name}.terrain.json") is not none)
    expect exit_code == 1
    expect tool.stderr() == "terrain: standard output: it's closed\n"
  })
}

test "nothing is written after a mistake in the command or the tileset" with scenarios {
  with_old_maps(() => {
    expect run_command("convert lake.csv -t summer.tiles").exit_code == 2
    expect run_command("convert lake.csv -t x -o new") == failure("x: no such file or folder")
    expect run_command("convert lake.csv -t pond.csv -o new")
      == failure(`pond.csv: line 1: expected "terrains NAME..." first`)
    expect run_command("convert lake.csv old/Lake.csv -t summer.tiles -o new --force")
      == failure("lake.csv and old/Lake.csv would both be saved as Lake.terrain.json")
    expect read_file(lake_output) is none
  })
}

test "names that some disks can't tell apart are refused, whatever their letters" with scenarios {
  with_old_maps(() => {
    other = each("Été", "e\u{301}te\u{301}")
    write_file("été.csv", "0\n")
    write_file("{other}.csv", "15\n")
    expect run_command("convert été.csv {other}.csv -t summer.tiles -o new --force")
      == failure("été.csv and {other}.csv would both be saved as {other}.terrain.json")

    write_file("ete.csv", "15\n")
    expect run_command("convert été.csv ete.csv -t summer.tiles -o new").exit_code == 0
  })
}

// Files that are already in --out.

test "a different converted map is only replaced by force" with scenarios {
  with_old_maps(() => {
    expect run_command(convert_lake).exit_code == 0
    expect run_command(convert_lake).exit_code == 0
    saved = read_file(lake_output)
    write_file("lake.txt", "15\n")
    expect run_command("convert lake.txt -t summer.tiles -o new")
      == not_converted("{lake_output}: holds a different map, which --force would replace")
    expect read_file(lake_output) == saved
    expect run_command("convert lake.txt -t summer.tiles -o new --force").exit_code == 0
    expect run_command("redraw {lake_output} -t summer.tiles").stdout == "15\n"
  })
}

test "an old map isn't overwritten, even by force" with scenarios {
  with_old_maps(() => {
    write_file(lake_output, "0,0\n")
    expect run_command("{convert_lake} --force")
      == not_converted("{lake_output}: is in the way, and isn't a converted map")
    expect read_file(lake_output) == "0,0\n"
  })
}

test "of two runs that want the same name, only one succeeds" with scenarios {
  with_old_maps(() => {
    write_file("lake.txt", "15\n")
    check_concurrent(convert_lake, "convert lake.txt -t summer.tiles -o new")
  })
}

test "whatever fails, a converted map is the old one or the new one" with scenarios {
  with_old_maps(() => {
    expect run_command(convert_lake).exit_code == 0
    write_file("lake.txt", "15\n")
    check_all_or_nothing("convert lake.txt -t summer.tiles -o new --force")
  })
}
