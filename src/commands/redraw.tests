import server/scenarios { CommandResult, run_command, write_file }
import ../main { failure }
import ./studio {
  add_level, add_lines, beach, flat_tiles, meadow, no_such_style, older_farm, older_farm_text,
  older_pond, older_pond_text, plain_spring_meadow, pond, ruins, shore, snowy_beach, snowy_village,
  village, winter_meadow, winter_shore, with_converted_maps,
}

fn needs_tile(map: Str, cell: Str, tile: Str) -> CommandResult {
  failure("{map}: cell {cell} needs a tile for \"{tile}\"")
}

fn number_reused(map: Str, cell: Str, tile: Int, before: Str, now: Str) -> CommandResult {
  change = "which was \"{before}\", but is \"{now}\" in this tileset"
  failure("{map}: cell {cell} keeps tile {tile}, {change}")
}

// Other seasons.

test "redraw draws a map with another tileset, or says which tile that lacks" with scenarios {
  with_converted_maps(() => {
    garden = add_level("garden", "50,2")
    redraw = "redraw {garden} -t draft"
    write_file("draft", flat_tiles("water grass", [(100, "grass")]))
    expect run_command(redraw) == needs_tile(garden, "(0, 0)", "decoration flowers on 100")

    add_lines("draft", "150 decoration flowers on 100\n")
    expect run_command(redraw) == needs_tile(garden, "(1, 0)", "ground grass water grass grass")

    add_lines("draft", "102 ground grass water grass grass\n")
    expect run_command(redraw) == CommandResult { stdout: "150,102\n" }
  })
}

test "redraw names the first gap even if the season lacks a terrain" with scenarios {
  with_converted_maps(() => {
    expect run_command("redraw {shore} --tiles drought.tiles --plain")
      == needs_tile(shore, "(2, 0)", "decoration house on 400")
  })
}

test "a map can be drawn without a terrain that no cell shows" with scenarios {
  with_converted_maps(() => {
    write_file("wet_farm.terrain.json", older_farm_text.replace("[[0, ", "[[1, "))
    write_file(
      "dry",
      flat_tiles("grass", [(100, "grass"), (115, "grass")]) + "160 decoration house",
    )
    expect run_command("redraw wet_farm.terrain.json -t dry")
      == CommandResult { stdout: "160,100,115\n" }
  })
}

test "a control character in a missing tile's name never reaches the terminal" with scenarios {
  with_converted_maps(() => {
    add_lines(
      "summer.tiles",
      "55 decoration a\u{1b} on 0\n56 ground grass grass grass grass as b\u{1b}",
    )
    decorated = add_level("decorated", "55")
    labelled = add_level("labelled", "56")
    expect run_command("redraw {decorated} -t winter.tiles")
      == needs_tile(decorated, "(0, 0)", `decoration a\x1b on 100`)
    expect run_command("redraw {labelled} -t winter.tiles")
      == needs_tile(labelled, "(0, 0)", "ground grass grass grass grass as b\u{fffd}")
  })
}

// Overrides.

test "redraw names an override that its tileset lacks, and prints nothing" with scenarios {
  with_converted_maps(() => {
    strip = add_level("strip", "0,40,-1,99")
    write_file("renumbered", flat_tiles("grass", [(100, "grass"), (140, "grass")]))
    expect run_command("redraw {strip} -t renumbered")
      == failure("{strip}: cell (1, 0) keeps tile 40, which isn't ground in this tileset")

    write_file("with_40", flat_tiles("grass", [(100, "grass"), (40, "grass")]))
    expect run_command("redraw {strip} -t with_40") == CommandResult { stdout: "100,40,-1,99\n" }
  })
}

const swapped_pond = "0,0,0,40\n0,35,0,0\n0,0,0,0\n"

test "an override is never drawn by a number that now means other ground" with scenarios {
  with_converted_maps(() => {
    expect run_command("redraw {pond} -t swapped.tiles") == CommandResult { stdout: swapped_pond }

    unchanged = flat_tiles("grass water cliff", [(0, "grass"), (15, "water"), (35, "cliff")])
    write_file("reused", unchanged + "40 ground grass grass grass water\n")
    expect run_command("redraw {pond} -t reused")
      == number_reused(pond, "(3, 0)", 40, "grass grass grass grass", "grass grass grass water")

    grounds = [(100, "grass"), (15, "water"), (135, "cliff"), (40, "grass")]
    write_file("reordered", flat_tiles("cliff water grass", grounds))
    expect run_command("redraw {pond} -t reordered")
      == CommandResult { stdout: "100,100,100,40\n100,15,100,100\n100,100,100,100\n" }
  })
}

test "a season that lacks an override's terrain can't draw the map" with scenarios {
  with_converted_maps(() => {
    write_file("rocky", flat_tiles("grass cliff", [(0, "grass"), (15, "cliff"), (40, "grass")]))
    expect run_command("redraw {pond} -t rocky")
      == number_reused(pond, "(1, 1)", 15, "water water water water", "cliff cliff cliff cliff")
  })
}

test "an override follows its label, and one without a label keeps its number" with scenarios {
  with_converted_maps(() => {
    expect run_command("redraw {meadow} --tiles winter.tiles")
      == CommandResult { stdout: winter_meadow }
    expect run_command("redraw {shore} --tiles winter.tiles")
      == CommandResult { stdout: winter_shore }
    expect run_command("redraw {meadow} --tiles spring.tiles")
      == needs_tile(meadow, "(3, 0)", "ground grass grass grass grass as worn")
  })
}

test "an older converted map draws as it did, until it's converted again" with scenarios {
  with_converted_maps(() => {
    write_file(pond, older_pond_text)
    for tiles in ["summer.tiles", "swapped.tiles"] {
      expect run_command("redraw {pond} -t {tiles}")
        == CommandResult { stdout: "0,0,0,40\n0,15,0,0\n0,0,0,0\n" }
    }

    convert = "convert pond.csv -t summer.tiles -o maps"
    expect run_command(convert).exit_code == 1
    expect run_command("{convert} --force").exit_code == 0
    expect run_command("redraw {pond} -t swapped.tiles") == CommandResult { stdout: swapped_pond }
  })
}

// Decorations.

test "a decoration goes on the tile that its override follows, or hides it" with scenarios {
  with_converted_maps(() => {
    islet = add_level("islet", "0,0,0\n0,52,0\n0,0,0\n")
    add_lines("swapped.tiles", "52 decoration rock on 15\n")
    expect run_command("redraw {islet} -t swapped.tiles")
      == needs_tile(islet, "(1, 1)", "decoration rock on 35")

    add_lines("swapped.tiles", "53 decoration rock on 35\n")
    expect run_command("redraw {islet} -t swapped.tiles")
      == CommandResult { stdout: "0,0,0\n0,53,0\n0,0,0\n" }

    grounds = flat_tiles("grass cliff", [(0, "grass"), (15, "cliff")])
    write_file("big_rock", grounds + "7 decoration rock")
    expect run_command("redraw {islet} -t big_rock")
      == CommandResult { stdout: "0,0,0\n0,7,0\n0,0,0\n" }
  })
}

test "the ground under a decoration with a # in its name is kept" with scenarios {
  with_converted_maps(() => {
    add_lines("summer.tiles", "55 decoration rock#2 on 15\t#the wet one\n")
    add_lines("swapped.tiles", "55 decoration rock#2 on 15\n56 decoration rock#2 on 35\n")
    write_file("reef.csv", "0,0,0\n0,55,0\n0,0,0\n")
    expect run_command("convert reef.csv -t summer.tiles -o maps")
      == CommandResult { stdout: "reef.csv: 3 by 3, 1 decoration, 1 override (1 outvoted)\n" }
    expect run_command("redraw maps/reef.terrain.json -t swapped.tiles")
      == CommandResult { stdout: "0,0,0\n0,56,0\n0,0,0\n" }
  })
}

// --plain

test "--plain draws the first tile with an override's corners, if its own is missing"
    with scenarios {
  with_converted_maps(() => {
    expect run_command("redraw {meadow} --tiles spring.tiles --plain")
      == CommandResult { stdout: plain_spring_meadow }
    expect run_command("redraw {meadow} --tiles winter.tiles --plain")
      == CommandResult { stdout: winter_meadow }
  })
}

test "--plain doesn't give up an override's own tile to find its decoration" with scenarios {
  with_converted_maps(() => {
    add_lines("spring.tiles", "341 ground grass grass grass grass as worn")
    expect run_command("redraw {meadow} --tiles spring.tiles --plain")
      == needs_tile(meadow, "(3, 2)", "decoration flowers on 341")
  })
}

test "--plain asks for any tile with the corners, if there's none" with scenarios {
  with_converted_maps(() => {
    write_file("flood", flat_tiles("grass water", [(41, "water")]))
    expect run_command("redraw {shore} --tiles flood --plain")
      == needs_tile(shore, "(0, 0)", "ground grass grass grass grass")
  })
}

// --style

test "--style redraws each cell that has a tile in that style" with scenarios {
  with_converted_maps(() => {
    expect run_command("redraw {village} --tiles winter.tiles --style snowy")
      == CommandResult { stdout: snowy_village }
    expect run_command("redraw {beach} --tiles winter.tiles --style snowy")
      == CommandResult { stdout: snowy_beach }
    expect run_command("redraw {village} --tiles thaw.tiles --plain --style snowy")
      == CommandResult { stdout: snowy_village }
  })
}

test "--style doesn't stand in for a missing tile" with scenarios {
  with_converted_maps(() => {
    expect run_command("redraw {village} -t thaw.tiles --style snowy")
      == failure("{village}: cell (3, 0) keeps tile 40, which isn't ground in this tileset")
    expect run_command("redraw {beach} -t thaw.tiles --style snowy")
      == needs_tile(beach, "(1, 2)", "decoration rock on 115")
  })
}

test "--style only takes an override's own label away with --plain" with scenarios {
  with_converted_maps(() => {
    redraw = "redraw {shore} --tiles winter.tiles --style snowy"
    expect run_command(redraw) == CommandResult { stdout: "42,200,160\n112,112,112\n215,215,215\n" }
    expect run_command("{redraw} --plain")
      == CommandResult { stdout: "200,200,160\n112,112,112\n215,215,215\n" }
  })
}

test "--style leaves undescribed tiles as they are" with scenarios {
  with_converted_maps(() => {
    expect run_command("redraw {ruins} --tiles thaw.tiles --style snowy")
      == CommandResult { stdout: "200,140,115\n-1,2147483648,200\n" }
  })
}

test "--style goes by the season's corners for an older map's overrides" with scenarios {
  with_converted_maps(() => {
    add_lines(
      "swapped.tiles",
      "7 ground cliff cliff cliff cliff as icy\n8 ground grass grass grass grass as icy",
    )
    expect run_command("redraw {older_pond} -t swapped.tiles --style icy")
      == CommandResult { stdout: "8,8,8,8\n8,7,8,8\n8,8,8,8\n" }
  })
}

test "redraw refuses a style that no ground tile has" with scenarios {
  with_converted_maps(() => {
    label = each("Snowy", "snow", "snowy ", "", "rock", "grass")
    expect run_command("redraw {village} -t winter.tiles --style '{label}'")
      == no_such_style("winter.tiles", label)
  })
}
