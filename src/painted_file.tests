import ./convert { convert }
import ./samples { SmallMap, map_of, summer, summer_text }
import ./tileset_file

const sample_text = """
  \{
    "format": "terrain-map/1",
    "terrains": ["grass","water","cliff"],
    "corners": [
      [0,0,1],
      [0,0,0]
    ],
    "decorations": [
      \{"x":0,"y":0,"name":"flowers"}
    ],
    "overrides": [
      \{"x":0,"y":0,"tile":40,"reason":"variant"}
    ],
    "kept_grounds": [
      \{"tile":40,"corners":["grass","grass","grass","grass"]}
    ]
  }

  """

expect write(summer(), convert(summer(), map_of("53,2"))) == sample_text
expect is_converted_map(sample_text)

// Otherwise, converting such a map again would differ from its older file, and need --force.
test "a map with no ground overrides has no member for their corners" {
  expect not write(summer(), convert(summer(), map_of("50,-1,99"))).contains("kept_grounds")
}

test "only an override's label is saved, and without one the file is as it always was" {
  grass = "ground grass grass grass grass"
  (tile, member) = each((0, ""), (40, `,"label":"worn"`))
  text =
    summer_text.replace("\n0  ", "\n0 ").replace("\n{tile} {grass}", "\n{tile} {grass} as worn")
  tiles = tileset_file.parse(text)
  expect tiles.labels.keys() == [tile]
  expect write(tiles, convert(tiles, map_of("53,2")))
    == sample_text.replace(`"grass"]}`, "\"grass\"]{member}}")
}

test "other files aren't taken for converted maps" {
  expect not is_converted_map(each("", "0", "0,1\n", "terrains a", `{"format":"other"}`))
}

test "a converted map reads back as it was written" (sample: SmallMap) {
  tiles = summer()
  painted = convert(tiles, sample.placed())
  text = write(tiles, painted)
  expect parse(tiles, text) == painted
}

test "names with quotes and accents read back" {
  tiles = tileset_file.parse("terrains \"pré\\\n1 decoration a\"b")
  painted = convert(tiles, map_of("1"))
  text = write(tiles, painted)
  expect parse(tiles, text) == painted
}

test "another tileset finds the terrains by name" {
  tiles = tileset_file.parse("terrains water grass")
  expect parse(tiles, sample_text).terrain.rows == [[1, 1, 0], [1, 1, 1]]
}

test "a terrain that the tileset lacks gets one number, after its own" {
  tiles = summer()
  painted = parse(
    tiles,
    sample_text.replace(`"water","cliff"`, `"lava","lava"`).replace("[0,0,0]", "[0,0,2]"),
  )
  expect painted.corner_names_at(tiles, Point { x: 1, y: 0 }) == ["grass", "lava", "grass", "lava"]
  expect painted.terrain.rows == [[0, 0, 3], [0, 0, 3]]
}

fn complaint(part: Str, replacement: Str) -> Text? {
  _ = parse(summer(), sample_text.replace(part, replacement)) catch e { return e.message }
  none
}

test "a damaged map is refused" {
  expect complaint("map/1", "map/2") == "the format isn't terrain-map/1"
  expect complaint("[0,0,1]", "[0,0,-1]") == "there's no terrain number -1"
  expect complaint("[0,0,1],", each("", "[0,0],"))
    == "the corners must form a rectangle of at least 2 by 2"
  expect complaint(`0,"name"`, `1,"name"`) == "the decoration at (0, 1) is off the map"
  expect complaint(`0,"tile"`, `-1,"tile"`) == "the override at (0, -1) is off the map"
  expect complaint(`"variant"}`, `"variant"},{"x":0,"y":0,"tile":1,"reason":"outvoted"}`)
    == "there's more than one override at (0, 0)"
  expect complaint(`"grass"]}`, `"grass"]},{"tile":40,"corners":["a","b","c","d"]}`)
    == "there's more than one kept ground for tile 40"
  expect complaint(`,"grass"]}`, each("]}", `,"a","b"]}`)) is some(why) and why.contains("corners")
  expect complaint("overrides", "overides") is some(message) and message.contains("overrides")
}

test "no changed byte makes reading or redrawing panic" (position: u16, new_byte: u8) {
  var damaged = copy sample_text.bytes
  damaged[Int(position) % damaged.size] = new_byte
  tiles = summer()
  painted = parse(tiles, damaged.utf8_lossy()) catch _ { return }
  _ = painted.redraw(tiles) catch _ { return }
}
