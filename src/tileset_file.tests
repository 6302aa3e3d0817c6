import ./samples { complaint, summer }
import ./worlds { Ground, Ornament, Recipe, random_gaps, untidy }

test "reads each kind of line, in any order, with comments and Windows line ends" {
  tiles = parse(
    "\u{feff}# Shore\r\nterrains a b c\r\n\r\n5 decoration reeds on 2\r\n"
      + "2\tground a b c b # an edge\r\n6 decoration house"
  )

  expect tiles.terrains == ["a", "b", "c"]
  expect tiles.grounds
    == Map.of_pairs([(2, Corners { top_left: 0, top_right: 1, bottom_left: 2, bottom_right: 1 })])
  expect tiles.decorations.get(5) == Decoration { name: "reeds", ground: 2 }
  expect tiles.decorations.get(6) == Decoration { name: "house", ground: none }
}

test "a carriage return by itself ends a line, and its comment" {
  tiles = parse("terrains a b # summer\r0 ground a a a a\r1 ground b b b b\r")
  expect tiles.grounds.keys() == [0, 1]
}

test "a # inside a word is part of it" {
  tiles = parse("#Summer\nterrains a#1 b\n15 ground b b b a#1\n50 decoration rock#2 on 15\t#wet")
  expect tiles.terrains == ["a#1", "b"]
  expect tiles.decorations.get(50) == Decoration { name: "rock#2", ground: 15 }
  expect complaint(parse, "terrains a\n15 ground a a a a\n50 decoration rock on 15#wet")
    == `line 3: "15#wet" isn't a tile number`
}

test "a name is read whole, whatever is in it, and a comment never is" (noise: Text) {
  mark = Char(u8(each(33..127)))
  name = "x{mark}{noise.words().list().join("")}{mark}"
  comment = "{each(" ", "\t")}#{name} on 1"
  tiles = parse(
    "#{name}\nterrains {name} b{comment}\n{comment}\n"
      + "0 ground b b b {name}{comment}\n1 decoration {name} on 0{comment}"
  )

  expect tiles.terrains == [name, "b"]
  expect tiles.grounds.get(0)?.bottom_right == 0
  expect tiles.decorations.get(1) == Decoration { name, ground: 0 }
}

const malformed =
  `line 2: expected "TILE ground" and four terrains [as LABEL], or "TILE decoration NAME [on TILE]"`

test "a ground tile may end with a label of one word" {
  tiles = parse("terrains as\n0 ground as as as as\n1 ground as as as as as as#1 # as worn")
  expect tiles.labels == Map<Tile, Text>.of_pairs([(1, "as#1")])

  ending = each("as", "as #worn", "as well worn", "worn", "is worn")
  expect complaint(parse, "terrains a\n1 ground a a a a {ending}") == malformed
  expect complaint(parse, "terrains a\n1 decoration house as worn") == malformed
}

test "two tiles can't have the same corners and label" {
  text = """
    terrains grass water
    0 ground grass grass grass grass
    40 ground grass grass grass grass as worn
    45 ground water water water water as worn
    41 ground grass grass grass grass as
    """

  expect complaint(parse, text + " worn")
    == "line 5: tile 41 has the same corners and label as tile 40"
  expect complaint(parse, text + " Worn") is none
}

test "a mistake is reported with its line" {
  expect complaint(parse, "# nothing") == "the tileset is empty"
  expect complaint(parse, "\nterrains") == `line 2: expected "terrains NAME..." first`
  expect complaint(parse, "terrains a a") == `line 1: the terrain "a" is listed twice`
  expect complaint(parse, "terrains a\nx ground a a a a") == `line 2: "x" isn't a tile number`
  expect complaint(parse, "terrains a\n1 ground a a b a") == `line 2: "b" isn't one of the terrains`
  expect complaint(parse, "terrains a\n1 ground a a a") == malformed
  expect complaint(parse, "terrains a\n1 ground a a a a\n1 ground a a a a")
    == "line 3: tile 1 is described twice"
  expect complaint(parse, "terrains a\n1 decoration x on 1")
    == "line 2: tile 1 isn't described as ground"
  expect complaint(parse, "terrains a\n1 decoration x\n2 decoration x")
    == "line 3: tile 2 is the same as tile 1, so give its decoration another name"
  expect complaint(parse, "terrains a\n0 ground a a a a\n1 decoration x\n2 decoration x on 0")
    == "line 4: a decoration can't both fill its cell and be on a ground tile"
}

expect summer().grounds.size == 32

test "however a tileset is laid out, it's read as what it describes" (recipe: Recipe, seed: u64) {
  world = recipe.world()
  text = world.tileset_text()
  gaps = random_gaps(text.lines().size, seed)
  tiles = parse(untidy(text, " ", " # 7 decoration well", gaps, seed))
  grounds = tiles.grounds.map((tile, corners) => {
    names = corners.list().map(terrain => tiles.terrains[terrain])
    Ground { tile, corners: names, label: tiles.labels.get(tile) }
  })

  ornaments = tiles.decorations.map((tile, shown) => {
    Ornament { tile, name: shown.name, ground: shown.ground }
  })

  expect tiles.terrains == world.terrains
  expect grounds == world.grounds
  expect ornaments == world.ornaments
}
