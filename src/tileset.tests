const all_grass = Corners { top_left: 0, top_right: 0, bottom_left: 0, bottom_right: 0 }
const shore = Corners { top_left: 0, top_right: 0, bottom_left: 1, bottom_right: 1 }

fn meadow() -> Tileset {
  var tiles = Tileset(["grass", "water"])
  tiles.add_ground(7, all_grass)
  tiles.add_ground(1, all_grass, "worn")
  tiles.add_ground(2, shore)
  tiles.add_decoration(40, Decoration { name: "reeds", ground: 2 })
  tiles.add_decoration(50, Decoration { name: "house", ground: none })
  tiles
}

test "the editor chooses the first tile with the right corners" {
  expect meadow().choose(all_grass) == 7
  expect meadow().choose(shore) == 2
  expect meadow().choose(Corners { ..shore, top_left: 1 }) is none
}

test "a label is only found with its own corners" {
  expect meadow().labelled(all_grass, "worn") == 1
  expect meadow().labelled(all_grass, "path") is none
  expect meadow().labelled(shore, "worn") is none
}

test "a tile in a style keeps its corners and its decoration" {
  var tiles = meadow()
  expect tiles.in_style(7, "worn") == 1
  expect tiles.in_style(1, "worn") == 1
  expect tiles.in_style(7, "Worn") is none
  expect tiles.in_style(each(2, 40, 50, 99), "worn") is none

  tiles.add_ground(3, shore, "worn")
  expect tiles.in_style(40, "worn") is none

  tiles.add_decoration(41, Decoration { name: "reeds", ground: 3 })
  expect tiles.in_style(40, "worn") == 41
}

test "a decorated tile has the corners of its ground" {
  expect meadow().corners_of(40) == shore
  expect meadow().corners_of(50) is none
  expect meadow().corners_of(99) is none
}

test "a decoration needs a tile for its ground, unless it fills the cell" {
  expect meadow().decorate(2, "reeds") == 40
  expect meadow().decorate(7, "reeds") is none
  expect meadow().decorate(7, "house") == 50
  expect meadow().decorate(none, "house") == 50
  expect meadow().fills_cell("house")
  expect not meadow().fills_cell(each("reeds", "well"))
}

test "tiles that couldn't be told apart are refused" {
  var tiles = meadow()
  expect tiles.add_ground(40, shore) fails :already_described
  expect tiles.add_ground(3, all_grass, "worn") fails :same_label_as(1)
  expect tiles.add_decoration(2, Decoration { name: "well", ground: none }) fails :already_described
  expect tiles.add_decoration(41, Decoration { name: "reeds", ground: 2 }) fails :same_as(40)
  expect tiles.add_decoration(41, Decoration { name: "house", ground: none }) fails :same_as(50)
  expect tiles.add_decoration(41, Decoration { name: "frog", ground: 40 }) fails :not_ground(40)
  expect tiles.add_decoration(41, Decoration {
    name: "house",
    ground: 2,
  }) fails :with_and_without_ground

  expect tiles.add_decoration(41, Decoration {
    name: "reeds",
    ground: none,
  }) fails :with_and_without_ground
}
