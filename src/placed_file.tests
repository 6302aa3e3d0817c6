import ./worlds { Recipe, untidy }

test "allows spaces, blank lines, a comma after a row and Windows line ends" {
  expect parse("\u{feff}1, 2,\r\n\r\n-1 ,3221225473\r\n").rows == [[1, 2], [-1, 3221225473]]
}

test "a carriage return by itself ends a row" {
  expect parse(each("0,1,\r2,3,\r", "0,1\r2,3\r")).rows == [[0, 1], [2, 3]]
}

test "a mistake is reported with its line" {
  expect parse(" \n") fails Mistake { message: "the map is empty" }
  expect parse("1,2\n\n3") fails Mistake {
    message: "line 3: this row is 1 wide, but the first is 2",
  }

  expect parse(each("1,,2", "1,x", "1,2.5", "1,99999999999999999999")) fails Mistake {
    message: "line 1: field 2 isn't a tile number",
  }
}

type Side = Int where 1 <= it <= 4

test "a map reads back as it was written" (width: Side, height: Side, tiles: [Tile; 16]) {
  placed = grid.filled_by(width, height, cell => tiles[cell.y * 4 + cell.x])
  expect parse(write(placed)) == placed
}

test "however a map is laid out, it's read as the rows that it shows" (recipe: Recipe, seed: u64) {
  world = recipe.world()
  expect parse(untidy(world.csv(), ",", ",", seed)).rows == world.rows
}
