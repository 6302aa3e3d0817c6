import ./samples { complaint }
import ./worlds { Recipe, random_gaps, untidy }

fn uneven_at(line: Int) -> Text {
  "line {line}: the rows aren't evenly spaced, and a file holds one layer"
}

test "allows spaces, blank lines, a comma after a row and Windows line ends" {
  expect parse("\u{feff}1, 2,\r\n\r\n-1 ,3221225473\r\n").rows == [[1, 2], [-1, 3221225473]]
}

test "a carriage return by itself ends a row" {
  expect parse(each("0,1,\r2,3,\r", "0,1\r2,3\r")).rows == [[0, 1], [2, 3]]
}

test "a mistake is reported with its line" {
  expect parse(" \n") fails Mistake { message: "the map is empty" }
  expect parse("1,2\n\n3") fails Mistake {
    message: "line 3: this row is 1 wide, but the first is 2",
  }

  expect parse(each("1,,2", "1,x", "1,2.5", "1,99999999999999999999")) fails Mistake {
    message: "line 1: field 2 isn't a tile number",
  }
}

type Side = Int where 1 <= it <= 4

test "a map reads back as it was written" (width: Side, height: Side, tiles: [Tile; 16]) {
  placed = grid.filled_by(width, height, cell => tiles[cell.y * 4 + cell.x])
  expect parse(write(placed)) == placed
}

type Percent = Int where 0 <= it <= 100

// The first `even_part` of the rows are evenly spaced, and the rest only by chance.
fn gaps_for(height: Size, even_part: Percent, seed: u64) -> List<Int> {
  var gaps = random_gaps(height, seed)
  for y in 1..height * even_part / 100 { gaps[y] = gaps[1] }
  gaps
}

test "an evenly spaced map is read as its rows, however it's laid out" (recipe: Recipe, seed: u64) {
  world = recipe.world()
  gaps = gaps_for(recipe.height, 100, seed)
  expect parse(untidy(world.csv(), ",", ",", gaps, seed)).rows == world.rows
}

test "a map is refused at its first uneven row" (recipe: Recipe, even_part: Percent, seed: u64) {
  world = recipe.world()
  gaps = gaps_for(recipe.height, even_part, seed)
  text = untidy(world.csv(), ",", ",", gaps, seed)
  for y in 1..recipe.height {
    if gaps[y] != gaps[1] {
      expect complaint(parse, text) == uneven_at(gaps[..y + 1].sum() + y + 1)
      return
    }
  }

  expect parse(text).rows == world.rows
}

test "a second layer is reported as one, whatever is in it" {
  expect complaint(parse, "0,0\n0,0\n \u{a0}\n" + each("1,1", "1", "trees")) == uneven_at(4)
}

test "a first layer of one row is noticed if the second has more" {
  expect complaint(parse, "0\n\n1\n1\n") == uneven_at(4)
  expect parse("0\n\n1\n").rows == [[0], [1]]
}
