import ./convert { convert }
import ./missing { survey }
import ./samples { map_of, summer }
import ./tileset_file

test "large counts are all written the same way" {
  painted = convert(summer(), map_of("-1,".repeat(1200) + "53,".repeat(1000)))
  expect summary(painted)
    == "2200 by 1, 1,000 decorations, 2,200 overrides (1,000 variant, 1,200 empty)"
}

test "large counts in a reskin's report have commas too" {
  bare = tileset_file.parse("terrains grass")
  shortfall =
    survey(bare, convert(summer(), map_of("-1,".repeat(1000) + "0,".repeat(1200))), plain: false)
  var list = MissingList()
  list.add("a\nb", shortfall)
  expect not_drawn(shortfall, "a\nb")
    == "1,200 cells can't be drawn, and a\u{fffd}b is left as it was"
  expect missing_list(list)
    == "ground grass grass grass grass: 1,200 cells in 1 map, first at (1000, 0) in a\u{fffd}b\n"
  expect saved_as("a\nb", 1200, Tally { cells: 3400, first: Point { x: 1000, y: 0 } })
    == "saved as a\u{fffd}b, 1,200 drawn plain, 3,400 unchecked, first at (1000, 0)"
}
