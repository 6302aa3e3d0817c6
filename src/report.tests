import ./convert { convert }
import ./samples { map_of, summer }

test "large counts are all written the same way" {
  painted = convert(summer(), map_of("-1,".repeat(1200) + "53,".repeat(1000)))
  expect summary(painted)
    == "2200 by 1, 1,000 decorations, 2,200 overrides (1,000 variant, 1,200 empty)"
}
