import ./samples { SmallMap, map_of, summer }

fn overrides_of(rows: Str) -> List<Text> {
  convert(summer(), map_of(rows)).overrides
    .map((cell, kept) => { "{cell.x},{cell.y} {kept.tile} {kept.reason.name}" })
}

test "a map that the editor could have drawn needs no overrides" {
  expect overrides_of("8,4,50/2,1,60").is_empty()
}

test "each override says why it's there" {
  expect overrides_of("40,-1,99") == ["0,0 40 variant", "1,0 -1 empty", "2,0 99 undescribed"]
  expect overrides_of("0,0,0/0,15,0/0,0,0") == ["1,1 15 outvoted"]
}

test "a decoration is lifted even from a cell that needs an override" {
  expect overrides_of("53") == ["0,0 40 variant"]
  expect convert(summer(), map_of("53,0,60")).decorations == Map<Point, Text>.of_pairs([
    (Point { x: 0, y: 0 }, "flowers"),
    (Point { x: 2, y: 0 }, "house"),
  ])
}

test "a converted map redraws as the original, and needs each of its overrides" (sample: SmallMap) {
  tiles = summer()
  placed = sample.placed()
  painted = convert(tiles, placed)
  expect painted.redraw(tiles) == placed

  bare = PaintedMap { ..painted, overrides: Map() }
  for cell, _ in painted.overrides { expect bare.tile_at(tiles, cell) != placed.at(cell) }
}
