import ./samples { SmallMap, map_of, summer }

// Draws the terrain at each corner, with a slash between rows.
fn inferred(rows: Str) -> Text {
  symbols = [".", "~", "^"]
  corners = infer_terrain(summer(), map_of(rows))
  corners.rows.map(row => row.map(terrain => symbols[terrain]).join("")).join("/")
}

test "tiles that agree give their terrain" {
  expect inferred("2") == ".~/.."
  expect inferred("8,4/2,1") == ".../.~./..."
}

test "the ground under a decoration votes" { expect inferred("52") == "~~/~~" }

test "a stray tile is outvoted" {
  expect inferred("15,15,15/15,0,15/15,15,15") == "~~~~/~~~~/~~~~/~~~~"
}

test "a corner with no votes gets the nearest terrain" {
  expect inferred("15,60,60,-1,99,60,35") == "~~~~^^^^/~~~~^^^^"
  expect inferred("60,-1") == ".../..."
}

test "terrain spreads up and down, and from any side" {
  expect inferred("15/60/60/60/35") == "~~/~~/~~/^^/^^/^^"
  expect inferred(each("15,60/60,60", "60,15/60,60", "60,60/15,60", "60,60/60,15")) == "~~~/~~~/~~~"
}

test "the nearest terrain is found along rows and columns, and not diagonally" {
  // From the top left corner, the cliff is three across, and the water is two across and two down.
  expect inferred("60,60,60,35/60,60,60,60/60,60,15,60").starts_with("^")
}

test "every corner gets a terrain with the most votes" (sample: SmallMap) {
  tiles = summer()
  placed = sample.placed()
  var ballots = Map<Point, List<Terrain>>()
  for y, row in placed.rows {
    for x, tile in row {
      shown = tiles.corners_of(tile) else continue
      ballots.get_or_insert(Point { x, y }, []).push(shown.top_left)
      ballots.get_or_insert(Point { x: x + 1, y }, []).push(shown.top_right)
      ballots.get_or_insert(Point { x, y: y + 1 }, []).push(shown.bottom_left)
      ballots.get_or_insert(Point { x: x + 1, y: y + 1 }, []).push(shown.bottom_right)
    }
  }

  corners = infer_terrain(tiles, placed)
  for corner, cast in ballots {
    counts = [0, 1, 2].map(terrain => cast.count(vote => vote == terrain))
    expect counts[corners.at(corner)] == counts.max()
  }
}
