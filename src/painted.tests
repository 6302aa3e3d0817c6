import ./samples { summer }

const left = Point { x: 0, y: 0 }
const right = Point { x: 1, y: 0 }

fn painted_with(take rows: List<List<Terrain>>) -> PaintedMap {
  PaintedMap { terrain: grid.from_rows(rows) else panic("the rows aren't a rectangle") }
}

test "terrain is drawn first, then overrides, and then decorations" {
  var painted = painted_with([[0, 0, 1], [0, 0, 0]])
  expect painted.redraw(summer()).rows == [[0, 2]]

  painted.decorations[left] = "flowers"
  expect painted.redraw(summer()).rows == [[50, 2]]

  painted.overrides[left] = Override { tile: 40, reason: :variant }
  painted.overrides[right] = Override { tile: 99, reason: :undescribed }
  expect painted.redraw(summer()).rows == [[53, 99]]
}

test "corners that no tile has can only be drawn if they're covered" {
  var painted = painted_with([[0, 0, 1], [0, 0, 2]])
  expect painted.redraw(summer()) fails NoTile { cell: Point { x: 1, y: 0 } }

  painted.decorations[right] = "house"
  expect painted.redraw(summer()).rows == [[0, 60]]
}

test "a decoration with no tile for its ground isn't silently dropped" {
  var painted = painted_with([[1, 1], [1, 1]])
  painted.decorations[left] = "flowers"
  expect painted.redraw(summer()) fails NoTile { .. }
}
