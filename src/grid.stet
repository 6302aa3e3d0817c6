// A rectangle of values. x counts columns from the left and y counts rows from the top, from 0.

pub data Point { x: Int, y: Int }

pub Point is Shown {
  fn text(self) -> Text { "({@x}, {@y})" }
}

pub fn Point.moved(self, right: Int, down: Int) -> Point { Point { x: @x + right, y: @y + down } }

// The distance between two points, along rows and columns.
pub spec fn Point.steps_to(self, other: Point) -> Int {
  max(@x - other.x, other.x - @x) + max(@y - other.y, other.y - @y)
}

// Whether this point comes first in reading order.
pub spec fn Point.is_before(self, other: Point) -> Bool {
  @y < other.y or (@y == other.y and @x < other.x)
}

// How many of a map's cells are of some kind, and the first of them in reading order.
pub data Tally { cells: Int, first: Point }

pub type Grid<T> {
  pub readonly width: Size,
  pub readonly height: Size,
  pub readonly rows: List<List<T>>,
}
  claim @rows.size == @height
  claim every row in @rows { row.size == @width }

pub fn filled_by<T: Copy>(width: Size, height: Size, value_at: fn(Point) -> T) -> Grid<T> {
  claim result.width == width and result.height == height
  claim every point: Point {
    if result.has(point) { identical(result.at(point), value_at(point)) }
  }

  rows = List.filled_by(height, y => List.filled_by(width, x => value_at(Point { x, y })))
  Grid { width, height, rows }
}

// Returns none if there are no rows, or if they aren't all the same length.
pub fn from_rows<T>(take rows: List<List<T>>) -> Grid<T>? {
  width = (try rows.first()).size
  if rows.all(row => row.size == width) { Grid { width, height: rows.size, rows } } else { none }
}

pub fn Grid.has(self, point: Point) -> Bool { 0 <= point.x < @width and 0 <= point.y < @height }

pub fn Grid.at(self, point: Point) -> read T {
  require @has(point)

  @rows[point.y][point.x]
}

pub fn Grid.set(edit self, point: Point, take value: T) {
  require @has(point)

  @rows[point.y][point.x] = value
}

test "x is the column and y is the row" {
  var grid = filled_by(3, 2, point => point.y * 10 + point.x)
  grid.set(Point { x: 0, y: 1 }, 99)
  expect grid.rows == [[0, 1, 2], [99, 11, 12]]
  expect grid.at(Point { x: 2, y: 1 }) == 12
  expect not grid.has(Point { x: 1, y: 2 })
}

expect from_rows<Int>([[1, 2], [3]]) is none
expect from_rows<Int>([]) is none
