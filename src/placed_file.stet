// Reads and writes a hand-tiled map, which is a CSV file with a tile number for each cell.
import ./grid { Grid }
import ./mistake { Mistake }
import ./tileset { Tile }

// A row may end with a comma, as it does in the CSV inside a Tiled map.
fn parse_row(line_number: Int, line: Str) -> List<Tile> {
  var row = List<Tile>()
  for field in line.trim().trim_suffix(",").split(',') {
    tile = field.trim().to_int()
      else fail Mistake.on_line(line_number, "field {row.size + 1} isn't a tile number")

    row.push(tile)
  }

  row
}

pub fn parse(text: Str) -> Grid<Tile> {
  claim if succeeds { result.width > 0 and result.height > 0 }

  var rows = List<List<Tile>>()
  for index, line in text.trim_prefix("\u{feff}").lines() {
    if line.is_blank() { continue }
    row = parse_row(index + 1, line)
    if rows.first() is some(first) and row.size != first.size {
      fail Mistake.on_line(index + 1, "this row is {row.size} wide, but the first is {first.size}")
    }

    rows.push(row)
  }

  grid.from_rows(rows) else fail Mistake { message: "the map is empty" }
}

pub fn write(placed: Grid<Tile>) -> Text {
  var text = ""
  for row in placed.rows {
    for x, tile in row {
      if x > 0 { text.push(',') }
      text.add_int(tile)
    }

    text.push('\n')
  }

  text
}
