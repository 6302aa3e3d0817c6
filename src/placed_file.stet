// Reads and writes a hand-tiled map, which is a CSV file with a tile number for each cell.
part proofs/placed_file

import ./grid { Grid }
import ./line_ends
import ./mistake { Mistake }
import ./tileset { Tile }

spec fn row_text(row: [Tile]) -> [u8] {
  last = row.last() else return []
  if row.size == 1 {
    signed_decimal(last)
  } else {
    row_text(row[..row.size - 1]) + [','] + signed_decimal(last)
  }
}

// A map in its plainest form, with no spaces or blank lines.
pub spec fn plain_csv(rows: [List<Tile>]) -> [u8] { rows.flat_map(row => row_text(row) + ['\n']) }

// A row may end with a comma, as it does in the CSV inside a Tiled map.
fn parse_row(line_number: Int, line: Str) -> List<Tile> {
  claim if succeeds { result.size > 0 }
  claim every tiles: List<Tile> {
    if has_fields(line, tiles) { succeeds and result == tiles }
  }

  var row = List<Tile>()
  for field in line.trim().trim_suffix(",").split(',') {
    invariant row.size <= fields_of(line).size and _rest.remaining() == fields_of(line)[row.size..]
    invariant every x, tile in row { parsed_int(fields_of(line)[x].trim()) == tile }

    tile = field.trim().to_int()
      else fail Mistake.on_line(line_number, "field {row.size + 1} isn't a tile number")

    row.push(tile)
  }

  row
}

pub fn parse(text: Str) -> Grid<Tile> {
  claim if succeeds { result.width > 0 and result.height > 0 }
  claim every placed: Grid<Tile> {
    if placed.width > 0 and placed.height > 0 and text == plain_csv(placed.rows) {
      succeeds and result == placed
    }
  }

  unified = line_ends.as_line_feeds(text)
  lines = unified.trim_prefix("\u{feff}").lines()
  prove every placed: Grid<Tile> {
    if placed.width > 0 and placed.height > 0 and text == plain_csv(placed.rows) {
      has_rows(lines, placed)
    }
  } by {
    plain_csv_has_rows(text, placed)
  }

  // `gap` counts the blank lines since the last row, and `spacing` those between the first two.
  var rows = List<List<Tile>>(), gap = 0, spacing = 0
  for index, line in lines {
    invariant every row in rows { row.size > 0 }
    invariant every placed: Grid<Tile> {
      if has_rows(lines, placed) { rows == placed.rows[..index] and gap == 0 and spacing == 0 }
    }

    if line.is_blank() {
      gap += 1
      continue
    }

    if rows.size == 1 { spacing = gap }
    if rows.size > 1 and gap != spacing {
      fail Mistake.on_line(index + 1, "the rows aren't evenly spaced, and a file holds one layer")
    }

    gap = 0
    row = parse_row(index + 1, line)
    if rows.first() is some(first) and row.size != first.size {
      fail Mistake.on_line(index + 1, "this row is {row.size} wide, but the first is {first.size}")
    }

    rows.push(row)
  }

  grid.from_rows(rows) else fail Mistake { message: "the map is empty" }
}

pub fn is_csv_map(contents: [u8]) -> Bool {
  text = contents.utf8() else return false
  _ = parse(text) catch _ { return false }
  true
}

pub fn write(placed: Grid<Tile>) -> Text {
  claim result == plain_csv(placed.rows)

  var text = ""
  for y, row in placed.rows {
    for x, tile in row {
      invariant text == plain_csv(placed.rows[..y]) + row_text(row[..x])

      if x > 0 { text.push(',') }
      text.add_int(tile)
    }

    text.push('\n')
  }

  text
}
