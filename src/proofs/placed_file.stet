// Why a map's plain CSV splits back into its rows and tiles.
part of placed_file

spec fn fields_of(line: [u8]) -> List<List<u8>> {
  trimmed = line.trim()
  (trimmed.strip_suffix(",") else trimmed).parts(',')
}

spec fn has_fields(line: [u8], row: [Tile]) -> Bool {
  fields = fields_of(line)
  fields.size == row.size and every x, tile in row { parsed_int(fields[x].trim()) == tile }
}

spec fn starts_with_number(line: [u8]) -> Bool { line.size > 0 and line[0] is '-' | '0'..='9' }

spec fn has_rows(lines: [[u8]], placed: Grid<Tile>) -> Bool {
  lines.size == placed.height
    and every y, row in placed.rows { starts_with_number(lines[y]) and has_fields(lines[y], row) }
}

proof fn row_text_is_plain(row: [Tile]) {
  spec text = row_text(row)

  require row.size > 0

  claim starts_with_number(text) and text[text.size - 1] != ','
  claim every byte in text { byte is '-' | '0'..='9' | ',' }
  claim text.parts(',') == row.map(tile => signed_decimal(tile))

  decreases row.size

  if row.size > 1 { row_text_is_plain(row[..row.size - 1]) }
}

proof fn row_text_has_fields(row: [Tile]) {
  require row.size > 0
  claim starts_with_number(row_text(row)) and has_fields(row_text(row), row)

  row_text_is_plain(row)
  prove every tile in row { parsed_int(signed_decimal(tile).trim()) == tile }
}

proof fn plain_csv_has_lines(rows: [List<Tile>]) {
  require every row in rows { row.size > 0 }
  claim plain_csv(rows).line_list() == rows.map(row => row_text(row))
  claim rows.is_empty() or starts_with_number(plain_csv(rows))
  claim not plain_csv(rows).has('\r')
  decreases rows.size

  if rows.first() is some(first) {
    row_text_is_plain(first)
    plain_csv_has_lines(rows[1..])
    prove plain_csv(rows) == row_text(first) + ['\n'] + plain_csv(rows[1..])
  }
}

proof fn plain_csv_has_rows(text: [u8], placed: Grid<Tile>) {
  require placed.width > 0, placed.height > 0, text == plain_csv(placed.rows)
  claim starts_with_number(text) and has_rows(text.line_list(), placed)
  claim not text.has('\r')

  plain_csv_has_lines(placed.rows)
  prove every row in placed.rows {
    starts_with_number(row_text(row)) and has_fields(row_text(row), row)
  } by {
    row_text_has_fields(row)
  }
}
