// Words what the commands report: a converted map's summary and overview, why `redraw` can't draw a
// cell, and `reskin`'s line for each map and list of missing tiles.
import printf
import ./grid { Point, Tally }
import ./missing { MissingList, MissingTile, Shortfall, WantedGround, lack_at, wanted_ground }
import ./painted { Override, PaintedMap, Reason }
import ./tileset { CornerNames, Tile, Tileset }

pub fn summary(painted: PaintedMap) -> Text {
  counts = Reason.all.filter_map(reason => {
    count = painted.overrides.count((_, kept) => kept.reason == reason)
    if count > 0 { some("{count.with_commas()} {reason.name}") } else { none }
  })

  decorations = painted.decorations.size.with_noun("decoration", "decorations")
  overrides = painted.overrides.size.with_noun("override", "overrides")
  breakdown = if counts.is_empty() { "" } else { " ({counts.join(", ")})" }
  "{painted.width()} by {painted.height()}, {decorations}, {overrides}{breakdown}"
}

fn spelled(names: CornerNames) -> Text { printf.replace_control_chars(names.join(" ")) }

fn ground_name(wanted: WantedGround) -> Text {
  match wanted {
    :any_with(corners) => "ground {corners.join(" ")}"
    :labelled(corners, label) => "ground {corners.join(" ")} as {label}"
    :numbered(corners, tile) => "ground {corners.join(" ")} numbered {tile}"
    :number_only(tile) => "ground numbered {tile}"
  }
}

fn tile_name(tile: MissingTile) -> Text {
  match tile {
    :ground(wanted) => ground_name(wanted)
    :decoration(name, ground) => "decoration {name} on {ground}"
    :decoration_on_missing(name, wanted) => "decoration {name} on {ground_name(wanted)}"
  }
}

fn printable_name(tile: MissingTile) -> Text { printf.replace_control_chars(tile_name(tile)) }

// Words that say what an override's number stands for in this tileset, to follow "which".
fn what_number_became(tiles: Tileset, painted: PaintedMap, tile: Tile) -> Text {
  if painted.kept_grounds.get(tile) is some(original) and tiles.grounds.get(tile) is some(corners) {
    return "was \"{spelled(original.corners)}\", but is \"{spelled(tiles.names_of(corners))}\""
  }

  "isn't ground"
}

// Says why `redraw` can't draw a cell.
pub fn explain_gap(tiles: Tileset, painted: PaintedMap, cell: Point, plain: Bool) -> Text {
  proved require painted.is_numbered_for(tiles)

  tile = lack_at(tiles, painted, cell, plain).lowest
  if tile is :ground(_)
      and painted.overrides.get(cell) is some(kept)
      and painted.kept_grounds.get(kept.tile)?.label is none {
    change = what_number_became(tiles, painted, kept.tile)
    return "cell {cell} keeps tile {kept.tile}, which {change} in this tileset"
  }

  // A control character in a decoration's name is left for `Mistake.print` to escape.
  name = if tile is :ground(_) { printable_name(tile) } else { tile_name(tile) }
  "cell {cell} needs a tile for \"{name}\""
}

pub fn saved_as(name: Str, plain_cells: Int, unchecked: Tally?) -> Text {
  var text = "saved as {printf.replace_control_chars(name)}"
  if plain_cells > 0 { text.add(", {plain_cells.with_commas()} drawn plain") }
  if unchecked is some(tally) {
    text.add(", {tally.cells.with_commas()} unchecked, first at {tally.first}")
  }

  text
}

pub fn not_drawn(shortfall: Shortfall, earlier_file: Str?) -> Text {
  text = "{shortfall.cells.with_noun("cell")} can't be drawn"
  name = earlier_file else return text
  "{text}, and {printf.replace_control_chars(name)} is left as it was"
}

// A line for each tile, with the one that most cells lack first.
pub fn missing_list(list: MissingList) -> Text {
  var rows = list.needs.map((tile, need) => (printable_name(tile), need))
  rows.sort_by(row => (-row.1.tally.cells, row.0[..]))
  var text = ""
  for (name, need) in rows {
    counts = "{need.tally.cells.with_noun("cell")} in {need.maps.with_noun("map")}"
    map = printf.replace_control_chars(need.first_map)
    text.add("{name}: {counts}, first at {need.tally.first} in {map}\n")
  }

  text
}

table mark_for(reason: Reason) -> Str {
  :outvoted    => "X"
  :variant     => "v"
  :empty       => "_"
  :undescribed => "?"
}

fn mark_at(painted: PaintedMap, cell: Point) -> Str {
  if painted.overrides.get(cell) is some(kept) { return mark_for(kept.reason) }
  if painted.decorations.has(cell) { return "*" }
  corners = painted.corners_at(cell)
  if corners.list().all(terrain => terrain == corners.top_left) { "." } else { "+" }
}

fn describe_override(tiles: Tileset, painted: PaintedMap, cell: Point, kept: Override) -> Text {
  proved require painted.is_numbered_for(tiles)

  ground = match painted.follow(tiles, kept) {
    some(tile) => "tile {tile}"
    none => "{printable_name(:ground(wanted_ground(tiles, painted, cell, plain: false)))} (missing)"
  }

  instead = match painted.automatic_ground(tiles, cell) {
    some(tile) => "would choose {tile}"
    none => "has no tile for {spelled(painted.corner_names_at(tiles, cell))}"
  }

  "{cell} {kept.reason.name}: keeps {ground}, where the editor {instead}"
}

// A picture of the map with its overrides marked, and then a line for each of them.
pub fn overview(tiles: Tileset, painted: PaintedMap) -> Text {
  proved require painted.is_numbered_for(tiles)

  var text = "{summary(painted)}\n\n"
  for y in 0..painted.height() {
    marks = List.filled_by(painted.width(), x => mark_at(painted, Point { x, y }))
    text.add("{marks.join(" ")}\n")
  }

  reasons = Reason.all.map(reason => "{mark_for(reason)} {reason.name}")
  text.add("\n. plain  + edge  * decoration  {reasons.join("  ")}\n")
  if not painted.overrides.is_empty() { text.add("\n") }
  for cell, kept in painted.overrides {
    text.add("{describe_override(tiles, painted, cell, kept)}\n")
  }

  text
}
