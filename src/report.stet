// Describes a converted map for the person who has to tidy it up.
import ./grid { Point }
import ./painted { PaintedMap, Reason }
import ./tileset { Corners, Tileset }

pub fn summary(painted: PaintedMap) -> Text {
  counts = Reason.all.filter_map(reason => {
    count = painted.overrides.count((_, kept) => kept.reason == reason)
    if count > 0 { some("{count} {reason.name}") } else { none }
  })

  decorations = painted.decorations.size.with_noun("decoration", "decorations")
  overrides = painted.overrides.size.with_noun("override", "overrides")
  breakdown = if counts.is_empty() { "" } else { " ({counts.join(", ")})" }
  "{painted.width()} by {painted.height()}, {decorations}, {overrides}{breakdown}"
}

// Says which tile an artist would have to add for a cell to be drawn.
pub fn missing_tile(tiles: Tileset, painted: PaintedMap, cell: Point) -> Text {
  if painted.ground_at(tiles, cell) is some(ground)
      and painted.decorations.get(cell) is some(name) {
    return "cell {cell} needs a tile for \"decoration {name} on {ground}\""
  }

  Corners { top_left, top_right, bottom_left, bottom_right } = painted.corners_at(cell)
  names = [top_left, top_right, bottom_left, bottom_right].map(terrain => tiles.terrains[terrain])
  "cell {cell} needs a tile for \"ground {names.join(" ")}\""
}
