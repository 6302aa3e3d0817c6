// What each tile shows, and the editor's rules for choosing a tile.
import ./promises

// A tile's number, as the old maps give it.
pub type Tile = Int

// A position in a tileset's list of terrains.
pub type Terrain = Size

pub data Corners {
  top_left: Terrain,
  top_right: Terrain,
  bottom_left: Terrain,
  bottom_right: Terrain,
}

pub fn Corners.list(self) -> [Terrain; 4] { [@top_left, @top_right, @bottom_left, @bottom_right] }

pub spec fn Corners.are_below(self, limit: Int) -> Bool {
  @top_left < limit and @top_right < limit and @bottom_left < limit and @bottom_right < limit
}

// The terrains' names, in the order of `Corners.list`. These mean the same in every tileset.
pub type CornerNames = [Text; 4]

// What a ground tile shows, in terms by which another season's tileset can find it.
pub data Look { corners: CornerNames, label: Text? }

// What a decoration's tile shows. It has no `ground` if it fills its cell, as a house does.
pub data Decoration { name: Text, ground: Tile? }

// The tiles that draw one decoration: the same everywhere, or one for each ground tile.
type Artwork = fills_cell(Tile) | by_ground(Map<Tile, Tile>)

pub type Tileset {
  pub readonly terrains: List<Text>,
  pub readonly grounds: Map<Tile, Corners> = Map(),
  pub readonly labels: Map<Tile, Text> = Map(),
  pub readonly decorations: Map<Tile, Decoration> = Map(),
  first_with_corners: Map<Corners, Tile> = Map(),
  by_label: Map<(Corners, Text), Tile> = Map(),
  artwork: Map<Text, Artwork> = Map(),
}
  // Every terrain that a map can get has a name of its own, by which it's saved.
  claim not @terrains.is_empty() and are_distinct(@terrains)
  claim every _, corners in @grounds { corners.are_below(@terrains.size) }
  // A decoration that's lifted off its tile leaves bare ground, and can be put back.
  claim every tile, decoration in @decorations {
    not @grounds.has(tile) and is_drawn_as(@artwork, decoration, tile)
  }
  claim every _, decoration in @decorations {
    if decoration.ground is some(ground) { @grounds.has(ground) }
  }
  // A decoration is only drawn by its own tiles, and by a different one on each ground.
  claim every name, art in @artwork {
    match art {
      :fills_cell(tile) => @decorations.get(tile) == Decoration { name, ground: none }
      :by_ground(tiles) => every ground, tile in tiles {
        @decorations.get(tile) == Decoration { name, ground }
      }
    }
  }
  // The index has the first tile for each set of corners that any ground tile has.
  claim every corners: Corners {
    @first_with_corners.get(corners) == first_listed(@grounds, corners)
  }
  claim every _, corners in @grounds { @first_with_corners.has(corners) }
  claim every corners, tile in @first_with_corners { @grounds.get(tile) == corners }
  // Only ground has a label, and no two tiles have the same corners and label.
  claim every tile, label in @labels {
    @grounds.get(tile) is some(corners) and @by_label.get((corners, label)) == tile
  }
  claim every key, tile in @by_label { @grounds.get(tile) == key.0 and @labels.get(tile) == key.1 }

pub spec fn are_distinct(names: [Text]) -> Bool {
  every j in 0..names.size {
    every i in 0..j { names[i] != names[j] }
  }
}

// The editor's rule: of the ground tiles that have these corners, the one that's listed first.
pub spec fn first_listed(grounds: Map<Tile, Corners>, corners: Corners) -> Tile? {
  grounds.entry_list().first_where(entry => entry.value == corners)?.key
}

// The corners that the description gives a tile: its own if it's ground, and otherwise those of the
// ground that it's drawn on. Claims use this, so it mustn't call `corners_of` or `ground_of`.
pub spec fn Tileset.described_corners(self, tile: Tile) -> Corners? {
  if @grounds.get(tile) is some(own) { return own }
  decoration = try @decorations.get(tile)
  @grounds.get(try decoration.ground)
}

// Whether a tile is ground with these corners, by name.
pub spec fn Tileset.has_corners(self, tile: Tile, names: CornerNames) -> Bool {
  @grounds.get(tile) is some(corners) and @names_of(corners) == names
}

// The label that the description gives a tile, or the ground that it's drawn on.
pub spec fn Tileset.described_label(self, tile: Tile) -> Text? {
  decoration = @decorations.get(tile) else return @labels.get(tile)
  @labels.get(try decoration.ground)
}

// Whether a tile is described as this decoration, either on this ground or filling its cell.
spec fn Tileset.shows(self, tile: Tile, name: Str, ground: Tile?) -> Bool {
  @decorations.get(tile) is some(shown)
    and shown.name == name
    and (shown.ground is none or shown.ground == ground)
}

spec fn is_drawn_as(artwork: Map<Text, Artwork>, decoration: Decoration, tile: Tile) -> Bool {
  match artwork.get(decoration.name) {
    some(:fills_cell(only)) => decoration.ground is none and only == tile
    some(:by_ground(tiles)) => decoration.ground is some(ground) and tiles.get(ground) == tile
    none => false
  }
}

pub type Refusal =
  | already_described
  | not_ground(Tile)
  | same_as(Tile)
  | same_label_as(Tile)
  | with_and_without_ground

pub fn Tileset.new(take terrains: List<Text>) -> Tileset {
  proved require not terrains.is_empty() and are_distinct(terrains)

  Tileset { terrains }
}

// Those of these terrains that this tileset doesn't list.
pub fn Tileset.unlisted_among(self, names: [Text]) -> List<Text> {
  claim every name: Text {
    result.has(name) == (names.has(name) and not @terrains.has(name))
  }

  claim if names == @terrains { result.is_empty() }

  listed = Set.of(@terrains)
  names.filter(name => not listed.has(name))
}

pub fn Tileset.terrain_named(self, name: Str) -> Terrain? { @terrains.find(name) }

pub fn Tileset.names_of(self, corners: Corners) -> CornerNames {
  [
    @terrains[corners.top_left],
    @terrains[corners.top_right],
    @terrains[corners.bottom_left],
    @terrains[corners.bottom_right],
  ]
}

// Returns none if this tileset lacks one of the terrains.
pub fn Tileset.corners_named(self, names: CornerNames) -> Corners? {
  claim if result is some(found) {
    found.are_below(@terrains.size) and @names_of(found) == names
  }

  claim every corners: Corners {
    if corners.are_below(@terrains.size) and @names_of(corners) == names { result == corners }
  }

  Corners {
    top_left: try @terrain_named(names[0]),
    top_right: try @terrain_named(names[1]),
    bottom_left: try @terrain_named(names[2]),
    bottom_right: try @terrain_named(names[3]),
  }
}

pub fn Tileset.describes(self, tile: Tile) -> Bool { @grounds.has(tile) or @decorations.has(tile) }

pub fn Tileset.add_ground(edit self, tile: Tile, corners: Corners, label: Str? = none) {
  proved require corners.are_below(@terrains.size)
  claim fails
    == ((old self).describes(tile)
      or (label is some(word) and (old self).labelled(corners, word) is not none))

  claim if succeeds { @labels.get(tile) == label }
  claim if succeeds {
    @grounds.entry_list() == (old @grounds).entry_list() + [MapEntry { key: tile, value: corners }]
  }

  if @describes(tile) { fail Refusal.already_described }
  if label is some(word) {
    if @labelled(corners, word) is some(other) { fail Refusal.same_label_as(other) }
    @labels[tile] = word
    @by_label[(corners, word)] = tile
  }

  @grounds[tile] = corners
  if not @first_with_corners.has(corners) { @first_with_corners[corners] = tile }
}

// Refuses a tile that, once it was lifted, couldn't be told from another.
pub fn Tileset.add_decoration(edit self, tile: Tile, decoration: Decoration) {
  if @describes(tile) { fail Refusal.already_described }
  if decoration.ground is some(ground) {
    if not @grounds.has(ground) { fail Refusal.not_ground(ground) }
    match edit @artwork.get_or_insert(decoration.name, :by_ground(Map())) {
      :fills_cell(_) => fail Refusal.with_and_without_ground
      :by_ground(tiles) => {
        if tiles.get(ground) is some(other) { fail Refusal.same_as(other) }
        tiles[ground] = tile
      }
    }
  } else {
    match @artwork.get(decoration.name) {
      some(:fills_cell(other)) => fail Refusal.same_as(other)
      some(:by_ground(_)) => fail Refusal.with_and_without_ground
      none => @artwork[decoration.name] = :fills_cell(tile)
    }
  }

  @decorations[tile] = decoration
}

// What's left of a tile once any decoration is lifted off. Returns none if nothing is left.
pub fn Tileset.ground_of(self, tile: Tile) -> Tile? {
  if @decorations.get(tile) is some(decoration) { decoration.ground } else { tile }
}

// Returns none for a tile that isn't described, or whose decoration fills the cell.
pub fn Tileset.corners_of(self, tile: Tile) -> Corners? {
  claim result == @described_corners(tile)

  @grounds.get(try @ground_of(tile))
}

// The editor's automatic choice, which is the first ground tile that has these corners.
pub fn Tileset.choose(self, corners: Corners) -> Tile? {
  claim result == first_listed(@grounds, corners)
  claim if result is some(tile) { @grounds.get(tile) == corners }
  claim if result is none {
    every _, own in @grounds { own != corners }
  }

  @first_with_corners.get(corners)
}

// The ground tile that has these corners and this label, if there is one.
pub fn Tileset.labelled(self, corners: Corners, label: Str) -> Tile? {
  claim every tile: Tile {
    (result == tile) == (@grounds.get(tile) == corners and @labels.get(tile) == label)
  }

  @by_label.get((corners, label))
}

// Whether this decoration has one tile, which fills its cell.
pub fn Tileset.fills_cell(self, name: Str) -> Bool { @artwork.get(name) is some(:fills_cell(_)) }

// The tile that shows a decoration over this ground, if there is one.
pub fn Tileset.decorate(self, ground: Tile?, name: Str) -> Tile? {
  claim every tile: Tile { (result == tile) == @shows(tile, name, ground) }

  match try @artwork.get(name) {
    :fills_cell(tile) => tile
    :by_ground(tiles) => tiles.get(try ground)
  }
}

// The tile that has this one's corners and decoration, on ground with this label, if there is one.
pub fn Tileset.in_style(self, tile: Tile, label: Str) -> Tile? {
  claim every other: Tile {
    (result == other) == promises.is_styled_form(self, tile, label, other)
  }

  ground = try @labelled(try @corners_of(tile), label)
  if @decorations.get(tile) is some(shown) { @decorate(ground, shown.name) } else { ground }
}
