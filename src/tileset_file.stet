// Reads a tileset's description, which has lines like these:
//
//     terrains grass water
//     12 ground grass grass water water   # top left, top right, bottom left, bottom right
//     40 ground grass grass grass grass as worn
//     50 decoration reeds on 12
//     60 decoration house
import ./line_ends
import ./mistake { Mistake }
import ./tileset { Corners, Decoration, Refusal, Terrain, Tile, Tileset }

type Line { number: Int, words: List<Str> }

// Leaves out blank lines, and comments, which begin at a word that starts with #.
fn split_lines(text: Str) -> List<Line> {
  var lines = List<Line>()
  for index, line in text.trim_prefix("\u{feff}").lines() {
    var words = line.words().list()
    if words.find_where(word => word.starts_with("#")) is some(comment) { words.truncate(comment) }
    if not words.is_empty() { lines.push(Line { number: index + 1, words }) }
  }

  lines
}

fn Line.mistake(self, message: Str) -> Mistake { Mistake.on_line(@number, message) }

fn Line.tile(self, word: Str) -> Tile {
  word.to_int() else fail @mistake("\"{word}\" isn't a tile number")
}

fn Line.terrain(self, tiles: Tileset, name: Str) -> Terrain {
  tiles.terrain_named(name) else fail @mistake("\"{name}\" isn't one of the terrains")
}

fn Line.terrain_names(self) -> List<Text> {
  if @words is not ["terrains", _, ..] { fail @mistake("expected \"terrains NAME...\" first") }
  var names = List<Text>()
  for name in @words[1..] {
    if names.has(name) { fail @mistake("the terrain \"{name}\" is listed twice") }
    names.push(name)
  }

  names
}

fn Line.corners(self, tiles: Tileset) -> Corners {
  require @words.size >= 6

  Corners {
    top_left: @terrain(tiles, @words[2]),
    top_right: @terrain(tiles, @words[3]),
    bottom_left: @terrain(tiles, @words[4]),
    bottom_right: @terrain(tiles, @words[5]),
  }
}

type Description = ground(Corners, label: Text?) | decoration(Decoration)

fn Line.description(self, tiles: Tileset) -> Description {
  match @words {
    [_, "ground", _, _, _, _] => :ground(@corners(tiles), none)
    [_, "ground", _, _, _, _, "as", label] => :ground(@corners(tiles), label)
    [_, "decoration", name] => :decoration(Decoration { name, ground: none })
    [_, "decoration", name, "on", ground] => :decoration(Decoration { name, ground: @tile(ground) })
    else => fail @mistake(
      "expected \"TILE ground\" and four terrains [as LABEL], or \"TILE decoration NAME [on TILE]\""
    )
  }
}

fn Line.refused(self, tile: Tile, refusal: Refusal) -> Mistake {
  @mistake(match refusal {
    :already_described => "tile {tile} is described twice"
    :not_ground(other) => "tile {other} isn't described as ground"
    :same_as(other) =>
      "tile {tile} is the same as tile {other}, so give its decoration another name"
    :same_label_as(other) => "tile {tile} has the same corners and label as tile {other}"
    :with_and_without_ground => "a decoration can't both fill its cell and be on a ground tile"
  })
}

pub fn parse(text: Str) -> Tileset {
  unified = line_ends.as_line_feeds(text)
  lines = split_lines(unified)
  heading = lines.first() else fail Mistake { message: "the tileset is empty" }
  var tiles = Tileset(heading.terrain_names())

  // Decorations are added last, so that one can name a ground tile further down the file.
  var decorations = List<(Line, Tile, Decoration)>()
  for line in lines[1..] {
    tile = line.tile(line.words[0])
    match line.description(tiles) {
      :ground(corners, label) => tiles.add_ground(tile, corners, label) catch e {
        fail line.refused(tile, e)
      }
      :decoration(decoration) => decorations.push((line, tile, decoration))
    }
  }

  for (line, tile, decoration) in decorations {
    tiles.add_decoration(tile, decoration) catch e { fail line.refused(tile, e) }
  }

  tiles
}
