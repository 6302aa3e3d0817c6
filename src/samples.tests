// A tileset, maps and helpers that several modules' tests share.
import ./grid { Grid }
import ./mistake { Mistake }
import ./placed_file
import ./tileset { Tile, Tileset }
import ./tileset_file

// Tiles 0 to 15 have a bit for each corner that's water: 1 and 2 on top, and 4 and 8 below. Tiles
// 21 to 35 are 20 more than the same bits for cliff.
pub const summer_text: Str = embed "../example/summer.tiles"
pub const lake_text: Str = embed "../example/lake.csv"

pub fn summer() -> Tileset { tileset_file.parse(summer_text) }

// Reads a map whose rows are separated by slashes.
pub fn map_of(rows: Str) -> Grid<Tile> { placed_file.parse(rows.replace("/", "\n")) }

// Why a reader refuses some text, if it does.
pub fn complaint<T: Owned>(parse: fn(Str) -> T fails Mistake, text: Str) -> Text? {
  _ = parse(text) catch e { return e.message }
  none
}

// Every kind of tile, and few enough of them that neighbors often agree or tie.
const palette: [Tile; 16] = [0, 15, 35, 12, 3, 10, 8, 9, 25, 40, 50, 52, 53, 60, -1, 99]

type Side = Int where 1 <= it <= 5
type Pick = Int where 0 <= it < 16

pub data SmallMap { width: Side, height: Side, picks: [Pick; 25] }

pub fn SmallMap.placed(self) -> Grid<Tile> {
  grid.filled_by(@width, @height, cell => palette[@picks[cell.y * 5 + cell.x]])
}
