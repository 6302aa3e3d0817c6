// Each tile votes for the terrain that it shows at a corner.
//
// A corner has the same coordinates as the cell that's below it and to its right.
import ./grid { Grid, Point }
import ./tileset { Corners, Terrain, Tile, Tileset }

// The votes of the four cells around a corner. A cell has none if it's off the map, or if its
// tile has no corners.
pub data Votes { cast: [Terrain?; 4] }

fn corners_shown(tiles: Tileset, placed: Grid<Tile>, cell: Point) -> Corners? {
  if placed.has(cell) { tiles.corners_of(placed.at(cell)) } else { none }
}

// The terrain that a cell's tile shows at a corner, or none if it doesn't touch that corner.
spec fn shown(tiles: Tileset, placed: Grid<Tile>, x: Int, y: Int, corner: Point) -> Terrain? {
  row = try placed.rows.get(y)
  corners = try tiles.described_corners(try row.get(x))
  match (corner.x - x, corner.y - y) {
    (0, 0) => corners.top_left
    (1, 0) => corners.top_right
    (0, 1) => corners.bottom_left
    (1, 1) => corners.bottom_right
    else => none
  }
}

pub spec fn shown_around(tiles: Tileset, placed: Grid<Tile>, corner: Point) -> [Terrain?; 4] {
  [
    shown(tiles, placed, corner.x - 1, corner.y - 1, corner),
    shown(tiles, placed, corner.x, corner.y - 1, corner),
    shown(tiles, placed, corner.x - 1, corner.y, corner),
    shown(tiles, placed, corner.x, corner.y, corner),
  ]
}

pub fn votes_at(tiles: Tileset, placed: Grid<Tile>, corner: Point) -> Votes {
  claim result.cast == shown_around(tiles, placed, corner)

  Votes {
    cast: [
      corners_shown(tiles, placed, corner.moved(-1, -1))?.bottom_right,
      corners_shown(tiles, placed, corner.moved(0, -1))?.bottom_left,
      corners_shown(tiles, placed, corner.moved(-1, 0))?.top_right,
      corners_shown(tiles, placed, corner)?.top_left,
    ],
  }
}

pub fn Votes.count(self, terrain: Terrain) -> Int { @cast.count(vote => vote == terrain) }

// Whether no other terrain has more votes. In a tie, several terrains lead.
pub fn Votes.leads(self, terrain: Terrain) -> Bool {
  @cast.all(vote => vote is not some(other) or @count(other) <= @count(terrain))
}

pub fn Votes.has_leader_besides(self, terrain: Terrain) -> Bool {
  @cast.any(vote => vote is some(other) and other != terrain and @leads(other))
}

// The terrain with the most votes. A tie goes to `preferred` if that's among the leaders, and
// otherwise to the leader that the tileset lists first.
pub fn Votes.winner(self, preferred: Terrain? = none) -> Terrain? {
  claim (result is none) == every vote in @cast { vote is none }
  claim if result is some(terrain) {
    every other: Terrain { @count(other) <= @count(terrain) }
  }

  claim if result is some(terrain) { @cast.has(terrain) }
  claim if result is some(terrain) and preferred != terrain {
    every earlier in 0..terrain { @count(earlier) < @count(terrain) }
  }

  leaders = @cast.filter_map(vote => vote).filter(terrain => @leads(terrain))
  if preferred is some(terrain) and leaders.has(terrain) { terrain } else { leaders.min() }
}

expect Votes { cast: [0, 1, 2, 1] }.winner() == 1
expect Votes { cast: [2, 1, 2, 1] }.winner() == 1
expect Votes { cast: [none, none, 2, none] }.winner() == 2
expect Votes { cast: [none, none, none, none] }.winner() is none
expect Votes { cast: [2, 1, 2, 1] }.winner(preferred: 2) == 2
expect Votes { cast: [1, 1, 2, 1] }.winner(preferred: 2) == 1
