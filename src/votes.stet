// Each tile votes for the terrain that it shows at a corner.
//
// A corner has the same coordinates as the cell that's below it and to its right.
import ./grid { Grid, Point }
import ./tileset { Corners, Terrain, Tile, Tileset }

// The votes of the four cells around a corner. A cell has none if it's off the map, or if its
// tile has no corners.
pub data Votes { cast: [Terrain?; 4] }

fn corners_shown(tiles: Tileset, placed: Grid<Tile>, cell: Point) -> Corners? {
  if placed.has(cell) { tiles.corners_of(placed.at(cell)) } else { none }
}

pub fn votes_at(tiles: Tileset, placed: Grid<Tile>, corner: Point) -> Votes {
  Votes {
    cast: [
      corners_shown(tiles, placed, corner.moved(-1, -1))?.bottom_right,
      corners_shown(tiles, placed, corner.moved(0, -1))?.bottom_left,
      corners_shown(tiles, placed, corner.moved(-1, 0))?.top_right,
      corners_shown(tiles, placed, corner)?.top_left,
    ],
  }
}

pub fn Votes.count(self, terrain: Terrain) -> Int { @cast.count(vote => vote == terrain) }

// Whether no other terrain has more votes. In a tie, several terrains lead.
pub fn Votes.leads(self, terrain: Terrain) -> Bool {
  @cast.all(vote => vote is not some(other) or @count(other) <= @count(terrain))
}

pub fn Votes.has_leader_besides(self, terrain: Terrain) -> Bool {
  @cast.any(vote => vote is some(other) and other != terrain and @leads(other))
}

pub spec fn Votes.all_agree_on(self, terrain: Terrain) -> Bool {
  (any vote in @cast { vote == terrain })
    and every vote in @cast { vote is none or vote == terrain }
}

// The terrain with the most votes. A tie goes to `preferred` if that's among the leaders, and
// otherwise to the leader that the tileset lists first.
pub fn Votes.winner(self, preferred: Terrain? = none) -> Terrain? {
  claim (result is none) == every vote in @cast { vote is none }
  claim if result is some(terrain) {
    every other: Terrain { @count(other) <= @count(terrain) }
  }

  leaders = @cast.filter_map(vote => vote).filter(terrain => @leads(terrain))
  if preferred is some(terrain) and leaders.has(terrain) { terrain } else { leaders.min() }
}

expect Votes { cast: [0, 1, 2, 1] }.winner() == 1
expect Votes { cast: [2, 1, 2, 1] }.winner() == 1
expect Votes { cast: [none, none, 2, none] }.winner() == 2
expect Votes { cast: [none, none, none, none] }.winner() is none
expect Votes { cast: [2, 1, 2, 1] }.winner(preferred: 2) == 2
expect Votes { cast: [1, 1, 2, 1] }.winner(preferred: 2) == 1
