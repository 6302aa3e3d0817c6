// Works out the terrain at each corner of a hand-tiled map.
import ./grid { Grid, Point }
import ./promises
import ./ties
import ./tileset { Terrain, Tile, Tileset }
import ./votes { votes_at }

const first_terrain: Terrain = 0

spec fn only_gaps_differ(before: Grid<Terrain?>, after: Grid<Terrain?>) -> Bool {
  after.width == before.width and after.height == before.height and every corner: Point {
    if before.has(corner) and before.at(corner) is some(known) { after.at(corner) == known }
  }
}

// Gives each gap the terrain of the nearest corner that has one, so that a castle on a cliff has
// cliff beneath it. If no corner has one, they all get the first terrain.
fn fill_gaps(take corners: Grid<Terrain?>) -> Grid<Terrain> {
  claim result.width == old corners.width and result.height == old corners.height
  claim every corner: Point {
    if result.has(corner) and (old corners).at(corner) is some(known) { result.at(corner) == known }
  }

  var frontier = Deque<Point>()
  for y, row in corners.rows {
    for x, terrain in row {
      if terrain is not none { frontier.push_back(Point { x, y }) }
    }
  }

  while frontier.pop_front() is some(corner) {
    invariant only_gaps_differ(old corners, corners)

    for next in [corner.moved(0, -1), corner.moved(-1, 0), corner.moved(1, 0), corner.moved(0, 1)] {
      if corners.has(next) and corners.at(next) is none {
        corners.set(next, corners.at(corner))
        frontier.push_back(next)
      }
    }
  }

  grid.filled_by(corners.width, corners.height, corner => corners.at(corner) else first_terrain)
}

pub fn infer_terrain(tiles: Tileset, placed: Grid<Tile>) -> Grid<Terrain> {
  claim result.width == placed.width + 1 and result.height == placed.height + 1
  claim promises.follows_majority(tiles, placed, result)
  claim promises.keeps_agreed_corners(tiles, placed, result)

  preferred = ties.preferences(tiles, placed)
  winners = grid.filled_by(placed.width + 1, placed.height + 1, corner => {
    votes_at(tiles, placed, corner).winner(preferred.get(corner))
  })

  fill_gaps(winners)
}
