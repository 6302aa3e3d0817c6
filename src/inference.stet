// Works out the terrain at each corner of a hand-tiled map.
part proofs/inference

import ./grid { Grid, Point }
import ./promises
import ./ties
import ./tileset { Terrain, Tile, Tileset }
import ./votes { votes_at }

const first_terrain: Terrain = 0

spec fn only_gaps_differ(before: Grid<Terrain?>, after: Grid<Terrain?>) -> Bool {
  after.width == before.width and after.height == before.height and every corner: Point {
    if before.has(corner) and before.at(corner) is some(known) { after.at(corner) == known }
  }
}

fn known_corners(corners: Grid<Terrain?>) -> Deque<Point> {
  claim every corner: Point { result.items().has(corner) == is_known(corners, corner) }

  var known = Deque<Point>()
  for y, row in corners.rows {
    for x, terrain in row {
      invariant every corner: Point {
        known.items().has(corner) == (is_known(corners, corner) and (corner.y, corner.x) < (y, x))
      }

      if terrain is not none { known.push_back(Point { x, y }) }
    }
  }

  known
}

// Gives each gap the terrain of the nearest corner that has one, so that a castle on a cliff has
// cliff beneath it. If no corner has one, they all get the first terrain.
fn fill_gaps(take corners: Grid<Terrain?>) -> Grid<Terrain> {
  claim result.width == old corners.width and result.height == old corners.height
  claim every corner: Point {
    if result.has(corner) and (old corners).at(corner) is some(known) { result.at(corner) == known }
  }

  claim every corner: Point, known: Point {
    if result.has(corner) and is_known(old corners, known) {
      any source: Point {
        is_nearest_known(old corners, corner, source)
          and (old corners).at(source) == result.at(corner)
      }
    }
  }

  claim if every known: Point { not is_known(old corners, known) } {
    every corner: Point {
      if result.has(corner) { result.at(corner) == 0 }
    }
  }

  spec var sources = SpecMap<Point, Point>()
  var frontier = known_corners(corners)
  loop {
    invariant only_gaps_differ(old corners, corners)

    // What's filled so far is right, and no gap can be reached except through the frontier.
    invariant is_filled_from_nearest(old corners, corners, sources)
      and surrounds_gaps(corners, frontier.items(), none)
    invariant every waiting in frontier.items() { is_known(corners, waiting) }
    invariant is_shallowest_first(sources, frontier.items())

    proof gaps_are_beyond_frontier(corners, frontier.items())
    corner = frontier.pop_front() else break
    spec level = depth(sources, corner)
    neighbors = [corner.moved(0, -1), corner.moved(-1, 0), corner.moved(1, 0), corner.moved(0, 1)]
    for index, next in neighbors {
      invariant is_filled_from_nearest(old corners, corners, sources)
      invariant surrounds_gaps(corners, frontier.items(), corner)
      invariant every waiting in frontier.items() {
        is_known(corners, waiting) and level <= depth(sources, waiting) <= level + 1
      }

      invariant is_shallowest_first(sources, frontier.items())
      invariant is_known(corners, corner) and depth(sources, corner) == level
      invariant every gap: Point, known: Point {
        if is_gap(corners, gap) and is_known(old corners, known) { gap.steps_to(known) > level }
      }

      invariant every done in 0..index { not is_gap(corners, neighbors[done]) }

      if corners.has(next) and corners.at(next) is none {
        corners.set(next, corners.at(corner))
        frontier.push_back(next)
        spec sources = sources.with_entry(next, source_of(sources, corner))
      }
    }
  }

  grid.filled_by(corners.width, corners.height, corner => corners.at(corner) else first_terrain)
}

pub fn infer_terrain(tiles: Tileset, placed: Grid<Tile>) -> Grid<Terrain> {
  claim result.width == placed.width + 1 and result.height == placed.height + 1
  claim promises.follows_majority(tiles, placed, result)
  claim promises.keeps_agreed_corners(tiles, placed, result)
  claim promises.fills_from_nearest(tiles, placed, result)
  claim promises.has_only_listed_terrains(tiles, result)

  preferred = ties.preferences(tiles, placed)
  winners = grid.filled_by(placed.width + 1, placed.height + 1, corner => {
    votes_at(tiles, placed, corner).winner(preferred.get(corner))
  })

  prove every corner: Point {
    is_known(winners, corner) == promises.has_votes(tiles, placed, corner)
  }

  prove every corner: Point {
    if winners.has(corner) and winners.at(corner) is some(terrain) { terrain < tiles.terrains.size }
  }

  fill_gaps(winners)
}
