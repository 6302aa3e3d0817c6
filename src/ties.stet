// Chooses how to break ties, so that few overrides are left.
//
// A cell escapes an override only if it wins all four of its corners, so ties are awarded a whole
// cell at a time. The cell that shuts out the fewest others goes first. That's the greedy method
// for a maximum independent set, and doesn't always find the best answer.
import ./grid { Grid, Point }
import ./tileset { Terrain, Tile, Tileset }
import ./votes { votes_at }

// The terrain that a cell needs at one of its corners.
data Wish { corner: Point, terrain: Terrain }

// The cells whose overrides depend on ties that are still open.
type Contest { wishes: Map<Point, [Wish; 4]> = Map() }

// Returns none unless ties decide whether the cell needs an override.
fn wishes_of(tiles: Tileset, placed: Grid<Tile>, cell: Point) -> [Wish; 4]? {
  tile = placed.at(cell)
  corners = try tiles.corners_of(tile)
  if tiles.choose(corners) != tiles.ground_of(tile) { return none }
  wishes = [
    Wish { corner: cell, terrain: corners.top_left },
    Wish { corner: cell.moved(1, 0), terrain: corners.top_right },
    Wish { corner: cell.moved(0, 1), terrain: corners.bottom_left },
    Wish { corner: cell.moved(1, 1), terrain: corners.bottom_right },
  ]

  var has_tie = false
  for wish in wishes {
    votes = votes_at(tiles, placed, wish.corner)
    if not votes.leads(wish.terrain) { return none }
    if votes.has_leader_besides(wish.terrain) { has_tie = true }
  }

  if has_tie { wishes } else { none }
}

fn Contest.new(tiles: Tileset, placed: Grid<Tile>) -> Contest {
  var contest = Contest {}
  for y in 0..placed.height {
    for x in 0..placed.width {
      cell = Point { x, y }
      if wishes_of(tiles, placed, cell) is some(wishes) { contest.wishes[cell] = wishes }
    }
  }

  contest
}

fn clash(ours: [Wish], theirs: [Wish]) -> Bool {
  ours.any(our => theirs.any(their => our.corner == their.corner and our.terrain != their.terrain))
}

// The neighbors that would lose a corner to this cell.
fn Contest.rivals(self, cell: Point) -> List<Point> {
  ours = @wishes[cell]
  var rivals = List<Point>()
  for down in -1..=1 {
    for right in -1..=1 {
      neighbor = cell.moved(right, down)
      if @wishes.get(neighbor) is some(theirs) and clash(ours, theirs) { rivals.push(neighbor) }
    }
  }

  rivals
}

// Takes a cell out of the contest, and returns the rivals that it had.
fn Contest.withdraw(edit self, cell: Point) -> List<Point> {
  rivals = @rivals(cell)
  _ = @wishes.swap_remove(cell)
  rivals
}

data Turn { cell: Point, rival_count: Int }

fn Contest.turn(self, cell: Point) -> Turn { Turn { cell, rival_count: @rivals(cell).size } }

fn goes_before(a: Turn, b: Turn) -> Bool {
  (a.rival_count, a.cell.y, a.cell.x) < (b.rival_count, b.cell.y, b.cell.x)
}

// The terrain to prefer at each corner where a tie matters.
pub fn preferences(tiles: Tileset, placed: Grid<Tile>) -> Map<Point, Terrain> {
  var contest = Contest(tiles, placed), preferred = Map<Point, Terrain>()
  var queue = Heap.of(contest.wishes.map((cell, _) => contest.turn(cell)), goes_before)
  while queue.pop(goes_before) is some(turn) {
    // A cell is queued again whenever it loses a rival, so it may have been dealt with already.
    wishes = contest.wishes.get(turn.cell) else continue
    for wish in wishes { preferred[wish.corner] = wish.terrain }
    for loser in contest.withdraw(turn.cell) {
      for relieved in contest.withdraw(loser) { queue.push(contest.turn(relieved), goes_before) }
    }
  }

  preferred
}
