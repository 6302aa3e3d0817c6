// Generated tilesets and maps, and a slow model of what they show. This calls none of the program's
// code, so that a slip there can't hide in the model too.
import random { Rng }

type Side = Int where 1 <= it <= 24
type TerrainCount = Int where 1 <= it <= 6
type GroundCount = Int where 0 <= it <= 40
type Percent = Int where 0 <= it <= 100

pub data Recipe {
  seed: u64,
  width: Side,
  height: Side,
  terrains: TerrainCount,
  grounds: GroundCount,
  strays: Percent,  // tiles that ignore their neighbors
  holes: Percent,   // tiles with no corners
}

// `corners` are top left, top right, bottom left and bottom right.
pub data Ground { tile: Int, corners: List<Text>, label: Text? }
pub data Ornament { tile: Int, name: Text, ground: Int? }

pub data World {
  terrains: List<Text>,
  grounds: List<Ground> = [],
  ornaments: List<Ornament> = [],
  rows: List<List<Int>> = [],
}

// Most of these would confuse a careless reader or writer.
const names: List<Text> = [
  "grass",
  "Grass",
  "ground",
  "pré",
  `a\`,
  `"},{`,
  "[:]",
  "7",
  "7#2",
  "\u{1}",
]

// Distinct tile numbers, in no order.
fn shuffled_numbers(edit rng: Rng, count: Size) -> List<Int> {
  var numbers = List.filled_by(count, index => index - 2)
  numbers.extend([Int.min_value(), Int.max_value(), 3221225473, 9007199254740993])
  rng.shuffle(edit numbers)
  numbers
}

fn pick<T: Copy>(edit rng: Rng, items: [T]) -> T { items[rng.below(items.size)] }

// A label that no tile with these corners has yet. About half of the tiles get none.
fn World.free_label(self, edit rng: Rng, corners: [Text]) -> Text? {
  label = pick(edit rng, names)
  is_taken = @grounds.any(ground => ground.corners == corners and ground.label == label)
  if is_taken or rng.chance(0.5) { none } else { label }
}

fn Recipe.tileset(self, edit rng: Rng) -> World {
  var world = World { terrains: rng.sample(names, @terrains) }
  numbers = shuffled_numbers(edit rng, @grounds * 3 + 1)
  for index in 0..@grounds {
    tile = numbers[index * 3]
    corners = List.filled_by(4, _ => pick(edit rng, world.terrains))
    label = world.free_label(edit rng, corners)
    world.grounds.push(Ground { tile, corners, label })
    for offset, name in rng.sample(names, rng.below(3)) {
      world.ornaments.push(Ornament { tile: numbers[index * 3 + 1 + offset], name, ground: tile })
    }
  }

  world.ornaments.push(Ornament { tile: numbers[@grounds * 3], name: "house", ground: none })
  world
}

// Whether a tile's corners match those of the tiles to its left and above it.
fn World.fits(self, own: [Text], left: Int?, above: Int?) -> Bool {
  if @corners_of(left) is some(other) and (other[1] != own[0] or other[3] != own[2]) {
    return false
  }

  @corners_of(above) is not some(other) or (other[2] == own[0] and other[3] == own[1])
}

fn Recipe.next_tile(self, edit rng: Rng, world: World, left: Int?, above: Int?) -> Int {
  if world.grounds.is_empty() or rng.below(100) < @holes {
    return pick(edit rng, [-1, 999, world.ornaments[world.ornaments.size - 1].tile])
  }

  fitting = world.grounds.filter(ground => world.fits(ground.corners, left, above))
  is_stray = fitting.is_empty() or rng.below(100) < @strays
  ground = pick(edit rng, if is_stray { world.grounds } else { fitting }).tile
  decorated = world.ornaments.filter(ornament => ornament.ground == ground)
  if decorated.is_empty() or rng.chance(0.7) { ground } else { pick(edit rng, decorated).tile }
}

pub fn Recipe.world(self) -> World {
  var rng = random.new(@seed)
  var world = @tileset(edit rng)
  for _ in 0..@height {
    var row = List<Int>()
    for x in 0..@width {
      row.push(@next_tile(edit rng, world, row.last(), world.rows.last().map(above => above[x])))
    }

    world.rows.push(row)
  }

  world
}

// Exchanges two numbers, either of which may be unused.
fn World.swap_numbers(edit self, a: Int, b: Int) {
  for edit ground in @grounds { ground.tile = swapped(ground.tile, a, b) }
  for edit ornament in @ornaments {
    ornament.tile = swapped(ornament.tile, a, b)
    ornament.ground = ornament.ground.map(tile => swapped(tile, a, b))
  }
}

fn swapped(tile: Int, a: Int, b: Int) -> Int {
  if tile == a { b } else if tile == b { a } else { tile }
}

// Makes one of the changes that artists make between seasons.
fn World.revise(edit self, edit rng: Rng) {
  at = rng.below(@grounds.size)
  tile = @grounds[at].tile
  match rng.below(8) {
    0 => {
      @grounds[at].corners[rng.below(4)] = pick(edit rng, @terrains)
      @grounds[at].label = none
    }
    1 => @grounds[at].label = @free_label(edit rng, @grounds[at].corners)
    2 => @swap_numbers(tile, pick(edit rng, @grounds).tile)
    3 => @swap_numbers(tile, rng.below(2000))
    4 => rng.shuffle(edit @grounds)
    5 => {
      @grounds.retain(ground => ground.tile != tile)
      @ornaments.retain(ornament => ornament.ground != tile)
    }
    6 => if not @ornaments.is_empty() { _ = @ornaments.remove(rng.below(@ornaments.size)) }
    else => if rng.choice(@ornaments) is some(filling) {
      @ornaments.retain(ornament => ornament.name != filling.name)
      @ornaments.push(Ornament { ..filling, ground: none })
    }
  }
}

// The same world, with the terrains in another order, and none, a few or many of its tiles revised.
pub fn World.next_season(self, seed: u64) -> World {
  var rng = random.new(seed), season = copy self
  rng.shuffle(edit season.terrains)
  for _ in 0..rng.below(pick(edit rng, [4, 40])) {
    if not season.grounds.is_empty() { season.revise(edit rng) }
  }

  season
}

// The same world with only the first few of its terrains, and the tiles that show no others.
pub fn World.with_fewer_terrains(self, seed: u64) -> World {
  var rng = random.new(seed)
  terrains = @terrains[..=rng.below(max(@terrains.size - 1, 1))]
  grounds = @grounds.filter(ground => ground.corners.all(name => terrains.has(name)))
  ornaments = @ornaments.filter(ornament => {
    ornament.ground is none or grounds.any(ground => ground.tile == ornament.ground)
  })

  World { ..self, terrains, grounds, ornaments }
}

// The same world with a second look for most of its ground, and some of the decorations on that.
pub fn World.with_style(self, label: Str, seed: u64) -> World {
  var rng = random.new(seed), styled = copy self
  for index, ground in @grounds {
    is_taken = styled.grounds.any(other => other.corners == ground.corners and other.label == label)
    if is_taken or rng.chance(0.3) { continue }
    tile = 5000 + index * 3
    styled.grounds.push(Ground { ..ground, tile, label })
    for offset, ornament in @ornaments.filter(ornament => ornament.ground == ground.tile) {
      if rng.chance(0.5) {
        styled.ornaments.push(Ornament { ..ornament, tile: tile + 1 + offset, ground: tile })
      }
    }
  }

  styled
}

// Half of the decorations come before their ground tiles.
pub fn World.tileset_text(self) -> Text {
  grounds = @grounds.map(ground => {
    label = ground.label.map(word => " as {word}") else ""
    "{ground.tile} ground {ground.corners.join(" ")}{label}\n"
  })

  ornaments = @ornaments.map(ornament => {
    on = ornament.ground.map(ground => " on {ground}") else ""
    "{ornament.tile} decoration {ornament.name}{on}\n"
  })

  half = ornaments.size / 2
  "terrains {@terrains.join(" ")}\n"
    + ornaments[..half].join("")
    + grounds.join("")
    + ornaments[half..].join("")
}

pub fn World.csv(self) -> Text {
  @rows.map(row => row.map(tile => "{tile}").join(",") + "\n").join("")
}

// How many blank lines go before each of `count` lines, and then after the last.
pub fn random_gaps(count: Size, seed: u64) -> List<Int> {
  var rng = random.new(seed)
  List.filled_by(count + 1, _ => rng.below(3))
}

// An LF straight after a CR would join it, and not end a line of its own.
fn end_lines(edit rng: Rng, edit saved: Text, count: Int) {
  for _ in 0..count {
    saved.add(pick(edit rng, ["", " ", "\t "]))
    saved.add(pick(edit rng, ["\r\n", "\r", if saved.ends_with("\r") { "\r\n" } else { "\n" }]))
  }
}

// The same lines as another editor might save them: indented, among `gaps` of blank lines, with any
// kind of line end, and some with `suffix` after them. Blanks are added around each `separator`
// too.
pub fn untidy(text: Str, separator: Str, suffix: Str, gaps: [Int], seed: u64) -> Text {
  var rng = random.new(seed)
  var saved = copy pick(edit rng, ["", "\u{feff}"])
  end_lines(edit rng, edit saved, gaps[0])
  for index, line in text.lines() {
    blank = pick(edit rng, ["", " ", "\t "])
    saved.add(blank + line.replace(separator, blank + separator + blank))
    saved.add(pick(edit rng, ["", suffix]))
    end_lines(edit rng, edit saved, 1 + gaps[index + 1])
  }

  if rng.chance(0.5) { saved.trim_end() } else { saved }
}

pub fn World.corners_of(self, tile: Int?) -> read List<Text>? {
  under = @ornaments.first_where(ornament => ornament.tile == tile)?.ground
  (try @grounds.first_where(ground => ground.tile == tile or ground.tile == under)).corners
}

// The terrains that are shown at each (x, y) that has any.
pub fn World.ballots(self) -> Map<(Int, Int), List<Text>> {
  var ballots = Map<(Int, Int), List<Text>>()
  for y, row in @rows {
    for x, tile in row {
      shown = @corners_of(tile) else continue
      for index, name in shown {
        ballots.get_or_insert((x + index % 2, y + index / 2), []).push(name)
      }
    }
  }

  ballots
}

pub fn World.first_fitting(self, corners: [Text]) -> Int? {
  @grounds.first_where(ground => ground.corners == corners)?.tile
}

pub fn World.draw(self, ground: Int?, decoration: Str?) -> Int? {
  name = decoration else return ground
  @ornaments.first_where(ornament => {
    ornament.name == name and (ornament.ground is none or ornament.ground == ground)
  })?.tile
}
