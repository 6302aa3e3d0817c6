// A slow model of what `reskin` prints and saves. This calls none of the program's code.
import ../editor { Drawn }

// A map of the batch, as the editor's model draws it. `earlier` is what --out held under
// `saved_name` before the run.
pub data Level { path: Text, saved_name: Text, drawing: List<List<Drawn>>, earlier: Text? = none }

fn Level.cells(self) -> List<Drawn> { @drawing.flat_map(row => row) }

pub fn Level.gaps(self) -> Size { @cells().count(cell => cell.tile is none) }

// What --out holds under the level's name after the run.
pub fn Level.file(self) -> Text? {
  if @gaps() > 0 { return @earlier }
  @drawing
    .map(row => row.filter_map(cell => cell.tile).map(tile => "{tile}").join(",") + "\n")
    .join("")
}

fn Level.outcome(self) -> Text {
  if @gaps() > 0 {
    ending = if @earlier is none { "" } else { ", and {@saved_name} is left as it was" }
    return "{@gaps().with_noun("cell")} can't be drawn{ending}"
  }

  var outcome = "saved as {@saved_name}"
  stand_ins = @cells().count(cell => cell.is_plain)
  if stand_ins > 0 { outcome += ", {stand_ins} drawn plain" }
  unchecked = @cells().filter(cell => cell.is_unchecked)
  if unchecked.first() is some(first) {
    outcome += ", {unchecked.size} unchecked, first at ({first.x}, {first.y})"
  }

  outcome
}

// The lines of the list of missing tiles, for these maps' names and cells.
fn missing_lines(maps: [(Text, List<Drawn>)]) -> List<Text> {
  names = Set.of(maps.flat_map(map => map.1.flat_map(cell => cell.lacks))).keys()
  lines = names.map(name => {
    lacking = maps
      .map(map => (map.0, map.1.filter(cell => cell.lacks.has(name))))
      .filter(map => not map.1.is_empty())

    cells = lacking.sum(map => map.1.size)
    (first_map, first) = (lacking[0].0, lacking[0].1[0])
    shown = name.replace("\u{1}", "\u{fffd}")
    counts = "{cells.with_noun("cell")} in {lacking.size.with_noun("map")}"
    (-cells, shown, "{shown}: {counts}, first at ({first.x}, {first.y}) in {first_map}\n")
  })

  lines.sorted().map(line => line.2)
}

pub fn expected_report(levels: [Level]) -> Text {
  outcomes = levels.map(level => "{level.path}: {level.outcome()}\n").join("")
  lines = missing_lines(levels.map(level => (level.path, level.cells())))
  if lines.is_empty() { outcomes } else { "{outcomes}\n{lines.join("")}" }
}

pub fn expected_exit_code(levels: [Level]) -> u8 {
  if levels.all(level => level.gaps() == 0) { 0 } else { 1 }
}
