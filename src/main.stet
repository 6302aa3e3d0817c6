// The command line. This module reads the files and prints, and the others hold the rules.
import cli
import io
import ./commands/batch { Batch }
import ./commands/loading { check_has_style, load, load_with_link_advice }
import ./convert { convert }
import ./missing { MissingList, Shortfall }
import ./mistake { Mistake }
import ./painted { NoTile, PaintedMap }
import ./painted_file
import ./placed_file
import ./report
import ./saving
import ./tileset { Tileset }
import ./tileset_file
import ./unchecked

// Every write goes through the check that protects existing files.
claim never uses files except [files.read, saving.save_map]
claim never uses saving.save_map except [convert_file, reskin_file]

// A save is only forced if the command line says so, and only replaces that command's kind of map.
claim before saving.save_map(_, _, _, kind, force) {
  any cli.read<Command>(_, _, _, _, _) returned command {
    match command {
      :convert(_, options) => kind is :converted and options.force == force
      :reskin(_, options) => kind is :csv and options.force == force
      :show(_, _) | :redraw(_, _) => false
    }
  }
}

// Converts hand-tiled maps into terrain for an editor that chooses its own edge tiles.
type Command =
  | convert(maps: Maps, ConvertOptions)   // convert CSV maps, each to DIR/NAME.terrain.json
  | show(map: cli.File, ReadOptions)      // mark and explain a converted map's overrides
  | redraw(map: cli.File, RedrawOptions)  // print a converted map's tiles as CSV
  | reskin(maps: Maps, ReskinOptions)     // save converted maps' tiles, each as DIR/NAME.SEASON.csv

type Maps = List<cli.File> where it.size > 0

data ConvertOptions {
  tiles: cli.File,  // the description of each tile
  out: cli.File,    // the folder for the converted maps
  force: Bool,      // replace converted maps that are already there
}

data ReadOptions {
  tiles: cli.File,  // the description of each tile
}

data RedrawOptions {
  tiles: cli.File,  // the description of each tile
  plain: Bool,      // if an override's tile is missing, draw the first that has its corners
  style: Text?,     // draw with the ground tiles that have this label, where there are any
}

data ReskinOptions {
  tiles: cli.File,  // the description of each of the season's tiles
  out: cli.File,    // the folder for the reskinned maps
  plain: Bool,      // if an override's tile is missing, draw the first that has its corners
  style: Text?,     // draw with the ground tiles that have this label, where there are any
  force: Bool,      // replace CSV maps that are already there, even hand-tiled ones
}

Command is cli.Cli
ConvertOptions is cli.Cli { tiles as "-t --tiles FILE", out as "-o --out DIR" }
ReadOptions is cli.Cli { tiles as "-t --tiles FILE" }
RedrawOptions is cli.Cli { tiles as "-t --tiles FILE", style as "--style LABEL" }

ReskinOptions is cli.Cli {
  tiles as "-t --tiles FILE", out as "-o --out DIR", style as "--style LABEL"
}

fn output_name(map: cli.File) -> Text { saving.output_name(map.setting().path_text()) }

fn reskin_name(map: cli.File, options: ReskinOptions) -> Text {
  saving.reskin_name(map.setting().path_text(), options.tiles.setting().path_text())
}

// Returns the map's summary.
fn convert_file(tiles: Tileset, map: cli.File, options: ConvertOptions) -> Text {
  // What's saved is the conversion of the map that was read, and success means that it was saved.
  claim before saving.save_map(_, _, contents, _, _) {
    last io.read_text(path, _) returned text
      and identical(path, map.path())
      and last placed_file.parse(parsed) returned placed
      and parsed == text
      and last convert(used, converted) returned painted
      and identical(used, tiles)
      and converted == placed
      and painted_file.holds(contents, tiles, painted)
  }

  claim if succeeds { saving.save_map returned _ }

  painted = convert(tiles, load_with_link_advice(map, placed_file.parse))
  contents = painted_file.write(tiles, painted)
  saving.save_map(options.out.path(), output_name(map), contents, :converted, options.force)
  report.summary(painted)
}

fn convert_files(maps: [cli.File], options: ConvertOptions) {
  // Once it has begun, every map gets its turn, and success means that none of them failed.
  claim if succeeds or convert_file called {
    convert_file.calls.size == maps.size
      and every listed in maps { convert_file(map: listed) called }
  }

  claim if succeeds { convert_file never failed }

  // Any other way of printing would end the program if its reader went away.
  claim never uses Console except [io.write_stdout]
  claim never uses Stdout except [io.write_stdout]

  var batch = Batch(maps, output_name)
  tiles = load_with_link_advice(options.tiles, tileset_file.parse)
  for map in maps {
    summary = convert_file(tiles, map, options) catch mistake {
      batch.skip(mistake)
      continue
    }

    batch.print_outcome(map, summary)
  }

  batch.finish("converted")
}

fn show_file(map: cli.File, options: ReadOptions) {
  var tiles = load(options.tiles, tileset_file.parse)
  painted = load(map, text => painted_file.parse(edit tiles, text))
  io.with_stdout(add => add(report.overview(tiles, painted)))
}

fn redraw_file(map: cli.File, options: RedrawOptions) {
  // What's printed is the drawing of the map that was read.
  claim if succeeds {
    last io.read_text(path, _) returned text
      and identical(path, map.path())
      and last painted_file.parse(tiles, parsed) returned painted
      and parsed == text
      and last PaintedMap.redraw(drawn, used, plain, style) returned placed
      and identical(drawn, painted)
      and identical(used, tiles)
      and plain == options.plain
      and style == options.style
      and io.printed() == placed_file.write(placed).bytes
  }

  var tiles = load(options.tiles, tileset_file.parse)
  check_has_style(tiles, options.tiles, options.style)
  painted = load(map, text => painted_file.parse(edit tiles, text))
  placed = painted.redraw(tiles, options.plain, options.style) catch NoTile(gap) {
    message = report.missing_tile(tiles, painted, gap.cell, options.plain)
    fail Mistake { message }.in_file(map.text())
  }

  io.with_stdout(add => add(placed_file.write(placed)))
}

// Returns what became of the map, or fails with a Shortfall if it can't be drawn.
fn reskin_file(edit tiles: Tileset, map: cli.File, options: ReskinOptions) -> Text {
  // What's saved is the drawing of the map that was read, and success means that it was saved.
  claim before saving.save_map(_, _, contents, _, _) {
    last io.read_text(path, _) returned text
      and identical(path, map.path())
      and last painted_file.parse(read_with, parsed) returned painted
      and read_with.extends(old tiles)
      and parsed == text
      and last PaintedMap.redraw(drawn, used, plain, style) returned placed
      and identical(drawn, painted)
      and identical(used, read_with)
      and plain == options.plain
      and style == options.style
      and contents == placed_file.plain_csv(placed.rows)
  }

  claim if succeeds { saving.save_map returned _ }

  painted = load_with_link_advice(map, text => painted_file.parse(edit tiles, text))
  placed = painted.redraw(tiles, options.plain, options.style) catch NoTile(_) {
    fail missing.survey(tiles, painted, options.plain)
  }

  name = reskin_name(map, options)
  saving.save_map(options.out.path(), name, placed_file.write(placed), :csv, options.force)
  report.saved_as(name, painted.count_plain(tiles), unchecked.tally(tiles, painted))
}

// The name of the file that `--out` already has for a map, if any. It can't fail, so that the map
// is always listed.
fn earlier_file(map: cli.File, options: ReskinOptions) -> Text? {
  name = reskin_name(map, options)
  is_there = saving.has_file(options.out.path(), name) catch e {
    Mistake.from_io(e).print()
    return none
  }

  if is_there { name } else { none }
}

fn reskin_files(maps: [cli.File], options: ReskinOptions) {
  // These are the same rules as for `convert_files`.
  claim if succeeds or reskin_file called {
    reskin_file.calls.size == maps.size and every listed in maps { reskin_file(map: listed) called }
  }

  claim if succeeds { reskin_file never failed }
  claim never uses Console except [io.write_stdout]
  claim never uses Stdout except [io.write_stdout]

  var batch = Batch(maps, map => reskin_name(map, options))
  var tiles = load_with_link_advice(options.tiles, tileset_file.parse)
  check_has_style(tiles, options.tiles, options.style)
  var list = MissingList()
  for map in maps {
    outcome = reskin_file(edit tiles, map, options) catch failure {
      match failure {
        Shortfall(shortfall) => {
          batch.count_failure()
          list.add(map.text(), shortfall)
          report.not_drawn(shortfall, earlier_file(map, options))
        }
        Mistake(mistake) => {
          batch.skip(mistake)
          continue
        }
      }
    }

    batch.print_outcome(map, outcome)
  }

  if not list.needs.is_empty() { batch.print("\n{report.missing_tiles(list)}") }
  batch.finish("saved")
}

fn run(command: Command) {
  match command {
    :convert(maps, options) => convert_files(maps, options)
    :show(map, options) => show_file(map, options)
    :redraw(map, options) => redraw_file(map, options)
    :reskin(maps, options) => reskin_files(maps, options)
  }
}

fn main() -> u8 {
  command = cli.read<Command>("terrain") catch e { return cli.report(e) }
  run(command) catch failure {
    match failure {
      Mistake(mistake) => mistake.print()
      io.Error(error) => Mistake.from_io(error).print()
    }

    return 1
  }

  0
}
