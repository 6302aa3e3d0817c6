// `terrain reskin`, which saves converted maps in a season's tiles, and lists the tiles that it
// lacks.
import cli
import io
import ../missing { MissingList, Shortfall }
import ../mistake { Mistake }
import ../painted { DrawOptions, NoTile, PaintedMap }
import ../painted_file
import ../placed_file
import ../report
import ../saving
import ../tileset { Tileset }
import ../tileset_file
import ../unchecked
import ./batch { Batch }
import ./loading { check_has_style, load_with_link_advice }

pub data ReskinOptions {
  tiles: cli.File,  // the description of each of the season's tiles
  out: cli.File,    // the folder for the reskinned maps
  plain: Bool,      // if an override's tile is missing, draw the first that has its corners
  style: Text?,     // draw with the ground tiles that have this label, where there are any
  force: Bool,      // replace CSV maps that are already there, even hand-tiled ones
}

pub ReskinOptions is cli.Cli {
  tiles as "-t --tiles FILE", out as "-o --out DIR", style as "--style LABEL"
}

fn ReskinOptions.for_drawing(self) -> DrawOptions { DrawOptions { plain: @plain, style: @style } }

fn reskinned_name(map: cli.File, options: ReskinOptions) -> Text {
  saving.reskinned_name(map.setting().path_text(), options.tiles.setting().path_text())
}

// Returns what became of the map, or fails with a Shortfall if it can't be drawn.
fn reskin_file(tiles: Tileset, map: cli.File, options: ReskinOptions) -> Text {
  // What's saved is the drawing of the map that was read, and success means that it was saved.
  claim before saving.save_map(_, _, contents, _, _) {
    last io.read_text(path, _) returned text
      and identical(path, map.path())
      and last painted_file.parse(read_with, parsed) returned painted
      and identical(read_with, tiles)
      and parsed == text
      and last PaintedMap.redraw(drawn, used, how) returned placed
      and identical(drawn, painted)
      and identical(used, tiles)
      and how.plain == options.plain
      and how.style == options.style
      and contents == placed_file.plain_csv(placed.rows)
  }

  claim if succeeds { saving.save_map returned _ }

  painted = load_with_link_advice(map, text => painted_file.parse(tiles, text))
  placed = painted.redraw(tiles, options.for_drawing()) catch NoTile(_) {
    fail missing.survey(tiles, painted, options.plain)
  }

  name = reskinned_name(map, options)
  saving.save_map(options.out.path(), name, placed_file.write(placed), :csv, options.force)
  report.saved_as(name, painted.count_plain(tiles), unchecked.tally(tiles, painted))
}

// The name of the file that `--out` already has for a map, if any. It can't fail, so that the map
// is always listed.
fn earlier_file(map: cli.File, options: ReskinOptions) -> Text? {
  name = reskinned_name(map, options)
  is_there = saving.has_file(options.out.path(), name) catch e {
    Mistake.from_io(e).print()
    return none
  }

  if is_there { name } else { none }
}

pub fn reskin_files(maps: [cli.File], options: ReskinOptions) {
  // These are the same rules as for `convert_files`.
  claim if succeeds or reskin_file called {
    reskin_file.calls.size == maps.size and every listed in maps { reskin_file(map: listed) called }
  }

  claim if succeeds { reskin_file never failed }
  claim never uses Console except [io.write_stdout]
  claim never uses Stdout except [io.write_stdout]

  var batch = Batch(maps, map => reskinned_name(map, options))
  tiles = load_with_link_advice(options.tiles, tileset_file.parse)
  check_has_style(tiles, options.tiles, options.style)
  var list = MissingList()
  for map in maps {
    invariant if batch.failures == 0 { reskin_file never failed }

    outcome = reskin_file(tiles, map, options) catch failure {
      match failure {
        Shortfall(shortfall) => {
          batch.count_failure()
          list.add(map.text(), shortfall)
          report.not_drawn(shortfall, earlier_file(map, options))
        }
        Mistake(mistake) => {
          batch.skip(mistake)
          continue
        }
      }
    }

    batch.print_outcome(map, outcome)
  }

  if not list.needs.is_empty() { batch.print("\n{report.missing_list(list)}") }
  batch.finish("saved")
}
