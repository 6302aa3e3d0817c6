// `terrain convert`, which saves hand-tiled maps as terrain.
import cli
import io
import ../convert { convert }
import ../painted_file
import ../placed_file
import ../report
import ../saving
import ../tileset { Tileset }
import ../tileset_file
import ./batch { Batch }
import ./loading { load_with_link_advice }

pub data ConvertOptions {
  tiles: cli.File,  // the description of each tile
  out: cli.File,    // the folder for the converted maps
  force: Bool,      // replace converted maps that are already there
}

pub ConvertOptions is cli.Cli { tiles as "-t --tiles FILE", out as "-o --out DIR" }

fn converted_name(map: cli.File) -> Text { saving.converted_name(map.setting().path_text()) }

// Returns the map's summary.
fn convert_file(tiles: Tileset, map: cli.File, options: ConvertOptions) -> Text {
  // What's saved is the conversion of the map that was read, and success means that it was saved.
  claim before saving.save_map(_, _, contents, _, _) {
    last io.read_text(path, _) returned text
      and identical(path, map.path())
      and last placed_file.parse(parsed) returned placed
      and parsed == text
      and last convert(used, converted) returned painted
      and identical(used, tiles)
      and converted == placed
      and painted_file.holds(contents, tiles, painted)
  }

  claim if succeeds { saving.save_map returned _ }

  painted = convert(tiles, load_with_link_advice(map, placed_file.parse))
  contents = painted_file.write(tiles, painted)
  saving.save_map(options.out.path(), converted_name(map), contents, :converted, options.force)
  report.summary(painted)
}

pub fn convert_files(maps: [cli.File], options: ConvertOptions) {
  // Once it has begun, every map gets its turn, and success means that none of them failed.
  claim if succeeds or convert_file called {
    convert_file.calls.size == maps.size
      and every listed in maps { convert_file(map: listed) called }
  }

  claim if succeeds { convert_file never failed }

  // Any other way of printing would end the program if its reader went away.
  claim never uses Console except [io.write_stdout]
  claim never uses Stdout except [io.write_stdout]

  var batch = Batch(maps, converted_name)
  tiles = load_with_link_advice(options.tiles, tileset_file.parse)
  for map in maps {
    invariant if batch.failures == 0 { convert_file never failed }

    summary = convert_file(tiles, map, options) catch mistake {
      batch.skip(mistake)
      continue
    }

    batch.print_outcome(map, summary)
  }

  batch.finish("converted")
}
