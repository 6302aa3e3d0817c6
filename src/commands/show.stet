// `terrain show`, which marks and explains a converted map's overrides.
import cli
import io
import ../painted_file
import ../report
import ../tileset_file
import ./loading { load }

pub data ShowOptions {
  tiles: cli.File,  // the description of each tile
}

pub ShowOptions is cli.Cli { tiles as "-t --tiles FILE" }

pub fn show_file(map: cli.File, options: ShowOptions) {
  tiles = load(options.tiles, tileset_file.parse)
  painted = load(map, text => painted_file.parse(tiles, text))
  io.with_stdout(add => add(report.overview(tiles, painted)))
}
