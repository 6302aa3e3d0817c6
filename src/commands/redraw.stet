// `terrain redraw`, which prints a converted map's tiles.
import cli
import io
import ../mistake { Mistake }
import ../painted { DrawOptions, NoTile, PaintedMap }
import ../painted_file
import ../placed_file
import ../report
import ../tileset_file
import ./loading { check_has_style, load }

pub data RedrawOptions {
  tiles: cli.File,  // the description of each tile
  plain: Bool,      // if an override's tile is missing, draw the first that has its corners
  style: Text?,     // draw with the ground tiles that have this label, where there are any
}

pub RedrawOptions is cli.Cli { tiles as "-t --tiles FILE", style as "--style LABEL" }

fn RedrawOptions.for_drawing(self) -> DrawOptions { DrawOptions { plain: @plain, style: @style } }

pub fn redraw_file(map: cli.File, options: RedrawOptions) {
  // What's printed is the drawing of the map that was read.
  claim if succeeds {
    last io.read_text(path, _) returned text
      and identical(path, map.path())
      and last painted_file.parse(tiles, parsed) returned painted
      and parsed == text
      and last PaintedMap.redraw(drawn, used, how) returned placed
      and identical(drawn, painted)
      and identical(used, tiles)
      and how.plain == options.plain
      and how.style == options.style
      and io.printed() == placed_file.write(placed).bytes
  }

  tiles = load(options.tiles, tileset_file.parse)
  check_has_style(tiles, options.tiles, options.style)
  painted = load(map, text => painted_file.parse(tiles, text))
  placed = painted.redraw(tiles, options.for_drawing()) catch NoTile(gap) {
    message = report.explain_gap(tiles, painted, gap.cell, options.plain)
    fail Mistake { message }.in_file(map.text())
  }

  io.with_stdout(add => add(placed_file.write(placed)))
}
