// The command line. The modules in commands/ read the files and print, and the others hold the
// rules.
import cli
import io
import ./commands/convert { ConvertOptions, convert_files }
import ./commands/redraw { RedrawOptions, redraw_file }
import ./commands/reskin { ReskinOptions, reskin_files }
import ./commands/show { ShowOptions, show_file }
import ./mistake { Mistake }
import ./saving

// Every write goes through the check that protects existing files.
claim never uses files except [files.read, saving.save_map]
claim never uses saving.save_map except [convert.convert_file, reskin.reskin_file]

// A save is only forced if the command line says so, and only replaces that command's kind of map.
claim before saving.save_map(_, _, _, kind, force) {
  any cli.read<Command>(_, _, _, _, _) returned command {
    match command {
      :convert(_, options) => kind is :converted and options.force == force
      :reskin(_, options) => kind is :csv and options.force == force
      :show(_, _) | :redraw(_, _) => false
    }
  }
}

// Converts hand-tiled maps into terrain for an editor that chooses its own edge tiles.
type Command =
  | convert(maps: Maps, ConvertOptions)   // convert CSV maps, each to DIR/NAME.terrain.json
  | show(map: cli.File, ShowOptions)      // mark and explain a converted map's overrides
  | redraw(map: cli.File, RedrawOptions)  // print a converted map's tiles as CSV
  | reskin(maps: Maps, ReskinOptions)     // save converted maps' tiles, each as DIR/NAME.SEASON.csv

type Maps = List<cli.File> where it.size > 0

Command is cli.Cli

fn run(command: Command) {
  match command {
    :convert(maps, options) => convert_files(maps, options)
    :show(map, options) => show_file(map, options)
    :redraw(map, options) => redraw_file(map, options)
    :reskin(maps, options) => reskin_files(maps, options)
  }
}

fn main() -> u8 {
  command = cli.read<Command>("terrain") catch e { return cli.report(e) }
  run(command) catch failure {
    match failure {
      Mistake(mistake) => mistake.print()
      io.Error(error) => Mistake.from_io(error).print()
    }

    return 1
  }

  0
}
