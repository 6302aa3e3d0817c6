// Reads the files that the command line names.
import cli
import io
import ../mistake { Mistake }
import ../tileset { Tileset }

pub fn load<T: Owned>(file: cli.File, parse: fn(Str) -> T fails Mistake) -> T {
  text = io.read_text(file.path())
  parse(text) catch mistake { fail mistake.in_file(file.text()) }
}

// Like `load`, for a command that has an `--out` folder, where a link can put a file out of reach.
pub fn load_with_link_advice<T: Owned>(file: cli.File, parse: fn(Str) -> T fails Mistake) -> T {
  load(file, parse) catch io.Error(error) {
    if not (error.reason is :denied and is_out_of_reach(file)) { fail Mistake.from_io(error) }
    advice = "If a link in the --out folder leads to it, name the file by its real path"
    fail Mistake { message: "{error.unquoted()}. {advice}" }
  }
}

// The limits follow no link out of the `--out` folder, even to look at what it leads to. That tells
// such a link from a file that's only unreadable, though not from one in an unreadable folder.
fn is_out_of_reach(file: cli.File) -> Bool {
  _ = io.stat(file.path()) catch e { return e.reason is :denied }
  false
}

// Refuses a tileset, read from `file`, that lacks the style that was asked for.
pub fn check_has_style(tiles: Tileset, file: cli.File, style: Str?) {
  if style is some(label) and not tiles.labels.any((_, own) => own == label) {
    fail Mistake { message: "no ground tile has the label \"{label}\"" }.in_file(file.text())
  }
}
