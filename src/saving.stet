// Names and saves converted and reskinned maps. No other module writes a file.
import io
import ./mistake { Mistake }
import ./painted_file { is_converted_map }
import ./placed_file { is_csv_map }

fn file_name(path: Str) -> Str {
  (whole, after_folder) = path.cut_last('/')
  after_folder else whole
}

fn stem(path: Str) -> Str { file_name(path).cut_last('.').0 }

// levels/lake.csv becomes lake.terrain.json.
pub fn converted_name(input_path: Str) -> Text { "{stem(input_path)}.terrain.json" }

expect converted_name("levels/lake.csv") == "lake.terrain.json"
expect converted_name("1.2.csv") == "1.2.terrain.json"
expect converted_name("../v1.0/lake") == "lake.terrain.json"

// With winter.tiles, maps/lake.terrain.json becomes lake.winter.csv.
pub fn reskinned_name(map_path: Str, tiles_path: Str) -> Text {
  "{file_name(map_path).trim_suffix(".terrain.json")}.{stem(tiles_path)}.csv"
}

expect reskinned_name("maps/lake.terrain.json", "seasons/winter.tiles") == "lake.winter.csv"
expect reskinned_name("lake.json", "winter.2.tiles") == "lake.json.winter.2.csv"

expect reskinned_name("a.terrain.json.terrain.json", "../v1.0/winter")
  == "a.terrain.json.winter.csv"

// A link counts as a file, wherever it leads.
pub fn has_file(folder: Path, name: Str) -> Bool {
  io.stat_no_follow("{folder}/{name}") is some(found) and found.kind is not :folder
}

// What's being saved. A save only ever replaces a file of its own kind.
pub table Kind | noun: Str {
  converted    | "converted map"
  csv          | "CSV map"
}

fn Kind.recognizes(self, contents: [u8]) -> Bool {
  // `convert` never takes an old map for one of its own.
  claim if result and self is :converted { is_converted_map(contents) and contents.has('{') }

  match self {
    :converted => is_converted_map(contents)
    :csv => is_csv_map(contents)
  }
}

// A map that differs may have been edited since, so replacing it takes `force`.
fn replacement(existing: [u8]?, contents: [u8], kind: Kind, force: Bool) -> List<u8> {
  claim if succeeds { result == contents }
  claim if existing is some(kept) and kept != contents {
    succeeds == (force and kind.recognizes(kept))
  } else {
    succeeds
  }

  if existing is some(kept) and kept != contents {
    if not kind.recognizes(kept) {
      fail Mistake { message: "is in the way, and isn't a {kind.noun}" }
    }

    if not force {
      fail Mistake { message: "holds a different map, which --force would replace" }
    }
  }

  copy contents
}

pub fn save_map(folder: Path, name: Str, contents: [u8], kind: Kind, force: Bool) {
  claim never uses files except [io.make_folders, io.update]
  claim io.update.calls.size <= 1
  claim before replacement(_, offered, offered_kind, is_forced) {
    offered == contents and offered_kind == kind and is_forced == force
  }

  claim if succeeds { io.update returned _ and replacement returned _ }

  io.make_folders(folder) catch e { fail Mistake.from_io(e) }
  path: Path = "{folder}/{name}"
  io.update(path, existing => {
    // This covers what `replacement` is given, and what's done with its answer.
    claim if succeeds { result == contents }
    claim if succeeds and existing is some(lost) and lost != contents {
      force and kind.recognizes(lost)
    }

    replacement(existing, contents, kind, force)
  }) catch failure {
    fail match failure {
      Mistake(mistake) => mistake.in_file(path.display())
      io.Error(error) => Mistake.from_io(error)
    }
  }
}
