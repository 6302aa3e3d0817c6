// Names and saves converted maps. No other module writes a file.
import io
import ./mistake { Mistake }
import ./painted_file { is_converted_map }

// levels/lake.csv becomes lake.terrain.json.
pub fn output_name(input_path: Str) -> Text {
  (whole, after_folder) = input_path.cut_last('/')
  file_name = after_folder else whole
  "{file_name.cut_last('.').0}.terrain.json"
}

expect output_name("levels/lake.csv") == "lake.terrain.json"
expect output_name("1.2.csv") == "1.2.terrain.json"
expect output_name("../v1.0/lake") == "lake.terrain.json"

// A converted map that differs may have been painted on since, so replacing it takes `force`.
fn replacement(existing: [u8]?, contents: [u8], force: Bool) -> List<u8> {
  claim if succeeds { result == contents }
  claim if existing is some(kept) and kept != contents {
    succeeds == (force and is_converted_map(kept))
  } else {
    succeeds
  }

  if existing is some(kept) and kept != contents {
    if not is_converted_map(kept) {
      fail Mistake { message: "is in the way, and isn't a converted map" }
    }

    if not force {
      fail Mistake { message: "holds a different map, which --force would replace" }
    }
  }

  copy contents
}

pub fn save_map(folder: Path, name: Str, contents: [u8], force: Bool) {
  claim never uses files except [io.make_folders, io.update]
  claim io.update.calls.size <= 1
  claim before replacement(_, offered, is_forced) { offered == contents and is_forced == force }
  claim if succeeds { io.update returned _ and replacement returned _ }

  io.make_folders(folder)
  path: Path = "{folder}/{name}"
  io.update(path, existing => {
    // This covers what `replacement` is given, and what's done with its answer.
    claim if succeeds { result == contents }
    claim if succeeds and existing is some(lost) and lost != contents {
      force and is_converted_map(lost)
    }

    replacement(existing, contents, force)
  }) catch Mistake(mistake) {
    fail mistake.in_file(path.display())
  }
}
