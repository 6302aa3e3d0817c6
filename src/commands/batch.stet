// What `convert` and `reskin` have in common. Each saves a file for each of its maps, and carries
// on past a bad map or lost output, which only fail the run at its end.
import cli
import io
import printf
import unicode
import ../mistake { Mistake }

pub type Batch { pub readonly failures: Size = 0, lost_output: io.Error? = none }

// Refuses maps that would be saved under one name. Many disks ignore case, and whether an accent is
// a character of its own.
pub fn Batch.new(maps: [cli.File], name_for: fn(cli.File) -> Text) -> Batch {
  var sources = Map<Text, Text>()
  for map in maps {
    name = name_for(map)
    key = unicode.fold_full(unicode.nfd(name))
    if sources.get(key) is some(other) {
      fail Mistake { message: "{other} and {map.text()} would both be saved as {name}" }
    }

    sources[key] = map.text()
  }

  Batch {}
}

pub fn Batch.print(edit self, text: Str) {
  io.write_stdout(text) catch e { @lost_output = e }
}

// Prints a map's line of the report.
pub fn Batch.print_outcome(edit self, map: cli.File, outcome: Str) {
  @print("{printf.replace_control_chars(map.text())}: {outcome}\n")
}

pub fn Batch.count_failure(edit self) { @failures += 1 }

// Gives up on a map, and says why on standard error.
pub fn Batch.skip(edit self, mistake: Mistake) {
  mistake.print()
  @count_failure()
}

// Fails if any map did, or else if output was lost. `verb` ends a message such as "2 maps weren't".
pub fn Batch.finish(self, verb: Str) {
  if @failures > 0 {
    fail Mistake { message: "{@failures.with_noun("map wasn't", "maps weren't")} {verb}" }
  }

  if @lost_output is some(e) { fail e }
}
