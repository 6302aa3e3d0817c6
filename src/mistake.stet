import io
import system

// Something that's wrong in a file, worded for the person who has to mend it.
pub data Mistake { message: Text }

pub fn Mistake.on_line(line: Int, message: Str) -> Mistake {
  Mistake { message: "line {line}: {message}" }
}

pub fn Mistake.from_io(error: io.Error) -> Mistake { Mistake { message: error.unquoted() } }

pub fn Mistake.in_file(self, name: Str) -> Mistake { Mistake { message: "{name}: {@message}" } }

// Prints a line on standard error.
pub fn Mistake.print(self) { Log.line("terrain: {system.unquoted_line(@message)}") }
