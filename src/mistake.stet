// Something that's wrong in a file, worded for the person who has to mend it.
pub data Mistake { message: Text }

pub fn Mistake.on_line(line: Int, message: Str) -> Mistake {
  Mistake { message: "line {line}: {message}" }
}

pub fn Mistake.in_file(self, name: Str) -> Mistake { Mistake { message: "{name}: {@message}" } }
