// Breaks JSON into lines, so that a saved map is easy to read and to compare.
part proofs/json_layout

import json/grammar { byte_at, container_end, skip_space, string_end, value_end }
import json/meaning

type Place = outside | in_string | after_backslash

table place_after(place: Place, byte: u8) -> Place {
  :outside         | '"'  => :in_string
  :outside         | _    => :outside
  :in_string       | '"'  => :outside
  :in_string       | '\\' => :after_backslash
  :in_string       | _    => :in_string
  :after_backslash | _    => :in_string
}

// What goes between two bytes that are outside any string, and inside `depth` lists and objects.
table space_between(depth: Int, previous: u8, next: u8) -> Str {
  1 | '{' or ',' | _          => "\n  "
  1 | ':'        | _          => " "
  1 | _          | '}'        => "\n"
  2 | _          | '[' or '{' => "\n    "
  2 | ']' or '}' | ']'        => "\n  "
  _ | _          | _          => ""
}

// Gives a line to each member of an object, and to each list or object in a member's list.
pub fn by_lines(compact: Str) -> Text {
  claim if meaning.value_of(compact) is not none {
    meaning.value_of(result) == meaning.value_of(compact)
  }

  var spaced = List<u8>(), place = Place.outside, depth = 0, previous: u8 = ' '
  spec var positions: List<Int> = []
  for at, byte in compact.bytes {
    invariant place == place_at(compact, at)
    invariant previous == if at == 0 { ' ' } else { compact[at - 1] }
    invariant positions.size == at and end_before(positions, at) == spaced.size
    invariant every i in 0..at {
      positions[i] < spaced.size and is_moved(compact, spaced, positions, i)
    }

    if place is :outside {
      spaced.extend(space_between(depth, previous, byte))
      if byte is '[' | '{' { depth += 1 }
      if byte is ']' | '}' { depth -= 1 }
    }

    spec positions += [spaced.size]
    spaced.push(byte)
    place = place_after(place, byte)
    previous = byte
  }

  proof spacing_keeps_value(compact, spaced, positions + [spaced.size])
  spaced.into_text() else panic("spaces are only added beside punctuation")
}

test "each member has a line, and so does each row or record in it" {
  expect by_lines(`{"a":["é","]"],"b":[[1,2],{"c":3}],"d":[]}`) == """
    \{
      "a": ["é","]"],
      "b": [
        [1,2],
        \{"c":3}
      ],
      "d": []
    }
    """
}

test "punctuation in a string is left alone" {
  text = each(`"{,:}"`, `"\",:"`, `"\\"`)
  expect by_lines("\{{text}:{text}}") == "\{\n  {text}: {text}\n}"
}
